#!/usr/bin/env -S python3 -B
# Runs cat in the built program, $PROGRAM, with a result as its standard output. A simulated
# program's output is never a file.
import itertools
import os
import resource
import shutil
import subprocess
from pathlib import Path

from helpers import PROGRAM, RUN_NUMBERS, attempt, balance_runs, run, write_runs


def gathered_into_the_folder():
    write_runs("r")
    balance_runs("r")
    with open("r/run-all", "w") as output:
        names = run("list", "r", "run-*")
        ended = attempt("cat", "r", "--stdin", input=names, stdout=output)
    assert Path("r/run-all").read_text() == "".join(f"result {number}\n" for number in RUN_NUMBERS)
    assert ended.returncode == 2 and b"run-all" in ended.stderr, ended


def an_output_that_stays_empty():
    with open("r/run-1x", "w") as output:
        ended = attempt("cat", "r", "run-1x", stdout=output)
    assert ended.returncode == 2 and b"run-1x" in ended.stderr, ended


# The output is at `place` as cat starts, and `meanwhile` happens before cat gets its names.
def any_output(place, mode, names, meanwhile):
    shutil.rmtree("d", ignore_errors=True)
    write_runs("d")
    balance_runs("d")
    name = os.path.basename(place)
    Path(place).write_text("before\n")
    if meanwhile == "another link":
        os.link(place, "d/link")
        place = "d/link"

    with open(place, mode) as output, open(place) as written:
        pipes = {"stdin": subprocess.PIPE, "stderr": subprocess.PIPE}
        with subprocess.Popen([PROGRAM, "cat", "d", "--stdin"], stdout=output, **pipes) as cat:
            # It has started once it has read more than a pipe holds.
            padding = "run-10\n" * 10_000
            cat.stdin.write(padding.encode())
            cat.stdin.flush()
            if meanwhile == "rejoin":
                run("init", "d", "--limit", "200")
            if meanwhile in ("balance", "rejoin"):
                run("balance", "d")
            errors = cat.communicate("".join(f"{it or name}\n" for it in names).encode())[1].decode()

        expected = ("before\n" if mode == "a" else "") + "result 10\n" * 10_000
        expected += "".join(f"result {it[4:]}\n" for it in names if it not in (None, "gone"))
        assert written.read() == expected

    assert cat.returncode == (2 if None in names else 1), errors
    assert (errors.count(f" {name}:"), errors.count(" gone:")) == tuple(map(names.count, (None, "gone")))


# A cat that chases its own output mustn't fill the disk.
resource.setrlimit(resource.RLIMIT_FSIZE, (1 << 20, 1 << 20))
gathered_into_the_folder()
an_output_that_stays_empty()

# None stands for the output's own name.
for case in itertools.product(
    ("d/out", "d/run-1x", "d/@run-1@/run-1x"),
    ("w", "a"),
    ([None, "run-11", "gone"], ["gone", "run-12", None, "run-11", None], ["run-11", "gone"]),
    ("nothing", "balance", "rejoin", "another link"),
):
    try:
        any_output(*case)
    except Exception as failure:
        raise AssertionError(case) from failure
