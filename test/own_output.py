#!/usr/bin/env python3
# Runs cat in the built program, $PROGRAM, with a result as its standard output. A simulated
# program's output is never a file.
import itertools
import os
import resource
import shutil
import subprocess
import sys
from pathlib import Path

sys.dont_write_bytecode = True
from real_disk import PROGRAM, run

NUMBERS = range(10, 50)


def make_runs(top):
    Path(top).mkdir()
    for number in NUMBERS:
        Path(f"{top}/run-{number}").write_text(f"result {number}\n")
    run("init", top, "--limit", "20")
    run("balance", top)


def gathered_into_the_folder():
    make_runs("r")
    with open("r/run-all", "w") as output:
        names = run("list", "r", "run-*")
        ended = subprocess.run(
            [PROGRAM, "cat", "r", "--stdin"], input=names, stdout=output, stderr=subprocess.PIPE
        )
    assert Path("r/run-all").read_text() == "".join(f"result {number}\n" for number in NUMBERS)
    assert ended.returncode == 2 and b"run-all" in ended.stderr, ended


def an_output_that_stays_empty():
    with open("r/run-1x", "w") as output:
        ended = subprocess.run([PROGRAM, "cat", "r", "run-1x"], stdout=output, stderr=subprocess.PIPE)
    assert ended.returncode == 2 and b"run-1x" in ended.stderr, ended


# The output is at `place` as cat starts, and `meanwhile` happens before cat gets its names.
def any_output(place, mode, names, meanwhile):
    shutil.rmtree("d", ignore_errors=True)
    make_runs("d")
    name = os.path.basename(place)
    Path(place).write_text("before\n")
    if meanwhile == "another link":
        os.link(place, "d/link")
        place = "d/link"

    with open(place, mode) as output, open(place) as written:
        pipes = {"stdin": subprocess.PIPE, "stderr": subprocess.PIPE}
        with subprocess.Popen([PROGRAM, "cat", "d", "--stdin"], stdout=output, **pipes) as cat:
            # It has started once it has read more than a pipe holds.
            padding = "run-10\n" * 10_000
            cat.stdin.write(padding.encode())
            cat.stdin.flush()
            if meanwhile == "rejoin":
                run("init", "d", "--limit", "200")
            if meanwhile in ("balance", "rejoin"):
                run("balance", "d")
            errors = cat.communicate("".join(f"{it or name}\n" for it in names).encode())[1].decode()

        expected = ("before\n" if mode == "a" else "") + "result 10\n" * 10_000
        expected += "".join(f"result {it[4:]}\n" for it in names if it not in (None, "gone"))
        assert written.read() == expected

    assert cat.returncode == (2 if None in names else 1), errors
    assert (errors.count(f" {name}:"), errors.count(" gone:")) == tuple(map(names.count, (None, "gone")))


# A cat that chases its own output mustn't fill the disk.
resource.setrlimit(resource.RLIMIT_FSIZE, (1 << 20, 1 << 20))
gathered_into_the_folder()
an_output_that_stays_empty()

# None stands for the output's own name.
for case in itertools.product(
    ("d/out", "d/run-1x", "d/@run-1@/run-1x"),
    ("w", "a"),
    ([None, "run-11", "gone"], ["gone", "run-12", None, "run-11", None], ["run-11", "gone"]),
    ("nothing", "balance", "rejoin", "another link"),
):
    try:
        any_output(*case)
    except Exception as failure:
        raise AssertionError(case) from failure
