#!/usr/bin/env python3
# Runs cat in the built program, $PROGRAM, with a result as its standard output. A simulated
# program's output is never a file.
import resource
import subprocess
import sys
from pathlib import Path

sys.dont_write_bytecode = True
from real_disk import PROGRAM, run

NUMBERS = range(10, 50)


def make_runs(top):
    Path(top).mkdir()
    for number in NUMBERS:
        Path(f"{top}/run-{number}").write_text(f"result {number}\n")
    run("init", top, "--limit", "20")
    run("balance", top)


def gathered_into_the_folder():
    make_runs("r")
    with open("r/run-all", "w") as output:
        names = run("list", "r", "run-*")
        ended = subprocess.run(
            [PROGRAM, "cat", "r", "--stdin"], input=names, stdout=output, stderr=subprocess.PIPE
        )
    assert Path("r/run-all").read_text() == "".join(f"result {number}\n" for number in NUMBERS)
    assert ended.returncode == 2 and b"run-all" in ended.stderr, ended


# A cat that chases its own output mustn't fill the disk.
resource.setrlimit(resource.RLIMIT_FSIZE, (1 << 20, 1 << 20))
gathered_into_the_folder()
