#!/usr/bin/env -S python3 -B
# Runs the built program, $PROGRAM, on a real disk: with awkward names, and on a large folder while
# it's killed over and over. An argument sets that folder's size.
import contextlib
import os
import random
import signal
import subprocess
import sys
import threading
import time
from pathlib import Path

from helpers import PROGRAM, attempt, lookup, make_folder, run, scratch_folder


def check_finished(top, names, limit):
    seen = []
    for folder, subfolders, files in os.walk(top):
        assert len(subfolders) + len(files) <= limit, folder
        if folder == top:
            subfolders.remove(b".prefold")
        seen += files
    assert sorted(seen) == sorted(names)


def awkward_names(limit):
    top = b"awkward-%d" % limit
    names = {b"\xff" * 254 + bytes([last]) for last in range(1, 256) if last != ord("/")}
    names |= {b"\xe9" * size for size in range(1, 256)}
    names |= {b"-n", b".hidden", b"...", b"a b", b"new\nline", b"100%", b"@", b"@@", b"x~y"}
    make_folder(top, names, limit)
    run("balance", top)
    check_finished(top, names, limit)
    assert run("find", top, "--", *names) == b"".join(lookup(top, name) + b"\n" for name in names)

    run("remove", top, "--", *(names - {b"-n"}))
    run("balance", top)
    assert sorted(os.listdir(top)) == [b"-n", b".prefold"]


def lookups_after_a_kill():
    top, names = b"routed", [b"%05d" % number for number in range(20_000)]
    make_folder(top, names, 10)
    run("balance", top)

    def time_to_find():
        began = time.monotonic()
        run("find", top, *names)
        return time.monotonic() - began

    usual = time_to_find()

    # What a step that moves no file leaves if it's killed just after it has changed the record.
    record = Path("routed/.prefold/routes")
    heading, generation, rest = record.read_text().split("\n", 2)
    following = int(generation.split()[1]) + 1
    record.rename(record.with_name("routes.previous"))
    record.write_text(f"{heading}\ngeneration {following}\n{rest}")
    record.with_name(f"unconfirmed-{following}").touch()
    after_kill = time_to_find()
    assert after_kill < 10 * usual + 3, (usual, after_kill)


# Holds a process still, so that a path that's looked up stays the file's own.
@contextlib.contextmanager
def stopped(process):
    if process.poll() is None:
        os.kill(process.pid, signal.SIGSTOP)
        os.waitid(os.P_PID, process.pid, os.WSTOPPED | os.WEXITED | os.WNOWAIT)
    try:
        yield
    finally:
        process.send_signal(signal.SIGCONT)


def killed_repeatedly(size):
    top, limit, choose = b"large", 1000, random.Random(1)
    kept = [b"result-%07d.csv" % number for number in range(size)]
    # These are spread among the others, so every step moves some.
    doomed = [name + b".old" for name in kept[:: size // 300]]
    choose.shuffle(doomed)
    make_folder(top, kept + doomed, limit)

    missed, done = [], threading.Event()

    def keep_looking():
        while not done.wait(0.001):
            name = random.choice(kept)
            if lookup(top, name) is None:
                missed.append(name)

    reader = threading.Thread(target=keep_looking)
    reader.start()
    try:
        began = time.monotonic()
        assert attempt("balance", top, "--steps", "1").returncode == 3
        step_time = time.monotonic() - began

        added = []
        for turn in range(10):
            with subprocess.Popen([PROGRAM, "balance", top]) as balancer:
                time.sleep(choose.uniform(0, step_time))
                with stopped(balancer):
                    for name in doomed[-30:-20]:
                        os.remove(lookup(top, name))
                time.sleep(choose.uniform(0, 0.5 * step_time))
                balancer.kill()

            run("remove", top, *doomed[-10:])
            for name in doomed[-20:-10]:
                os.remove(lookup(top, name))
            del doomed[-30:]

            added.append(choose.choice(kept) + b".%d" % turn)
            os.mknod(added[-1], 0o644)
            run("add", top, added[-1])
        run("balance", top)
    finally:
        done.set()
        reader.join()

    assert not missed, missed
    check_finished(top, kept + doomed + added, limit)

    run("init", top, "--limit", str(4 * size))
    run("balance", top)
    assert len(os.listdir(top)) == len(kept + doomed + added) + 1


with scratch_folder():
    for limit in (3, 100):
        awkward_names(limit)
    lookups_after_a_kill()
    killed_repeatedly(int(sys.argv[1]) if sys.argv[1:] else 60_000)
