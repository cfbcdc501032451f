#!/usr/bin/env -S python3 -B
# Runs the built program's `list` and `--stdin` on a real disk: beside a plain reading of patterns,
# with steps between its system calls, and on a large folder. An argument sets that folder's size.
import fcntl
import itertools
import os
import platform
import random
import re
import shutil
import subprocess
import sys
import time
from pathlib import Path

from helpers import PROGRAM, Traced, attempt, lookup, make_folder, run, scratch_folder


def ended(names, ending=b"\n"):
    return b"".join(name + ending for name in names)


PLAIN, IN_BRACKET = rb"\\.|[^\\[]", rb"\\.|[^\\\]]"


# README.md's patterns, as regular expressions. Returns None for a bad one.
def translated(pattern):
    parts = re.findall(rb"\[(?:%s)*\]|%s" % (IN_BRACKET, PLAIN), pattern, re.S)
    if not pattern or b"/" in pattern or b"".join(parts) != pattern:
        return None
    expression = b""
    for part in parts:
        if part.startswith(b"["):
            negation, body = re.fullmatch(rb"\[([!^]?)(.*)\]", part, re.S).groups()
            ends = re.findall(rb"(%s)(?:-(%s))?" % (IN_BRACKET, IN_BRACKET), body, re.S)
            ranges = [(low[-1], (high or low)[-1]) for low, high in ends]
            if not ranges or any(low > high for low, high in ranges):
                return None
            members = b"".join(rb"\x%02x-\x%02x" % pair for pair in ranges)
            expression += (b"[^%s]" if negation else b"[%s]") % members
        else:
            expression += {b"*": b".*", b"?": b"."}.get(part, rb"\x%02x" % part[-1])
    return re.compile(expression, re.S)


def random_patterns(limit):
    top, choose = b"odd-%d" % limit, random.Random(limit)
    letters = [bytes([byte]) for byte in b"ab-]![*\\.\n\r\xc3\xa9\xff"]
    names = {b"".join(choose.choices(letters, k=choose.randint(1, 4))) for _ in range(600)}
    names = sorted(names - {b".", b".."} | {b"\xff" * 255, b"\xef\xbb\xbfa", "\U0010feff".encode()})
    make_folder(top, names, limit)
    run("balance", top)
    assert run("list", top, "--null") == ended(names, b"\0")

    pieces = letters + [b"*", b"*", b"?", b"[", b"]", b"[!", b"[^", b"[a-", b"-b]", b"a]"]
    for _ in range(1000):
        patterns = [b"".join(choose.choices(pieces, k=choose.randint(1, 4))) for _ in range(2)]
        outcome = attempt("list", top, "--null", "--", *patterns)
        expressions = [translated(pattern) for pattern in patterns]
        if None in expressions:
            expected = (2, b"")
        else:
            matches = [set(filter(each.fullmatch, names)) for each in expressions]
            expected = (0 if all(matches) else 1, ended(sorted(set.union(*matches)), b"\0"))
        assert (outcome.returncode, outcome.stdout) == expected, patterns

    # The parts of a name with a line break are other results' names, which have to stay.
    for pattern, options in ((b"*\r", []), (b"?*\n*", []), (b"???*", []), (b"??*", ["--null"])):
        listed = attempt("list", top, pattern, *options).stdout
        assert attempt("remove", top, "--stdin", *options, input=listed).returncode == 0
        doomed = filter(translated(pattern).fullmatch, names)
        names = sorted(set(names) - {name for name in doomed if options or b"\n" not in name})
        assert run("list", top, "--null") == ended(names, b"\0")


# Runs `list`, and calls `meanwhile` with a folder's path before each call that reads its entries.
def traced_list(top, patterns, meanwhile):
    getdents = {"x86_64": "217", "aarch64": "61"}[platform.machine()]
    lister = Traced(["list", top, *patterns], {1: "listed"})
    pid = lister.pid
    for is_entering in itertools.cycle((True, False)):
        lister.advance()
        if not lister.is_alive():
            assert lister.status == 0
            return Path("listed").read_bytes()
        number, descriptor = Path(f"/proc/{pid}/syscall").read_text().split()[:2]
        if is_entering and number == getdents:
            folder = os.readlink(f"/proc/{pid}/fd/{int(descriptor, 16)}")

            # The runtime may list its own descriptors as it starts.
            if folder != f"/proc/{pid}/fd":
                meanwhile(os.path.relpath(folder, top))


def numbered(size):
    return [b"run-%d" % number for number in range(size)]


def reads_few_folders():
    make_folder(b"few", numbered(3000), 50)
    run("balance", "few")
    folders = set()
    listed = traced_list("few", ["run-12[34]*", "run-7"], folders.add)
    is_match = re.compile(rb"run-(12[34].*|7)").fullmatch
    assert listed == ended(sorted(filter(is_match, numbered(3000))))
    homes = {os.path.dirname(lookup(b"few", name))[4:].decode() for name in listed.split()}
    above = {str(parent) for home in homes for parent in Path(home).parents}
    assert homes <= folders <= homes | above, (homes, folders)


def waiting_files_cost_no_reads():
    make_folder(b"waiting", numbered(3000), 50)
    run("balance", "waiting")
    before, after, logs = [], [], [b"run-123.log", b"run-1239.log", b"run-124.log"]
    listed = traced_list("waiting", ["run-12[34]*"], before.append).split()
    for name in logs + [b"run-123", b"run-7.log"]:
        os.mknod(b"waiting/" + name, 0o644)
    assert traced_list("waiting", ["run-12[34]*"], after.append) == ended(sorted(listed + logs))
    assert after == before


# Files are taken in before each read of a folder's entries in turn.
def beside_intake():
    names, logs = numbered(100), [name + b".log" for name in numbered(100)]
    for moment in itertools.count():
        shutil.rmtree("intake", ignore_errors=True)
        make_folder(b"intake", names, 40)
        run("balance", "intake")
        for name in logs:
            os.mknod(b"intake/" + name, 0o644)
        reads = itertools.count()

        def take_in(_):
            if next(reads) == moment:
                run("balance", "intake")

        assert traced_list("intake", [], take_in) == ended(sorted(names + logs)), moment
        if next(reads) <= moment:
            return


# A folder takes several calls to read, and files can leave it and come back between those.
def beside_random_steps(seed):
    choose, names = random.Random(seed), sorted(numbered(1200))
    shutil.rmtree("busy", ignore_errors=True)
    make_folder(b"busy", names, 5000)
    rounds = iter(range(12))

    def balance_a_little(_):
        if choose.random() < 0.6 and next(rounds, None) is not None:
            run("init", "busy", "--limit", choose.choice(("60", "400", "5000")))
            steps, batch = choose.choice(("1", "1", "2")), choose.choice(("1", "300", "2000"))
            outcome = attempt("balance", "busy", "--steps", steps, "--batch", batch)
            assert outcome.returncode in (0, 3)

    balance_a_little(None)
    assert traced_list("busy", [], balance_a_little) == ended(names), seed


# The record changes as each folder is read, and there's always more to do.
def beside_endless_balancing(limits):
    names, last_folder = sorted(numbered(1000)), None
    shutil.rmtree("endless", ignore_errors=True)
    make_folder(b"endless", names, limits[0])
    run("balance", "endless")
    steps, limits = itertools.count(), itertools.cycle(limits)

    def step(folder):
        nonlocal last_folder
        if folder != last_folder:
            assert next(steps) < 300
            while attempt("balance", "endless", "--steps", "1", "--batch", "1").returncode == 0:
                run("init", "endless", "--limit", str(next(limits)))
        last_folder = folder

    assert traced_list("endless", [], step) == ended(names)
    assert next(steps) > 1


# A full pipe holds `list` up in the middle of a name, whose first bytes are another result's name.
def killed_as_it_writes():
    matches = [b"%05d-x" % number + b"x" * 199 for number in range(200)]
    others = [name[:size] for name in matches for size in range(5, len(name))]
    make_folder(b"cut", matches + others, 1000)
    reader, writer = os.pipe()
    fcntl.fcntl(writer, fcntl.F_SETPIPE_SZ, 4096)
    with subprocess.Popen([PROGRAM, "list", "cut", "?" * 206], stdout=writer) as lister:
        os.close(writer)
        start = os.read(reader, 1)
        lister.kill()
    with open(reader, "rb") as rest:
        listed = start + rest.read()
    assert 0 < len(listed) < len(ended(matches))
    assert attempt("remove", "cut", "--stdin", input=listed).returncode == 2
    assert run("list", "cut") == ended(sorted(matches + others))


def large_folder(size):
    names = sorted(numbered(size))
    make_folder(b"large", names, 1000)
    with subprocess.Popen([PROGRAM, "balance", "large"], stdout=subprocess.DEVNULL) as balancer:
        while balancer.poll() is None:
            assert run("list", "large") == ended(names)
    assert balancer.returncode == 0

    # A tenth of the files go back to the top folder, as if jobs had just written them.
    paths = attempt("find", "large", "--stdin", input=ended(names[::10])).stdout.split()
    for path, name in zip(paths, names[::10], strict=True):
        os.rename(path, b"large/" + name)
    assert run("list", "large") == ended(names)

    # In a smaller folder, names come more than once.
    million = ended(itertools.islice(itertools.cycle(names), 1_000_000))
    missing = max(1_000_000 - size, 0)
    for command, expected in (("find", (1_000_000, 0)), ("cat", (0, 0)), ("remove", (0, missing))):
        began = time.monotonic()
        outcome = attempt(command, "large", "--stdin", input=million)
        print(f"{command} took {time.monotonic() - began:.1f} s for a million names")
        assert (outcome.stdout.count(b"\n"), outcome.stderr.count(b"no such result\n")) == expected
        assert outcome.returncode == (1 if expected[1] else 0)
    assert run("list", "large") == ended(names[1_000_000:])


with scratch_folder():
    for limit in (3, 40):
        random_patterns(limit)
    reads_few_folders()
    waiting_files_cost_no_reads()
    beside_intake()
    for seed in range(30):
        beside_random_steps(seed)
    for limits in ((20, 5000), (5000, 20)):
        beside_endless_balancing(limits)
    killed_as_it_writes()
    large_folder(int(sys.argv[1]) if sys.argv[1:] else 40_000)
