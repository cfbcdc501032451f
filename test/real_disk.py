#!/usr/bin/env python3
# Runs the built program, $PROGRAM, on a real disk: with awkward names, beside README.md's lookup
# rule, and on a large folder while it's killed over and over. An argument sets that folder's size.
import contextlib
import ctypes
import itertools
import os
import random
import shutil
import signal
import subprocess
import sys
import tempfile
import threading
import time
from pathlib import Path

sys.dont_write_bytecode = True
sys.path.append(str(Path(__file__).resolve().parent.parent / "examples"))
from lookup_rule import contents_of, look_at_home, look_in_top, lookup

PROGRAM = os.path.abspath(os.environ["PROGRAM"])


def run(*arguments):
    return subprocess.run([PROGRAM, *arguments], check=True, stdout=subprocess.PIPE).stdout


RULE = {function.__code__ for function in (lookup, look_at_home, look_in_top)}


def make_folder(top, names, limit):
    os.mkdir(top)
    for name in names:
        os.mknod(top + b"/" + name, 0o644)
    run("init", top, "--limit", str(limit))


def check_finished(top, names, limit):
    seen = []
    for folder, subfolders, files in os.walk(top):
        assert len(subfolders) + len(files) <= limit, folder
        if folder == top:
            subfolders.remove(b".prefold")
        seen += files
    assert sorted(seen) == sorted(names)


def awkward_names(limit):
    top = b"awkward-%d" % limit
    names = {b"\xff" * 254 + bytes([last]) for last in range(1, 256) if last != ord("/")}
    names |= {b"\xe9" * size for size in range(1, 256)}
    names |= {b"-n", b".hidden", b"...", b"a b", b"new\nline", b"100%", b"@", b"@@", b"x~y"}
    make_folder(top, names, limit)
    run("balance", top)
    check_finished(top, names, limit)
    assert run("find", top, "--", *names) == b"".join(lookup(top, name) + b"\n" for name in names)

    run("remove", top, "--", *(names - {b"-n"}))
    run("balance", top)
    assert sorted(os.listdir(top)) == [b"-n", b".prefold"]


def lookups_after_a_kill():
    top, names = b"routed", [b"%05d" % number for number in range(20_000)]
    make_folder(top, names, 10)
    run("balance", top)

    def time_to_find():
        began = time.monotonic()
        run("find", top, *names)
        return time.monotonic() - began

    usual = time_to_find()

    # What a step that moves no file leaves if it's killed just after it has changed the record.
    record = Path("routed/.prefold/routes")
    heading, generation, rest = record.read_text().split("\n", 2)
    following = int(generation.split()[1]) + 1
    record.rename(record.with_name("routes.previous"))
    record.write_text(f"{heading}\ngeneration {following}\n{rest}")
    record.with_name(f"unconfirmed-{following}").touch()
    after_kill = time_to_find()
    assert after_kill < 10 * usual + 3, (usual, after_kill)


PTRACE_TRACEME, PTRACE_SYSCALL = 0, 24
ptrace = ctypes.CDLL(None).ptrace
ptrace.argtypes = [ctypes.c_long] * 4


def entries(top):
    return {
        (folder, name, os.lstat(folder + b"/" + name).st_ino)
        for folder, subfolders, files in os.walk(top)
        for name in subfolders + files
    }


# Starts a command, and gives an iterator that runs it until the next call that changes a name in
# the tree, and holds it there. It's killed at the end of the block.
@contextlib.contextmanager
def held(command, top, *arguments, exit_codes=(0,)):
    pid = os.fork()
    if pid == 0:
        try:
            os.dup2(os.open(os.devnull, os.O_WRONLY), 1)
            os.dup2(1, 2)
            if ptrace(PTRACE_TRACEME, 0, 0, 0) == 0:
                os.execv(PROGRAM, [PROGRAM, command, top, *arguments])
        finally:
            os._exit(127)

    status = os.waitpid(pid, 0)[1]

    def points():
        nonlocal status
        before = entries(top)
        while os.WIFSTOPPED(status):
            if entries(top) != before:
                yield
                before = entries(top)
            for _ in ("enter a call", "leave it"):
                if os.WIFSTOPPED(status):
                    assert ptrace(PTRACE_SYSCALL, pid, 0, 0) == 0
                    status = os.waitpid(pid, 0)[1]
        assert os.WIFEXITED(status) and os.WEXITSTATUS(status) in exit_codes, status

    try:
        yield points()
    finally:
        if os.WIFSTOPPED(status):
            os.kill(pid, signal.SIGKILL)
            os.waitpid(pid, 0)


def is_about_to_commit(top):
    return all(os.path.exists(top + b"/.prefold/routes." + end) for end in (b"next", b"previous"))


def deleted_as_the_record_changes():
    top = b"runs"
    make_folder(top, [b"run-%d" % number for number in range(10, 50)], 20)
    with held("balance", top) as points:
        while not is_about_to_commit(top):
            next(points)
        os.remove(lookup(top, b"run-49"))
        next(points)

    assert subprocess.run([PROGRAM, "find", top, "run-49"], capture_output=True).returncode == 1
    assert lookup(top, b"run-49") is None


# A folder that's about to be split or rejoined, and what each name should hold.
class Scene:
    top, victim, newcomer = b"scene", b"a \xff~", b"a3"

    def __init__(self, work):
        self.files = {name: b"first" for name in (self.victim, b"a2", b"b1", b"b2", b"c")}
        shutil.rmtree(self.top, ignore_errors=True)
        os.mkdir(self.top)
        for name, contents in self.files.items():
            self.save(self.top + b"/" + name, contents)
        run("init", self.top, "--limit", "4")
        if work == "rejoin":
            run("balance", self.top)
            run("init", self.top, "--limit", "20")

    def save(self, path, contents):
        Path("draft").write_bytes(contents)
        os.rename("draft", path)

    # Deletes the victim, if `contents` is None, or else replaces it.
    def change(self, contents):
        path = lookup(self.top, self.victim)
        os.remove(path) if contents is None else self.save(path, contents)
        self.files[self.victim] = contents

    def check(self):
        names = list({**self.files, self.newcomer: None})
        paths = {name: lookup(self.top, name) for name in names}
        found = subprocess.run([PROGRAM, "find", self.top, *names], capture_output=True).stdout
        assert found.splitlines() == [path for path in paths.values() if path], (found, paths)
        assert run("list", self.top).splitlines() == sorted(filter(paths.get, names))
        for name, contents in self.files.items():
            assert (paths[name] and contents_of(paths[name])) == contents, name

    # Changes the victim just before the record changes, and kills the step `later` points on.
    # Returns False if it has no such point.
    def change_and_kill(self, contents, later):
        with held("balance", self.top) as points:
            while not is_about_to_commit(self.top):
                next(points)
            self.change(contents)
            return len(list(itertools.islice(points, later))) == later


# A lookup takes no lock, so to it a step that's held is as good as killed.
def rule_after_a_change_at_each_point(work, contents):
    for moment in itertools.count():
        scene, is_changed = Scene(work), False
        with held("balance", scene.top) as points:
            for at, _ in enumerate(points):
                if at == moment:
                    scene.change(contents)
                    is_changed = True
                if is_changed:
                    scene.check()
        if not is_changed:
            assert moment > 15
            return


def rule_after_a_kill_at_each_point(work, contents):
    for later in itertools.count():
        scene = Scene(work)
        if not scene.change_and_kill(contents, later):
            assert later > 8
            return

        scene.save(scene.top + b"/" + scene.newcomer, b"new")
        scene.check()
        with held("balance", scene.top) as points:
            for _ in points:
                scene.check()


# A job writes a file at each point in turn, which the rule misses only under a pending rejoin.
def rule_after_a_write_at_each_point(work):
    for moment in itertools.count():
        scene = Scene(work)
        with held("balance", scene.top) as points:
            if len(list(itertools.islice(points, moment + 1))) <= moment:
                assert moment > 15
                return

            scene.save(scene.top + b"/" + scene.newcomer, b"new")
            for _ in itertools.chain([None], points):
                is_pending = work == "rejoin" and os.path.exists("scene/.prefold/routes.next")
                scene.files[scene.newcomer] = None if is_pending else b"new"
                scene.check()


# Follows the rule, and balances before one of its lines. Also returns whether it had that line.
def lookup_beside_balance(top, name, moment):
    lines = itertools.count()

    def trace(frame, event, _):
        if frame.f_code not in RULE:
            return None
        if event == "line" and next(lines) == moment:
            subprocess.run([PROGRAM, "balance", top], check=True, capture_output=True)
        return trace

    sys.settrace(trace)
    path = lookup(top, name)
    sys.settrace(None)
    return path, next(lines) > moment


# The step is resumed, and ends, before each line of the script in turn.
def rule_beside_recovery(work, contents):
    for moment in itertools.count():
        scene = Scene(work)
        scene.change_and_kill(contents, 1)
        path, has_balanced = lookup_beside_balance(scene.top, scene.victim, moment)
        assert (path is None) == (contents is None), moment
        if not has_balanced:
            return


# So it is here, where the top folder has a waiting file, or else a deleted file's last link.
def rule_beside_intake(is_waiting):
    for moment in itertools.count():
        scene = Scene("split")
        scene.change_and_kill(b"second", 1)
        if is_waiting:
            scene.save(scene.top + b"/" + scene.newcomer, b"new")
        else:
            os.remove(lookup(scene.top, b"a2"))
        name = scene.newcomer if is_waiting else b"a2"
        path, has_balanced = lookup_beside_balance(scene.top, name, moment)
        assert (path is not None) == is_waiting, moment
        if not has_balanced:
            return


# Holds a process still, so that a path that's looked up stays the file's own.
@contextlib.contextmanager
def stopped(process):
    if process.poll() is None:
        os.kill(process.pid, signal.SIGSTOP)
        os.waitid(os.P_PID, process.pid, os.WSTOPPED | os.WEXITED | os.WNOWAIT)
    try:
        yield
    finally:
        process.send_signal(signal.SIGCONT)


def killed_repeatedly(size):
    top, limit, choose = b"large", 1000, random.Random(1)
    kept = [b"result-%07d.csv" % number for number in range(size)]
    # These are spread among the others, so every step moves some.
    doomed = [name + b".old" for name in kept[:: size // 300]]
    choose.shuffle(doomed)
    make_folder(top, kept + doomed, limit)

    missed, done = [], threading.Event()

    def keep_looking():
        while not done.wait(0.001):
            name = random.choice(kept)
            if lookup(top, name) is None:
                missed.append(name)

    reader = threading.Thread(target=keep_looking)
    reader.start()
    try:
        began = time.monotonic()
        assert subprocess.run([PROGRAM, "balance", top, "--steps", "1"]).returncode == 3
        step_time = time.monotonic() - began

        added = []
        for turn in range(10):
            with subprocess.Popen([PROGRAM, "balance", top]) as balancer:
                time.sleep(choose.uniform(0, step_time))
                with stopped(balancer):
                    for name in doomed[-30:-20]:
                        os.remove(lookup(top, name))
                time.sleep(choose.uniform(0, 0.5 * step_time))
                balancer.kill()

            run("remove", top, *doomed[-10:])
            for name in doomed[-20:-10]:
                os.remove(lookup(top, name))
            del doomed[-30:]

            added.append(choose.choice(kept) + b".%d" % turn)
            os.mknod(added[-1], 0o644)
            run("add", top, added[-1])
        run("balance", top)
    finally:
        done.set()
        reader.join()

    assert not missed, missed
    check_finished(top, kept + doomed + added, limit)

    run("init", top, "--limit", str(4 * size))
    run("balance", top)
    assert len(os.listdir(top)) == len(kept + doomed + added) + 1


if __name__ == "__main__":
    with tempfile.TemporaryDirectory(dir=".") as scratch:
        start = os.getcwd()
        os.chdir(scratch)
        try:
            for limit in (3, 100):
                awkward_names(limit)
            lookups_after_a_kill()
            deleted_as_the_record_changes()
            for work, contents in itertools.product(("split", "rejoin"), (None, b"second")):
                rule_after_a_change_at_each_point(work, contents)
                rule_after_a_kill_at_each_point(work, contents)
                rule_beside_recovery(work, contents)
            for work in ("split", "rejoin"):
                rule_after_a_write_at_each_point(work)
            for is_waiting in (False, True):
                rule_beside_intake(is_waiting)
            killed_repeatedly(int(sys.argv[1]) if sys.argv[1:] else 60_000)
        finally:
            os.chdir(start)
