# What the scripts here share. They run the built program, $PROGRAM, on a real disk.
import contextlib
import ctypes
import os
import signal
import subprocess
import sys
import tempfile
from pathlib import Path

sys.path.append(str(Path(__file__).resolve().parent.parent / "examples"))
from lookup_rule import contents_of, look_at_home, look_in_top, lookup

PROGRAM = os.path.abspath(os.environ["PROGRAM"])


# Runs a command that has to succeed, and returns its output.
def run(*arguments):
    return subprocess.run([PROGRAM, *arguments], check=True, stdout=subprocess.PIPE).stdout


# Runs a command that may fail, and returns how it ended.
def attempt(*arguments, input=b"", stdout=subprocess.PIPE):
    return subprocess.run([PROGRAM, *arguments], input=input, stdout=stdout, stderr=subprocess.PIPE)


# Runs a command that has to succeed, and returns its messages in place of showing them.
def messages_of(*arguments):
    outcome = attempt(*arguments)
    assert outcome.returncode == 0, outcome
    return outcome.stderr


# Works in a new folder inside the current one, which is removed afterward.
@contextlib.contextmanager
def scratch_folder():
    start = os.getcwd()
    with tempfile.TemporaryDirectory(dir=".") as scratch:
        os.chdir(scratch)
        try:
            yield
        finally:
            os.chdir(start)


# Puts a new file at a path in one rename, as a careful job does.
def save(path, contents):
    Path("draft").write_bytes(contents)
    os.rename("draft", path)


# Makes a folder of empty files, and sets it up.
def make_folder(top, names, limit):
    os.mkdir(top)
    for name in names:
        os.mknod(top + b"/" + name, 0o644)
    run("init", top, "--limit", str(limit))


RUN_NUMBERS = range(10, 50)


# Makes a flat folder of run-10 to run-49, and doesn't set it up.
def write_runs(top):
    os.mkdir(top)
    for number in RUN_NUMBERS:
        Path(os.fsdecode(top), f"run-{number}").write_text(f"result {number}\n")


# Sets such a folder up, and splits it into @run-1@ to @run-4@.
def balance_runs(top):
    run("init", top, "--limit", "20")
    run("balance", top)


PTRACE_TRACEME, PTRACE_SYSCALL = 0, 24
ptrace = ctypes.CDLL(None).ptrace
ptrace.argtypes = [ctypes.c_long] * 4


# A command that runs only as far as it's told to. `outputs` maps descriptors to the paths that they
# write to.
class Traced:
    def __init__(self, arguments, outputs):
        self.pid = os.fork()
        if self.pid == 0:
            try:
                for descriptor, path in outputs.items():
                    os.dup2(os.open(path, os.O_WRONLY | os.O_CREAT | os.O_TRUNC), descriptor)
                if ptrace(PTRACE_TRACEME, 0, 0, 0) == 0:
                    os.execv(PROGRAM, [PROGRAM, *arguments])
            finally:
                os._exit(127)
        self.wait()

    def wait(self):
        self.status = os.waitpid(self.pid, 0)[1]

    def is_alive(self):
        return os.WIFSTOPPED(self.status)

    # Runs until it enters a system call or leaves one, if it hasn't ended.
    def advance(self):
        if self.is_alive():
            assert ptrace(PTRACE_SYSCALL, self.pid, 0, 0) == 0
            self.wait()

    def kill(self):
        if self.is_alive():
            os.kill(self.pid, signal.SIGKILL)
            self.wait()


def entries(top):
    return {
        (folder, name, os.lstat(folder + b"/" + name).st_ino)
        for folder, subfolders, files in os.walk(top)
        for name in subfolders + files
    }


# Starts a command, and gives an iterator that runs it until the next call that changes a name in
# the tree, and holds it there. It's killed at the end of the block.
@contextlib.contextmanager
def held(command, top, *arguments, exit_codes=(0,)):
    process = Traced([command, top, *arguments], {1: os.devnull, 2: os.devnull})

    def points():
        before = entries(top)
        while process.is_alive():
            if entries(top) != before:
                yield
                before = entries(top)
            for _ in ("enter a call", "leave it"):
                process.advance()
        assert os.waitstatus_to_exitcode(process.status) in exit_codes, process.status

    try:
        yield points()
    finally:
        process.kill()
