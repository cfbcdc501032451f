#!/usr/bin/env -S python3 -B
# Runs the built program, $PROGRAM, on a disk that's made to refuse some renames, as NFS does. The
# library then links and unlinks in one call, which a simulated kill can't come in the middle of.
import ctypes
import errno
import itertools
import os
import platform
import shutil
import struct
from pathlib import Path

from helpers import attempt, balance_runs, contents_of, held, lookup, make_folder, messages_of
from helpers import run, save, write_runs

RENAME_NOREPLACE, RENAME_EXCHANGE = 1, 2


# From now on, a rename with one of these flags fails, in this process and those that it starts.
def refuse_renames(flags):
    renameat2 = {"x86_64": 316, "aarch64": 276}[platform.machine()]
    load, if_equal, if_any_bit, answer = 0x20, 0x15, 0x45, 0x06
    rules = [
        (load, 0, 0, 0),  # the call's number
        (if_equal, 0, 3, renameat2),
        (load, 0, 0, 48),  # its fifth argument
        (if_any_bit, 0, 1, flags),
        (answer, 0, 0, 0x00050000 | errno.EINVAL),
        (answer, 0, 0, 0x7FFF0000),  # allow it
    ]
    code = ctypes.create_string_buffer(b"".join(struct.pack("HBBI", *rule) for rule in rules))
    program = ctypes.create_string_buffer(struct.pack("HP", len(rules), ctypes.addressof(code)))
    prctl = ctypes.CDLL(None).prctl
    prctl.argtypes = [ctypes.c_ulong] * 5
    no_new_privileges, set_seccomp, filter_mode = 38, 22, 2
    assert prctl(no_new_privileges, 1, 0, 0, 0) == 0
    assert prctl(set_seccomp, filter_mode, ctypes.addressof(program), 0, 0) == 0


def deleted_after_a_kill_as_it_was_taken_in():
    top = b"runs"
    write_runs(top)
    balance_runs(top)
    Path("runs/run-200").write_text("result")
    with held("balance", top) as points:
        while lookup(top, b"run-200") in (None, b"runs/run-200"):
            next(points)

    assert run("find", top, "run-200") == b"runs/@run-2@/run-200\n"
    os.remove("runs/@run-2@/run-200")
    run("balance", top)
    assert attempt("cat", top, "run-200").stdout == b""


def versions_aside(name):
    return list(Path("d/.prefold/set-aside").glob("*/" + name))


def result(name):
    return attempt("cat", "d", name).stdout


def finish():
    return messages_of("balance", "d")


def versions(name):
    return {path.read_bytes() for path in versions_aside(name)} | ({result(name)} - {b""})


# For each point of a command in turn, writes `source` in a balanced folder, and kills the command
# there. Or it calls `meanwhile` there, and lets the command end. Yields what that call returned.
def at_each_point(command, source, meanwhile=None):
    for moment in itertools.count():
        shutil.rmtree("d", ignore_errors=True)
        make_folder(b"d", [b"a1", b"a2", b"b1", b"b2", b"c"], 5)
        run("balance", "d")
        save(source, b"first")
        arguments, answer = [source] if command == "add" else [], None

        # A command may refuse a name that has been taken meanwhile.
        with held(command, b"d", *arguments, exit_codes=(0, 1, 2) if meanwhile else (0,)) as points:
            if len(list(itertools.islice(points, moment))) < moment:
                assert moment > 1
                return
            if meanwhile:
                answer = meanwhile()
                list(points)
        yield answer


def kept_after_a_kill(command, source, may_be_unclear):
    for _ in at_each_point(command, source):
        message = finish()
        if result("a3") != b"first":
            assert may_be_unclear and b"deleted or written during an interrupted step" in message
            assert [path.read_bytes() for path in versions_aside("a3")] == [b"first"]


# Lookups miss a waiting file only while it's on its way through the holding folder.
def found_as_it_moves(command, may_be_held):
    for _ in at_each_point(command, "d/a3"):
        is_held = os.path.exists("d/.prefold/moving/a3") and not os.path.exists("d/@a@/a3")
        assert may_be_held or not is_held
        seen = (result("a3"), b"a3" in run("list", "d").split(), lookup(b"d", b"a3") is not None)
        assert seen == ((b"", False, False) if is_held else (b"first", True, True))


def deleted_after_a_kill(command, source):
    for _ in at_each_point(command, source):
        if path := lookup(b"d", b"a3"):
            os.remove(path)
            assert result("a3") == b"" and lookup(b"d", b"a3") is None
            finish()
            assert result("a3") == b"" and lookup(b"d", b"a3") is None


# The name's next file mustn't replace one that the kill left on its way.
def written_again_after_a_kill(command, source, next_command):
    for _ in at_each_point(command, source):
        if not os.path.exists(source):
            save(source, b"second")
            arguments = [source] if next_command == "add" else []
            attempt(next_command, "d", *arguments)
            finish()
            assert versions("a3") == {b"first", b"second"}


# Another file is put at the one name or the other, and the command goes on.
def beside_a_rival(command, source, rival):
    def replace():
        replaced = contents_of(rival)
        save(rival, b"second")
        return replaced

    for replaced in at_each_point(command, source, replace):
        finish()
        assert versions(os.path.basename(source)) >= {b"first", b"second"} - {replaced}


# A file that has a result's name is set aside, and is deleted there.
def deleted_from_where_it_was_set_aside():
    for _ in at_each_point("balance", "d/a1"):
        if paths := versions_aside("a1"):
            os.remove(*paths)
            run("remove", "d", "a1")
            finish()
            assert lookup(b"d", b"a1") is None


# A refusal lasts, so the disk refuses nothing, then the one kind, and then both.
for refused in (0, RENAME_NOREPLACE, RENAME_EXCHANGE):
    refuse_renames(refused)
    for command, source in itertools.product(("balance", "add"), ("d/a3", "d/@b@/a3")):
        kept_after_a_kill(command, source, may_be_unclear=refused != 0)
        deleted_after_a_kill(command, source)
        for next_command in ("balance", "add"):
            written_again_after_a_kill(command, source, next_command)
        for rival in (source, "d/@a@/a3"):
            beside_a_rival(command, source, rival)
    for command in ("balance", "add"):
        found_as_it_moves(command, may_be_held=refused != 0)
    beside_a_rival("balance", "d/a1", "d/a1")
    deleted_from_where_it_was_set_aside()

deleted_after_a_kill_as_it_was_taken_in()
