#!/usr/bin/env python3
# Runs the built program, $PROGRAM, on a disk that's made to refuse some renames, as NFS does. The
# library then links and unlinks in one call, which a simulated kill can't come in the middle of.
import ctypes
import errno
import os
import platform
import struct
import subprocess
import sys
from pathlib import Path

sys.dont_write_bytecode = True
from real_disk import PROGRAM, held, lookup, make_folder, run

RENAME_NOREPLACE, RENAME_EXCHANGE = 1, 2


# From now on, a rename with one of these flags fails, in this process and those that it starts.
def refuse_renames(flags):
    renameat2 = {"x86_64": 316, "aarch64": 276}[platform.machine()]
    load, if_equal, if_any_bit, answer = 0x20, 0x15, 0x45, 0x06
    rules = [
        (load, 0, 0, 0),  # the call's number
        (if_equal, 0, 3, renameat2),
        (load, 0, 0, 48),  # its fifth argument
        (if_any_bit, 0, 1, flags),
        (answer, 0, 0, 0x00050000 | errno.EINVAL),
        (answer, 0, 0, 0x7FFF0000),  # allow it
    ]
    code = ctypes.create_string_buffer(b"".join(struct.pack("HBBI", *rule) for rule in rules))
    program = ctypes.create_string_buffer(struct.pack("HP", len(rules), ctypes.addressof(code)))
    prctl = ctypes.CDLL(None).prctl
    prctl.argtypes = [ctypes.c_ulong] * 5
    no_new_privileges, set_seccomp, filter_mode = 38, 22, 2
    assert prctl(no_new_privileges, 1, 0, 0, 0) == 0
    assert prctl(set_seccomp, filter_mode, ctypes.addressof(program), 0, 0) == 0


def deleted_after_a_kill_as_it_was_taken_in():
    top = b"runs"
    make_folder(top, [b"run-%d" % number for number in range(10, 50)], 20)
    run("balance", top)
    Path("runs/run-200").write_text("result")
    with held("balance", top) as points:
        while lookup(top, b"run-200") is None:
            next(points)

    assert run("find", top, "run-200") == b"runs/@run-2@/run-200\n"
    os.remove("runs/@run-2@/run-200")
    run("balance", top)
    assert subprocess.run([PROGRAM, "cat", top, "run-200"], capture_output=True).stdout == b""


refuse_renames(RENAME_NOREPLACE | RENAME_EXCHANGE)
deleted_after_a_kill_as_it_was_taken_in()
