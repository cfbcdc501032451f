#!/usr/bin/env python3
# Runs the built program, $PROGRAM, in folders with ACLs, which the simulated disk doesn't have. It
# stays user 0 throughout, and stands for anyone else by giving up root's capabilities.
import ctypes
import os
import struct
import subprocess
import sys
from pathlib import Path

sys.dont_write_bytecode = True
from real_disk import PROGRAM, run

ACCESS, DEFAULT = "system.posix_acl_access", "system.posix_acl_default"
OWNER, USER, OWNING_GROUP, GROUP, MASK, OTHERS = 1, 2, 4, 8, 16, 32
NO_ID = 0xFFFFFFFF


# An ACL here maps each tag, or each tag and id, to its rights.
def set_acl(path, acl, attribute=ACCESS):
    entries = sorted((key if type(key) is tuple else (key, NO_ID), acl[key]) for key in acl)
    packed = (struct.pack("<HHI", tag, rights, who) for (tag, who), rights in entries)
    os.setxattr(path, attribute, struct.pack("<I", 2) + b"".join(packed))


# From now on, the programs that this process starts have no capabilities.
def drop_capabilities():
    drop_from_bounding_set = 24
    for capability in range(64):
        ctypes.CDLL(None).prctl(drop_from_bounding_set, capability, 0, 0, 0)


def is_allowed(*command):
    ended = subprocess.run(command, preexec_fn=drop_capabilities, capture_output=True)
    assert ended.returncode == 0 or b"denied" in ended.stderr, ended
    return ended.returncode == 0


def make_runs(top, group, named):
    os.mkdir(top)
    for number in range(10, 50):
        Path(f"{top}/run-{number}").write_text(f"result {number}\n")
    os.chown(top, 12, group)
    set_acl(top, {OWNER: 7, OWNING_GROUP: 5, MASK: 7, OTHERS: 0, **named})


def a_group_that_could_only_read():
    make_runs("r", 0, {(USER, 14): 7})
    assert not is_allowed("rm", "-f", "r/run-10")
    run("init", "r", "--limit", "20")
    run("balance", "r")
    assert not is_allowed("rm", "-f", "r/@run-1@/run-10")
    assert not is_allowed("sh", "-c", "echo junk > r/.prefold/routes")
    assert is_allowed(PROGRAM, "cat", "r", "run-10")


def a_colleague_who_could_read_by_the_acl():
    make_runs("s", 13, {(USER, 0): 5})
    assert is_allowed("cat", "s/run-10")
    run("init", "s", "--limit", "20")
    run("balance", "s")
    assert is_allowed(PROGRAM, "cat", "s", "run-10")


os.umask(0o022)
try:
    assert os.geteuid() == os.getegid() == 0
    os.mkdir("probe")
    os.chown("probe", 12, 13)
    set_acl("probe", {OWNER: 7, (USER, 14): 7, OWNING_GROUP: 0, MASK: 7, OTHERS: 0})
    assert not is_allowed("ls", "probe")
except (AssertionError, OSError):
    Path(os.environ["SKIP_FILE"]).write_text("it needs root, and a disk that has ACLs")
    sys.exit()

a_group_that_could_only_read()
a_colleague_who_could_read_by_the_acl()
