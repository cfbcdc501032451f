#!/usr/bin/env -S python3 -B
# Runs the built program, $PROGRAM, in folders with ACLs, which the simulated disk doesn't have. It
# stays user 0 throughout, and stands for anyone else by giving up root's capabilities.
import ctypes
import itertools
import os
import random
import shutil
import stat
import struct
import subprocess
import sys
from pathlib import Path

from helpers import PROGRAM, balance_runs, held, messages_of, run, write_runs

ACCESS, DEFAULT = "system.posix_acl_access", "system.posix_acl_default"
OWNER, USER, OWNING_GROUP, GROUP, MASK, OTHERS = 1, 2, 4, 8, 16, 32
NO_ID = 0xFFFFFFFF


# An ACL here maps each tag, or each tag and id, to its rights.
def set_acl(path, acl, attribute=ACCESS):
    entries = sorted((key if type(key) is tuple else (key, NO_ID), acl[key]) for key in acl)
    packed = (struct.pack("<HHI", tag, rights, who) for (tag, who), rights in entries)
    os.setxattr(path, attribute, struct.pack("<I", 2) + b"".join(packed))


# From now on, the programs that this process starts have no capabilities.
def drop_capabilities():
    drop_from_bounding_set = 24
    for capability in range(64):
        ctypes.CDLL(None).prctl(drop_from_bounding_set, capability, 0, 0, 0)


def is_allowed(*command):
    ended = subprocess.run(command, preexec_fn=drop_capabilities, capture_output=True)
    assert ended.returncode == 0 or b"denied" in ended.stderr, ended
    return ended.returncode == 0


def write_runs_with_acl(top, group, named):
    write_runs(top)
    os.chown(top, 12, group)
    set_acl(top, {OWNER: 7, OWNING_GROUP: 5, MASK: 7, OTHERS: 0, **named})


def a_group_that_could_only_read():
    write_runs_with_acl("r", 0, {(USER, 14): 7})
    assert not is_allowed("rm", "-f", "r/run-10")
    balance_runs("r")
    assert not is_allowed("rm", "-f", "r/@run-1@/run-10")
    assert not is_allowed("sh", "-c", "echo junk > r/.prefold/routes")
    assert is_allowed(PROGRAM, "cat", "r", "run-10")


def a_colleague_who_could_read_by_the_acl():
    write_runs_with_acl("s", 13, {(USER, 0): 5})
    assert is_allowed("cat", "s/run-10")
    balance_runs("s")
    assert is_allowed(PROGRAM, "cat", "s", "run-10")


def init_by_a_colleague():
    write_runs_with_acl("t", 13, {(USER, 0): 7})
    balance_runs("t")
    os.chown("t/@run-2@", 0, 13)
    os.chmod("t", 0o775)
    assert is_allowed(PROGRAM, "init", "t", "--limit", "20")
    assert [os.stat(f"t/@run-{digit}@").st_mode & 0o777 for digit in (1, 2)] == [0o770, 0o775]


def a_default_acl_that_names_nobody():
    os.mkdir("u")
    set_acl("u", {OWNER: 7, OWNING_GROUP: 5, OTHERS: 0})
    set_acl("u", {OWNER: 7, OWNING_GROUP: 0, MASK: 7, OTHERS: 0}, DEFAULT)
    run("init", "u", "--limit", "20")
    assert judge_of("u/.prefold/routes")((16, (0,)), READ)


READ, WRITE, SEARCH = 4, 2, 1
USERS, GROUPS = (0, 12, 14), (0, 13, 15)
PEOPLE = [
    (user, groups)
    for user in USERS + (16,)
    for size in range(4)
    for groups in itertools.combinations(GROUPS, size)
]


def attribute_of(path, attribute):
    return os.getxattr(path, attribute) if attribute in os.listxattr(path) else None


# Returns Linux's test of whether a person has all of some rights there.
def judge_of(path):
    found, saved = os.stat(path), attribute_of(path, ACCESS)
    mask = found.st_mode >> 3 & 7
    has_acl = saved and mask != 0
    entries = list(struct.iter_unpack("<HHI", saved[4:])) if has_acl else [(OWNING_GROUP, mask, 0)]

    def may(person, wanted):
        user, groups = person
        by_name = [rights for tag, rights, who in entries if (tag, who) == (USER, user)]
        by_group = [
            rights
            for tag, rights, who in entries
            if (tag == GROUP and who in groups) or (tag == OWNING_GROUP and found.st_gid in groups)
        ]
        given = [rights & mask for rights in by_name or by_group] or [found.st_mode & 7]
        if user == found.st_uid:
            given = [found.st_mode >> 6 & 7]
        return any(rights & wanted == wanted for rights in given)

    return may


RESULTS = ("a1", "a2", "a31", "a32", "a33", "b1", "b2", "c")


def own_entries():
    for folder, subfolders, files in os.walk("d"):
        yield from (f"{folder}/{name}" for name in subfolders + files if name not in RESULTS)


# Nobody can do more with what prefold has made than with the top folder. With `is_exact`, nobody
# can do less either.
def check_access(is_exact, is_after_init=True):
    top, at_top = os.stat("d"), judge_of("d")
    is_sticky = top.st_mode & stat.S_ISVTX
    for path in own_entries():
        found, here = os.stat(path), judge_of(path)
        if stat.S_ISDIR(found.st_mode):
            acts = {rights: rights for rights in (READ, SEARCH, WRITE | SEARCH)}
            if is_exact or (is_sticky and found.st_mode & 0o077):
                assert found.st_mode & stat.S_ISVTX == is_sticky, path
            if is_exact:
                assert attribute_of(path, DEFAULT) == attribute_of("d", DEFAULT), path
            if found.st_mode & stat.S_ISGID and is_after_init:
                assert found.st_gid == top.st_gid or not found.st_mode & 0o077, path
        elif is_sticky and os.path.basename(path) not in ("lock", "queue"):
            acts = {READ: READ, WRITE: None}  # Nobody can replace another's file there.
        else:
            acts = {READ: READ, WRITE: WRITE | SEARCH}

        for person, (act, needed) in itertools.product(PEOPLE, acts.items()):
            # An owner can change the mode at any time.
            if person[0] != found.st_uid and at_top(person, SEARCH):
                may, might = here(person, act), needed is not None and at_top(person, needed)
                assert may == might if is_exact else may <= might, (path, person, act, may)


def drawn_acl(choose):
    keys = [OWNER, OWNING_GROUP, OTHERS]
    if choose.random() < 0.7:
        names = [(USER, user) for user in USERS] + [(GROUP, group) for group in GROUPS]
        keys += [MASK] + choose.sample(names, choose.randrange(4))
    return {key: choose.choice((0, 5, 7, choose.randrange(8))) for key in keys}


# Gives d any access that lets the program change it. Returns whether that can be passed on exactly.
def draw_access(choose, is_root):
    while True:
        acl, group = drawn_acl(choose), choose.choice(GROUPS)
        os.chown("d", choose.choice(USERS), group)
        os.chmod("d", choose.choice((0, 0, stat.S_ISGID, stat.S_ISVTX)))
        set_acl("d", acl)
        if is_root or judge_of("d")((0, (0,)), 7):
            break

    set_acl("d", drawn_acl(choose) if choose.random() < 0.5 else {}, DEFAULT)
    os.umask(choose.choice((0, 0o002, 0o022, 0o077)))

    # These are the cases that README.md leaves out.
    mask = acl.get(MASK, 7)
    of_groups = [acl[OWNING_GROUP] & mask] + [acl.get((GROUP, it), 7) & mask for it in GROUPS]
    is_unusual = (GROUP, group) in acl or any(acl[OTHERS] & ~rights for rights in of_groups)
    return is_root or (mask != 0 and (group == 0 or not is_unusual))


def results_access():
    return {
        (found.st_ino, found.st_mode, found.st_uid, found.st_gid, attribute_of(path, ACCESS))
        for path in Path("d").rglob("*")
        if path.name in RESULTS and (found := path.stat())
    }


def any_access(seed, is_root):
    choose = random.Random(seed)
    shutil.rmtree("d", ignore_errors=True)
    os.mkdir("d")
    for name in RESULTS:
        os.mknod(f"d/{name}", 0o640)

    # Some runs are held at each point, since what's open for a moment can be kept open.
    def run_and_check(command, *arguments):
        if seed % 10 == 0:
            with held(command, b"d", *arguments) as points:
                for _ in points:
                    check_access(is_exact=False)
        else:
            messages_of(command, "d", *arguments)
        check_access(is_exact)

    is_exact = draw_access(choose, is_root)
    run_and_check("init", "--limit", "4")
    run_and_check("balance")

    # One of these is taken in, and the other is set aside.
    os.remove("d/@b@/b2")
    for name in ("b1", "b2"):
        os.mknod(f"d/{name}", 0o640)
    run_and_check("balance")

    # The top folder changes, perhaps while a step is unfinished.
    run("init", "d", "--limit", choose.choice(("3", "30")))
    with held("balance", b"d") as points:
        list(itertools.islice(points, choose.randrange(25)))
    for draft in Path("d/.prefold").glob("*incoming*"):
        draft.rmdir() if draft.is_dir() else draft.unlink()

    is_exact, before = draw_access(choose, is_root), results_access()

    # NOTES.md says that a sticky folder that anyone can write needs init after a new owner.
    is_after_init = choose.random() < 0.7 or os.stat("d").st_mode & 0o1002 == 0o1002
    if is_after_init:
        run("init", "d", "--limit", "5")
        check_access(is_exact)
        assert results_access() == before
    else:
        is_exact = False
    messages_of("balance", "d")
    check_access(is_exact, is_after_init)


os.umask(0o022)
try:
    assert os.geteuid() == os.getegid() == 0
    os.mkdir("probe")
    os.chown("probe", 12, 13)
    set_acl("probe", {OWNER: 7, (USER, 14): 7, OWNING_GROUP: 0, MASK: 7, OTHERS: 0})
    assert not is_allowed("ls", "probe")
except (AssertionError, OSError):
    Path(os.environ["SKIP_FILE"]).write_text("it needs root, and a disk that has ACLs")
    sys.exit()

a_group_that_could_only_read()
a_colleague_who_could_read_by_the_acl()
init_by_a_colleague()
a_default_acl_that_names_nobody()
for is_root in (True, False):
    if not is_root:
        drop_capabilities()
    for seed in range(100):
        try:
            any_access(seed, is_root)
        except Exception as failure:
            raise AssertionError(f"seed {seed}, is_root {is_root}") from failure
