# README.md's lookup rule, in Python. It needs nothing from prefold, so you can copy it into a script
# of your own. Paths and names are bytes:
#
#     lookup(b"results", b"run-1234.csv")  # b"results/@run-1@/@2@/run-1234.csv", or None
#
# test/ compares it with `prefold find`.
import contextlib
import os
import re
import stat
from urllib.parse import unquote_to_bytes


# Returns the path of the result with this name, or None if there's none.
def lookup(top, name):
    is_reserved = re.fullmatch(rb"\.prefold|@[-\w.%~+]+@", name)
    while True:
        record = contents_of(top + b"/.prefold/routes")
        path = look_at_home(record, top, name)
        if not path and path_by(record, top, name) != top + b"/" + name and not is_reserved:
            waiting = look_in_top(record, top, name)
            path = look_at_home(record, top, name) or waiting
        if contents_of(top + b"/.prefold/routes") == record:
            return path


# Step 1.
def path_by(record, top, name):
    folder = top
    for word, *fields in map(bytes.split, record.splitlines()):
        if word == b"route":
            first, last = map(unquote_to_bytes, fields[:2])
            if first <= name[: len(first)] <= last:
                folder = top + b"/" + fields[2]
    return folder + b"/" + name


# Steps 2 to 4.
def look_at_home(record, top, name):
    own, path = top + b"/.prefold/", path_by(record, top, name)
    if previous := contents_of(own + b"routes.previous"):
        folder = os.open(own, os.O_RDONLY)
        os.fsync(folder)
        os.close(folder)

        marker = own + b"unconfirmed-" + generation_of(record)
        old_path = path_by(previous, top, name)
        if old_path != path and is_changed_at_old_path(name, old_path, path, marker):
            found = inode_at(old_path) is not None
            if os.path.exists(marker):
                return old_path if found else None

    return path if inode_at(path) is not None else None


# Step 5.
def look_in_top(record, top, name):
    own, path = top + b"/.prefold/", top + b"/" + name
    links = contents_of(own + b"unconfirmed-" + generation_of(record))
    links = links or contents_of(own + b"confirmed-" + generation_of(record))
    if (draft := contents_of(own + b"routes.next")) and path_by(draft, top, name) == path:
        return None
    if (previous := contents_of(own + b"routes.previous")) and path_by(previous, top, name) == path:
        if not links or inodes_listed(links, name):
            return None
    return path if inode_at(path) is not None else None


def inodes_listed(links, name):
    lines = (line.partition(b" ") for line in links.splitlines())
    return [int(inode) for inode, _, escaped in lines if unquote_to_bytes(escaped) == name]


# Step 3.
def is_changed_at_old_path(name, old_path, new_path, marker):
    old, new = inode_at(old_path), inode_at(new_path)
    if old == new or (links := contents_of(marker)) is None:
        return False
    listed = inodes_listed(links, name)
    return (listed or not links) if old is None else new in listed


def generation_of(record):
    return record.splitlines()[1].split()[1]


def contents_of(path):
    with contextlib.suppress(FileNotFoundError), open(path, "rb") as file:
        return file.read()


# None unless there's a regular file.
def inode_at(path):
    with contextlib.suppress(FileNotFoundError, NotADirectoryError):
        found = os.lstat(path)
        return found.st_ino if stat.S_ISREG(found.st_mode) else None
