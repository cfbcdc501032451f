#!/usr/bin/env -S python3 -B
# Compares examples/lookup_rule.py with the built program, $PROGRAM, at each point of a split, a
# rejoin and their recovery.
import itertools
import os
import shutil
import sys

from helpers import attempt, contents_of, held, look_at_home, look_in_top, lookup
from helpers import messages_of, run, save, write_runs

RULE = {function.__code__ for function in (lookup, look_at_home, look_in_top)}


def is_about_to_commit(top):
    return all(os.path.exists(top + b"/.prefold/routes." + end) for end in (b"next", b"previous"))


def deleted_as_the_record_changes():
    top = b"runs"
    write_runs(top)
    run("init", top, "--limit", "20")
    with held("balance", top) as points:
        while not is_about_to_commit(top):
            next(points)
        os.remove(lookup(top, b"run-49"))
        next(points)

    assert attempt("find", top, "run-49").returncode == 1
    assert lookup(top, b"run-49") is None


# A folder that's about to be split or rejoined, and what each name should hold.
class Scene:
    top, victim, newcomer = b"scene", b"a \xff~", b"a3"

    def __init__(self, work):
        self.files = {name: b"first" for name in (self.victim, b"a2", b"b1", b"b2", b"c")}
        shutil.rmtree(self.top, ignore_errors=True)
        os.mkdir(self.top)
        for name, contents in self.files.items():
            save(self.top + b"/" + name, contents)
        run("init", self.top, "--limit", "4")
        if work == "rejoin":
            run("balance", self.top)
            run("init", self.top, "--limit", "20")

    # Deletes the victim, if `contents` is None, or else replaces it.
    def change(self, contents):
        path = lookup(self.top, self.victim)
        os.remove(path) if contents is None else save(path, contents)
        self.files[self.victim] = contents

    def check(self):
        names = list({**self.files, self.newcomer: None})
        paths = {name: lookup(self.top, name) for name in names}
        found = attempt("find", self.top, *names).stdout
        assert found.splitlines() == [path for path in paths.values() if path], (found, paths)
        assert run("list", self.top).splitlines() == sorted(filter(paths.get, names))
        for name, contents in self.files.items():
            assert (paths[name] and contents_of(paths[name])) == contents, name

    # Changes the victim just before the record changes, and kills the step `later` points on.
    # Returns False if it has no such point.
    def change_and_kill(self, contents, later):
        with held("balance", self.top) as points:
            while not is_about_to_commit(self.top):
                next(points)
            self.change(contents)
            return len(list(itertools.islice(points, later))) == later


# A lookup takes no lock, so to it a step that's held is as good as killed.
def rule_after_a_change_at_each_point(work, contents):
    for moment in itertools.count():
        scene, is_changed = Scene(work), False
        with held("balance", scene.top) as points:
            for at, _ in enumerate(points):
                if at == moment:
                    scene.change(contents)
                    is_changed = True
                if is_changed:
                    scene.check()
        if not is_changed:
            assert moment > 15
            return


def rule_after_a_kill_at_each_point(work, contents):
    for later in itertools.count():
        scene = Scene(work)
        if not scene.change_and_kill(contents, later):
            assert later > 8
            return

        save(scene.top + b"/" + scene.newcomer, b"new")
        scene.check()
        with held("balance", scene.top) as points:
            for _ in points:
                scene.check()


# A job writes a file at each point in turn, which the rule misses only under a pending rejoin.
def rule_after_a_write_at_each_point(work):
    for moment in itertools.count():
        scene = Scene(work)
        with held("balance", scene.top) as points:
            if len(list(itertools.islice(points, moment + 1))) <= moment:
                assert moment > 15
                return

            save(scene.top + b"/" + scene.newcomer, b"new")
            for _ in itertools.chain([None], points):
                is_pending = work == "rejoin" and os.path.exists("scene/.prefold/routes.next")
                scene.files[scene.newcomer] = None if is_pending else b"new"
                scene.check()


# Follows the rule, and balances before one of its lines. Also returns whether it had that line.
def lookup_beside_balance(top, name, moment):
    lines = itertools.count()

    def trace(frame, event, _):
        if frame.f_code not in RULE:
            return None
        if event == "line" and next(lines) == moment:
            messages_of("balance", top)
        return trace

    sys.settrace(trace)
    path = lookup(top, name)
    sys.settrace(None)
    return path, next(lines) > moment


# The step is resumed, and ends, before each line of the script in turn.
def rule_beside_recovery(work, contents):
    for moment in itertools.count():
        scene = Scene(work)
        scene.change_and_kill(contents, 1)
        path, has_balanced = lookup_beside_balance(scene.top, scene.victim, moment)
        assert (path is None) == (contents is None), moment
        if not has_balanced:
            return


# A step ends before each line of the script in turn, while the top folder has a waiting file, or
# else a deleted file's last link.
def rule_beside_intake(is_waiting):
    for moment in itertools.count():
        scene = Scene("split")
        scene.change_and_kill(b"second", 1)
        if is_waiting:
            save(scene.top + b"/" + scene.newcomer, b"new")
        else:
            os.remove(lookup(scene.top, b"a2"))
        name = scene.newcomer if is_waiting else b"a2"
        path, has_balanced = lookup_beside_balance(scene.top, name, moment)
        assert (path is not None) == is_waiting, moment
        if not has_balanced:
            return


deleted_as_the_record_changes()
for work, contents in itertools.product(("split", "rejoin"), (None, b"second")):
    rule_after_a_change_at_each_point(work, contents)
    rule_after_a_kill_at_each_point(work, contents)
    rule_beside_recovery(work, contents)
for work in ("split", "rejoin"):
    rule_after_a_write_at_each_point(work)
for is_waiting in (False, True):
    rule_beside_intake(is_waiting)
