#!/usr/bin/env python3
"""Checks what the built program reports for random templates that are full of clashes.

Every name is made of the same two letters. Nothing here depends on which of two entries comes first.
"""
import collections
import itertools
import json
import os
import random
import re
import subprocess

# `path` is a tuple of names, and `folders` has the template's folders that the entry is in, from the top down.
Entry = collections.namedtuple("Entry", "source path kind target folders")

rng = random.Random(1)
LONGEST_CHAIN = 8  # Among so few names, a way that passes through more links than this is a loop.
ANSWERS = {"a": "a", "b": "b", "aa": "a.a", "ab": "a.b", "ba": "b.a", "aba": "a.b.a", "twice": ["a", "a"]}

# How each name is spelled, and what its copies expand to.
NAMES = {"a": ["a"], "b": ["b"], "{{a}}": ["a"], "{{b}}": ["b"], "{{for x in twice}}{{x}}": ["a", "a"]}
NAMES.update({"{{" + key + " | folders}}": [key] for key in ["aa", "ab", "ba", "aba"]})


def write_template(folder, depth):
    os.makedirs(folder)
    for name in rng.sample(list(NAMES), rng.randint(depth == 0, 3)):
        kind = rng.choice(["file", "file", "link"] + ["folder"] * (4 - 2 * depth))
        if kind == "folder":
            write_template(f"{folder}/{name}", depth + 1)
        elif kind == "link":
            write_link(f"{folder}/{name}", depth)
        else:
            open(f"{folder}/{name}", "w").close()
    for name in ["c", "~"][: rng.randrange(3)]:  # These never clash with what's beside them.
        write_link(f"{folder}/{name}", depth)


def write_link(path, depth):
    os.symlink("/".join([".."] * depth + rng.choices("aaabbc", k=rng.randint(1, 4))), path)


def expand(top, folders=()):
    source, above = (folders[-1].source + "/", folders[-1].path) if folders else ("", ())
    for name in os.listdir(f"{top}/{source}"):
        file = f"{top}/{source}{name}"
        kind = "link" if os.path.islink(file) else "folder" if os.path.isdir(file) else "file"
        # Each link climbs to the top, so only the way down from there is kept.
        target = tuple(os.readlink(file).replace("../", "").split("/")) if kind == "link" else None
        for letters in NAMES.get(name, [name]):
            entry = Entry(source + name, above + tuple(letters), kind, target, folders)
            yield entry
            if kind == "folder":
                yield from expand(top, folders + (entry,))


def folders_on_the_way(entry):
    start = len(entry.folders[-1].path) if entry.folders else 0
    return [entry._replace(path=entry.path[:end], kind="way", target=None) for end in range(start + 1, len(entry.path))]


def endings(rivals, folder, steps, followed=0):
    """Follows some steps for every choice among the entries that have one path.

    It gives "found", "broken", the folder that lacks a name, or "contested" on meeting a link that has a rival.
    """
    if not steps:
        return {"found"}
    path, rest = folder + steps[:1], steps[1:]
    choices = {(entry.kind, entry.target) for entry in rivals.get(path, [])}
    found = set() if choices else {folder}
    for kind, target in choices:
        if kind == "link":
            found |= {"contested"} if len(choices) > 1 else set()
            found |= {"broken"} if followed == LONGEST_CHAIN else endings(rivals, (), target + rest, followed + 1)
        elif kind == "file":
            found.add("broken" if rest else "found")
        else:
            found |= endings(rivals, path, rest, followed)
    return found


def may_gain_entries(rivals, folder):
    """Whether an entry whose name is taken is in a folder, or might fill it from above, as NOTES.md has it."""
    is_on_the_way = all(entry.kind != "folder" for entry in rivals.get(folder, []))
    for entries in rivals.values():
        named = [entry for entry in entries if entry.kind != "way"]
        for entry in named if len(named) > 1 else []:
            home = entry.folders[-1].path if entry.folders else ()
            if home == folder or (folder[: len(home)] == home and (is_on_the_way or "folders" in entry.source)):
                return True
    return False


def check_links(entries, rivals, stderr):
    """Returns what kinds of link the case had."""
    reported = set(re.findall("stamp: (.*): the link to", stderr))
    may_be_broken, kinds = set(), set()
    for link in [entry for entry in entries if entry.kind == "link"]:
        found = endings(rivals, (), link.target)
        if "found" in found:
            kinds |= {"good, by one of its choices"} if len(found) > 1 else set()
            continue
        may_be_broken.add(link.source)
        can_wait = "contested" in found or len(rivals[link.path]) > 1
        if not can_wait and not any(may_gain_entries(rivals, end) for end in found - {"broken"}):
            assert link.source in reported, (link, stderr)
            kinds.add("broken")
    assert reported <= may_be_broken, (reported - may_be_broken, stderr)
    return kinds


def is_clash(one, other):
    """Takes two entries that have the same path. The contents of two folders that clash aren't compared."""
    kinds = {one.kind, other.kind}
    if "way" in kinds and kinds <= {"way", "folder"}:
        return False
    return not any(a.path == b.path and a is not b for a in one.folders for b in other.folders)


def check_clashes(rivals, stderr):
    """Each path with a clash has to be reported, and each entry that's in one. Returns what kinds the case had."""
    pairs = [pair for entries in rivals.values() for pair in itertools.permutations(entries, 2) if is_clash(*pair)]
    real = {(one.source, "/".join(one.path), other.source) for one, other in pairs}
    lines = re.findall('stamp: (.*): expands to "(.*)"(?:, and so does (.*)| more than once)', stderr)
    reported = {(source, path, other or source) for source, path, other in lines}
    assert reported <= real, (reported - real, stderr)
    assert {path for _, path, _ in reported} == {path for _, path, _ in real}, (real, stderr)

    named = {(source, path) for one, path, other in reported for source in [one, other]}
    kinds = set()
    for one, other in pairs:
        if "way" not in [one.kind, other.kind]:
            assert (one.source, "/".join(one.path)) in named, (one, other, stderr)
        if one.folders != other.folders and any(len(rivals[folder.path]) > 1 for folder in one.folders):
            kinds.add("in a folder that's shared or clashes")
    return kinds


def check(case):
    write_template(f"{case}/template", 0)
    entries = list(expand(f"{case}/template"))
    rivals = collections.defaultdict(list)
    for entry in entries + [folder for entry in entries for folder in folders_on_the_way(entry)]:
        rivals[entry.path].append(entry)

    command = [os.environ["PROGRAM"], f"{case}/template", "answers", f"{case}/project"]
    run = subprocess.run(command, capture_output=True, text=True)
    assert run.returncode == (1 if run.stderr else 0), (case, run.stderr)
    return check_clashes(rivals, run.stderr) | check_links(entries, rivals, run.stderr)


with open("answers", "w") as answers:
    json.dump(ANSWERS, answers)

outcomes = collections.Counter(kind for case in range(2000) for kind in check(case))
wanted = ["good, by one of its choices", "broken", "in a folder that's shared or clashes"]
assert all(outcomes[kind] >= 50 for kind in wanted), outcomes
