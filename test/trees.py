#!/usr/bin/env python3
"""Checks the built program on random templates against tree_model.py.

A valid template has to give exactly the model's tree, and any other exactly its problems and nothing on the disk.
"""
import collections
import os
import random

from form_model import QUOTINGS, SPELLINGS, WORD_FORMS, random_answer
from templates import Block, Fill, Item, Marker, read_tree, stamp, write_template, written_name
from tree_model import UTF16_MARKS, Model

ANSWERS = {"name": "b", "top": "anchor", "yes": True, "no": False, "two": ["p", "q"], "none": [], "null": None}
ANCHORS = ["anchor", "anchor-p", "anchor-q"]  # Links lead to these files, which are at the top of every template.
MARKERS = [("if", "yes"), ("if", "no"), ("if not", "no"), ("for x in", "two"), ("for x in", "none")]
FILE_MODES = [0o644, 0o755, 0o400, 0o666, 0o710, 0o6755, 0o1644]
FOLDER_MODES = [0o755, 0o700, 0o1777, 0o2770]
BINARIES = [b"\0{{name}}\r\n", b"{{lost}}\xff", b"{{" + b" " * 9000 + b"\0"]

rng = random.Random(1)


def random_header():
    keywords, key = rng.choice(MARKERS)
    return keywords, "lost" if rng.random() < 0.03 else key


def random_fill(keys):
    return Fill("gone" if rng.random() < 0.05 else rng.choice(keys))


def random_package():
    """Each case has two. Their parts are the names that other entries have, so folders are often shared."""
    return ".".join(rng.choices(["a", "b", "p"] * 10 + ["", "a/b"], k=rng.randint(1, 3)))


def random_formed(keys):
    forms = rng.choices(SPELLINGS, k=rng.randrange(3)) + ["folders"] * (rng.random() < 0.1)
    forms += rng.choices(QUOTINGS, k=rng.randrange(3))
    default = rng.choice(["", "a|B == 'c'"]) if rng.random() < 0.3 else None
    key = rng.choice(keys + ["odd"] * 6 + ["yes"] + ["null", "gone"] * (default is not None))
    return Fill("two" if forms and rng.random() < 0.1 else key, default, forms)


def keys_under(headers, keys):
    return keys + ["x"] * 4 if any(keywords == "for x in" for keywords, _ in headers) else keys


def random_nodes(keys, depth):
    nodes = []
    for kind in rng.choices(["text", "fill", "block"][: 2 if depth == 2 else 3], k=rng.randrange(4)):
        if kind == "text":
            nodes.append(rng.choice(["é ", "} ", "one\ntwo", "a\r\nb"]))
        elif kind == "fill":
            nodes.append(rng.choice([random_fill, random_formed])(keys))
        else:
            header = random_header()
            body = random_nodes(keys_under([header], keys), depth + 1)
            nodes.append(Block(header, body, random_nodes(keys, depth + 1)))
    return nodes


def random_binary():
    """Half are text in some encoding. U+7B00 and U+7B7B have a brace's byte in UTF-16, and aren't one."""
    if rng.random() < 0.5:
        return rng.choice(BINARIES) + rng.randbytes(4)
    text = "é" + "".join(rng.choices(["{{name}}", "{", " " * 9000, "\u7b00", "\u7b7b", "\0"], k=rng.randrange(4)))
    mark, encoding = rng.choice([*UTF16_MARKS.items(), (b"", "utf-16-le"), (b"", "latin-1")])
    return mark + text.encode(encoding, "replace") + rng.choice([b"", b"{"])


def random_anchor(keys):
    markers = [Marker(rng.choice(MARKERS)) for _ in range(rng.choice([0, 0, 1, 2]))]
    names = [["anchor"], [random_fill(["top"])], [Fill("gone", "/Anchor", ["snake"])]]
    return markers + rng.choice(names + [["anchor-", Fill("x", "p")]] * (6 if "x" in keys else 1))


def random_item(keys, depth):
    markers = [random_header() for _ in range(rng.choice([0, 0, 1, 1, 2]))]
    keys = keys_under(markers, keys)
    name = rng.choice([["a"], ["b"], [random_fill(keys)], [random_fill(keys), ".c"]])
    if rng.random() < 0.15:
        name = [Fill(rng.choice(["odd", "name", "null"]), "-B", [rng.choice(WORD_FORMS)])]
    if rng.random() < 0.3:
        package = Fill(rng.choice(["package", "module"]), None, ["folders"])
        name = rng.choice([[package], [package], [package, ".c"], [random_fill(keys), package]])
    if rng.random() < 0.2:
        name = [rng.choice([".git", ".git", ".gitignore", "a.git", ".Git"])]
    kind = rng.choice(["text", "binary", "link"] + ["folder"] * (3 - depth))
    if kind == "folder":
        body = random_items(keys, depth + 1)
    elif kind == "link":
        ups = depth + (rng.random() < 0.1)
        body = [[".."]] * ups + [random_anchor(keys)]
    else:
        body = random_nodes(keys, 0) if kind == "text" else random_binary()
    mode = rng.choice(FOLDER_MODES if kind == "folder" else FILE_MODES)
    return Item(markers, rng.random() < 0.1, name, kind, mode, body)


def random_items(keys, depth):
    items = {written_name(item): item for item in [random_item(keys, depth) for _ in range(rng.randrange(4))]}
    return [items[name] for name in sorted(items)]


def read_problem(line):
    """Leaves out a problem's line number, and the other party to a clash."""
    _, place, message = line.split(": ")
    return place.split(":")[0], message.split(", and so does")[0].removesuffix(" more than once")


def check(case):
    """Returns the outcomes that the case had."""
    items = random_items(["name"], 0) + [Item([], False, [name], "text", 0o644, []) for name in ANCHORS]
    answers = {**ANSWERS, "odd": random_answer(rng), "package": random_package(), "module": random_package()}
    answers.update(rng.choice([{}, {}, {"x": None}, {"x": "q"}]))
    write_template(items, f"{case}/template")
    template = read_tree(f"{case}/template")
    model = Model(items, answers)

    run = stamp(f"{case}/template", answers, f"{case}/project", umask=rng.choice([0, 0o022, 0o077]))
    reported = set(map(read_problem, run.stderr.splitlines()[:-1]))
    assert reported == model.problems, (case, reported ^ model.problems, run.stderr)
    assert run.returncode == (1 if model.problems else 0), (case, run.stderr)
    assert read_tree(f"{case}/template") == template
    if model.problems:
        assert os.listdir(case) == ["template"], case
        return model.outcomes

    assert sorted(os.listdir(case)) == ["project", "template"], case
    project = read_tree(f"{case}/project")
    assert project == model.project, (case, project.items() ^ model.project.items())
    traits = {"larger project": len(project) > len(ANCHORS) + 3, "folder on the way": len(project) > len(model.entries)}
    return {outcome for outcome, is_so in traits.items() if is_so}


# The cases have to include each of these, and a refusal by each form that has any.
COMMON = ["larger project", "folder on the way", "missing answer", "clash", "clash on the way", "link leads out",
          "unfillable tags", "two meanings"]
outcomes = collections.Counter(outcome for case in range(4000) for outcome in check(str(case)))
assert all(outcomes[outcome] >= 20 for outcome in COMMON), outcomes
assert all(outcomes[f"refused by {form}"] > 0 for form in SPELLINGS + ["folders", "shell", "xml"]), outcomes
