#!/usr/bin/env python3
"""Checks the built program on random templates against a plain model of README.md and NOTES.md.

Each template is made as a structure, which the model expands without parsing anything. A valid one
has to give exactly the model's tree, and any other exactly its problems and nothing on the disk.
"""
import collections
import itertools
import json
import os
import random

from form_model import QUOTINGS, SPELLINGS, WORD_FORMS, Refusal, apply_form, random_answer
from templates import Block, Fill, Item, Marker, read_tree, stamp, write_template, written, written_name

ANSWERS = {"name": "b", "top": "anchor", "yes": True, "no": False, "two": ["p", "q"], "none": [], "null": None}
ANCHORS = ["anchor", "anchor-p", "anchor-q"]  # Links lead to these files, which are at the top of every template.
MARKERS = [("if", "yes"), ("if", "no"), ("if not", "no"), ("for x in", "two"), ("for x in", "none")]
FILE_MODES = [0o644, 0o755, 0o400, 0o666, 0o710, 0o6755, 0o1644]
FOLDER_MODES = [0o755, 0o700, 0o1777, 0o2770]
BINARIES = [b"\0{{name}}\r\n", b"{{lost}}\xff", b"{{" + b" " * 9000 + b"\0"]
UTF16_MARKS = {b"\xff\xfe": "utf-16-le", b"\xfe\xff": "utf-16-be"}
NOT_UTF8 = "has tags but isn't UTF-8, so save it as UTF-8 or mark it {{raw}} in its name"
TWO_MEANINGS = "the word x has two meanings in the link's target, so give its loop another word"

# An entry that has a name. `folders` has a number for each of the template's folders that it's in, by its path.
# `apart` has the numbers of those whose name was taken.
Wanted = collections.namedtuple("Wanted", "path source is_folder folders apart")

rng = random.Random(1)


def random_header():
    word, key = rng.choice(MARKERS)
    return word, "lost" if rng.random() < 0.03 else key


def random_fill(keys):
    return Fill("gone" if rng.random() < 0.05 else rng.choice(keys))


def random_package():
    """Each case has two. Their parts are the names that other entries have, so folders are often shared."""
    return ".".join(rng.choices(["a", "b", "p"] * 10 + ["", "a/b"], k=rng.randint(1, 3)))


def random_formed(keys):
    forms = rng.choices(SPELLINGS, k=rng.randrange(3)) + ["folders"] * (rng.random() < 0.1)
    forms += rng.choices(QUOTINGS, k=rng.randrange(3))
    default = rng.choice(["", "a|B == 'c'"]) if rng.random() < 0.3 else None
    key = rng.choice(keys + ["odd"] * 6 + ["yes"] + ["null", "gone"] * (default is not None))
    return Fill("two" if forms and rng.random() < 0.1 else key, default, forms)


def keys_under(headers, keys):
    return keys + ["x"] * 4 if any(word == "for x in" for word, _ in headers) else keys


def random_nodes(keys, depth):
    nodes = []
    for kind in rng.choices(["text", "fill", "block"][: 2 if depth == 2 else 3], k=rng.randrange(4)):
        if kind == "text":
            nodes.append(rng.choice(["é ", "} ", "one\ntwo", "a\r\nb"]))
        elif kind == "fill":
            nodes.append(rng.choice([random_fill, random_formed])(keys))
        else:
            header = random_header()
            body = random_nodes(keys_under([header], keys), depth + 1)
            nodes.append(Block(header, body, random_nodes(keys, depth + 1)))
    return nodes


def random_binary():
    """Half are text in some encoding. U+7B00 and U+7B7B have a brace's byte in UTF-16, and aren't one."""
    if rng.random() < 0.5:
        return rng.choice(BINARIES) + rng.randbytes(4)
    text = "é" + "".join(rng.choices(["{{name}}", "{", " " * 9000, "\u7b00", "\u7b7b", "\0"], k=rng.randrange(4)))
    mark, encoding = rng.choice([*UTF16_MARKS.items(), (b"", "utf-16-le"), (b"", "latin-1")])
    return mark + text.encode(encoding, "replace") + rng.choice([b"", b"{"])


def random_anchor(keys):
    markers = [Marker(rng.choice(MARKERS)) for _ in range(rng.choice([0, 0, 1, 2]))]
    names = [["anchor"], [random_fill(["top"])], [Fill("gone", "/Anchor", ["snake"])]]
    return markers + rng.choice(names + [["anchor-", Fill("x", "p")]] * (6 if "x" in keys else 1))


def random_item(keys, depth):
    markers = [random_header() for _ in range(rng.choice([0, 0, 1, 1, 2]))]
    keys = keys_under(markers, keys)
    name = rng.choice([["a"], ["b"], [random_fill(keys)], [random_fill(keys), ".c"]])
    if rng.random() < 0.15:
        name = [Fill(rng.choice(["odd", "name", "null"]), "-B", [rng.choice(WORD_FORMS)])]
    if rng.random() < 0.3:
        package = Fill(rng.choice(["package", "module"]), None, ["folders"])
        name = rng.choice([[package], [package], [package, ".c"], [random_fill(keys), package]])
    if rng.random() < 0.2:
        name = [rng.choice([".git", ".git", ".gitignore", "a.git", ".Git"])]
    kind = rng.choice(["text", "binary", "link"] + ["folder"] * (3 - depth))
    if kind == "folder":
        body = random_items(keys, depth + 1)
    elif kind == "link":
        ups = depth + (rng.random() < 0.1)
        body = [[".."]] * ups + [random_anchor(keys)]
    else:
        body = random_nodes(keys, 0) if kind == "text" else random_binary()
    mode = rng.choice(FOLDER_MODES if kind == "folder" else FILE_MODES)
    return Item(markers, rng.random() < 0.1, name, kind, mode, body)


def random_items(keys, depth):
    items = {written_name(item): item for item in [random_item(keys, depth) for _ in range(rng.randrange(4))]}
    return [items[name] for name in sorted(items)]


def without_git(items):
    """Goes by the name in the template, so a .git with a marker stays."""
    kept = [item for item in items if written_name(item) != ".git"]
    return [item._replace(body=without_git(item.body)) if item.kind == "folder" else item for item in kept]


def meanings_of_x(answers):
    return answers.get("x was", [] if answers.get("x") is None else ["an answer"])


def has_two_meanings(target, answers):
    if "x was" not in answers or not any(isinstance(node, Fill) and node.key == "x" for node in target):
        return False
    lists = {node.header[1] for node in target if isinstance(node, Marker) and node.header[0] == "for x in"}
    return len(answers["x was"]) > 1 or bool(lists - set(answers["x was"]))


def repetitions(header, answers):
    """Keeps what each loop's x has stood for under "x was", which is no tag's key."""
    word, key = header
    if word == "for x in":
        return [{**answers, "x": value, "x was": meanings_of_x(answers) + [key]} for value in answers[key]]
    return [answers] if answers[key] == (word == "if") else []


def has_unfillable_tags(binary):
    encoding = UTF16_MARKS.get(binary[:2])
    if encoding and "{{" in binary.decode(encoding, "replace"):
        return True
    return b"\0" not in binary and b"{{" in binary


class Model:
    """Collects each problem as the template path that has it, and its message."""

    def __init__(self):
        self.problems = set()
        self.is_blocked = False
        self.wanted = []
        self.displaced = set()
        self.numbers = itertools.count()

    def has(self, key, answers, source):
        if answers.get(key) is None:
            self.problems.add((source, f"there's no answer for {key}"))
        return answers.get(key) is not None

    def fill_one(self, node, answers, source):
        if node.default is not None and answers.get(node.key) is None:
            what, value = "default", node.default
        elif self.has(node.key, answers, source):
            what, value = "answer", answers[node.key]
        else:
            return None
        for form in node.forms:
            try:
                value = apply_form(form, value)
            except Refusal as why:
                self.problems.add((source, f"{form} can't take the {what} for {node.key}, which {why}"))
                return None
        return value if isinstance(value, str) else json.dumps(value)

    def fill(self, nodes, answers, source):
        """Returns None if an answer is missing or refused."""
        pieces = []
        for node in nodes:
            if isinstance(node, str):
                pieces.append(node)
            elif isinstance(node, Fill):
                pieces.append(self.fill_one(node, answers, source))
            elif not self.has(node.header[1], answers, source):
                pieces.append(None)
            else:
                copies = [self.fill(node.body, inner, source) for inner in repetitions(node.header, answers)]
                pieces += copies or [self.fill(node.otherwise, answers, source)]
        return None if None in pieces else "".join(pieces)

    def content(self, item, answers, source, path, is_raw):
        if item.kind == "folder":
            return "folder", item.mode & 0o1777
        if item.kind == "binary":
            return "file", item.mode & 0o777, item.body
        if item.kind == "text":
            text = written(item.body) if is_raw else self.fill(item.body, answers, source)
            return None if text is None else ("file", item.mode & 0o777, text.encode())
        # A link climbs to the top, or one further, and has to do the same from its place in the project.
        name = self.fill([node for node in item.body[-1] if not isinstance(node, Marker)], answers, source)
        if has_two_meanings(item.body[-1], answers):
            self.problems.add((source, TWO_MEANINGS))
            return None
        ups_past_top = len(item.body) - 1 - source.count("/")
        return None if name is None else ("link", "../" * (path.count("/") + ups_past_top) + name)

    def check_link(self, path, content, source):
        if content and content[0] == "link" and content[1].count("../") > path.count("/"):
            self.problems.add((source, f'the link to "{content[1]}" could lead out of the project'))

    def check_encodings(self, items, source_folder=""):
        """This goes through the template as it's written, so dropped branches count."""
        for item in items:
            source = source_folder + written_name(item)
            if item.kind == "folder" and not item.is_raw:
                self.check_encodings(item.body, source + "/")
            if item.kind == "binary" and not item.is_raw and has_unfillable_tags(item.body):
                self.problems.add((source, NOT_UTF8))

    def expand(self, items, answers, tree, source_folder="", folder="", is_under_raw=False, folders={}, apart=()):
        for item in items:
            source, is_raw = source_folder + written_name(item), is_under_raw or item.is_raw
            copies = [answers]
            for marker in item.markers:
                answered = [outer for outer in copies if self.has(marker[1], outer, source)]
                copies = [inner for outer in answered for inner in repetitions(marker, outer)]
            for inner in copies:
                name = self.fill(item.name, inner, source)
                path = folder + (name or "?")
                content = self.content(item, inner, source, path, is_raw)
                is_placed = name is not None and path not in tree
                if is_placed:
                    tree[path] = source, content
                    self.check_link(path, content, source)
                elif name is not None:
                    self.problems.add((source, f'expands to "{path}"'))
                    self.displaced.add((source, path, tree[path][0]))
                if name is not None:
                    self.wanted.append(Wanted(path, source, item.kind == "folder", folders, apart))
                if item.kind == "folder":
                    below, number = tree if is_placed else {}, next(self.numbers)
                    within = {**folders, path: number}, apart if is_placed else apart + (number,)
                    self.expand(item.body, inner, below, source + "/", path + "/", is_raw, *within)
                    if not is_placed:
                        self.with_folders_on_the_way(below)

    def compare_across_taken_folders(self):
        """What's in a folder whose name was taken meets all else, but for the contents of another with that name."""
        for one, other in itertools.permutations(self.wanted, 2):
            if one.apart == other.apart or any(other.folders.get(path, n) != n for path, n in one.folders.items()):
                continue
            is_on_the_way = one.path.startswith(other.path + "/") and all(len(p) < len(other.path) for p in one.folders)
            is_new = one.apart > other.apart and (other.source, one.path, one.source) not in self.displaced
            if (one.path == other.path and is_new) or (is_on_the_way and not other.is_folder):
                self.problems.add((one.source, f'expands to "{other.path}"'))

    def with_folders_on_the_way(self, tree):
        """Takes each entry's source and content, and returns the content of all that's in the project."""
        project = {path: content for path, (_, content) in tree.items()}
        for path, (source, _) in tree.items():
            above = [path[:at] for at, c in enumerate(path) if c == "/"]
            for folder in above:
                project.setdefault(folder, ("folder", 0o755))
            for nearest in [folder for folder in above if folder in tree][-1:]:
                if not project[nearest] or project[nearest][0] != "folder":
                    self.problems.add((source, f'expands to "{nearest}"'))
                    self.is_blocked = True
        return project


def read_problem(line):
    """Leaves out a problem's line number, and the other party to a clash."""
    _, place, message = line.split(": ")
    return place.split(":")[0], message.split(", and so does")[0].removesuffix(" more than once")


def check(case):
    """Returns the first word of each problem, or else "ambiguous", or "valid" for a project of some size.

    It adds "nested" if a folder on the way was made, and "blocked" if one couldn't be.
    """
    items = random_items(["name"], 0) + [Item([], False, [name], "text", 0o644, []) for name in ANCHORS]
    write_template(items, f"{case}/template")
    template = read_tree(f"{case}/template")
    model, entries = Model(), {}
    wanted = without_git(items)
    model.check_encodings(wanted)
    answers = {**ANSWERS, "odd": random_answer(rng), "package": random_package(), "module": random_package()}
    answers.update(rng.choice([{}, {}, {"x": None}, {"x": "q"}]))
    model.expand(wanted, answers, entries)
    model.compare_across_taken_folders()
    tree = model.with_folders_on_the_way(entries)

    run = stamp(f"{case}/template", answers, f"{case}/project", umask=rng.choice([0, 0o022, 0o077]))
    reported = set(map(read_problem, run.stderr.splitlines()[:-1]))
    assert reported == model.problems, (case, reported ^ model.problems, run.stderr)
    assert run.returncode == (1 if model.problems else 0), (case, run.stderr)
    assert read_tree(f"{case}/template") == template
    if model.problems:
        assert os.listdir(case) == ["template"], case
        words = {"ambiguous" if message == TWO_MEANINGS else message.split()[0] for _, message in model.problems}
        return words | ({"blocked"} if model.is_blocked else set())

    assert sorted(os.listdir(case)) == ["project", "template"], case
    project = read_tree(f"{case}/project")
    assert project == tree, (case, project.items() ^ tree.items())
    return {word for word, is_so in [("valid", len(tree) > len(ANCHORS) + 3), ("nested", len(tree) > len(entries))] if is_so}


# The cases have to include larger valid trees, missing answers, clashes, links that lead out, tags
# that can't be filled, folders on the way that are made or blocked, words with two meanings, and refusals by each
# form that has any.
outcomes = collections.Counter(word for case in range(4000) for word in check(str(case)))
common = ["valid", "there's", "expands", "the", "has", "nested", "blocked", "ambiguous"]
assert all(outcomes[word] >= 20 for word in common), outcomes
assert all(outcomes[form] > 0 for form in SPELLINGS + ["folders", "shell", "xml"]), outcomes
