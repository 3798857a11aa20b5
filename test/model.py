#!/usr/bin/env python3
"""Checks the built program on random templates against a plain model of README.md and NOTES.md.

Each template is made as a structure, which the model expands without parsing anything. A valid one
has to give exactly the model's tree, and any other exactly its problems and nothing on the disk.
"""
import collections
import contextlib
import itertools
import json
import os
import random
import re
import shutil
import stat
import subprocess

ANSWERS = {"name": "b", "top": "anchor", "yes": True, "no": False, "two": ["p", "q"], "none": [], "null": None}
ANCHORS = ["anchor", "anchor-p", "anchor-q"]  # Links lead to these files, which are at the top of every template.
MARKERS = [("if", "yes"), ("if", "no"), ("if not", "no"), ("for x in", "two"), ("for x in", "none")]
FILE_MODES = [0o644, 0o755, 0o400, 0o666, 0o710, 0o6755, 0o1644]
FOLDER_MODES = [0o755, 0o700, 0o1777, 0o2770]
BINARIES = [b"\0{{name}}\r\n", b"{{lost}}\xff", b"{{" + b" " * 9000 + b"\0"]
UTF16_MARKS = {b"\xff\xfe": "utf-16-le", b"\xfe\xff": "utf-16-be"}
NOT_UTF8 = "has tags but isn't UTF-8, so save it as UTF-8 or mark it {{raw}} in its name"
TWO_MEANINGS = "the word x has two meanings in the link's target, so give its loop another word"
WORD_FORMS = ["snake", "kebab", "camel", "pascal"]
SPELLINGS = WORD_FORMS + ["upper", "lower"]
QUOTINGS = ["json", "shell", "xml"]
ENTITIES = dict(zip("&<>\"'\t\n\r", "&amp; &lt; &gt; &quot; &apos; &#9; &#10; &#13;".split()))

# `name` is a list of nodes. So is a text's `body`, and each part of a link's.
Item = collections.namedtuple("Item", "markers is_raw name kind mode body")
Fill = collections.namedtuple("Fill", "key default forms", defaults=[None, ()])
Block = collections.namedtuple("Block", "header body otherwise")
Marker = collections.namedtuple("Marker", "header")  # This node is only in a link's target.

# An entry that has a name. `folders` has a number for each of the template's folders that it's in, by its path.
# `apart` has the numbers of those whose name was taken.
Wanted = collections.namedtuple("Wanted", "path source is_folder folders apart")

rng = random.Random(1)


def random_header():
    word, key = rng.choice(MARKERS)
    return word, "lost" if rng.random() < 0.03 else key


def random_fill(keys):
    return Fill("gone" if rng.random() < 0.05 else rng.choice(keys))


def random_answer():
    """Each case has its own, under the key `odd`."""
    pieces = [*"azAZAZ09-./ '\"\\&<\n", "B", "Go", tag("name")] * 3 + [*"é\0\0\x1f\uffff"]
    return "".join(rng.choices(pieces, k=rng.randrange(10)))


def random_package():
    """Each case has two. Their parts are the names that other entries have, so folders are often shared."""
    return ".".join(rng.choices(["a", "b", "p"] * 10 + ["", "a/b"], k=rng.randint(1, 3)))


def random_formed(keys):
    forms = rng.choices(SPELLINGS, k=rng.randrange(3)) + ["folders"] * (rng.random() < 0.1)
    forms += rng.choices(QUOTINGS, k=rng.randrange(3))
    default = rng.choice(["", "a|B == 'c'"]) if rng.random() < 0.3 else None
    key = rng.choice(keys + ["odd"] * 6 + ["yes"] + ["null", "gone"] * (default is not None))
    return Fill("two" if forms and rng.random() < 0.1 else key, default, forms)


def keys_under(headers, keys):
    return keys + ["x"] * 4 if any(word == "for x in" for word, _ in headers) else keys


def random_nodes(keys, depth):
    nodes = []
    for kind in rng.choices(["text", "fill", "block"][: 2 if depth == 2 else 3], k=rng.randrange(4)):
        if kind == "text":
            nodes.append(rng.choice(["é ", "} ", "one\ntwo", "a\r\nb"]))
        elif kind == "fill":
            nodes.append(rng.choice([random_fill, random_formed])(keys))
        else:
            header = random_header()
            body = random_nodes(keys_under([header], keys), depth + 1)
            nodes.append(Block(header, body, random_nodes(keys, depth + 1)))
    return nodes


def random_binary():
    """Half are text in some encoding. U+7B00 and U+7B7B have a brace's byte in UTF-16, and aren't one."""
    if rng.random() < 0.5:
        return rng.choice(BINARIES) + rng.randbytes(4)
    text = "é" + "".join(rng.choices(["{{name}}", "{", " " * 9000, "\u7b00", "\u7b7b", "\0"], k=rng.randrange(4)))
    mark, encoding = rng.choice([*UTF16_MARKS.items(), (b"", "utf-16-le"), (b"", "latin-1")])
    return mark + text.encode(encoding, "replace") + rng.choice([b"", b"{"])


def random_anchor(keys):
    markers = [Marker(rng.choice(MARKERS)) for _ in range(rng.choice([0, 0, 1, 2]))]
    names = [["anchor"], [random_fill(["top"])], [Fill("gone", "/Anchor", ["snake"])]]
    return markers + rng.choice(names + [["anchor-", Fill("x", "p")]] * (6 if "x" in keys else 1))


def random_item(keys, depth):
    markers = [random_header() for _ in range(rng.choice([0, 0, 1, 1, 2]))]
    keys = keys_under(markers, keys)
    name = rng.choice([["a"], ["b"], [random_fill(keys)], [random_fill(keys), ".c"]])
    if rng.random() < 0.15:
        name = [Fill(rng.choice(["odd", "name", "null"]), "-B", [rng.choice(WORD_FORMS)])]
    if rng.random() < 0.3:
        package = Fill(rng.choice(["package", "module"]), None, ["folders"])
        name = rng.choice([[package], [package], [package, ".c"], [random_fill(keys), package]])
    if rng.random() < 0.2:
        name = [rng.choice([".git", ".git", ".gitignore", "a.git", ".Git"])]
    kind = rng.choice(["text", "binary", "link"] + ["folder"] * (3 - depth))
    if kind == "folder":
        body = random_items(keys, depth + 1)
    elif kind == "link":
        ups = depth + (rng.random() < 0.1)
        body = [[".."]] * ups + [random_anchor(keys)]
    else:
        body = random_nodes(keys, 0) if kind == "text" else random_binary()
    mode = rng.choice(FOLDER_MODES if kind == "folder" else FILE_MODES)
    return Item(markers, rng.random() < 0.1, name, kind, mode, body)


def random_items(keys, depth):
    items = {spell_name(item): item for item in [random_item(keys, depth) for _ in range(rng.randrange(4))]}
    return [items[name] for name in sorted(items)]


def tag(*words):
    return "{{" + " ".join(words) + "}}"


def spell(nodes):
    def spell_node(node):
        if isinstance(node, Block):
            return tag(*node.header) + spell(node.body) + tag("else") + spell(node.otherwise) + tag("end")
        if isinstance(node, Marker):
            return tag(*node.header)
        if isinstance(node, Fill):
            default = [] if node.default is None else [f'default "{node.default}"']
            return tag(" | ".join([node.key, *default, *node.forms]))
        return node

    return "".join(map(spell_node, nodes))


def spell_name(item):
    return "".join(tag(*marker) for marker in item.markers) + tag("raw") * item.is_raw + spell(item.name)


def write_template(items, folder):
    os.makedirs(folder)
    for item in items:
        path = f"{folder}/{spell_name(item)}"
        if item.kind == "link":
            os.symlink("/".join(map(spell, item.body)), path)
            continue
        if item.kind == "folder":
            write_template(item.body, path)
        else:
            with open(path, "wb") as file:
                file.write(item.body if item.kind == "binary" else spell(item.body).encode())
        os.chmod(path, item.mode)


def without_git(items):
    """Goes by the name in the template, so a .git with a marker stays."""
    kept = [item for item in items if spell_name(item) != ".git"]
    return [item._replace(body=without_git(item.body)) if item.kind == "folder" else item for item in kept]


def meanings_of_x(answers):
    return answers.get("x was", [] if answers.get("x") is None else ["an answer"])


def has_two_meanings(target, answers):
    if "x was" not in answers or not any(isinstance(node, Fill) and node.key == "x" for node in target):
        return False
    lists = {node.header[1] for node in target if isinstance(node, Marker) and node.header[0] == "for x in"}
    return len(answers["x was"]) > 1 or bool(lists - set(answers["x was"]))


def repetitions(header, answers):
    """Keeps what each loop's x has stood for under "x was", which is no tag's key."""
    word, key = header
    if word == "for x in":
        return [{**answers, "x": value, "x was": meanings_of_x(answers) + [key]} for value in answers[key]]
    return [answers] if answers[key] == (word == "if") else []


def has_unfillable_tags(binary):
    encoding = UTF16_MARKS.get(binary[:2])
    if encoding and "{{" in binary.decode(encoding, "replace"):
        return True
    return b"\0" not in binary and b"{{" in binary


class Refusal(Exception):
    pass


def apply_form(form, answer):
    as_json = json.dumps(answer, ensure_ascii=False, separators=(",", ":"))
    if form == "json":
        return as_json
    if isinstance(answer, list):
        raise Refusal("is a list or an object")
    text = answer if isinstance(answer, str) else as_json
    if form == "shell":
        if "\0" in text:
            raise Refusal("has a NUL in it")
        return "'" + "'\\''".join(text.split("'")) + "'"
    if form == "xml":
        if any(c not in ENTITIES and (c < " " or c in "\ufffe\uffff") for c in text):
            raise Refusal("has a character that XML doesn't allow")
        return "".join(ENTITIES.get(c, c) for c in text)
    if form == "folders":
        if "/" in text:
            raise Refusal("has a slash in it")
        if "" in text.split("."):
            raise Refusal("has an empty part")
        return "/".join(text.split("."))
    if not text.isascii():
        raise Refusal("has a character beyond ASCII")
    if form in ["upper", "lower"]:
        return text.upper() if form == "upper" else text.lower()
    spaced = re.sub("(?<=[a-z0-9])(?=[A-Z])|(?<=[A-Z])(?=[A-Z][a-z])", " ", text)
    words = re.findall("[a-z0-9]+", spaced.lower())
    if not words:
        raise Refusal("has no letters or digits")
    if form in ["snake", "kebab"]:
        return ("_" if form == "snake" else "-").join(words)
    first = words[0] if form == "camel" else words[0].capitalize()
    return first + "".join(word.capitalize() for word in words[1:])


class Model:
    """Collects each problem as the template path that has it, and its message."""

    def __init__(self):
        self.problems = set()
        self.is_blocked = False
        self.wanted = []
        self.displaced = set()
        self.numbers = itertools.count()

    def has(self, key, answers, source):
        if answers.get(key) is None:
            self.problems.add((source, f"there's no answer for {key}"))
        return answers.get(key) is not None

    def fill_one(self, node, answers, source):
        if node.default is not None and answers.get(node.key) is None:
            what, value = "default", node.default
        elif self.has(node.key, answers, source):
            what, value = "answer", answers[node.key]
        else:
            return None
        for form in node.forms:
            try:
                value = apply_form(form, value)
            except Refusal as why:
                self.problems.add((source, f"{form} can't take the {what} for {node.key}, which {why}"))
                return None
        return value if isinstance(value, str) else json.dumps(value)

    def fill(self, nodes, answers, source):
        """Returns None if an answer is missing or refused."""
        pieces = []
        for node in nodes:
            if isinstance(node, str):
                pieces.append(node)
            elif isinstance(node, Fill):
                pieces.append(self.fill_one(node, answers, source))
            elif not self.has(node.header[1], answers, source):
                pieces.append(None)
            else:
                copies = [self.fill(node.body, inner, source) for inner in repetitions(node.header, answers)]
                pieces += copies or [self.fill(node.otherwise, answers, source)]
        return None if None in pieces else "".join(pieces)

    def content(self, item, answers, source, path, is_raw):
        if item.kind == "folder":
            return "folder", item.mode & 0o1777
        if item.kind == "binary":
            return "file", item.mode & 0o777, item.body
        if item.kind == "text":
            text = spell(item.body) if is_raw else self.fill(item.body, answers, source)
            return None if text is None else ("file", item.mode & 0o777, text.encode())
        # A link climbs to the top, or one further, and has to do the same from its place in the project.
        name = self.fill([node for node in item.body[-1] if not isinstance(node, Marker)], answers, source)
        if has_two_meanings(item.body[-1], answers):
            self.problems.add((source, TWO_MEANINGS))
            return None
        ups_past_top = len(item.body) - 1 - source.count("/")
        return None if name is None else ("link", "../" * (path.count("/") + ups_past_top) + name)

    def check_link(self, path, content, source):
        if content and content[0] == "link" and content[1].count("../") > path.count("/"):
            self.problems.add((source, f'the link to "{content[1]}" could lead out of the project'))

    def check_encodings(self, items, source_folder=""):
        """This goes through the template as it's written, so dropped branches count."""
        for item in items:
            source = source_folder + spell_name(item)
            if item.kind == "folder" and not item.is_raw:
                self.check_encodings(item.body, source + "/")
            if item.kind == "binary" and not item.is_raw and has_unfillable_tags(item.body):
                self.problems.add((source, NOT_UTF8))

    def expand(self, items, answers, tree, source_folder="", folder="", is_under_raw=False, folders={}, apart=()):
        for item in items:
            source, is_raw = source_folder + spell_name(item), is_under_raw or item.is_raw
            copies = [answers]
            for marker in item.markers:
                answered = [outer for outer in copies if self.has(marker[1], outer, source)]
                copies = [inner for outer in answered for inner in repetitions(marker, outer)]
            for inner in copies:
                name = self.fill(item.name, inner, source)
                path = folder + (name or "?")
                content = self.content(item, inner, source, path, is_raw)
                is_placed = name is not None and path not in tree
                if is_placed:
                    tree[path] = source, content
                    self.check_link(path, content, source)
                elif name is not None:
                    self.problems.add((source, f'expands to "{path}"'))
                    self.displaced.add((source, path, tree[path][0]))
                if name is not None:
                    self.wanted.append(Wanted(path, source, item.kind == "folder", folders, apart))
                if item.kind == "folder":
                    below, number = tree if is_placed else {}, next(self.numbers)
                    within = {**folders, path: number}, apart if is_placed else apart + (number,)
                    self.expand(item.body, inner, below, source + "/", path + "/", is_raw, *within)
                    if not is_placed:
                        self.with_folders_on_the_way(below)

    def compare_across_taken_folders(self):
        """What's in a folder whose name was taken meets all else, but for the contents of another with that name."""
        for one, other in itertools.permutations(self.wanted, 2):
            if one.apart == other.apart or any(other.folders.get(path, n) != n for path, n in one.folders.items()):
                continue
            is_on_the_way = one.path.startswith(other.path + "/") and all(len(p) < len(other.path) for p in one.folders)
            is_new = one.apart > other.apart and (other.source, one.path, one.source) not in self.displaced
            if (one.path == other.path and is_new) or (is_on_the_way and not other.is_folder):
                self.problems.add((one.source, f'expands to "{other.path}"'))

    def with_folders_on_the_way(self, tree):
        """Takes each entry's source and content, and returns the content of all that's in the project."""
        project = {path: content for path, (_, content) in tree.items()}
        for path, (source, _) in tree.items():
            above = [path[:at] for at, c in enumerate(path) if c == "/"]
            for folder in above:
                project.setdefault(folder, ("folder", 0o755))
            for nearest in [folder for folder in above if folder in tree][-1:]:
                if not project[nearest] or project[nearest][0] != "folder":
                    self.problems.add((source, f'expands to "{nearest}"'))
                    self.is_blocked = True
        return project


def read_tree(folder, prefix=""):
    tree = {}
    for entry in os.scandir(folder):
        path, mode = prefix + entry.name, stat.S_IMODE(entry.stat(follow_symlinks=False).st_mode)
        if entry.is_symlink():
            tree[path] = "link", os.readlink(entry)
        elif entry.is_dir():
            tree[path] = "folder", mode
            tree.update(read_tree(entry, path + "/"))
        else:
            with open(entry, "rb") as file:
                tree[path] = "file", mode, file.read()
    return tree


def read_problem(line):
    """Leaves out a problem's line number, and the other party to a clash."""
    _, place, message = line.split(": ")
    return place.split(":")[0], message.split(", and so does")[0].removesuffix(" more than once")


def check(case):
    """Returns the first word of each problem, or else "ambiguous", or "valid" for a project of some size.

    It adds "nested" if a folder on the way was made, and "blocked" if one couldn't be.
    """
    items = random_items(["name"], 0) + [Item([], False, [name], "text", 0o644, []) for name in ANCHORS]
    write_template(items, f"{case}/template")
    template = read_tree(f"{case}/template")
    model, entries = Model(), {}
    wanted = without_git(items)
    model.check_encodings(wanted)
    answers = {**ANSWERS, "odd": random_answer(), "package": random_package(), "module": random_package()}
    answers.update(rng.choice([{}, {}, {"x": None}, {"x": "q"}]))
    model.expand(wanted, answers, entries)
    model.compare_across_taken_folders()
    tree = model.with_folders_on_the_way(entries)
    with open("answers", "w") as answers_file:
        json.dump(answers, answers_file)

    command = [os.environ["PROGRAM"], f"{case}/template", "answers", f"{case}/project"]
    run = subprocess.run(command, capture_output=True, text=True, umask=rng.choice([0, 0o022, 0o077]))
    reported = set(map(read_problem, run.stderr.splitlines()[:-1]))
    assert reported == model.problems, (case, reported ^ model.problems, run.stderr)
    assert run.returncode == (1 if model.problems else 0), (case, run.stderr)
    assert read_tree(f"{case}/template") == template
    if model.problems:
        assert os.listdir(case) == ["template"], case
        words = {"ambiguous" if message == TWO_MEANINGS else message.split()[0] for _, message in model.problems}
        return words | ({"blocked"} if model.is_blocked else set())

    assert sorted(os.listdir(case)) == ["project", "template"], case
    project = read_tree(f"{case}/project")
    assert project == tree, (case, project.items() ^ tree.items())
    return {word for word, is_so in [("valid", len(tree) > len(ANCHORS) + 3), ("nested", len(tree) > len(entries))] if is_so}


# The cases have to include larger valid trees, missing answers, clashes, links that lead out, tags
# that can't be filled, folders on the way that are made or blocked, words with two meanings, and refusals by each
# form that has any.
outcomes = collections.Counter(word for case in range(4000) for word in check(str(case)))
common = ["valid", "there's", "expands", "the", "has", "nested", "blocked", "ambiguous"]
assert all(outcomes[word] >= 20 for word in common), outcomes
assert all(outcomes[form] > 0 for form in SPELLINGS + ["folders", "shell", "xml"]), outcomes


def check_form(form):
    """Few answers reach a valid tree above, so this gives each form many that it should take."""
    formed = {}
    for answer in [random_answer() for _ in range(3000)]:
        with contextlib.suppress(Refusal):
            formed[answer] = apply_form(form, answer)
    nodes = [Block(("for x in", "list"), [Fill("x", None, [form]), "\x01"], [])]
    write_template([Item([], False, ["file"], "text", 0o644, nodes)], f"{form}/template")
    with open("answers", "w") as answers_file:
        json.dump({"list": list(formed)}, answers_file)
    subprocess.run([os.environ["PROGRAM"], f"{form}/template", "answers", f"{form}/project"], check=True)
    written = read_tree(f"{form}/project")["file"][2].decode()
    assert written == "".join(text + "\x01" for text in formed.values()), form


for form in SPELLINGS + ["folders"] + QUOTINGS:
    check_form(form)


WORDS = ["x", "a", "b"]


def random_key(sizes):
    return ".".join(rng.choices(WORDS, k=rng.choice(sizes)))


def random_object(depth):
    others = [None, "text", "", 0, False, [], [{"a": 1}]]
    names = [random_key([1, 1, 1, 2, 2, 3]) for _ in range(rng.randrange(6))]
    return {name: random_object(depth + 1) if depth < 3 and rng.random() < 0.6 else rng.choice(others) for name in names}


def shape_problem(value, passed, words):
    """Says what keeps a default from standing in for the answer that `words` lead to from `value`."""
    key, problems = ".".join(passed + words), []
    for at, word in enumerate(words):
        if not isinstance(value, dict):
            if value is not None:
                problems.append(f"the answer for {'.'.join(passed + words[:at])} has to be an object")
            value = None
            break
        for name in [".".join(words[at:end]) for end in range(at + 2, len(words) + 1)]:
            if name in value:
                problems.append(f'the answer for {key} has to be in nested objects, and not under the name "{name}"')
        value = value.get(word)
    return problems[0] if problems and value is None else None


def check_shapes(keys):
    """Tries each key with a default, outside a loop and in one. Returns the kinds of problem, or "valid"."""
    answers = {**random_object(0), "list": [rng.choice([random_object(1)] * 3 + [None, "text", []])]}
    with open("answers", "w") as answers_file:
        json.dump(answers, answers_file)
    outside = [shape_problem(answers, [], words) for words in keys]
    inside = [shape_problem(answers["list"][0], ["list[0]"], words[1:]) if words[0] == "x" else problem
              for words, problem in zip(keys, outside)]
    wanted = [f"stamp: file:{line}: {problem}" for line, problem in enumerate(outside + inside, 1) if problem]
    run = subprocess.run([os.environ["PROGRAM"], "shapes", "answers", "shaped"], capture_output=True, text=True)
    assert run.stderr.splitlines()[:-1] == wanted, (answers, set(run.stderr.splitlines()[:-1]) ^ set(wanted))
    assert run.returncode == (1 if wanted else 0), (answers, run.stderr)
    shutil.rmtree("shaped", ignore_errors=True)
    return {"object" if line.endswith("object") else "dotted" for line in wanted} or {"valid"}


all_keys = [list(words) for size in range(1, 5) for words in itertools.product(WORDS, repeat=size)]
lines = [node for words in all_keys for node in [Fill(".".join(words), "d", ["json"]), "\n"]]
write_template([Item([], False, ["file"], "text", 0o644, lines + [Block(("for x in", "list"), lines, [])])], "shapes")
outcomes = collections.Counter(word for _ in range(400) for word in check_shapes(all_keys))
assert all(outcomes[word] >= 10 for word in ["valid", "object", "dotted"]), outcomes
