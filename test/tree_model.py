"""A plain model of README.md and NOTES.md: the tree that a template and its answers give, or else their problems."""
import collections
import itertools
import json
import typing

from form_model import Refusal, apply_form
from templates import Fill, Marker, written, written_name

UTF16_MARKS = {b"\xff\xfe": "utf-16-le", b"\xfe\xff": "utf-16-be"}
NOT_UTF8 = "has tags but isn't UTF-8, so save it as UTF-8 or mark it {{raw}} in its name"
TWO_MEANINGS = "the word x has two meanings in the link's target, so give its loop another word"

Loop = collections.namedtuple("Loop", "list_key item")  # Its word is always x.

# One copy of one of the template's folders. `source` and `path` end in a slash, or are empty at the top. Its entries
# go in `tree`, which is a new one if its name is taken or unknown. `numbers` tells it and each folder around it from
# any other with the same path, and `apart` has the numbers of those that got a new tree.
Folder = collections.namedtuple("Folder", "source path is_raw tree numbers apart")

# An entry that has a name, and the Folder that it's in.
Wanted = collections.namedtuple("Wanted", "path source is_folder folder")


class Scope(typing.NamedTuple):
    """The answers, and the loops around one place in a template, from the outermost in."""

    answers: dict
    loops: tuple = ()

    def get(self, key):
        return self.loops[-1].item if key == "x" and self.loops else self.answers.get(key)

    def repetitions(self, header):
        keywords, key = header
        if keywords == "for x in":
            return [Scope(self.answers, self.loops + (Loop(key, item),)) for item in self.get(key)]
        return [self] if self.get(key) == (keywords == "if") else []

    def has_two_meanings(self, target):
        if not self.loops or not any(isinstance(node, Fill) and node.key == "x" for node in target):
            return False
        lists = {node.header[1] for node in target if isinstance(node, Marker) and node.header[0] == "for x in"}
        return len(self.loops) > 1 or self.answers.get("x") is not None or bool(lists - {self.loops[0].list_key})


def without_git(items):
    """Goes by the name in the template, so a .git with a marker stays."""
    kept = [item for item in items if written_name(item) != ".git"]
    return [item._replace(body=without_git(item.body)) if item.kind == "folder" else item for item in kept]


def has_unfillable_tags(binary):
    encoding = UTF16_MARKS.get(binary[:2])
    if encoding and "{{" in binary.decode(encoding, "replace"):
        return True
    return b"\0" not in binary and b"{{" in binary


class Model:
    """Gives the `project`, and its `problems`, each as the template path that has it and its message.

    `outcomes` says which kinds of problem there were, and `entries` has those of the project that the template names.
    """

    def __init__(self, template, answers):
        self.problems = set()
        self.outcomes = set()
        self.entries = {}
        self.wanted = []
        self.displaced = set()
        self.numbers = itertools.count()

        items = without_git(template)
        top = Folder(source="", path="", is_raw=False, tree=self.entries, numbers={}, apart=())
        self.check_encodings(items)
        self.expand(items, Scope(answers), top)
        self.compare_across_taken_folders()
        self.project = self.with_folders_on_the_way(self.entries)

    def report(self, outcome, source, message):
        self.outcomes.add(outcome)
        self.problems.add((source, message))

    def has(self, key, scope, source):
        if scope.get(key) is None:
            self.report("missing answer", source, f"there's no answer for {key}")
        return scope.get(key) is not None

    def fill_one(self, node, scope, source):
        if node.default is not None and scope.get(node.key) is None:
            what, value = "default", node.default
        elif self.has(node.key, scope, source):
            what, value = "answer", scope.get(node.key)
        else:
            return None
        for form in node.forms:
            try:
                value = apply_form(form, value)
            except Refusal as why:
                message = f"{form} can't take the {what} for {node.key}, which {why}"
                self.report(f"refused by {form}", source, message)
                return None
        return value if isinstance(value, str) else json.dumps(value)

    def fill(self, nodes, scope, source):
        """Returns None if an answer is missing or refused."""
        pieces = []
        for node in nodes:
            if isinstance(node, str):
                pieces.append(node)
            elif isinstance(node, Fill):
                pieces.append(self.fill_one(node, scope, source))
            elif not self.has(node.header[1], scope, source):
                pieces.append(None)
            else:
                copies = [self.fill(node.body, inner, source) for inner in scope.repetitions(node.header)]
                pieces += copies or [self.fill(node.otherwise, scope, source)]
        return None if None in pieces else "".join(pieces)

    def content(self, item, scope, source, path, is_raw):
        if item.kind == "folder":
            return "folder", item.mode & 0o1777
        if item.kind == "binary":
            return "file", item.mode & 0o777, item.body
        if item.kind == "text":
            text = written(item.body) if is_raw else self.fill(item.body, scope, source)
            return None if text is None else ("file", item.mode & 0o777, text.encode())
        # A link climbs to the top, or one further, and has to do the same from its place in the project.
        name = self.fill([node for node in item.body[-1] if not isinstance(node, Marker)], scope, source)
        if scope.has_two_meanings(item.body[-1]):
            self.report("two meanings", source, TWO_MEANINGS)
            return None
        ups_past_top = len(item.body) - 1 - source.count("/")
        return None if name is None else ("link", "../" * (path.count("/") + ups_past_top) + name)

    def check_link(self, path, content, source):
        if content and content[0] == "link" and content[1].count("../") > path.count("/"):
            self.report("link leads out", source, f'the link to "{content[1]}" could lead out of the project')

    def check_encodings(self, items, source_folder=""):
        """This goes through the template as it's written, so dropped branches count."""
        for item in items:
            source = source_folder + written_name(item)
            if item.kind == "folder" and not item.is_raw:
                self.check_encodings(item.body, source + "/")
            if item.kind == "binary" and not item.is_raw and has_unfillable_tags(item.body):
                self.report("unfillable tags", source, NOT_UTF8)

    def expand(self, items, scope, folder):
        for item in items:
            source, copies = folder.source + written_name(item), [scope]
            for marker in item.markers:
                answered = [outer for outer in copies if self.has(marker[1], outer, source)]
                copies = [inner for outer in answered for inner in outer.repetitions(marker)]
            for inner in copies:
                self.expand_copy(item, inner, folder)

    def expand_copy(self, item, scope, folder):
        source, is_raw = folder.source + written_name(item), folder.is_raw or item.is_raw
        name = self.fill(item.name, scope, source)
        path = folder.path + (name or "?")
        content = self.content(item, scope, source, path, is_raw)
        is_placed = name is not None and path not in folder.tree
        if is_placed:
            folder.tree[path] = source, content
            self.check_link(path, content, source)
        elif name is not None:
            self.report("clash", source, f'expands to "{path}"')
            self.displaced.add((source, path, folder.tree[path][0]))
        if name is not None:
            self.wanted.append(Wanted(path, source, item.kind == "folder", folder))
        if item.kind != "folder":
            return

        number = next(self.numbers)
        tree, apart = (folder.tree, folder.apart) if is_placed else ({}, folder.apart + (number,))
        inside = Folder(source + "/", path + "/", is_raw, tree, {**folder.numbers, path: number}, apart)
        self.expand(item.body, scope, inside)
        if not is_placed:
            self.with_folders_on_the_way(tree)

    def compare_across_taken_folders(self):
        """What's in a folder whose name was taken meets all else, but for the contents of another with that name."""
        for one, other in itertools.permutations(self.wanted, 2):
            here, there = one.folder, other.folder
            if here.apart == there.apart or any(there.numbers.get(path, n) != n for path, n in here.numbers.items()):
                continue
            is_on_the_way = one.path.startswith(other.path + "/") and other.path.startswith(here.path)
            is_new = here.apart > there.apart and (other.source, one.path, one.source) not in self.displaced
            if (one.path == other.path and is_new) or (is_on_the_way and not other.is_folder):
                self.report("clash", one.source, f'expands to "{other.path}"')

    def with_folders_on_the_way(self, tree):
        """Takes each entry's source and content, and returns the content of all that's in the project."""
        project = {path: content for path, (_, content) in tree.items()}
        for path, (source, _) in tree.items():
            above = [path[:at] for at, c in enumerate(path) if c == "/"]
            for folder in above:
                project.setdefault(folder, ("folder", 0o755))
            for nearest in [folder for folder in above if folder in tree][-1:]:
                if not project[nearest] or project[nearest][0] != "folder":
                    self.report("clash on the way", source, f'expands to "{nearest}"')
        return project
