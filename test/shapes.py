#!/usr/bin/env python3
"""Checks which random answers the built program says have the wrong shape for a default, against a plain model."""
import collections
import itertools
import random
import shutil

from templates import Block, Fill, stamp, write_one_file

rng = random.Random(1)
WORDS = ["x", "a", "b"]


def random_key(sizes):
    return ".".join(rng.choices(WORDS, k=rng.choice(sizes)))


def random_object(depth):
    others = [None, "text", "", 0, False, [], [{"a": 1}]]
    names = [random_key([1, 1, 1, 2, 2, 3]) for _ in range(rng.randrange(6))]
    return {name: random_object(depth + 1) if depth < 3 and rng.random() < 0.6 else rng.choice(others) for name in names}


def shape_problem(value, passed, words):
    """Says what keeps a default from standing in for the answer that `words` lead to from `value`."""
    key, problems = ".".join(passed + words), []
    for at, word in enumerate(words):
        if not isinstance(value, dict):
            if value is not None:
                problems.append(f"the answer for {'.'.join(passed + words[:at])} has to be an object")
            value = None
            break
        for name in [".".join(words[at:end]) for end in range(at + 2, len(words) + 1)]:
            if name in value:
                problems.append(f'the answer for {key} has to be in nested objects, and not under the name "{name}"')
        value = value.get(word)
    return problems[0] if problems and value is None else None


def check(keys):
    """Tries each key with a default, outside a loop and in one. Returns the kinds of problem, or "valid"."""
    answers = {**random_object(0), "list": [rng.choice([random_object(1)] * 3 + [None, "text", []])]}
    outside = [shape_problem(answers, [], words) for words in keys]
    inside = [shape_problem(answers["list"][0], ["list[0]"], words[1:]) if words[0] == "x" else problem
              for words, problem in zip(keys, outside)]
    wanted = [f"stamp: file:{line}: {problem}" for line, problem in enumerate(outside + inside, 1) if problem]
    run = stamp("template", answers, "project")
    assert run.stderr.splitlines()[:-1] == wanted, (answers, set(run.stderr.splitlines()[:-1]) ^ set(wanted))
    assert run.returncode == (1 if wanted else 0), (answers, run.stderr)
    shutil.rmtree("project", ignore_errors=True)
    return {"object" if line.endswith("object") else "dotted" for line in wanted} or {"valid"}


all_keys = [list(words) for size in range(1, 5) for words in itertools.product(WORDS, repeat=size)]
lines = [node for words in all_keys for node in [Fill(".".join(words), "d", ["json"]), "\n"]]
write_one_file(lines + [Block(("for x in", "list"), lines, [])], "template")
outcomes = collections.Counter(kind for _ in range(400) for kind in check(all_keys))
assert all(outcomes[kind] >= 10 for kind in ["valid", "object", "dotted"]), outcomes
