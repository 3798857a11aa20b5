#!/usr/bin/env python3
"""Gives each form of the built program many random answers that it should take, and compares it with the model."""
import contextlib
import random

from form_model import QUOTINGS, SPELLINGS, Refusal, apply_form, random_answer
from templates import Block, Fill, read_tree, stamp, write_one_file

rng = random.Random(1)


def check(form):
    formed = {}
    for answer in [random_answer(rng) for _ in range(3000)]:
        with contextlib.suppress(Refusal):
            formed[answer] = apply_form(form, answer)
    write_one_file([Block(("for x in", "list"), [Fill("x", None, [form]), "\x01"], [])], f"{form}/template")
    run = stamp(f"{form}/template", {"list": list(formed)}, f"{form}/project")
    assert run.returncode == 0, (form, run.stderr)
    written = read_tree(f"{form}/project")["file"][2].decode()
    assert written == "".join(text + "\x01" for text in formed.values()), form


for form in SPELLINGS + ["folders"] + QUOTINGS:
    check(form)
