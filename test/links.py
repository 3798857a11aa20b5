#!/usr/bin/env python3
"""Checks the built program's verdict on random links against the kernel's.

The templates have no tags, so a link works in the project exactly if it works in the template.
"""
import os
import random
import subprocess

LINKS = ["x", "d/x", "d/d/x"]
rng = random.Random(1)


def random_target():
    ups = [".."] * rng.choice([0, 0, 0, 1, 1, 2])
    downs = rng.choices(["d", "f", "x", "."], k=rng.choice([1, 1, 1, 2, 3]))
    return "/".join(ups + downs) + rng.choice(["", "", "", "/"])


def works_inside(top, link):
    path = f"{top}/{link}"
    is_inside = (os.path.realpath(path) + "/").startswith(os.path.realpath(top) + "/")
    return os.path.exists(path) and is_inside


def check(case, targets):
    template, project = f"{case}/template", f"{case}/project"
    os.makedirs(f"{template}/d/d")
    for file in ["f", "d/f", "d/d/f"]:
        open(f"{template}/{file}", "w").close()
    for link, target in targets.items():
        os.symlink(target, f"{template}/{link}")

    run = subprocess.run([os.environ["PROGRAM"], template, "answers", project], capture_output=True)
    is_good = all(works_inside(template, link) for link in targets)
    assert run.returncode == (0 if is_good else 1), (targets, run.stderr)
    if is_good:
        assert {link: os.readlink(f"{project}/{link}") for link in targets} == targets
    return is_good


def chain(length):
    return {f"link{n}": f"link{n - 1}" if n else "f" for n in range(length)}


with open("answers", "w") as answers:
    answers.write("{}")

verdicts = [check(case, {link: random_target() for link in LINKS}) for case in range(400)]
assert verdicts.count(True) >= 10 and verdicts.count(False) >= 10
assert check("longest", chain(40)) and not check("too-long", chain(41))
