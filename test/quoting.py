#!/usr/bin/env python3
"""Has the real sh, and Python's readers of JSON and XML, read back what the built program quotes."""
import itertools
import json
import os
import random
import subprocess
from xml.etree import ElementTree

PIECES = [chr(code) for code in range(128)] + [*"'\"\\\n\r" * 8, *"é\x85\u2028\ufeff\ufffd\ufffe\uffff😀"]
PIECES += ["`touch ran`", "$(touch ran)", "'\\''", "]]>", "&amp;", "\r\n", "{{x}}", "\\u0041", "\ud83d-"]

rng = random.Random(1)


def read_json(quoted):
    return json.loads(quoted)


def read_shell(quoted):
    script = f'set -- {quoted}\nprintf %s "$#:$1"'
    count, word = subprocess.run(["sh"], input=script.encode(), capture_output=True, check=True).stdout.split(b":", 1)
    assert count == b"1", quoted
    return word.decode()


def read_xml(quoted):
    element = ElementTree.fromstring(f"<e a=\"{quoted}\" b='{quoted}'>{quoted}</e>".encode())
    assert element.get("a") == element.get("b") == (element.text or ""), quoted
    return element.get("a")


READERS = {"json": read_json, "shell": read_shell, "xml": read_xml}


def can_hold(form, answer):
    """Goes by the formats' own rules."""
    if any("\ud800" <= c <= "\udfff" for c in answer):
        return False
    if form == "xml":
        return all(c in "\t\n\r" or " " <= c <= "\ufffd" or c > "\uffff" for c in answer)
    return form == "json" or "\0" not in answer


def stamp(name, forms, answers):
    """Makes a file for each answer, named by its position."""
    os.mkdir(name)
    with open(name + "/{{for x in list}}{{x.at}}", "w") as file:
        file.write("{{x.value | " + " | ".join(forms) + "}}")
    with open("answers", "w") as file:
        json.dump({"list": [{"at": at, "value": value} for at, value in enumerate(answers)]}, file)
    return subprocess.run([os.environ["PROGRAM"], name, "answers", f"{name}.out"], capture_output=True, text=True)


def check_read_back(forms, answers):
    name = "-".join(forms) + f"-{len(answers)}"
    run = stamp(name, forms, answers)
    assert run.returncode == 0, (forms, run.stderr)
    for at, answer in enumerate(answers):
        with open(f"{name}.out/{at}", "rb") as file:
            value = file.read().decode()
        for form in reversed(forms):
            value = READERS[form](value)
        assert value == answer, (forms, answer, value)


def check_refused(form, answers):
    run = stamp(form, [form], answers)
    assert run.returncode == 1 and not os.path.exists(f"{form}.out"), (form, run.stderr)
    for at in range(len(answers)):
        assert f":1: {form} can't take the answer for list[{at}].value," in run.stderr, (form, answers[at])


texts = PIECES + ["".join(rng.choices(PIECES, k=rng.randrange(8))) for _ in range(300)]
for form in READERS:
    check_read_back([form], [text for text in texts if can_hold(form, text)])
    check_refused(form, [text for text in texts if not can_hold(form, text)])

for forms in itertools.product(READERS, repeat=2):
    check_read_back(forms, [text for text in texts[-100:] if all(can_hold(form, text) for form in forms)])

nested = [{text: [text, None, 1.5, {"b": True}]} for text in texts if can_hold("json", text)]
check_read_back(["json"], [nested, [], {}])
check_read_back(["json", "shell"], [nested])
assert not os.path.exists("ran")
