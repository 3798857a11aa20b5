"""A plain model of the forms in README.md, and answers to try them on."""
import json
import re

WORD_FORMS = ["snake", "kebab", "camel", "pascal"]
SPELLINGS = WORD_FORMS + ["upper", "lower"]
QUOTINGS = ["json", "shell", "xml"]
ENTITIES = dict(zip("&<>\"'\t\n\r", "&amp; &lt; &gt; &quot; &apos; &#9; &#10; &#13;".split()))


def random_answer(rng):
    pieces = [*"azAZAZ09-./ '\"\\&<\n", "B", "Go", "{{name}}"] * 3 + [*"é\0\0\x1f\uffff"]
    return "".join(rng.choices(pieces, k=rng.randrange(10)))


class Refusal(Exception):
    pass


def apply_form(form, answer):
    as_json = json.dumps(answer, ensure_ascii=False, separators=(",", ":"))
    if form == "json":
        return as_json
    if isinstance(answer, list):
        raise Refusal("is a list or an object")
    text = answer if isinstance(answer, str) else as_json
    if form == "shell":
        if "\0" in text:
            raise Refusal("has a NUL in it")
        return "'" + "'\\''".join(text.split("'")) + "'"
    if form == "xml":
        if any(c not in ENTITIES and (c < " " or c in "\ufffe\uffff") for c in text):
            raise Refusal("has a character that XML doesn't allow")
        return "".join(ENTITIES.get(c, c) for c in text)
    if form == "folders":
        if "/" in text:
            raise Refusal("has a slash in it")
        if "" in text.split("."):
            raise Refusal("has an empty part")
        return "/".join(text.split("."))
    if not text.isascii():
        raise Refusal("has a character beyond ASCII")
    if form in ["upper", "lower"]:
        return text.upper() if form == "upper" else text.lower()
    spaced = re.sub("(?<=[a-z0-9])(?=[A-Z])|(?<=[A-Z])(?=[A-Z][a-z])", " ", text)
    words = re.findall("[a-z0-9]+", spaced.lower())
    if not words:
        raise Refusal("has no letters or digits")
    if form in ["snake", "kebab"]:
        return ("_" if form == "snake" else "-").join(words)
    first = words[0] if form == "camel" else words[0].capitalize()
    return first + "".join(word.capitalize() for word in words[1:])
