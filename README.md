# stamp

`stamp` starts a new project from a template folder and a short JSON file of answers, on Linux. It fills in
placeholders in names, text and the targets of links, drops the parts that you don't want, and repeats a folder for
each item in a list. It works out the whole result before it writes anything, so you hear of the problems together.
The project then appears in one step, with its scripts still executable and its links still working.

## Making a project

The folder example/template is a template for a few services:

    README.md
    services/
      {{for service in services}}{{service.name}}/
        run.sh
    start -> services/{{main_service}}/run.sh
    {{if docker}}Dockerfile
    {{raw}}.github/
      workflows/
        {{name}}.yml

What's in double braces is a *tag*. Files have tags too, as run.sh does:

    #!/bin/sh
    echo "{{name}}: {{service.name}} on port {{service.port}}"

The answers are in example/answers.json:

    {
      "name": "shop",
      "docker": false,
      "main_service": "api",
      "services": [
        {"name": "api", "port": 8080},
        {"name": "billing", "port": 8081}
      ]
    }

Build the program with `stet build -o tmp/stamp`. Then give it the template, the answers and the path of the new
project. The project mustn't exist yet, and the folder above it must.

    $ tmp/stamp example/template example/answers.json tmp/shop
    $ tmp/shop/start
    shop: api on port 8080

The new tmp/shop has a folder for each service, and no Dockerfile:

    .github/
      workflows/
        shop.yml
    README.md
    services/
      api/
        run.sh
      billing/
        run.sh
    start -> services/api/run.sh

If an answer is missing or wrong, a link leads nowhere, or two entries *clash* by getting the same name, then
nothing is written:

    $ echo '{"name": "shop", "docker": "no", "services": []}' > tmp/bad.json
    $ tmp/stamp example/template tmp/bad.json tmp/other
    stamp: start: there's no answer for main_service
    stamp: {{if docker}}Dockerfile: the answer for docker has to be true or false
    stamp: 2 problems, so nothing was written

The exit code is 1 for problems such as these, 2 for wrong arguments or input that can't be read, and 3 if the
project couldn't be saved.

## Writing a template

A template is an ordinary folder. Its files, folders and links are its *entries*, and they can have these tags.

| In text | |
|-|-|
| `{{name}}`, `{{db.port}}` | An answer |
| `{{name \| snake \| upper}}` | An answer in other *forms*, which are described below |
| `{{if docker}}…{{else}}…{{end}}` | Optional text. Also `if not docker`, `if db.kind == "pg"` and `if not db.kind == "pg"` |
| `{{for s in services}}…{{s.name}}…{{end}}` | Text for each item. An `{{else}}` is used if there are none |
| `{{raw}}…{{end raw}}` | Text whose own `{{` is left alone |

A line that has only block tags and blanks goes whole, so it leaves no blank line behind.

| In a name | |
|-|-|
| `{{name}}.conf` | An answer |
| `{{package \| folders}}` | Nested folders, such as `com/acme/orders` |
| `{{if docker}}deploy` | A file or folder that's dropped unless the condition holds |
| `{{for s in services}}{{s.name}}` | A file or folder for each item. All that's inside can use `s` |
| `{{raw}}chart` | The text of this file, or of all those below this folder, is left alone |

Those last three are *markers*. They start the name, have no `{{end}}`, and can be combined, as in
`{{for s in services}}{{if s.public}}{{s.name}}`.

### Links

A link's target is filled in as the link's own name is, and any markers in it are passed over, so it can point at a
template entry by its full name. It has to lead to something in the project.

In names and text, a loop's word, such as `s` above, hides an answer or an outer loop with the same word. A link's
target isn't guessed at. If a placeholder there uses the word of a loop around the link, or on it, that word has
*two meanings* and stops the run if it's also:
- the word of another such loop,
- a key at the top of the answers, whose answer isn't null, or
- the word of a `for` marker in that target, whose list is written differently.

### Files that are copied or left out

Tags are only filled in *text*, which is a file that's all UTF-8 with no NUL. Any other file is *binary*, and
nothing is converted. Two kinds of binary file are taken for text in another encoding with tags:
- One that has no NUL and has `{{`, as a Latin-1 file with tags does.
- One that starts with a UTF-16 byte-order mark, and has the characters `{{` in that encoding.

Those stop the run, even in a dropped branch. Save such a file as UTF-8, or put a `{{raw}}` marker in its name or
a folder's above it to have it copied. Every other binary file is copied byte for byte, with no warning. So
**tags stay unfilled in UTF-16 that has no byte-order mark,** in UTF-32, and in any other file with a NUL, such
as an image.

Any entry whose name in the template is exactly `.git` is left out, at any depth and even below `{{raw}}`. To
put a `.git` in the project, name it `{{raw}}.git`.

### Forms

A placeholder in a text, a name or a link's target can have forms, which apply from left to right. Blanks around
`|` are optional. **Without a quoting form, nothing is escaped.**

| Spelling | `Order API` becomes |
|-|-|
| `snake`, `kebab` | `order_api`, `order-api` |
| `camel`, `pascal` | `orderApi`, `OrderApi` |
| `upper`, `lower` | `ORDER API`, `order api` |

Words are made of letters and digits, and the first four forms drop every other character. A word also starts at
a capital that follows a small letter or a digit, or that's between a capital and a small letter. So
`myHTTPServer2Go` is my, http, server2, go. Those four refuse an answer with no words, and all six refuse any
character beyond ASCII.

`folders` turns each dot into a slash and changes nothing else, so `com.acme.orders` becomes `com/acme/orders`. It
refuses a slash or an empty part, as in `com..acme`, `.acme` or an empty answer. `default` and spellings may come
before it, and only quotings after it.

In a name, each of those slashes makes a folder, and the entry gets the last part, with its own mode and contents.
So the file `{{module | folders}}.py` becomes `acme/cli.py`. The *folders on the way* are made with mode 755 and
shared, and one that another entry makes keeps its own mode. A name refuses any other slash, including one that has
been through a quoting. Write a link's target for the template as it is, and it gets any more `../` that it needs.

| Quoting | Use it as in | It writes | It refuses |
|-|-|-|-|
| `json` | `"about": {{about \| json}}` | Text in double quotes, with escapes. A number, true or false as written. A list or an object whole, without blanks | |
| `shell` | `echo {{about \| shell}}` | One word for sh, always in single quotes | A NUL |
| `xml` | `<a b="{{about \| xml}}">` | Text for an element or an attribute, with `& < > " '`, tabs and line breaks escaped | Other characters below U+0020, U+FFFE and U+FFFF |

`json` and `shell` bring their own quotes, so don't put them inside yours. Only `json` takes a list or an object.
The others take numbers, true and false as written. Every form gives text, so `{{port | lower | json}}` has
quotes, and only a quoting can follow a quoting, as in `json | shell`. An answer that a form refuses is a problem.

`{{port | default "8080"}}` uses that text if the answer is absent or null, and passes on any other, even an empty
one. `default` has to be the first form, and covers its own tag only. Its text may have anything but `"` and `}}`.
**A misspelled key still gets its default,** with no warning. But where a default would be used, an answer of the
*wrong shape* stops the run. For `{{db.port | default "5432"}}`, that's either of these:
- Something before one of the key's dots is there, and is neither an object nor null, as in `{"db": "pg"}`. That
  covers `ports.0` on a list.
- An object on the way, the top included, has a member whose name is two or more of the key's next words, joined by
  dots, as in `{"db.port": 6000}`.

## Limits

The program warns of none of these:
- A `{{raw}}` that's closed by a plain `{{end}}` runs on to a later `{{end raw}}`, so the tags between them stay
  unfilled.
- `shell` inside the template's own double quotes lets an answer run a command. With the answer `$(date)`,
  `echo "{{about | shell}}"` makes a script that runs `date`.
- An answer can make a `.git`, as the answer `.git` does in `{{name}}/config`. That matters if someone else wrote
  the answers.
- `.hg` and `.svn` aren't left out as `.git` is. They're copied, and the tags in their files are filled.
- Another tool's tag, such as `${{ env.name }}`, is filled if an answer fits. Use `{{raw}}` to keep it as it is.

NOTES.md has the finer rules.

## What's proved, and what's tested

A rule that's *proved* holds for every template and all answers, and one that's *tested* has been tried on many.
It's proved that no answer gives a path outside your project, and that a missing answer or two entries with one name
stop the run before anything is written. It's also proved that what's handed over to be saved is just what the
template calls for, with binary files unchanged, and that a text which you only quote reads back as you gave it.
The two ends of a run are only tested: that your tags and answers are read as you meant them, and that the project
reaches the disk whole or not at all. That each link leads somewhere is checked on every run.

`stet prove` checks the proofs, and `stet test --scripts` runs the tests. The rest of this page is the full account.

A run reads the template, works out a *plan*, which is the list of what will be written, and saves that.
The proofs suppose that the right folders and the right file of answers are opened, which is only tested, and
that nothing changes a file while it's read.

**Proved of reading** (src/template.stet):
- Each name that a folder lists, apart from `.git`, is kept, with its kind and its permissions, less any set-ID bits.
- No entry named `.git`, at any depth, is kept, or read as part of the template.
- A file is read as raw exactly if the parser finds `{{raw}}` in its name, or in a folder's above it.
- A file is left as it is exactly if it's binary, has no `{{`, or is read as raw.
- Text in another encoding with tags is exactly one problem, under its path, unless it's read as raw. What's in
  any other binary file is never a problem.
- The parser is given the whole of each name, and of each text with tags to fill, and what it makes of them is kept.
- A mistake that the parser finds in a name or a text always leaves a problem. So does one in a link's target,
  but that's only tested.

**Proved of forms** (src/forms.stet and src/render.stet), given the tags and answers as they were parsed:
- If an answer or a default is text, and its forms only quote, what they give reads back as exactly that text,
  through any number of them. src/readers.stet says how JSON, sh and XML are taken to read.
- A default is used exactly if the answer is absent or null, and doesn't have the wrong shape. If it's absent or null
  and has the wrong shape, the run stops.

The next rules are proved of each form alone. If a tag has a spelling or `folders`, it's only tested that the answer
goes through its forms, in order. That includes any quoting after them, as in `{{name | lower | shell}}`.
- Each form, when it's handed a text, refuses just those that are listed above.
- `snake`, `kebab`, `camel` and `pascal` keep each letter and digit in order, apart from its case, and write
  nothing else but `_` and `-`. `upper` and `lower` change only the case of letters.
- What's between the slashes that `folders` gives is just what was between the dots, in order.

**Proved of the plan** (src/expand.stet and src/plan.stet), given the tags as they were parsed. Names, texts and
targets are taken after their forms, whatever those give:
- Every path in it is inside the project: it isn't absolute, and no part is empty, `.` or `..`.
- If it has no problems, each entry is at the top or directly in one of its folders, and never below a file or a link.
- If it has no problems, a tag only put a slash in a name or a target if its last form is `folders`, and none put
  U+10FE80 to U+10FEFF there.
- Every link in it is relative, goes up no further than the project's top, and after that only goes down.
  Each link is checked for that as it's added, and the proof is that none gets around the check.
- If it has no problems, no word in a link's target had two meanings. An absolute target is taken as it is once it's
  been made relative.
- Each missing answer in a name, a marker, a text or a target is one of its problems, whatever else is
  wrong, and no other answer is called missing. src/missing.stet has the definition.
  - No answer is needed for a tag with a default, a dropped branch or a marker in a link's target.
  - None is asked for yet under an `if` or a `for` whose own answer is missing or of the wrong kind, in a text or
    a target with a mistake in its tags, or in an entry with one in its name.
- If it has no problems, it has just the entries that the template and the answers call for, each with its
  path, its mode and its text or target. So none is lost or half filled, and a binary file is a
  copy of its own source. src/expected.stet has the definition. All that it has besides are folders on the way,
  each with mode 755 and something in it.
- If reading the template left a problem, it has one too.
- If two entries expand to the same path, it has a problem, and no entry is ever replaced.

**Proved of the save** (src/main.stet and src/save.stet):
- Only the save changes the disk. It's given the plan that was worked out, and never one with a problem.
  A run only succeeds if its save did.
- It asks Stet's `file_trees` library to write one tree at the project's path, sync it and replace nothing.
- It hands that library the plan's entries, sorted by path, with their paths, modes and targets, and nothing else,
  and only succeeds once it has handed over all of them.
- It asks for a top folder that lets the group and others do nothing that the template's doesn't.
- A file's bytes are its planned text, or else those of its own source, from the first to the last.

The proofs stop there, and don't cover what the library and Linux do with what they're handed.

**Checked on every run:** that each link leads to something in the project, and that a copied file's size,
time and identity haven't changed since it was read. It's proved that no link gets around its check. That
the checks themselves are right is only tested, the first against the kernel (test/links.py).

**Only tested:**
- Parsing tags, forms, markers and answers, and which lines go with their tags.
- Where words start, what joins them and which get capitals (test/forms.py).
- What forms make of numbers, true, false, lists and objects.
- That the real sh and real readers of JSON and XML agree with src/readers.stet (test/quoting.py), and that half
  a surrogate pair is refused.
- That each refusal is reported, with its answer and its form, and likewise each word with two meanings and each
  answer of the wrong shape (test/shapes.py). It's only proved that the run stops.
- That nothing else looks inside a `.git`, and that a link into one leads to nothing.
- Reading a link's target, making an absolute one relative, and that the `../` which a package adds keep it leading
  to the same entry.
- That folders on the way are shared without a clash, and that each is saved before what's in it.
- That a clash gets no good link called broken, and that other broken links are still reported (test/clashes.py).
- That a valid template is accepted, that every clash is reported at once (test/clashes.py), and that each problem
  is printed.
- That the disk ends up with the plan's files, bytes, modes and links. test/trees.py checks this and the
  line above against a plain model, on random templates.
- That the project is whole or absent, and replaces nothing, after a signal, a kill, a power loss, a failing
  disk or a second run at the same time.
