# stamp

Creates a project from a template folder and a JSON file of answers, on Linux. It fills placeholders in
names, text and link targets, drops optional branches, and repeats folders for each item in a list. The
whole result is worked out first, so problems are reported together, and the project then appears in one
step, with its modes and links.

    $ stet build -o tmp/stamp
    $ tmp/stamp example/template example/answers.json tmp/shop
    $ tmp/shop/start
    shop: api on port 8080

    $ echo '{"name": "shop", "docker": "no", "services": []}' > tmp/bad.json
    $ tmp/stamp example/template tmp/bad.json tmp/other
    stamp: start: there's no answer for main_service
    stamp: {{if docker}}Dockerfile: the answer for docker has to be true or false
    stamp: 2 problems, so nothing was written

The project mustn't exist yet, and the folder above it must. The exit code is 1 for problems such as these,
2 for wrong arguments or input that can't be read, and 3 if the project couldn't be saved.

## Writing a template

| In text | |
|-|-|
| `{{name}}`, `{{db.port}}` | An answer |
| `{{if docker}}…{{else}}…{{end}}` | Optional text. Also `if not docker`, `if db.kind == "pg"` and `if not db.kind == "pg"` |
| `{{for s in services}}…{{s.name}}…{{end}}` | Text for each item. An `{{else}}` is used if there are none |
| `{{raw}}…{{end raw}}` | Text whose own `{{` is left alone |

| In a name | |
|-|-|
| `{{name}}.conf` | An answer |
| `{{if docker}}deploy` | A file or folder that's dropped unless the condition holds |
| `{{for s in services}}{{s.name}}` | A file or folder for each item. All that's inside can use `s` |
| `{{raw}}chart` | The text of this file, or of all those below this folder, is left alone |

Those last three are *markers*. They start the name, have no `{{end}}`, and can be combined, as in
`{{for s in services}}{{if s.public}}{{s.name}}`. A link's target is filled in as names are, so it can
point at a template entry by its full name, markers and all.

A file is binary if it has a NUL or isn't UTF-8, and is then copied as it is. NOTES.md has the finer rules.

## What's proved, and what's tested

Proved about the *plan*, which is the list of what will be written:
- Every path in it is inside the project: it isn't absolute, and no part is empty, `.` or `..`.
- Every link in it is relative, goes up no further than the project's top, and after that only goes down.
  Each link is checked for that as it's added, and the proof is that none gets around the check.
- If a path is added to it twice, it has a problem, and the first entry isn't replaced.
- Only the step that saves a plan changes the disk, and it's never given a plan that has a problem.

It's also proved that the test for text turns down whatever has a NUL or isn't UTF-8. That such a file then
arrives byte for byte is only tested.

The rest is only tested too: what the tags expand to, that missing answers are found, that the disk gets
just what the plan says, modes, that links work (compared with the kernel), and that the project is whole
or absent after a signal, a kill, a power loss, a failing disk or a second run at the same time.
