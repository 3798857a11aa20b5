# Reviews

## 2027-01-06, at 832f789
There's one small bug, in what's reported. I saw no lost data, panic or slow run, and nothing outside the project.

### Bug: a good link is called broken when a file or a link clashes with a folder in its target

    mkdir -p 't/{{package | folders}}'
    touch t/acme 't/{{package | folders}}/cli.py'
    ln -s '{{package | folders}}/cli.py' t/run
    echo '{"package": "acme.tools"}' > a.json
    tmp/main t a.json out

The right answer is one problem, the clash at `acme`. NOTES.md says that a link which leads to nothing isn't reported
while an entry further up, whose name has a problem, might have filled that folder by `folders`. The link is right as it
is: rename `t/acme` to `t/acme.sh`, and the run succeeds with a link that works. The program exited with 1, and printed:

    stamp: {{package | folders}}: expands to "acme", and so does acme
    stamp: run: the link to "acme/tools/cli.py" leads to nothing in the project
    stamp: 2 problems, so nothing was written

- It does the same without `folders`, for the folder `{{package}}`, a link to `{{package}}/cli.py` and the answer `acme`.
- Leave out `t/run`, and make `t/acme` a link to `{{package | folders}}`. Beside the clash, it prints
  `acme: the link to "acme/tools" loops, or passes through too many links`. NOTES.md says that where a link leads is
  only checked once its name doesn't clash.

### For the owner to decide
Each of these keeps to README.md and NOTES.md, but could hurt. I saw each exit with 0 and no warning.
1. **A link can lead to another item's file.** In `{{for s in a}}{{s}}/{{for s in b}}{{s}}`, put a link `l` to
   `../../{{for s in a}}{{s}}/f`. With `{"a": ["x", "y"], "b": ["y"]}`, `x/y/l` leads to `y/f`, and not to `x/f`.
   Should nested loops with the same word be refused?
2. **A default hides an answer of the wrong shape.** `{{db.port | default "5432"}}` gives 5432 for `{"db.port": 6000}`.
   A default is also used if what's before the dot is text, and not an object. Should those be problems?
3. **Tags stay unfilled** in UTF-16 with no byte-order mark, in UTF-32 even with one, and in a script that has a NUL.
   The other way round, they're filled in a PDF that's all ASCII, which would move its offsets.
4. **A link to a dropped branch leads to whatever else has that name.** That now includes a folder on the way: a link
   to the dropped file `{{if d}}docs` leads to the folder `docs` of the package `docs.api`.
5. **An answer can make a `.git`.** `{{n}}/config` with `{"n": ".git"}` writes `.git/config`, which matters if someone
   else wrote the answers.
6. **Half a surrogate pair becomes U+FFFD** in a name or a text, if its tag has no form but `default`.
7. **A copied file that's rewritten during the run,** with its size and time kept, arrives with the new bytes.

### What else I tried
- 3,000 random templates of packages, files and links, against the kernel's own reading of each link. Clashes, missing
  answers, modes and link targets were right. The only false reports that I saw were of links, beside a real clash.
- Odd names (raw bytes, backslashes, line breaks, 256 bytes), bad packages, odd numbers, duplicate keys, half surrogates,
  CR LF, runs of braces, and bars and braces in quotes.
- The template, the answers and the project reached through links, a project inside the template or on a broken link,
  and answers that are piped in or cut short. Under a set-group-ID folder, the project's folders inherit that bit.
- Three runs at once, of which one wins and the others exit with 3. TERM, HUP, and KILL and then another run. A source
  that's cut short or swapped for a link during the save, and the project's name taken meanwhile.
- Blocks 1,000 and 1,001 deep, chains of 40 and 41 links, a target that's too long, a template 1,500 deep, 100,000 answers,
  200,000 problems and 30,000 packages. None took over 5 s. A 2.3 GB text file with no tags needs as much memory.

## 2027-01-06, a second look, at 75a4c5f
The code is as it was for the review above, whose bug and questions still stand. There's one more small bug, also in
what's reported. I saw no lost data, panic or slow run, and nothing outside the project.

### Bug: a clash with a folder hides a separate clash with a file in it

    mkdir -p 't/{{name}}'
    touch t/acme 't/{{name}}/cli.py' 't/{{module | folders}}.py'
    echo '{"name": "acme", "module": "acme.cli"}' > a.json
    tmp/main t a.json out

The right answer also says that `{{name}}/cli.py` and `{{module | folders}}.py` both expand to `acme/cli.py`. Rule 3 in
NOTES.md says that every clash is reported at once, unless a mistake in a tag holds it back, and no tag here has one.
The program exited with 1, and printed only:

    stamp: {{name}}: expands to "acme", and so does acme
    stamp: {{module | folders}}.py: expands to "acme", and so does acme
    stamp: 2 problems, so nothing was written

Rename `t/acme` to `t/acme.sh`, which mends both, and the next run stops at the clash that was left out. If that file
is named `{{script}}` instead, with the answer `acme`, the clash at `acme/cli.py` is reported the first time.

### For the owner to decide
Each of these keeps to README.md and NOTES.md, but could hurt. I saw each exit with 0 and no warning.
1. **One loop is enough to send a link astray,** if its word is also an answer's key. Beside the folder `{{name}}`, make
   `{{for name in services}}{{name}}/core` a link to `../{{name}}`. With `{"name": "shop", "services": ["api"]}`,
   `api/core` leads to `api`, and not to `shop`. README.md only warns of nested loops. Likewise, a link from a `for s`
   folder to a `for s` folder beside it, over another list, leads back to its own. Should those be problems?
2. **A `{{raw}}` that's closed by a plain `{{end}}` runs on to a later block's `{{end raw}}`.** The tags between the two
   blocks stay unfilled, and the `{{end}}` and the second `{{raw}}` are written out.
3. **A default hides a key that only looks right.** With a no-break space before its bar, `{{port | default "80"}}` gives
   80 for `{"port": 9000}`, since keys may have anything beyond ASCII. `{{ports.0 | default "80"}}` gives 80 for
   `{"ports": [9000]}` too.
4. **`shell` inside the template's own quotes lets an answer run a command.** `echo "{{n | shell}}"` with the answer
   `$(echo ran)` makes a script that runs it. README.md says not to write that, but not what's at stake.
5. **Two block tags on one line leave a blank line,** where one leaves none. So `{{if a}}{{if b}}` above
   `#!/usr/bin/env python3` moves that to line 2, and the script is then run by the shell.
6. **Another tool's tag is filled if an answer happens to fit.** GitHub's `${{ env.name }}` becomes `$prod` for
   `{"env": {"name": "prod"}}`. `.hg` and `.svn` are copied, unlike `.git`, and the tags in their own files are filled.

### What else I tried
- 5,000 random templates. Each of the 2,615 that succeeded gave the same tree when its project was stamped again. I then
  spoiled one answer at a time, and none of the 22,191 runs that stopped reported a false clash or link.
- Odd arguments: trailing slashes, `..`, `-`, raw bytes, braces, and project names of 255 and 256 bytes. A deleted working
  folder, closed standard streams, and limits on open files and on a file's size.
- All 4,096 modes, on copied files, filled files and folders. Umasks up to 777, a default ACL, and file times from 1938 to
  2445. All of it ran as root, so I didn't see what happens when Linux denies access.
- A file, a link, a pipe, a user's folder and the template itself at `.partial-tree-of-out`. None was harmed.
- INT, TERM and KILL at random moments, each followed by another run. QUIT, an ignored HUP, and a run beside a stopped one.
- 400 files with long runs of zeros, and a 2 GB sparse file, which stays sparse. Escaped keys with half surrogates.
  Answers that are nested over 100 deep are refused, with exit code 2.
- 100,000 files in one folder, 100,000 links, 500,000 blocks on one line, two nested loops of 2,000, 300 MB of filled
  text and a package of 5,000 parts. None took over 5 s.
