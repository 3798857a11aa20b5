# Reviews

## 2027-01-06, at 832f789
There's one small bug, in what's reported. I saw no lost data, panic or slow run, and nothing outside the project.

### Bug: a good link is called broken when a file or a link clashes with a folder in its target

    mkdir -p 't/{{package | folders}}'
    touch t/acme 't/{{package | folders}}/cli.py'
    ln -s '{{package | folders}}/cli.py' t/run
    echo '{"package": "acme.tools"}' > a.json
    tmp/main t a.json out

The right answer is one problem, the clash at `acme`. NOTES.md says that a link which leads to nothing isn't reported
while an entry further up, whose name has a problem, might have filled that folder by `folders`. The link is right as it
is: rename `t/acme` to `t/acme.sh`, and the run succeeds with a link that works. The program exited with 1, and printed:

    stamp: {{package | folders}}: expands to "acme", and so does acme
    stamp: run: the link to "acme/tools/cli.py" leads to nothing in the project
    stamp: 2 problems, so nothing was written

- It does the same without `folders`, for the folder `{{package}}`, a link to `{{package}}/cli.py` and the answer `acme`.
- Leave out `t/run`, and make `t/acme` a link to `{{package | folders}}`. Beside the clash, it prints
  `acme: the link to "acme/tools" loops, or passes through too many links`. NOTES.md says that where a link leads is
  only checked once its name doesn't clash.

### For the owner to decide
Each of these keeps to README.md and NOTES.md, but could hurt. I saw each exit with 0 and no warning.
1. **A link can lead to another item's file.** In `{{for s in a}}{{s}}/{{for s in b}}{{s}}`, put a link `l` to
   `../../{{for s in a}}{{s}}/f`. With `{"a": ["x", "y"], "b": ["y"]}`, `x/y/l` leads to `y/f`, and not to `x/f`.
   Should nested loops with the same word be refused?
2. **A default hides an answer of the wrong shape.** `{{db.port | default "5432"}}` gives 5432 for `{"db.port": 6000}`.
   A default is also used if what's before the dot is text, and not an object. Should those be problems?
3. **Tags stay unfilled** in UTF-16 with no byte-order mark, in UTF-32 even with one, and in a script that has a NUL.
   The other way round, they're filled in a PDF that's all ASCII, which would move its offsets.
4. **A link to a dropped branch leads to whatever else has that name.** That now includes a folder on the way: a link
   to the dropped file `{{if d}}docs` leads to the folder `docs` of the package `docs.api`.
5. **An answer can make a `.git`.** `{{n}}/config` with `{"n": ".git"}` writes `.git/config`, which matters if someone
   else wrote the answers.
6. **Half a surrogate pair becomes U+FFFD** in a name or a text, if its tag has no form but `default`.
7. **A copied file that's rewritten during the run,** with its size and time kept, arrives with the new bytes.

### What else I tried
- 3,000 random templates of packages, files and links, against the kernel's own reading of each link. Clashes, missing
  answers, modes and link targets were right. The only false reports that I saw were of links, beside a real clash.
- Odd names (raw bytes, backslashes, line breaks, 256 bytes), bad packages, odd numbers, duplicate keys, half surrogates,
  CR LF, runs of braces, and bars and braces in quotes.
- The template, the answers and the project reached through links, a project inside the template or on a broken link,
  and answers that are piped in or cut short. Under a set-group-ID folder, the project's folders inherit that bit.
- Three runs at once, of which one wins and the others exit with 3. TERM, HUP, and KILL and then another run. A source
  that's cut short or swapped for a link during the save, and the project's name taken meanwhile.
- Blocks 1,000 and 1,001 deep, chains of 40 and 41 links, a target that's too long, a template 1,500 deep, 100,000 answers,
  200,000 problems and 30,000 packages. None took over 5 s. A 2.3 GB text file with no tags needs as much memory.
