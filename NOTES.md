# Notes

## Rules that always hold
README.md defines the terms.
1. No answer, in any form, can put anything outside my new project, or make a link that leads out of it.
2. Two template entries that get the same name stop the run, whatever their forms, and neither overwrites the other.
3. If an answer is missing or a name clashes, nothing is written, and I hear of them all at once, apart from
   those that a mistake in a tag holds back, and clashes between the contents of two folders that clash.
4. My project appears whole or not at all, and never replaces something that was there.
5. Every binary file that arrives does so byte for byte. None is text in another encoding with tags, unless I marked
   it `{{raw}}`.
6. My scripts can still be run.
7. My links lead where they should, and no run succeeds if a word in a link's target has two meanings.
8. A clash never gets a good link called broken.
9. Nothing named `.git` in my template reaches my project, or can stop the run by what it holds.
10. Whatever my answer is, JSON, sh or XML reads its quoted form back as exactly that answer, or the run stops.
11. An answer fills part of one name only, unless it goes through `folders`. Then each part of it is one level, in
    order, and all that the entry holds arrives in the last.
12. A default never stands in for an answer of the wrong shape.

## Other rules

### Answers
- Keys are letters, digits, `_`, `-` and anything beyond ASCII, joined by dots. A null is a missing answer,
  and an answer that nothing uses is ignored.
- An answer without forms goes in as it was written, so 1.20 stays 1.20. Tags in an answer, in a default or in what a
  form gives aren't expanded.
- A condition's answer can't be left out, and has to be true or false unless it's compared with `==`.
- Half a surrogate pair in an answer, such as `"\ud83d"`, is read as U+FFFD. It couldn't be read back, so every
  form but `default` refuses that answer, and `json` refuses a list or an object that has one inside.

### Tags
- Any tag may have blanks inside its braces, as in `{{ name }}` or `{{ end raw }}`. In `${{{name}}}`, the inner braces
  are the tag. Blocks nest up to 1,000 deep.
- With a form after it, any word is a key, so `{{end | upper}}` and `{{raw | json}}` ask for answers.
- These are mistakes, even in a dropped branch: a `{{` that doesn't start a tag, an unknown, missing or misplaced form,
  and a form in an `if` or a `for`.
- Only the first mistake in a file is reported. A mistake may hold back the other problems of that file or that link's
  target, and one in a name those of its entry and all below it, clashes included.
- When a line of only block tags and blanks goes, a file's byte-order mark stays. What a raw block holds is text, so a
  line with any of that, other than blanks, stays.

### Forms and defaults
- A refusal names the answer and the first form that refused it. A missing answer is only reported as missing.
- `folders` takes characters beyond ASCII, and turns the number 1.20 into `1/20`. It judges what it's handed, so `a/b`
  is fine after `snake`.
- A default is text, with no escapes. It goes through the other forms, which can only refuse it when it's used.
- A tag with a default reports only the outermost place where its answer has the wrong shape. A member with a dotted
  name counts even if it's null. A loop's word leads straight to its item, so for `s.port` the top isn't on the way.

### Names
- Names, including those in targets, are judged after their forms. One that expands to nothing, `.` or `..`, to over
  255 bytes, or to one with a NUL, stops the run. So does one like `.partial-tree-of-x`, which is kept for unfinished
  saves.
- Where `folders` nests a name, what's before the tag joins the first part, and what's after it joins the last. Each
  part is judged as a name, and the first bad one is reported.
- An answer or a default that puts U+10FE80 to U+10FEFF in a name or a target is a problem, since those stand for
  raw bytes there. So is a raw byte inside a default that's used there. Other raw bytes in the template's own names
  stay as they are, and a file's text may have those characters.

### Clashes
- Names clash if their bytes are equal. On a disk that ignores case, `a` and `A` are only found to clash
  during the save, and no project appears.
- Two of the template's folders with the same name clash, and aren't merged, even if `folders` names one. A file or a
  link where a folder on the way has to go is a clash, even a link to a folder.
- What's in a folder that clashes is still compared with all else, apart from the contents of another of the
  template's folders with that name. Where three or more entries want one path, not every pair of them is listed.

### Where a link leads
- A link leads to whichever entry has the name in the project. So one to `{{if tls}}site` leads to
  `{{if not tls}}site` when tls is false, and one into `.git` leads into a `{{raw}}.git` beside that.
- A target is read as it is in the template, so each `..` leaves one of the template's folders, however many
  levels that became. A link gets one more `../` in front for each folder on the way that it has to leave,
  including those in its own name.
- An absolute link to the template's real path, or below it, becomes the shortest relative one in the template, so it
  stays in its own copy of a repeated folder.
- A slash in a default doesn't split a target. It's part of one name, as a slash in an answer is.

### When a link is reported
- A link that leads to nothing, or outside the project, stops the run. That includes one to a dropped branch or a
  `.git` whose name no other entry has, to a file that a later build would make, to /usr/bin/python3, or to the
  template by an absolute path that goes through a link.
- A target with `..` after a name, such as `a/../b`, is refused, since `a` might be a link.
- A word with two meanings is one problem for each link that uses it, even if both give the same name. It isn't one
  in a link that's dropped, or in the part of an absolute target that goes when that's made relative. The target's
  missing answers are reported with it, as the nearer loop reads them.
- Where entries clash, a link is only called broken if it would be whichever of them were kept. A link isn't checked
  while anything but a link with the same target has its path, and nor is one that leads through it.
- A link that leads to nothing waits while the folder that it points into has an entry whose name or target has a
  problem, or while such an entry further up might have filled that folder, by `folders` or by sharing it. That
  includes two entries with the same name: with the list `["api", "api"]`, mending the clash may well make the `web`
  that it leads to. It doesn't include a clash with a folder on the way.
- A target that expands to over 4,095 bytes is only found during the save, and no project appears.

### Files and modes
- Even a PDF is text if it's all UTF-8 with no NUL, so its tags are filled unless it's marked `{{raw}}`.
- Text in another encoding with tags is one problem, however often it's repeated. Its name is still checked
  for missing answers and clashes. A `{{raw}}…{{end raw}}` inside it doesn't count as a marker.
- A folder that has only a `.git` is still made.
- Owners, times, attributes and hard links aren't kept. A pipe, a socket or a device stops the run, unless
  it's in a dropped branch.
- Modes are kept whatever the umask is, but the set-ID bits and a file's sticky bit are dropped, and a
  folder's owner always has full access.
- The top folder's mode needn't be exact, but is never more open than the template's. The umask applies. The
  group and others get to read and enter it only if they can do both in the template, so 711 becomes 700,
  and can't write if that one is sticky.

### The save
- The project can't be inside the template, or take the place of an empty folder.
- If a file that's copied as it is changes between planning and copying, the save fails. A change that keeps
  its size and its time isn't noticed.
- A kill or a power loss can leave `.partial-tree-of-NAME` beside the project. The next save of it clears that.
