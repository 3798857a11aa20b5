# Notes

## Open questions
- **Is a link that leads nowhere ever wanted?** SPEC.md asks that internal links be right. Today a link
  has to lead to something in the new project, so one to a dropped branch stops the run. So does one to a
  file that a later build would make, or to a place outside, such as /usr/bin/python3.
- **May an answer name several folders at once,** as `com/example/app` would? Today it can't: an answer
  fills part of one name.
- **Do two folders with the same name clash, or merge?** SPEC.md says "entries", so they clash.

## Rules that always hold
1. No answer can put anything outside my new project, or make a link that leads out of it.
2. Two template entries that get the same name stop the run, and neither overwrites the other.
3. If an answer is missing or a name clashes, nothing is written, and I hear of them all at once.
4. A binary file arrives byte for byte.
5. My project appears whole or not at all, and never replaces something that was there.
6. My scripts can still be run, and my links lead where they should.
