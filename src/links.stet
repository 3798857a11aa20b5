// Follows a path through a plan, as Linux will once the project exists.
import ./entry { Entry }
import ./names

const max_links_followed = 40  // Linux gives up after this many.

pub type Outcome = found | missing_from(folder: Text) | through_file | endless

pub spec fn all_work(entries: Map<Text, Entry>) -> Bool {
  every path, entry in entries { works(entries, path, entry) }
}

pub spec fn works(entries: Map<Text, Entry>, path: Str, entry: Entry) -> Bool {
  if entry.content is :link(_) { follow(entries, path) is :found }
}

// Starts in the link's own folder. A stand-in could turn out to be anything, so whatever reaches
// one counts as found.
pub fn follow(entries: Map<Text, Entry>, path: Str) -> Outcome {
  var folders = path.split('/').list(), links_followed = 0
  var steps_left = folders.split_off(folders.size - 1)
  while steps_left.pop() is some(step) {
    if step is "" | "." { continue }
    if step == ".." {
      _ = folders.pop() else panic("no link in a plan leads above the project")
      continue
    }

    folder = folders.join("/")
    entry = entries.get(names.join(folder, step)) else return :missing_from(folder)
    match entry.content {
      :stand_in => return :found
      :folder(_) => folders.push(step)
      :text(_, _) | :copied(_, _) => if not steps_left.is_empty() { return :through_file }
      :link(target) => {
        if links_followed == max_links_followed { return :endless }
        links_followed += 1
        steps_left.append(target.split('/').list().reversed())
      }
    }
  }

  :found
}

// Rewrites a target that's written for a link's place in the template, for its place in the
// project. The link also has to climb out of the folders on the way that its own name made, and
// those of each folder that a `..` leaves.
pub fn relocate(target: Str, extra_levels: [Size]) -> Text {
  if target.starts_with("/") { return target }

  ups = target.split('/').list().count(part => part == "..")
  "../".repeat(extra_levels.last_items(ups + 1).sum()) + target
}

// Rewrites an absolute target that's below `top` as a relative one, for the link at `path` below
// `top`. Any other target is returned as it is.
//
// It goes up no further than it has to. A name on the way back down is filled in with the link's
// own items, so it could lead to another copy of a folder that the link is in.
pub fn make_relative(top: Str, path: Str, target: Str) -> Text {
  below = target.strip_prefix(top) else return target
  if not below.is_empty() and not below.starts_with("/") { return target }

  var rest = below[below.skip(0, "/")..], ups = path.count("/")
  for folder in path.split('/').list().first_items(ups) {
    (first, _) = rest.cut('/')
    if first != folder { break }
    rest = rest[rest.skip(first.size, "/")..]
    ups -= 1
  }

  relative = "../".repeat(ups) + rest
  if relative.is_empty() { "." } else { relative }
}

expect make_relative("/t", "link", each("/t", "/t/")) == "."
expect make_relative("/t", "a/link", each("/t/b", "/t//b")) == "../b"
expect make_relative("/t", "a/link", each("/t/a", "/t/a/")) == "."
expect make_relative("/t", "a/link", "/t/ab/a") == "../ab/a"
expect make_relative("/t", "a/b/link", each("/t/a/c/b/", "/t//a//c/b/")) == "../c/b/"
expect make_relative("/t", "link", "/tmp/b") == "/tmp/b"

expect relocate("./a", [4, 2, 0]) == "./a"
expect relocate("a", [4, 2, 1]) == "../a"
expect relocate("./../a", [4, 2, 0]) == "../.././../a"
expect relocate("../../..", [1, 0]) == "../../../.."
expect relocate("/etc", [1]) == "/etc"
