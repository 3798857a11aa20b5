// Rewrites a link's target, so that it leads to the same entry in the project as in the template.

// Rewrites a target that's written for a link's place in the template, for its place in the
// project. The link also has to climb out of the folders on the way that its own name made, and
// those of each folder that a `..` leaves.
pub fn relocate(target: Str, extra_levels: [Size]) -> Text {
  if target.starts_with("/") { return target }

  ups = target.split('/').list().count(part => part == "..")
  "../".repeat(extra_levels.last_items(ups + 1).sum()) + target
}

// Rewrites an absolute target that's below `top` as a relative one, for the link at `path` below
// `top`. Any other target is returned as it is.
//
// It goes up no further than it has to. A name on the way back down is filled in with the link's
// own items, so it could lead to another copy of a folder that the link is in.
pub fn make_relative(top: Str, path: Str, target: Str) -> Text {
  below = target.strip_prefix(top) else return target
  if not below.is_empty() and not below.starts_with("/") { return target }

  var rest = below[below.skip(0, "/")..], ups = path.count("/")
  for folder in path.split('/').list().first_items(ups) {
    (first, _) = rest.cut('/')
    if first != folder { break }
    rest = rest[rest.skip(first.size, "/")..]
    ups -= 1
  }

  relative = "../".repeat(ups) + rest
  if relative.is_empty() { "." } else { relative }
}

expect make_relative("/t", "link", each("/t", "/t/")) == "."
expect make_relative("/t", "a/link", each("/t/b", "/t//b")) == "../b"
expect make_relative("/t", "a/link", each("/t/a", "/t/a/")) == "."
expect make_relative("/t", "a/link", "/t/ab/a") == "../ab/a"
expect make_relative("/t", "a/b/link", each("/t/a/c/b/", "/t//a//c/b/")) == "../c/b/"
expect make_relative("/t", "link", "/tmp/b") == "/tmp/b"

expect relocate("./a", [4, 2, 0]) == "./a"
expect relocate("a", [4, 2, 1]) == "../a"
expect relocate("./../a", [4, 2, 0]) == "../.././../a"
expect relocate("../../..", [1, 0]) == "../../../.."
expect relocate("/etc", [1]) == "/etc"
