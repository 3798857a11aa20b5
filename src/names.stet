// Names and paths in the new project. Only this module can make them, so every one has been
// checked.
import file_trees
import system

const max_name_bytes = 255  // This is Linux's NAME_MAX.

pub table Flaw | text: Str {
  empty        | "is empty"
  dots         | "is . or .."
  slash        | "has a slash in it"
  nul          | "has a NUL in it"
  too_long     | "is longer than 255 bytes"
  raw_byte     | "has a private-use character that stands for a raw byte"
  reserved     | "is kept for unfinished saves"
}

// A step down from a folder to something that's directly in it.
pub spec fn is_step_down(name: [u8]) -> Bool {
  name.size > 0
    and name != ".".bytes
    and name != "..".bytes
    and not name.has('/')
    and not name.has(0)
}

// A path that only goes down. One that starts with a slash has an empty first part.
pub spec fn is_inside(path: [u8]) -> Bool {
  every part in path.parts('/') { is_step_down(part) }
}

// The path of something that's directly in a folder. The top's own path is empty.
pub spec fn path_to(folder: [u8], name: [u8]) -> [u8] {
  if folder.is_empty() { name } else { folder + ['/'] + name }
}

// In UTF-8, U+10FE80 to U+10FEFF are all that start with these bytes.
pub spec fn stands_for_raw_bytes(text: [u8]) -> Bool {
  any at in 0..text.size { text[at..] is [0xf4, 0x8f, 0xba | 0xbb, ..] }
}

type Name { text: Text }
  claim is_step_down(@text.bytes)

fn Name.new(text: Str) -> Name {
  claim if succeeds { result.text == text }

  if text.is_empty() { fail Flaw.empty }
  if text == "." or text == ".." { fail Flaw.dots }
  if text.has('/') { fail Flaw.slash }
  if text.has(0) { fail Flaw.nul }

  bytes = system.raw_name_bytes(text)
  if bytes.size > max_name_bytes { fail Flaw.too_long }

  // Clashes are found by comparing text, so a name on the disk may be written in only one way.
  if system.decode_file_name(bytes) != text { fail Flaw.raw_byte }
  if file_trees.is_unfinished(bytes) { fail Flaw.reserved }

  Name { text }
}

// Whether some text has U+10FE80 to U+10FEFF, which a name on the disk has as the bytes 0x80 to
// 0xFF.
pub fn has_raw_bytes(text: Str) -> Bool {
  claim result == stands_for_raw_bytes(text)

  text.bytes.contains([0xf4, 0x8f, 0xba]) or text.bytes.contains([0xf4, 0x8f, 0xbb])
}

// One name, or several with slashes between them, of which all but the last are folders on the way.
pub type Subpath { pub readonly text: Text }
  claim is_inside(@text.bytes)

pub data BadName { text: Text, flaw: Flaw }

pub fn Subpath.new(text: Str) -> Subpath {
  claim if succeeds { result.text == text }

  for part in text.split('/') {
    _ = Name(part) catch flaw { fail BadName { text: part, flaw } }
  }

  Subpath { text }
}

// Stands for a name that couldn't be worked out, in messages about what's below it.
pub fn Subpath.unknown() -> Subpath { Subpath { text: "?" } }

// One of the folders that a path leads through, known by how many of that path's bytes are its own.
// That's all it takes to tell them apart, and a smaller one is further up. If each entry kept their
// whole paths, its size would grow with the square of its depth.
pub type Ancestor { path_size: Size }

pub Ancestor is Ordered

pub fn Ancestor.new(path: Str) -> Ancestor { Ancestor { path_size: path.size } }

// The top of the project, whose path is empty, or a place below it. For each of the template's
// names from the top down to here, `named` has the folder that it became, and `extra_levels` says
// how many folders on the way it made.
pub type Place {
  pub readonly path: Text,
  pub readonly named: List<Ancestor> = [],
  pub readonly extra_levels: List<Size> = [],
}
  claim @path.is_empty() or is_inside(@path.bytes)

pub fn Place.top() -> Place { Place { path: "" } }

pub fn Place.child(self, name: Subpath) -> Place {
  claim is_inside(result.path.bytes)

  path = @path_of(name)
  named = @named + [Ancestor(path)]
  Place { path, named, extra_levels: @extra_levels + [name.text.count("/")] }
}

pub fn Place.path_of(self, name: Subpath) -> Text {
  claim is_inside(result.bytes)

  join(@path, name.text)
}

// Adds a name to a relative path, which is empty for the top.
pub fn join(folder: Str, name: Str) -> Text {
  claim result == path_to(folder, name)

  if folder.is_empty() { name } else { "{folder}/{name}" }
}

// The path of the folder that has this one in it, or none if that's the top.
pub fn folder_of(path: Str) -> Str? {
  claim (result is none) == not path.has('/')
  claim if result is some(folder) {
    path.bytes.starts_with(folder.bytes + ['/']) and not path.bytes[folder.size + 1..].has('/')
  }

  claim if is_inside(path.bytes) and result is some(folder) { is_inside(folder.bytes) }

  (folder, name) = path.cut_last('/')
  proof parts_join(folder, '/', name else "")
  if name is none { none } else { folder }
}

// The paths of the folders that lead to `path`, from the nearest up. They stop short of the top, or
// of the folder that they're to be `inside`.
pub fn folders_above(path: Str, inside: Ancestor? = none) -> Climb {
  Climb { reached: path, inside }
}

pub type Climb { pub readonly reached: Str, pub readonly inside: Ancestor? }

pub Climb is Iterator {
  fn next(edit self) -> Str? {
    folder = try folder_of(@reached)
    if Ancestor(folder) == @inside { return none }

    @reached = folder
    folder
  }
}
