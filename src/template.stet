// Reads a template folder into memory and parses its tags. No link in it is followed.
import file_details
import io
import system
import unix
import ./entry { Mode }
import ./names
import ./problems { Problem }
import ./scanner { Mistake }
import ./syntax { Node, Pattern }
import ./targets

// `problems` are the mistakes in its tags and encodings, which are wrong whatever the answers are.
pub type Template {
  pub readonly mode: Mode,
  pub readonly items: List<Item>,
  pub readonly problems: List<Problem>,
}
  // A name or a target that couldn't be parsed is always reported.
  claim if @problems.is_empty() { are_parsed(@items) }

// `path` is relative to the top of the template. `name` is none if it has a mistake.
pub data Item { path: Text, name: Pattern?, kind: Kind }

pub type Kind =
  | folder(Mode, List<Item>)
  | text(Mode, List<Node>)
  | verbatim(Mode, io.Stat)    // a file with nothing to fill in, whose bytes stay on the disk
  | link(target: List<Step>?)  // none if the target has a mistake
  | special

// What's between the slashes of a link's target. `fixed` is ".", ".." or nothing, which only the
// template may write, and no answer.
pub type Step = fixed(Text) | named(Pattern)

// Whether no name or link's target has a mistake, here or further down.
pub spec fn are_parsed(items: [Item]) -> Bool {
  every item in items { item.name is not none and is_parsed(item.kind) }
}

pub spec fn is_parsed(kind: Kind) -> Bool {
  match kind {
    :folder(_, children) => are_parsed(children)
    :link(steps) => steps is not none
    :text(_, _) | :verbatim(_, _) | :special => true
  }
}

spec fn is_binary(contents: [u8]) -> Bool { contents.has(0) or not is_utf8(contents) }

// Text that has tags, but in an encoding in which they can't be filled.
spec fn has_unfillable_tags(contents: [u8]) -> Bool {
  (not contents.has(0) and not is_utf8(contents) and contents.contains(`{{`))
    or any at in 0..contents.size { is_utf16_opener(contents, at) }
}

// Whether there's a UTF-16 byte-order mark, and the two characters that start at `at` are {{.
spec fn is_utf16_opener(contents: [u8], at: Int) -> Bool {
  0 <= at <= contents.size - 4 and at % 2 == 0 and any low in 0..2 {
    contents[low] == 0xff
      and contents[1 - low] == 0xfe
      and contents[at + low] == '{'
      and contents[at + 1 - low] == 0
      and contents[at + 2 + low] == '{'
      and contents[at + 3 - low] == 0
  }
}

pub fn read(top: io.Folder, real_path: Str) -> Template {
  claim never uses files except [files.read]

  // Nothing named .git is looked at, entered or opened, at any depth.
  claim before file_details.metadata_in(_, name) { name != ".git" }
  claim before file_details.link_target_in(_, name) { name != ".git" }
  claim before io.Folder.subfolder(_, name) { name != ".git" }
  claim before io.Folder.open(_, name) { name != ".git" }

  // No mistake in a file's tags is passed over.
  claim if succeeds and result.problems.is_empty() { syntax.parse_text never failed }

  // Nor is a file whose tags can't be filled.
  claim if succeeds and result.problems.is_empty() { read_text_to_fill never failed }

  // The template has all that was read at the top, which isn't raw.
  claim if succeeds {
    any Reader.read_items(_, listed, folder_path, is_raw) returned items {
      listed.name == top.name
        and folder_path == ""
        and not is_raw
        and identical(items, result.items)
    }
  }

  // The top keeps its permissions.
  claim if succeeds {
    any file_details.metadata_of<io.Folder>(asked) returned metadata {
      asked.name == top.name and result.mode == (metadata.mode & 0o1777)
    }
  }

  var reader = Reader { real_path }
  items = reader.read_items(top, "", is_raw: false)
  Template { mode: mode_of(file_details.metadata_of(top)), items, problems: reader.problems }
}

// The set-ID bits are left behind, since they would lend the rights of whoever ran the program.
fn mode_of(metadata: unix.Metadata) -> Mode { metadata.mode & 0o1777 }

type Reader { real_path: Text, problems: List<Problem> = [] }

fn Reader.report(edit self, source: Str, mistake: Mistake, line: Int? = none) {
  @problems.push(Problem { source, line, fault: :bad_syntax(mistake.reason) })
}

spec fn paths_of(folder_path: Str, listing: [Text]) -> [[u8]] {
  listing.filter(name => name != ".git").map(name => names.path_to(folder_path, name))
}

spec fn was_read(item: Item, folder: io.Folder, folder_path: Str, is_below_raw: Bool) -> Bool {
  any Reader.read_kind(_, parent, name, path, is_raw) returned kind {
    parent.name == folder.name
      and path == names.path_to(folder_path, name)
      and item.path == path
      and identical(item.kind, kind)
      and is_raw == (is_below_raw or (item.name is some(marked) and marked.is_raw))
      and if item.name is some(pattern) { was_parsed_from(pattern, name) }
  }
}

spec fn was_parsed_from(pattern: Pattern, name: Str) -> Bool {
  any syntax.parse_name(given) returned parsed { given == name and identical(pattern, parsed) }
}

fn Reader.read_items(edit self, folder: io.Folder, folder_path: Str, is_raw: Bool) -> List<Item> {
  claim if succeeds and @problems.is_empty() { (old @problems).is_empty() and are_parsed(result) }
  claim if succeeds and @problems.is_empty() { syntax.parse_text never failed }
  claim if succeeds and @problems.is_empty() { read_text_to_fill never failed }

  // Each name in the folder becomes an item, apart from .git.
  claim if succeeds {
    any io.Folder.list_names(listed, below) returned found {
      listed.name == folder.name
        and below == ""
        and result.map(item => item.path.bytes) == paths_of(folder_path, found)
    }
  }

  // Each item is what was read at its own path, and its name is what the parser made of its own.
  // It's read as raw exactly if the folder is, or its own name has that marker.
  claim if succeeds {
    every item in result { was_read(item, folder, folder_path, is_raw) }
  }

  var items = List<Item>()
  listing = folder.list_names()
  for at, name in listing {
    invariant items.map(item => item.path.bytes) == paths_of(folder_path, listing[..at])

    if name == ".git" { continue }  // This is the history of the template, or of a clone in it.

    path = names.join(folder_path, name)
    parsed = @parse_name(name, path)
    kind = @read_kind(folder, name, path, is_raw or parsed?.is_raw == true)
    items.push(Item { path, name: parsed, kind })
  }

  items
}

fn Reader.parse_name(edit self, name: Str, path: Str) -> Pattern? {
  syntax.parse_name(name) catch mistake {
    @report(path, mistake)
    return none
  }
}

spec fn is_read_from(kind: Kind, metadata: unix.Metadata) -> Bool {
  match kind {
    :folder(mode, _) => metadata.kind is :folder and mode == (metadata.mode & 0o1777)
    :text(mode, _) | :verbatim(mode, _) =>
      metadata.kind is :file and mode == (metadata.mode & 0o1777)
    :link(_) => metadata.kind is :link
    :special => metadata.kind is not :folder | :file | :link
  }
}

fn Reader.read_kind(edit self, folder: io.Folder, name: Str, path: Str, is_raw: Bool) -> Kind {
  proved require name != ".git"

  claim if succeeds and @problems.is_empty() { (old @problems).is_empty() and is_parsed(result) }
  claim if succeeds and @problems.is_empty() { syntax.parse_text never failed }
  claim if succeeds and @problems.is_empty() { read_text_to_fill never failed }

  // A folder keeps all that was read in it, which is read as raw if the folder is.
  claim if succeeds and result is :folder(_, children) {
    any Reader.read_items(_, _, folder_path, is_below_raw) returned items {
      folder_path == path and is_below_raw == is_raw and identical(items, children)
    }
  }

  // An entry keeps its kind and its permissions.
  claim if succeeds {
    any file_details.metadata_in(parent, asked) returned some(metadata) {
      parent.name == folder.name and asked == name and is_read_from(result, metadata)
    }
  }

  // A file is left as it is exactly if it's binary, raw or without tags.
  claim every contents: List<u8> {
    if succeeds and io.holds(folder.name_of(name), contents) {
      is_left = is_binary(contents) or is_raw or not contents.contains(`{{`)
      if is_left { result is not :text(_, _) } else { result is not :verbatim(_, _) }
    }
  }

  // Otherwise its nodes are what the parser made of the whole of it.
  claim every contents: List<u8> {
    if succeeds
        and io.holds(folder.name_of(name), contents)
        and @problems.is_empty()
        and result is :text(_, nodes) {
      any syntax.parse_text(text) returned parsed {
        text.bytes == contents and identical(nodes, parsed)
      }
    }
  }

  // A file whose tags can't be filled is one problem, unless it's raw. No other binary file is any.
  claim every contents: List<u8> {
    if succeeds
        and io.holds(folder.name_of(name), contents)
        and result is :text(_, _) | :verbatim(_, _) {
      if has_unfillable_tags(contents) and not is_raw {
        @problems.last() is some(added)
          and added.source == path
          and @problems == old @problems + [added]
      } else if is_binary(contents) or is_raw {
        @problems == old @problems
      }
    }
  }

  metadata = file_details.metadata_in(folder, name) else fail folder.error(name, :missing)
  match metadata.kind {
    :folder => :folder(mode_of(metadata), @read_items(folder.subfolder(name), path, is_raw))
    :file if is_raw => :verbatim(mode_of(metadata), folder.open(name).stat())
    :file => @read_file(folder.open(name), mode_of(metadata), path)
    :link => :link(@parse_target(file_details.link_target_in(folder, name), path))
    else => :special
  }
}

fn Reader.parse_target(edit self, stored: [u8], path: Str) -> List<Step>? {
  // This goes by the link's depth in the template. `targets.relocate` allows for any more in the
  // project.
  target = targets.make_relative(@real_path, path, system.decode_file_name(stored))
  var steps = List<Step>()
  for part in syntax.split_target(target) {
    steps.push(
      if part is "" | "." | ".." { :fixed(part) } else { :named(try @parse_name(part, path)) }
    )
  }

  steps
}

fn Reader.read_file(edit self, file: io.File, mode: Mode, path: Str) -> Kind {
  // A file with a problem is still planned, so that a clash with it is found too.
  seen = file.stat()
  found = read_text_to_fill(file) catch UnfillableTags(_) {
    @problems.push(Problem { source: path, fault: :unfillable_tags })
    none
  }

  text = found else return :verbatim(mode, seen)
  nodes = syntax.parse_text(text) catch mistake {
    @report(path, mistake, mistake.line)
    List<Node>()
  }

  :text(mode, nodes)
}

type UnfillableTags {}

// A NUL this near the start saves reading the rest of a large binary file.
const sniffed_bytes = 8192

// Returns none for a file that's to be copied as it is.
fn read_text_to_fill(file: io.File) -> Text? {
  claim every contents: List<u8> {
    if succeeds and io.holds(file.name, contents) {
      not has_unfillable_tags(contents)
        and if result is some(text) { not is_binary(contents) and text.bytes == contents }
    }
  }

  size = file.size()
  head = file.read_exact(0, min(size, sniffed_bytes)) else fail file.error(:changed)
  if utf16_opener(head) is some(opener) and has_at_even_offset(file, size, opener) {
    fail UnfillableTags {}
  }

  if head.has(0) { return none }

  contents = file.read_all()
  if contents.has(0) or not syntax.has_tags(contents) { return none }
  contents.into_text() else fail UnfillableTags {}
}

// How {{ is written in a file that starts with a UTF-16 byte-order mark.
fn utf16_opener(head: [u8]) -> [u8; 4]? {
  match head {
    [0xff, 0xfe, ..] => ['{', 0, '{', 0]
    [0xfe, 0xff, ..] => [0, '{', 0, '{']
    else => none
  }
}

const searched_bytes = 64 * 1024

spec fn is_at_even_offset(contents: [u8], at: Int, wanted: [u8; 4]) -> Bool {
  0 <= at <= contents.size - 4 and at % 2 == 0 and contents[at..at + 4] == wanted
}

// Searches a chunk at a time, so that the file needn't fit in memory. The chunks overlap by one
// pair of bytes, since what's wanted may lie across two of them.
fn has_at_even_offset(file: io.File, size: Size, wanted: [u8; 4]) -> Bool {
  claim every contents: List<u8> {
    if succeeds and io.holds(file.name, contents) and contents.size == size {
      result == any at in 0..size { is_at_even_offset(contents, at, wanted) }
    }
  }

  var start = 0
  while start < size {
    invariant start >= 0 and start % 2 == 0
    invariant every contents: List<u8> {
      if io.holds(file.name, contents) and contents.size == size {
        every at in 0..start { not is_at_even_offset(contents, at, wanted) }
      }
    }

    chunk =
      file.read_exact(start, min(size - start, searched_bytes + 2)) else fail file.error(:changed)

    // The chunk has the whole of anything that starts before the next chunk does.
    prove every contents: List<u8> {
      if io.holds(file.name, contents) and contents.size == size {
        every at in start..start + searched_bytes {
          is_at_even_offset(contents, at, wanted) == is_at_even_offset(chunk, at - start, wanted)
        }
      }
    }

    for at in 0..chunk.size - 3 {
      invariant every before in 0..at { not is_at_even_offset(chunk, before, wanted) }

      if at % 2 == 0 and chunk[at..at + 4] == wanted { return true }
    }

    start += searched_bytes
  }

  false
}
