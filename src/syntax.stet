// Parses the tags in a template's names and text. README.md describes them.
import ./tags { Header, Placeholder, Tag, cut_forms, is_end_of_raw, parse_tag }

pub type Node = text(Text) | fill(Placeholder, line: Int) | block(Block)

// `header` decides how many times `body` is used, and `otherwise` is used if that's never.
pub data Block { header: Header, line: Int, body: List<Node>, otherwise: List<Node> }

// A file's or a folder's name. Its markers are the headers at its start, which apply to the whole
// entry.
// With `is_raw`, the text of the file, or of all those below the folder, is left as it is.
pub data Pattern { markers: List<Header> = [], is_raw: Bool = false, nodes: List<Node> = [] }

pub data Mistake { line: Int, reason: Text }

// What a run of nodes stopped at.
type Ending = otherwise | end | end_of_text

const opener = `{{`
const closer = `}}`
const byte_order_mark = "\u{feff}"
const braces = ascii_set(`{}`)
const blanks = ascii_set(" \t\r")

// Blocks are parsed and filled by recursion, which has to fit on the stack.
const max_nesting = 1000

pub fn has_tags(text: [u8]) -> Bool { text.contains(opener) }

pub fn parse_text(text: Str) -> List<Node> {
  var parser = Parser { source: text }
  (nodes, ending) = parser.nodes(0)
  if ending is not :end_of_text {
    fail parser.mistake("there's no block to continue or end here")
  }

  nodes
}

pub fn parse_name(name: Str) -> Pattern {
  var parser = Parser { source: name }, pattern = Pattern {}
  while parser.next_opener() is some(start) {
    (before, tag) = parser.read_through_tag(start, has_lines: false)
    if not before.is_empty() { pattern.nodes.push(:text(before)) }
    match tag {
      :fill(placeholder) => pattern.nodes.push(:fill(placeholder, parser.tag_line))
      :otherwise | :end => fail parser.mistake(`a name can't have {{else}} or {{end}}`)
      _ if not pattern.nodes.is_empty() => fail parser.mistake("a marker has to start the name")
      :open(header) => pattern.markers.push(header)
      :raw => pattern.is_raw = true
    }
  }

  pattern.nodes.push(:text(parser.advance_to(name.size)))
  pattern
}

// Splits a link's target at its slashes, apart from those among a placeholder's forms, where a
// default may have one.
pub fn split_target(target: Str) -> List<Str> {
  var parts = List<Str>(), from = 0, at = 0
  while target[at..].find('/') is some(size) {
    slash = at + size
    if find_opener(target[..slash], at) is some(start) {
      at = end_of_tag_with_forms(target, start) else start + opener.size
      continue
    }

    parts.push(target[from..slash])
    from = slash + 1
    at = from
  }

  parts.push(target[from..])
  parts
}

fn end_of_tag_with_forms(text: Str, start: Int) -> Int? {
  end = start + try text[start..].find_bytes(closer)
  _ = try cut_forms(text[start + opener.size..end])
  end + closer.size
}

// Everything before `at` has been read, and `line` is the line that it's on. The latest tag began
// on `tag_line`, and the latest line that has only block tags and blanks ends at `bare_line_end`.
type Parser { source: Str, at: Int = 0, line: Int = 1, tag_line: Int = 1, bare_line_end: Int = 0 }

fn Parser.nodes(edit self, depth: Int) -> (List<Node>, Ending) {
  if depth > max_nesting {
    fail @mistake("blocks are nested more than {max_nesting} deep")
  }

  var nodes = List<Node>()
  while @next_opener() is some(start) {
    (before, tag) = @read_through_tag(start, has_lines: true)
    if not before.is_empty() { nodes.push(:text(before)) }
    match tag {
      :fill(placeholder) => nodes.push(:fill(placeholder, @tag_line))
      :open(header) => nodes.push(:block(@block(header, depth + 1)))
      :raw => nodes.push(:text(@raw_text()))
      :otherwise => return (nodes, :otherwise)
      :end => return (nodes, :end)
    }
  }

  nodes.push(:text(@advance_to(@source.size)))
  (nodes, :end_of_text)
}

fn Parser.block(edit self, header: Header, depth: Int) -> Block {
  line = @tag_line
  (body, first_ending) = @nodes(depth)
  (otherwise, ending) = if first_ending is :otherwise {
    @nodes(depth)
  } else {
    (List<Node>(), first_ending)
  }

  match ending {
    :end => Block { header, line, body, otherwise }
    :otherwise => fail @mistake(`this block already has an {{else}}`)
    :end_of_text => fail Mistake { line, reason: `this block has no {{end}}` }
  }
}

fn Parser.raw_text(edit self) -> Text {
  (start, end) = find_end_of_raw(@source, @at) else fail @mistake(`this block has no {{end raw}}`)
  @pass_tag(start, end, takes_line: true, is_in_raw: true)
}

fn Parser.next_opener(self) -> Int? { find_opener(@source, @at) }

// Reads the tag at `start`, and returns it after the text that led up to it.
fn Parser.read_through_tag(edit self, start: Int, has_lines: Bool) -> (Text, Tag) {
  @tag_line = @line + @source[@at..start].count("\n")
  size = @source[start..].find_bytes(closer) else fail @mistake(`this {{ has no }}`)
  end = start + size + closer.size
  inside = @source[start + opener.size..start + size]
  parsed = parse_tag(inside) catch bad { fail @mistake("{shown(inside)} {bad.reason}") }
  tag = parsed else fail @mistake("{shown(inside)} isn't a tag")

  (@pass_tag(start, end, takes_line: has_lines and tag is not :fill(_), is_in_raw: false), tag)
}

// Moves past the tag at start..end, and returns the text before it. With `takes_line`, a line of
// only block tags and blanks goes whole: each tag takes the blanks after it, and the last takes the
// line's ending.
fn Parser.pass_tag(edit self, start: Int, end: Int, takes_line: Bool, is_in_raw: Bool) -> Text {
  var from = start, to = end
  if takes_line and bare_line(@source, start, is_in_raw) is some((line_start, line_end)) {
    from = line_start
    @bare_line_end = line_end
  }

  if start < @bare_line_end {
    to = @source.skip(end, blanks)
    if @source.get(to) == '\n' { to += 1 }
  }

  before = @advance_to(from)
  _ = @advance_to(to)
  before
}

// Returns the text that it passed.
fn Parser.advance_to(edit self, end: Int) -> Text {
  passed: Text = @source[@at..end]
  @line += passed.count("\n")
  @at = end
  passed
}

fn Parser.mistake(self, reason: Str) -> Mistake { Mistake { line: @tag_line, reason } }

fn shown(inside: Str) -> Text { "{opener}{inside.first_bytes(60)}{closer}" }

// In a longer run of braces the last two open the tag, so that a shell's ${…} can hold one.
fn find_opener(text: Str, from: Int) -> Int? {
  first = from + try text[from..].find_bytes(opener)
  text.skip(first, `{`) - opener.size
}

// Returns the span of the next {{end raw}}. Any other braces on the way are just text.
fn find_end_of_raw(text: Str, from: Int) -> (Int, Int)? {
  var at = from
  loop {
    start = try find_opener(text, at)
    inside = start + opener.size
    at = inside + try text[inside..].find_in(braces)
    if text[at..].starts_with(closer) and is_end_of_raw(text[inside..at]) {
      return (start, at + closer.size)
    }
  }
}

// If the tag at `start` is the first on a line of only block tags and blanks, returns the span of
// that line and its ending. What a raw block holds is text, even if it looks like a tag.
fn bare_line(text: Str, start: Int, starts_in_raw: Bool) -> (Int, Int)? {
  first_line = if text.starts_with(byte_order_mark) { byte_order_mark.size } else { 0 }
  var from = start
  while from > first_line and blanks.has(text[from - 1]) { from -= 1 }
  if from > first_line and text[from - 1] != '\n' { return none }

  var rest = text[start..], is_in_raw = starts_in_raw
  while not rest.is_empty() and not rest.starts_with("\n") {
    (inside, after) = (try rest.strip_prefix(opener)).cut_text(closer)
    if is_in_raw {
      if not is_end_of_raw(inside) { return none }
      is_in_raw = false
    } else {
      tag = try (parse_tag(inside) catch _ { none })  // The parser reports it when it gets there.
      if tag is :fill(_) { return none }
      is_in_raw = tag is :raw
    }

    following = try after
    rest = following[following.skip(0, blanks)..]
  }

  (from, text.size - rest.trim_prefix("\n").size)
}
