// Parses a template's names and texts. scanner.stet finds their tags, tags.stet reads each one, and
// lines.stet drops the lines that go with them.
import ./lines { LineTrimmer }
import ./scanner { Mistake, Scanner, Token, closer, find_opener, opener }
import ./tags { Header, Placeholder, cut_forms }

pub type Node = text(Text) | fill(Placeholder, line: Int) | block(Block)

// `header` decides how many times `body` is used, and `otherwise` is used if that's never.
pub data Block { header: Header, line: Int, body: List<Node>, otherwise: List<Node> }

// A file's or a folder's name. Its markers are the headers at its start, which apply to the whole
// entry.
// With `is_raw`, the text of the file, or of all those below the folder, is left as it is.
pub data Pattern { markers: List<Header> = [], is_raw: Bool = false, nodes: List<Node> = [] }

// What a run of nodes stopped at.
type Ending = otherwise | end | end_of_text

// Blocks are parsed and filled by recursion, which has to fit on the stack.
const max_nesting = 1000

pub fn has_tags(text: [u8]) -> Bool { text.contains(opener) }

pub fn parse_text(text: Str) -> List<Node> {
  var parser = Parser { tokens: LineTrimmer(text) }
  (nodes, ending) = parser.nodes(0)
  if ending is not :end_of_text {
    fail parser.mistake("there's no block to continue or end here")
  }

  nodes
}

pub fn parse_name(name: Str) -> Pattern {
  var scanner = Scanner(name), pattern = Pattern {}
  loop {
    Token { before, tag, line } = scanner.next_tag()
    if not before.is_empty() { pattern.nodes.push(:text(before)) }
    match (tag else return pattern) {
      :fill(placeholder) => pattern.nodes.push(:fill(placeholder, line))
      :otherwise | :end | :end_raw => fail Mistake {
        line,
        reason: `a name can't have {{else}} or {{end}}`,
      }
      _ if not pattern.nodes.is_empty() => fail Mistake {
        line,
        reason: "a marker has to start the name",
      }
      :open(header) => pattern.markers.push(header)
      :raw => pattern.is_raw = true
    }
  }
}

// Splits a link's target at its slashes, apart from those among a placeholder's forms, where a
// default may have one.
pub fn split_target(target: Str) -> List<Str> {
  var parts = List<Str>(), from = 0, at = 0
  while target[at..].find('/') is some(size) {
    slash = at + size
    if find_opener(target[..slash], at) is some(start) {
      at = end_of_tag_with_forms(target, start) else start + opener.size
      continue
    }

    parts.push(target[from..slash])
    from = slash + 1
    at = from
  }

  parts.push(target[from..])
  parts
}

fn end_of_tag_with_forms(text: Str, start: Int) -> Int? {
  end = start + try text[start..].find_bytes(closer)
  _ = try cut_forms(text[start + opener.size..end])
  end + closer.size
}

// Nests a text's tokens into blocks. The latest tag began on `tag_line`.
type Parser { tokens: LineTrimmer, tag_line: Int = 1 }

fn Parser.nodes(edit self, depth: Int) -> (List<Node>, Ending) {
  if depth > max_nesting {
    fail @mistake("blocks are nested more than {max_nesting} deep")
  }

  var nodes = List<Node>()
  loop {
    Token { before, tag, line } = take @tokens.next()
    @tag_line = line
    if not before.is_empty() { nodes.push(:text(before)) }
    match take tag {
      some(:fill(placeholder)) => nodes.push(:fill(placeholder, line))
      some(:open(header)) => nodes.push(:block(@block(header, depth + 1)))
      some(:raw | :end_raw) => {}  // The scanner gives what's between these as text.
      some(:otherwise) => return (nodes, :otherwise)
      some(:end) => return (nodes, :end)
      none => return (nodes, :end_of_text)
    }
  }
}

fn Parser.block(edit self, header: Header, depth: Int) -> Block {
  line = @tag_line
  (body, first_ending) = @nodes(depth)
  (otherwise, ending) = if first_ending is :otherwise {
    @nodes(depth)
  } else {
    (List<Node>(), first_ending)
  }

  match ending {
    :end => Block { header, line, body, otherwise }
    :otherwise => fail @mistake(`this block already has an {{else}}`)
    :end_of_text => fail Mistake { line, reason: `this block has no {{end}}` }
  }
}

fn Parser.mistake(self, reason: Str) -> Mistake { Mistake { line: @tag_line, reason } }
