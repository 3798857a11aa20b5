// Finds the tags in a name or a text, one at a time.
import ./tags { Tag, is_end_of_raw, parse_tag }

pub const opener = `{{`
pub const closer = `}}`
const braces = ascii_set(`{}`)

// A tag, the text that leads up to it, and the line that it starts on. The last token has no tag,
// and has all the text that's left.
pub data Token { before: Str, tag: Tag?, line: Int }

pub data Mistake { line: Int, reason: Text }

// Everything before `at` has been read, and `line` is the line that it's on. If that's inside a raw
// block, `raw_block_line` is where the block began.
pub type Scanner {
  pub readonly source: Str,
  pub readonly at: Int = 0,
  line: Int = 1,
  raw_block_line: Int? = none,
}

pub fn Scanner.new(source: Str) -> Scanner { Scanner { source } }

pub fn Scanner.rest(self) -> Str { @source[@at..] }

// In a text, all that's between {{raw}} and {{end raw}} is text too.
pub fn Scanner.next_in_text(edit self) -> Token {
  if @raw_block_line is some(line) {
    (start, end) = find_end_of_raw(@source, @at)
      else fail Mistake { line, reason: `this block has no {{end raw}}` }
    @raw_block_line = none
    return @pass_tag(start, end, :end_raw)
  }

  token = @next_tag()
  if token.tag is some(:raw) { @raw_block_line = token.line }
  token
}

// This knows nothing of raw blocks, so it also suits a name, where {{raw}} is a marker.
pub fn Scanner.next_tag(edit self) -> Token {
  start = find_opener(@source, @at) else return @pass_tag(@source.size, @source.size, none)
  size = @source[start..].find_bytes(closer) else fail @mistake(start, `this {{ has no }}`)
  inside = @source[start + opener.size..start + size]
  parsed = parse_tag(inside) catch bad { fail @mistake(start, "{shown(inside)} {bad.reason}") }
  if parsed is none { fail @mistake(start, "{shown(inside)} isn't a tag") }

  @pass_tag(start, start + size + closer.size, parsed)
}

pub fn Scanner.skip(edit self, size: Int) {
  @line = @line_at(@at + size)
  @at += size
}

fn Scanner.pass_tag(edit self, start: Int, end: Int, take tag: Tag?) -> Token {
  token = Token { before: @source[@at..start], tag, line: @line_at(start) }
  @line = token.line + @source[start..end].count("\n")
  @at = end
  token
}

fn Scanner.line_at(self, ahead: Int) -> Int { @line + @source[@at..ahead].count("\n") }

fn Scanner.mistake(self, start: Int, reason: Str) -> Mistake {
  Mistake { line: @line_at(start), reason }
}

fn shown(inside: Str) -> Text { "{opener}{inside.first_bytes(60)}{closer}" }

// In a longer run of braces the last two open the tag, so that a shell's ${…} can hold one.
pub fn find_opener(text: Str, from: Int) -> Int? {
  first = from + try text[from..].find_bytes(opener)
  text.skip(first, `{`) - opener.size
}

// Returns the span of the next {{end raw}}. Any other braces on the way are just text.
fn find_end_of_raw(text: Str, from: Int) -> (Int, Int)? {
  var at = from
  loop {
    start = try find_opener(text, at)
    inside = start + opener.size
    at = inside + try text[inside..].find_in(braces)
    if text[at..].starts_with(closer) and is_end_of_raw(text[inside..at]) {
      return (start, at + closer.size)
    }
  }
}
