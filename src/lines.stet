// Passes on the tokens of a text, less the blanks and the ending of each *bare* line. That's one
// with only block tags and blanks, which mustn't leave a blank line behind.
import ./scanner { Scanner, Token, opener }

const byte_order_mark = "\u{feff}"
const blanks = ascii_set(" \t\r")

// `ahead` has the tokens that were read to see whether their line is bare, with the next one last.
pub type LineTrimmer { scanner: Scanner, ahead: List<Token> = [] }

pub fn LineTrimmer.new(text: Str) -> LineTrimmer { LineTrimmer { scanner: Scanner(text) } }

pub fn LineTrimmer.next(edit self) -> Token {
  if @ahead.pop() is some(token) { return token }

  from = @scanner.at
  var first = @scanner.next_in_text()
  is_bare = has_block_tag(first)
    and ends_in_blank_line(@scanner.source[..from + first.before.size])
    and @read_to_end_of_line()
  if is_bare {
    first.before = first.before.trim_end_chars(blanks)
    for edit token in @ahead { token.before = "" }
  }

  @ahead.reverse()
  first
}

// Reads ahead over block tags and blanks. If that reaches the line's ending, it passes that too,
// and returns true.
fn LineTrimmer.read_to_end_of_line(edit self) -> Bool {
  loop {
    rest = @scanner.rest()
    next = rest.trim_start_chars(blanks)
    if next.is_empty() or next.starts_with("\n") {
      @scanner.skip(rest.size - next.trim_prefix("\n").size)
      return true
    }

    if not next.starts_with(opener) { return false }

    // Anything else is left for its turn: a mistake, since the tags before it may have an earlier
    // one, and the end of a raw block that holds text, since it may start a bare line of its own.
    var further = copy @scanner
    token = further.next_in_text() catch _ { return false }
    if not has_block_tag(token) or not token.before.trim_chars(blanks).is_empty() { return false }

    @scanner = further
    @ahead.push(token)
  }
}

fn has_block_tag(token: Token) -> Bool { token.tag is some(tag) and tag is not :fill(_) }

// A byte-order mark comes before the first line.
fn ends_in_blank_line(text: Str) -> Bool {
  earlier = text.trim_prefix(byte_order_mark).trim_end_chars(blanks)
  earlier.is_empty() or earlier.ends_with("\n")
}
