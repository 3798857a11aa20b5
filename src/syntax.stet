// Parses the tags in a template's names and text. README.md describes them.

pub type Node = text(Text) | fill(key: Text, line: Int)

pub data Mistake { line: Int, reason: Text }

const opener = `{{`
const closer = `}}`

pub fn has_tags(text: Str) -> Bool { text.contains(opener) }

pub fn parse_text(text: Str) -> List<Node> {
  var parser = Parser { source: text }
  parser.nodes()
}

// Everything before `at` has been read, and `line` is the line that it's on.
type Parser { source: Str, at: Int = 0, line: Int = 1 }

fn Parser.nodes(edit self) -> List<Node> {
  var nodes = List<Node>()
  while @next_opener() is some(start) {
    nodes.push(:text(@advance_to(start)))
    size = @source[start..].find_bytes(closer) else fail @mistake("this {opener} has no {closer}")
    key = @source[start + opener.size..start + size].trim()
    if not is_key(key) {
      fail @mistake("{opener}{key.first_bytes(60)}{closer} isn't a tag")
    }

    nodes.push(:fill(key, @line))
    _ = @advance_to(start + size + closer.size)
  }

  nodes.push(:text(@advance_to(@source.size)))
  nodes
}

// In a longer run of braces the last two open the tag, so that a shell's ${…} can hold one.
fn Parser.next_opener(self) -> Int? {
  first = @at + try @source[@at..].find_bytes(opener)
  @source.skip(first, `{`) - opener.size
}

// Returns the text that it passed.
fn Parser.advance_to(edit self, end: Int) -> Text {
  passed: Text = @source[@at..end]
  @line += passed.count("\n")
  @at = end
  passed
}

fn Parser.mistake(self, reason: Str) -> Mistake { Mistake { line: @line, reason } }

fn is_word(text: Str) -> Bool {
  not text.is_empty()
    and text.bytes.all(c => c.is_letter() or c.is_digit() or c is '_' | '-' | 0x80..=0xff)
}

fn is_key(text: Str) -> Bool { text.split('.').all(word => is_word(word)) }
