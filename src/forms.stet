// Spells and quotes an answer for where it goes, as in {{name | snake | upper}}. README.md
// describes the forms.
import json { Tree }

pub table Form | is_quoting: Bool {
  snake        | false
  kebab        | false
  camel        | false
  pascal       | false
  upper        | false
  lower        | false
  json         | true
  shell        | true
  xml          | true
}

// What a form can have against an answer.
pub table Objection | text: Str {
  list_or_object    | "is a list or an object"
  beyond_ascii      | "has a character beyond ASCII"
  no_words          | "has no letters or digits"
  nul               | "has a NUL in it"
  not_xml           | "has a character that XML doesn't allow"
  half_surrogate    | "has half a surrogate pair"
}

pub data Refusal { form: Form, objection: Objection }

fn Form.refusal(self, objection: Objection) -> Refusal { Refusal { form: self, objection } }

// Applies forms from left to right. Only the first sees the answer's kind, since each gives text.
pub fn apply_all(forms: [Form], answer: Tree) -> Text {
  require not forms.is_empty()

  apply_to_text(forms[1..], forms[0].apply_to_answer(answer))
}

pub fn apply_to_text(forms: [Form], take text: Text) -> Text {
  for form in forms { text = form.apply(text) }
  text
}

fn Form.apply_to_answer(self, answer: Tree) -> Text {
  match answer {
    :text(text) => @apply(text)
    _ if self is :json => answer.json()
    :number(number) => @apply(number.source)
    :bool(flag) => @apply("{flag}")
    else => fail @refusal(:list_or_object)
  }
}

fn Form.apply(self, text: Str) -> Text {
  if not @is_quoting and not text.is_ascii() { fail @refusal(:beyond_ascii) }

  match self {
    :snake | :kebab | :camel | :pascal => @respell(text)
    :upper => text.upper_ascii()
    :lower => text.lower_ascii()
    :json => json.quote(text)
    :shell => quote_for_shell(text)
    :xml => quote_for_xml(text)
  }
}

fn quote_for_shell(text: Str) -> Text {
  if text.has(0) { fail Form.shell.refusal(:nul) }

  "'" + text.replace("'", `'\''`) + "'"
}

fn quote_for_xml(text: Str) -> Text {
  var output = ""
  for c in text.chars {
    match c {
      '&' => output.add("&amp;")
      '<' => output.add("&lt;")
      '>' => output.add("&gt;")
      '"' => output.add("&quot;")
      '\'' => output.add("&apos;")
      '\t' => output.add("&#9;")
      '\n' => output.add("&#10;")
      '\r' => output.add("&#13;")
      '\u{0}'..='\u{1f}' | '\u{fffe}' | '\u{ffff}' => fail Form.xml.refusal(:not_xml)
      else => output.push_char(c)
    }
  }

  output
}

// Writes the words of `text`, and drops what's between them.
fn Form.respell(self, text: [u8]) -> Text {
  var output = ""
  for at, c in text {
    if not is_in_word(c) { continue }

    is_first = output.is_empty()
    is_start = starts_word(text, at)
    if is_start and not is_first and self is :snake { output.push('_') }
    if is_start and not is_first and self is :kebab { output.push('-') }

    is_capital = is_start and (self is :pascal or (self is :camel and not is_first))
    output.push(if is_capital { c.upper_ascii() } else { c.lower_ascii() })
  }

  if output.is_empty() { fail @refusal(:no_words) }
  output
}

fn is_in_word(c: u8) -> Bool { c.is_letter() or c.is_digit() }

// Whether the letter or digit at `at` is the first of a word.
fn starts_word(text: [u8], at: Int) -> Bool {
  if at == 0 or not is_in_word(text[at - 1]) { return true }
  if text[at] is not 'A'..='Z' { return false }

  text[at - 1] is not 'A'..='Z' or text.get(at + 1) is some('a'..='z')
}
