// Spells and quotes an answer for where it goes, as in {{name | snake | upper}}. README.md
// describes the forms.
part forms_lemmas

import json { Tree }
import ./readers

pub table Form | is_spelling: Bool | is_quoting: Bool {
  snake        | true              | false
  kebab        | true              | false
  camel        | true              | false
  pascal       | true              | false
  upper        | true              | false
  lower        | true              | false
  folders      | false             | false
  json         | false             | true
  shell        | false             | true
  xml          | false             | true
}

// What a form can have against an answer.
pub table Objection | text: Str {
  list_or_object    | "is a list or an object"
  beyond_ascii      | "has a character beyond ASCII"
  no_words          | "has no letters or digits"
  slash             | "has a slash in it"
  empty_part        | "has an empty part"
  nul               | "has a NUL in it"
  not_xml           | "has a character that XML doesn't allow"
  half_surrogate    | "has half a surrogate pair"
}

pub data Refusal { form: Form, objection: Objection }

fn Form.refusal(self, objection: Objection) -> Refusal { Refusal { form: self, objection } }

spec fn Form.reads(self, written: [u8]) -> [u8]? {
  match self {
    :json => readers.json_string(written)
    :shell => readers.shell_word(written)
    :xml => readers.xml_text(written)
    :snake | :kebab | :camel | :pascal | :upper | :lower | :folders => none
  }
}

// What's left once each quoting's reader has had its turn, from the last to the first.
pub spec fn read_back(forms: [Form], written: [u8]) -> [u8]? {
  first = forms.first() else return written
  first.reads(try read_back(forms[1..], written))
}

pub spec fn only_quote(forms: [Form]) -> Bool {
  every form in forms { form is :json | :shell | :xml }
}

spec fn Form.takes(self, text: [u8]) -> Bool {
  match self {
    :snake | :kebab | :camel | :pascal =>
      text.is_ascii() and not letters_and_digits(text).is_empty()
    :upper | :lower => text.is_ascii()
    :folders => not text.has('/') and every part in text.parts('.') { not part.is_empty() }
    :json => true
    :shell => not text.has(0)
    :xml => fits_xml(text)
  }
}

spec fn letters_and_digits(text: [u8]) -> [u8] {
  text.filter(c => c is 'a'..='z' | 'A'..='Z' | '0'..='9').map(c => c.lower_ascii())
}

// Whether `spelled` has the same letters and digits as `text`, apart from case, and is safe
// anywhere.
spec fn respells(spelled: [u8], text: [u8]) -> Bool {
  letters_and_digits(spelled) == letters_and_digits(text)
    and every c in spelled { c is 'a'..='z' | 'A'..='Z' | '0'..='9' | '_' | '-' }
}

// Applies forms from left to right. Only the first sees the answer's kind, since each gives text.
pub fn apply_all(forms: [Form], answer: Tree) -> Text {
  require not forms.is_empty()

  claim if succeeds and only_quote(forms) and answer is :text(text) {
    read_back(forms, result) == text.bytes
  }

  apply_to_text(forms[1..], forms[0].apply_to_answer(answer))
}

pub fn apply_to_text(forms: [Form], take text: Text) -> Text {
  claim if succeeds and only_quote(forms) { read_back(forms, result) == (old text).bytes }

  for at, form in forms {
    invariant if only_quote(forms) { read_back(forms[..at], text) == (old text).bytes }

    spec before = text
    text = form.apply(text)
    proof reads_last_first(forms[..at], form, text, before)
  }

  text
}

fn Form.apply_to_answer(self, answer: Tree) -> Text {
  match answer {
    :text(text) => @apply(text)
    _ if self is :json => answer.json()
    :number(number) => @apply(number.source)
    :bool(flag) => @apply("{flag}")
    else => fail @refusal(:list_or_object)
  }
}

fn Form.apply(self, text: Str) -> Text {
  claim succeeds == @takes(text)
  claim if succeeds {
    match self {
      :snake | :kebab | :camel | :pascal => respells(result, text)
      :upper => result.size == text.size
        and every at, c in text.bytes { result[at] == c.upper_ascii() }
      :lower => result.size == text.size
        and every at, c in text.bytes { result[at] == c.lower_ascii() }
      :folders => result.bytes.parts('/') == text.bytes.parts('.')
      :json | :shell | :xml => @reads(result) == text.bytes
    }
  }

  if @is_spelling and not text.is_ascii() { fail @refusal(:beyond_ascii) }

  match self {
    :snake | :kebab | :camel | :pascal => @respell(text)
    :upper => text.upper_ascii()
    :lower => text.lower_ascii()
    :folders => nest(text)
    :json => json.quote(text)
    :shell => quote_for_shell(text)
    :xml => quote_for_xml(text)
  }
}

fn nest(text: Str) -> Text {
  if text.has('/') { fail Form.folders.refusal(:slash) }
  if text.split('.').any(part => part.is_empty()) { fail Form.folders.refusal(:empty_part) }

  proof nests_each_part(text)
  text.replace(".", "/")
}

fn quote_for_shell(text: Str) -> Text {
  claim fails == text.has(0)
  claim if succeeds { readers.shell_word(result) == text.bytes }

  if text.has(0) { fail Form.shell.refusal(:nul) }

  proof shell_reads_back(text)
  "'" + text.replace("'", `'\''`) + "'"
}

fn quote_for_xml(text: Str) -> Text {
  claim fails == not fits_xml(text)
  claim if succeeds { readers.xml_text(result) == text.bytes }

  if text.contains("\u{fffe}") or text.contains("\u{ffff}") { fail Form.xml.refusal(:not_xml) }

  var output = List<u8>()
  for at, c in text.bytes {
    // What's been written so far reads back as what's been done so far.
    invariant readers.xml_text(output) == text.bytes[..at]

    spec before = output
    match c {
      '&' => output.extend("&amp;")
      '<' => output.extend("&lt;")
      '>' => output.extend("&gt;")
      '"' => output.extend("&quot;")
      '\'' => output.extend("&apos;")
      '\t' => output.extend("&#9;")
      '\n' => output.extend("&#10;")
      '\r' => output.extend("&#13;")
      0..=0x1f => fail Form.xml.refusal(:not_xml)
      else => output.push(c)
    }

    proof xml_reads_on(before, output[before.size..], c)
  }

  output.into_text() else panic("only ASCII was replaced, and only by ASCII")
}

spec fn fits_xml(text: [u8]) -> Bool {
  not text.contains("\u{fffe}")
    and not text.contains("\u{ffff}")
    and every c in text { c >= ' ' or c is '\t' | '\n' | '\r' }
}

// Writes the words of `text`, and drops what's between them.
fn Form.respell(self, text: [u8]) -> Text {
  claim fails == letters_and_digits(text).is_empty()
  claim if succeeds { respells(result, text) }

  var output = ""
  for at, c in text {
    invariant respells(output, text[..at])
      and output.is_empty() == letters_and_digits(text[..at]).is_empty()

    if not is_in_word(c) { continue }

    is_first = output.is_empty()
    is_start = starts_word(text, at)
    if is_start and not is_first and self is :snake { output.push('_') }
    if is_start and not is_first and self is :kebab { output.push('-') }

    is_capital = is_start and (self is :pascal or (self is :camel and not is_first))
    output.push(if is_capital { c.upper_ascii() } else { c.lower_ascii() })
  }

  if output.is_empty() { fail @refusal(:no_words) }
  output
}

fn is_in_word(c: u8) -> Bool { c.is_letter() or c.is_digit() }

// Whether the letter or digit at `at` is the first of a word.
fn starts_word(text: [u8], at: Int) -> Bool {
  if at == 0 or not is_in_word(text[at - 1]) { return true }
  if text[at] is not 'A'..='Z' { return false }

  text[at - 1] is not 'A'..='Z' or text.get(at + 1) is some('a'..='z')
}
