// Parses what's between the braces of one tag. README.md describes the tags.
import ./forms { Form }

pub type Tag = fill(Placeholder) | open(Header) | otherwise | end | raw | end_raw

// `default` is used if the answer is absent or null, and goes through `forms` as the answer would.
pub data Placeholder { key: Text, default: Text? = none, forms: List<Form> = [] }

pub type Header = when(Condition) | repeat(word: Text, list_key: Text)

// Without `equals`, the answer itself is true or false.
pub data Condition { key: Text, equals: Text?, is_negated: Bool }

// What's wrong with a placeholder's forms, worded to follow the tag.
pub data BadForms { reason: Text }

pub fn parse_tag(inside: Str) -> Tag? {
  if cut_forms(inside) is some((key, written)) { return :fill(parse_forms(key, written)) }

  (head, compared) = inside.cut_text("==")
  equals: Text? = if compared is some(quoted) { try unquote(quoted.trim()) } else { none }
  match head.words().list() {
    ["if", key] if is_key(key) => :open(:when(Condition { key, equals, is_negated: false }))
    ["if", "not", key] if is_key(key) => :open(:when(Condition { key, equals, is_negated: true }))
    _ if equals is not none => none
    ["for", word, "in", key] if is_word(word) and is_key(key) => :open(:repeat(word, key))
    ["else"] => :otherwise
    ["end"] => :end
    ["raw"] => :raw
    [key] if is_key(key) => :fill(Placeholder { key })
    else => none
  }
}

// This is only a tag inside a raw block, so `parse_tag` doesn't know it.
pub fn is_end_of_raw(inside: Str) -> Bool { inside.words().list() is ["end", "raw"] }

// If a tag starts with a key and a bar, returns the key and all that follows the bar. Nothing but a
// placeholder has forms, so here even a word such as `end` is a key.
pub fn cut_forms(inside: Str) -> (Str, Str)? {
  (first, rest) = inside.cut('|')
  written = try rest
  if is_key(first.trim()) { (first.trim(), written) } else { none }
}

fn parse_forms(key: Str, written: Str) -> Placeholder {
  (default, rest) = cut_default(written)
  var placeholder = Placeholder { key, default }
  for name in (rest else return placeholder).split('|') {
    if name.trim().starts_with("default") {
      fail BadForms { reason: "can only have a default as its first form, with its text in quotes" }
    }

    form = Form.from_name(name.trim())
      else fail BadForms { reason: "has an unknown or missing form" }
    if placeholder.forms.last() is some(before) and not before.is_spelling and not form.is_quoting {
      fail BadForms { reason: "has {form.name} after {before.name}, where only a quoting can go" }
    }

    placeholder.forms.push(form)
  }

  placeholder
}

// Returns the text of a default, if the forms start with one, and the other forms, if there are
// any.
fn cut_default(written: Str) -> (Text?, Str?) {
  if written.split('"').list() is [word, text, after] and word.trim() == "default" {
    (gap, others) = after.cut('|')
    if gap.trim().is_empty() { return (text, others) }
  }

  (none, written)
}

fn unquote(quoted: Str) -> Str? {
  text = try (try quoted.strip_prefix(`"`)).strip_suffix(`"`)
  if text.has('"') { none } else { text }
}

fn is_word(text: Str) -> Bool {
  not text.is_empty()
    and text.bytes.all(c => c.is_letter() or c.is_digit() or c is '_' | '-' | 0x80..=0xff)
}

fn is_key(text: Str) -> Bool { text.split('.').all(word => is_word(word)) }
