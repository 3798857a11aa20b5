// How JSON, sh and XML read quoted text. Only claims use this, so keep it apart from the code in
// forms.stet that it checks. Each gives none for anything that could be more than plain text.
import json

pub spec fn json_string(written: [u8]) -> [u8]? {
  if json.is_one_quoted_string(written) { try json.text_at(written, 0) } else { none }
}

pub spec fn shell_word(written: [u8]) -> [u8]? {
  if written.is_empty() { none } else { rest_of_word(written, false) }
}

// Outside single quotes, nothing is allowed but a quote, with or without a backslash.
pub spec fn rest_of_word(written: [u8], is_in_quotes: Bool) -> [u8]? {
  decreases written.size

  if written.is_empty() {
    return if is_in_quotes { none } else { [] }
  }

  c = written[0]
  if c == '\'' { return rest_of_word(written[1..], not is_in_quotes) }
  if is_in_quotes and c != 0 { return [c] + try rest_of_word(written[1..], true) }
  if c == '\\' and written.get(1) == '\'' { return ['\''] + try rest_of_word(written[2..], false) }

  none
}

// This is for an element or an attribute, where a bare tab or line break would become a space.
pub spec fn xml_text(written: [u8]) -> [u8]? {
  decreases written.size

  if written.is_empty() { return [] }

  (c, size) = try xml_character(written)
  [c] + try xml_text(written[size..])
}

// The first byte that's read, and how many stand for it.
pub spec fn xml_character(written: [u8]) -> (u8, Int)? {
  match written {
    ['&', 'a', 'm', 'p', ';', ..] => ('&', 5)
    ['&', 'l', 't', ';', ..] => ('<', 4)
    ['&', 'g', 't', ';', ..] => ('>', 4)
    ['&', 'q', 'u', 'o', 't', ';', ..] => ('"', 6)
    ['&', 'a', 'p', 'o', 's', ';', ..] => ('\'', 6)
    ['&', '#', '9', ';', ..] => (9, 4)
    ['&', '#', '1', '0', ';', ..] => (10, 5)
    ['&', '#', '1', '3', ';', ..] => (13, 5)
    [c, ..] if c >= ' ' and c is not '&' | '<' | '>' | '"' | '\'' => (c, 1)
    else => none
  }
}
