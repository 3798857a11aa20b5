// The inductions behind the claims that quoted text reads back, and that `folders` keeps each part.
part of forms

import ./readers

proof fn reads_last_first(forms: [Form], last: Form, written: [u8], inner: [u8]) {
  claim if last.reads(written) == inner {
    read_back(forms + [last], written) == read_back(forms, inner)
  }
}

proof fn shell_reads_back(text: [u8]) {
  require not text.has(0)

  claim readers.rest_of_word(text.replace("'", `'\''`) + ['\''], true) == text

  if not text.is_empty() { shell_reads_back(text[1..]) }
}

proof fn xml_reads_on(written: [u8], more: [u8], c: u8) {
  require readers.xml_text(written) is not none, readers.xml_character(more) == (c, more.size)

  claim readers.xml_text(written) is some(text) and readers.xml_text(written + more) == text + [c]

  if readers.xml_character(written) is some((_, size)) { xml_reads_on(written[size..], more, c) }
}

proof fn nests_each_part(text: [u8]) {
  require not text.has('/')

  claim text.replace(".", "/").parts('/') == text.parts('.')

  if text.find('.') is some(dot) { nests_each_part(text[dot + 1..]) }
}
