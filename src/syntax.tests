test "a malformed tag is a mistake on its line" {
  tag = each(`{{`, `{{name}`, `{{}}`, `{{{}}}`, `{{a b}}`, `{{.Values}}`, `{{a..b}}`)
  expect parse_text("one\ntwo {tag}\n") fails Mistake { line: 2, .. }
}
