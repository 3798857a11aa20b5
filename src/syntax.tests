test "a malformed tag is a mistake on its line" {
  tag = each(`{{`, `{{name}`, `{{}}`, `{{{}}}`, `{{a b}}`, `{{.Values}}`, `{{a..b}}`)
  expect parse_text("one\ntwo {tag}\n") fails Mistake { line: 2, .. }
}

test "a malformed block is a mistake on its line" {
  block = each(
    `{{if a}}`,
    `{{raw}}{{end}}`,
    `{{raw}}{{end raw}`,
    `{{raw}}{{end raw x}}`,
    `{{end}}`,
    `{{else}}`,
    `{{if a}}{{else}}{{else}}{{end}}`,
    `{{if a == b}}{{end}}`,
    `{{a == "b"}}`,
    `{{for a.b in c}}{{end}}`,
  )
  expect parse_text("one\n{block}\nthree\n") fails Mistake { line: 2, .. }
}

const fragments: List<Text> = [
  `{`,
  `{{`,
  `}}`,
  `{{a}}`,
  `{{if a}}`,
  `{{else}}`,
  `{{end}}`,
  `{{raw}}`,
  `{{end raw}}`,
  "==",
  `"`,
  " ",
  "\n",
  "é",
]

test "no jumble of tags makes the parser panic" (picks: List<u8>) {
  text = picks.map(pick => fragments[Int(pick) % fragments.size]).join("")
  _ = parse_text(text) catch mistake { expect 1 <= mistake.line <= text.count("\n") + 1 }
}

test "a name has markers only at its start, and no blocks" {
  expect parse_name(`{{for a in b}}{{if a.c}}x{{a.d}}`).markers.size == 2
  expect parse_name(each(`x{{if a}}y`, `{{a}}{{if b}}`, `{{if a}}x{{end}}`)) fails Mistake { .. }
}

expect parse_name(`{{raw}} `).nodes == [:text(" ")]
