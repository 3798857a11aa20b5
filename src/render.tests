const sample = `{"name": "shop", "sly": "{{name}}", "größe": 3, "db": {"kind": "pg"}}`

fn rendered(text: Str) -> Rendered {
  given = answers.parse(sample)
  render(syntax.parse_text(text), given.scope())
}

fn filled(text: Str) -> Text {
  output = rendered(text)
  expect output.faults.is_empty()
  output.text
}

expect filled(`{{name}}-{{ db.kind }} é{{größe}}é`) == "shop-pg é3é"
expect filled(`${{{name}}} { } }}`) == `${shop} { } }}`
expect filled(`{{sly}}`) == `{{name}}`

test "text without tags is unchanged" (text: Text) {
  if not syntax.has_tags(text) { expect filled(text) == text }
}

test "every missing answer is reported with its line" {
  expect rendered([`{{a}} {{name}}`, "", `{{b}}{{db.c}}`].join("\n")).faults
    == [(1, :missing_answer("a")), (3, :missing_answer("b")), (3, :missing_answer("db.c"))]
}
