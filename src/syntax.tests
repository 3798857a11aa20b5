import ./forms { Form }
import ./tags { Condition }

test "a malformed tag is a mistake on its line" {
  tag = each(`{{`, `{{name}`, `{{}}`, `{{{}}}`, `{{a b}}`, `{{.Values}}`, `{{a..b}}`)
  expect parse_text("one\ntwo {tag}\n") fails Mistake { line: 2, .. }
}

test "a malformed block is a mistake on its line" {
  block = each(
    `{{if a}}`,
    `{{raw}}{{end}}`,
    `{{raw}}{{end raw}`,
    `{{raw}}{{end raw x}}`,
    `{{end}}`,
    `{{else}}`,
    `{{if a}}{{else}}{{else}}{{end}}`,
    `{{if a == b}}{{end}}`,
    `{{a == "b"}}`,
    `{{for a.b in c}}{{end}}`,
  )
  expect parse_text("one\n{block}\nthree\n") fails Mistake { line: 2, .. }
}

test "the first of two mistakes on a line of tags is the one that's reported" {
  expect parse_text(`{{end}} ` + each(`{{a b}}`, `{{`, `{{raw}}{{end}}`)) fails mistake
    and mistake.reason == "there's no block to continue or end here"
}

const fragments: List<Text> = [
  `{`,
  `{{`,
  `}}`,
  `{{a}}`,
  `{{if a}}`,
  `{{else}}`,
  `{{end}}`,
  `{{raw}}`,
  `{{end raw}}`,
  "==",
  `"`,
  " ",
  "\n",
  "é",
]

test "no jumble of tags makes the parser panic" (picks: List<u8>) {
  text = picks.map(pick => fragments[Int(pick) % fragments.size]).join("")
  _ = parse_text(text) catch mistake { expect 1 <= mistake.line <= text.count("\n") + 1 }
}

test "a name has markers only at its start, and no blocks" {
  expect parse_name(`{{for a in b}}{{if a.c}}x{{a.d}}`).markers.size == 2
  expect parse_name(each(`x{{if a}}y`, `{{a}}{{if b}}`, `{{if a}}x{{end}}`)) fails Mistake { .. }
}

expect parse_name(`{{raw}} `).nodes == [:text(" ")]

test "blanks around a form's bar are optional" {
  tag = each(
    `{{a.b|snake|upper}}`,
    `{{ a.b | snake | upper }}`,
    `{{a.b` + "\t|snake\n" + `| upper}}`,
  )
  expect parse_name(tag).nodes[0] == :fill(Placeholder { key: "a.b", forms: [:snake, :upper] }, 1)
}

test "with a form, any word is a key" {
  key = each("end", "else", "raw", "if", "for", "snake", "größe")
  expect parse_text(`{{` + key + `|upper}}`)[0] == :fill(Placeholder { key, forms: [:upper] }, 1)
}

test "an unknown or missing form is a mistake, and so is a form in an if or a for" {
  tag = each(
    `{{a | shout}}`,
    `{{a | Snake}}`,
    `{{a |}}`,
    `{{a || snake}}`,
    `{{a | snake |}}`,
    `{{a | snake upper}}`,
    `{{| snake}}`,
    `{{a | snake == "b"}}`,
    `{{if a | lower}}{{end}}`,
    `{{if a | lower == "b"}}{{end}}`,
    `{{if a == "b" | lower}}{{end}}`,
    `{{for x in a | lower}}{{end}}`,
    `{{for x | lower in a}}{{end}}`,
  )
  expect parse_text("one\n{tag}\n") fails Mistake { line: 2, .. }
}

expect parse_name(`{{if a=="b | snake"}}`).markers
  == [:when(Condition { key: "a", equals: "b | snake", is_negated: false })]

test "only a quoting can follow a quoting or folders" {
  (first, second) = (each(Form.all), each(Form.all))
  tag = `{{a|` + "{first.name}|{second.name}" + `}}`
  if first is :folders | :json | :shell | :xml and second is not :json | :shell | :xml {
    expect parse_text(tag) fails Mistake { .. }
  } else {
    expect parse_text(tag)[0] == :fill(Placeholder { key: "a", forms: [first, second] }, 1)
  }
}

test "a default's text may have anything but a quote and two closing braces" {
  text = each("", " a ", "x == y | z", `{{a}`, `\`, "a/b", "é\n", "default")
  (tail, forms) =
    each(("", List<Form>()), (" ", []), ("|json", [:json]), (" | snake|xml", [:snake, :xml]))
  expect parse_text(`{{a | default "` + text + `"` + tail + `}}`)[0]
    == :fill(Placeholder { key: "a", default: text, forms }, 1)
}

test "a default is a mistake unless it's the first form, and has one text" {
  tag = each(
    `{{a | default}}`,
    `{{a | default b}}`,
    `{{a | default "b}}`,
    `{{a | default "b}}"}}`,
    `{{a | default "b" "c"}}`,
    `{{a | default "b\"c"}}`,
    `{{a | default "b" upper}}`,
    `{{a | default "b" |}}`,
    `{{a | default "b" | default "c"}}`,
    `{{a | upper | default "b"}}`,
    `{{a | upper "b"}}`,
    `{{a default "b"}}`,
    `{{if a | default "true"}}{{end}}`,
    `{{for x in a | default ""}}{{end}}`,
  )
  expect parse_text("one\n{tag}\n") fails Mistake { line: 2, .. }
}

test "a target is split at each slash that isn't in a default" (picks: List<u8>) {
  names = ["", "..", "é", `{{a}}`, `{{if a}}{{{b | default "/c/"}}}`, `{{a|default "{{/"|kebab}}x`]
  parts = ["a"] + picks.map(pick => names[Int(pick) % names.size])
  expect split_target(parts.join("/")) == parts
}

expect split_target(`{{if a == "b/c"}}/{{d|/`) == [`{{if a == "b`, `c"}}`, `{{d|`, ""]
