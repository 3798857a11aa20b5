import ./forms
import ./scanner { Mistake }

const sample = `{"name": "shop", "sly": "{{name}}", "größe": 3, "db": {"kind": "pg"},`
  + `"yes": true, "no": false, "nothing": [],`
  + `"apps": [{"id": "api", "ports": [80, 443], "team": "red"}, {"id": "web", "ports": []}]}`

fn rendered(text: Str) -> Rendered {
  given = answers.parse(sample)
  render(syntax.parse_text(text), given.scope())
}

fn filled(text: Str) -> Text {
  output = rendered(text)
  expect output.faults.is_empty()
  output.text
}

expect filled(`{{name}}-{{ db.kind }} é{{größe}}é`) == "shop-pg é3é"
expect filled(`${{{name}}} { } }}`) == `${shop} { } }}`
expect filled(`{{sly}}`) == `{{name}}`

test "text without tags is unchanged" (text: Text) {
  if not syntax.has_tags(text) { expect filled(text) == text }
}

test "every missing answer is reported with its line" {
  expect rendered([`{{a}} {{name}}`, "", `{{b}}{{db.c}}`].join("\n")).faults
    == [(1, :missing_answer("a")), (3, :missing_answer("b")), (3, :missing_answer("db.c"))]
}

expect filled(`{{if yes}}a{{else}}b{{end}}{{if no}}c{{else}}d{{end}}{{if not no}}e{{end}}`) == "ade"

expect filled(
  `{{if db.kind == "pg"}}a{{end}}{{if not db.kind=="pg"}}b{{end}}{{if name == "x y"}}c{{end}}`
) == "a"

expect filled(`{{for app in apps}}{{app.id}}{{for p in app.ports}}:{{p}}{{else}}!{{end}} {{end}}`)
  == "api:80:443 web! "

test "an item hides an answer or an outer item only inside its block" {
  expect filled(
    `{{for name in apps}}{{for name in name.ports}}{{name}} {{end}}{{name.id}} {{end}}{{name}}`
  ) == "80 443 api web shop"
}

test "a branch that's dropped needs no answers" {
  expect filled(`{{if no}}{{a}}{{end}}{{for x in nothing}}{{b}}{{end}}`) == ""
}

test "a block's tag takes its line with it, if it's alone there" {
  newline = each("\n", "\r\n")
  lines = [
    `{{if yes}}`,
    "apps:",
    `  {{for app in apps}} `,
    `  {{app.id}}`,
    `  {{end}}`,
    "",
    `{{end}}`,
  ]
  expect filled(lines.join(newline)) == ["apps:", "  api", "  web", "", ""].join(newline)
}

test "a fault says which item it's in, and what was wanted" {
  expect rendered(
    `{{for app in apps}}{{app.team}}{{end}}{{if tls}}{{end}}{{if name}}{{end}}{{for x in db}}{{end}}`
  ).faults
    == [
      (1, :missing_answer("apps[1].team")),
      (1, :missing_answer("tls")),
      (1, :wrong_type("name", "true or false")),
      (1, :wrong_type("db", "a list")),
    ]
}

test "the deepest nesting fits on the stack, and deeper is a mistake" {
  expect filled(`{{if yes}}`.repeat(1000) + "x" + `{{end}}`.repeat(1000)) == "x"
  expect filled(`{{if yes}}`.repeat(1001) + `{{end}}`.repeat(1001)) fails Mistake { .. }
}

test "raw text keeps another tool's tags" {
  expect filled(`{{raw}}${{ a.b }} {{end}} {{{end raw}} {{name}}`) == `${{ a.b }} {{end}} { shop`
  expect filled([`{{raw}}`, `{{.Values}}`, `  {{end raw}}`, "x"].join("\n"))
    == `{{.Values}}` + "\nx"
}

test "the end of a raw block takes its line, even if the block starts with another tool's tag" {
  expect filled([`{{raw}}{{.Values}}`, `{{end raw}}`, "x"].join("\n")) == `{{.Values}}` + "\nx"
}

test "raw text ends at an end tag that has spaces in it" {
  expect filled(`{{ raw }}{{a}}{{ end raw }} {{name}} {{raw}}{{b}}{{end raw}}`)
    == `{{a}} shop {{b}}`
}

// A space in `written` stands for blanks that are needed, and a ~ for ones that are optional.
table Piece  | written: Str {
  word       | "x"
  newline    | "\n"
  fill       | `{{~name~}}`
  kept       | `{{~if not no~}}a{{~else~}}b{{~end~}}`
  compared   | `{{~if db.kind~==~"pg"~}}c{{~end~}}`
  repeated   | `{{~for app in apps~}}{{~app.id~}}{{~end~}}`
  raw        | `{{~raw~}}{{end}}{{endraw}}{{{~end raw~}}`
  whole_line | `{{~if yes~}}` + "\nd\n" + `{{~end~}}` + "\n"
}

table Blanks | text: Str {
  space      | " "
  several    | " \t "
}

test "blanks inside a tag change nothing" (pieces: List<(Piece, Blanks?)>) {
  tight = pieces.map(((piece, _)) => piece.written.replace("~", "")).join("")
  loose = pieces.map(((piece, blanks)) => {
    piece.written.replace(" ", blanks?.text else " ").replace("~", blanks?.text else "")
  })

  expect filled(loose.join("")) == filled(tight)
}

test "a block's tag takes the first line with it, after a byte-order mark too" {
  lines = ["\u{feff}" + `{{if yes}}`, `<?xml version="1.0"?>`, `{{end}}`, ""]
  expect filled(lines.join("\r\n")) == "\u{feff}" + `<?xml version="1.0"?>` + "\r\n"
}

test "a byte-order mark is kept, and changes nothing else" (indent: Blanks?, pieces: List<Piece>) {
  text = (indent?.text else "") + pieces.map(piece => piece.written.replace("~", "")).join("")
  expect filled("\u{feff}{text}") == "\u{feff}{filled(text)}"
}

expect filled(`{{sly | xml}} {{sly | lower}}`) == `{{name}} {{name}}`

test "half a surrogate pair is refused by every form, and only where it's used" {
  given = answers.parse(`{"list": ["\ufffd", "\ud83d"]}`)
  form = each(forms.Form.all)
  tag = `{{x|` + form.name + `}}`
  output = render(syntax.parse_text(`{{for x in list}}{{x}}` + tag + `{{end}}`), given.scope())
  expect output.faults.last()
    == (1, :refused("list[1]", forms.Refusal { form, objection: :half_surrogate }))
  expect output.faults.size == if form.is_spelling { 2 } else { 1 }
  expect render(syntax.parse_text(`{{list | json}}`), given.scope()).faults
    == [(1, :refused("list", forms.Refusal { form: :json, objection: :half_surrogate }))]
}

test "a default is used just if the answer is absent or null" {
  given = answers.parse(`{"null": null, "empty": "", "no": false, "zero": 0, "list": [], "db": {}}`)
  (key, text) = each(
    ("absent", `"d"`),
    ("null", `"d"`),
    ("db.port", `"d"`),
    ("empty", `""`),
    ("no", "false"),
    ("zero", "0"),
    ("list", "[]"),
  )
  expect render(syntax.parse_text(`{{` + key + `| default "d" | json}}`), given.scope())
    == Rendered { text }
}

expect filled(`{{lost | default "{{name"}}}} {{name | default "x"}}`) == `{{name}} shop`
expect filled(`{{for app in apps}}{{app.team | default "no one" | pascal}}{{end}}`) == "RedNoOne"

test "a default doesn't cover an answer of the wrong kind" {
  expect rendered(`{{db | default "x"}}`).faults is [(1, :wrong_type("db", _))]
}

// What's written for a `step` depends on the blocks that are open, so any steps make a valid text.
type Step = open(Opening) | otherwise | close | blanks(Blanks) | word | fill | newline | crlf

// Each loop doubles the text inside it, so there can't be very many.
type Steps = List<Step> where it.count(step => step is :open(:repeated)) <= 8

table Opening | written: Str {
  kept        | `{{if yes}}`
  dropped     | `{{if no}}`
  repeated    | `{{for app` + "\n" + `in apps}}`
  raw         | `{{raw}}`
}

type Token = tag(Text) | text(Text) | blanks(Text) | newline

fn tokens_of(steps: [Step]) -> List<Token> {
  var tokens = List<Token>(), can_continue = List<Bool>(), is_raw = false
  for step in steps + List<Step>.filled(steps.size, :close) {
    match step {
      :blanks(blanks) => tokens.push(:blanks(blanks.text))
      :word => tokens.push(:text("x"))
      :fill => tokens.push(:text(`{{lost | default ""}}`))
      :newline => tokens.push(:newline)
      :crlf => tokens.append([:blanks("\r"), :newline])
      :open(opening) if is_raw => tokens.push(:text(opening.written.replace("\n", " ")))
      :open(opening) => {
        tokens.push(:tag(opening.written))
        if opening is :raw { is_raw = true } else { can_continue.push(true) }
      }
      :otherwise if is_raw => tokens.push(:text(`{{end}}`))
      :otherwise => if can_continue.last() == true {
        tokens.push(:tag(`{{else}}`))
        can_continue[can_continue.size - 1] = false
      }
      :close if is_raw => {
        tokens.push(:tag(`{{end raw}}`))
        is_raw = false
      }
      :close => if can_continue.pop() is not none { tokens.push(:tag(`{{end}}`)) }
    }
  }

  tokens
}

// The model takes those lines out itself, and puts a ~ by each tag so that no other line can go.
test "just the lines that have only block tags and blanks go, and they go whole" (
  steps: Steps,
  has_mark: Bool,
) {
  var written: Text = if has_mark { "\u{feff}" } else { "" }, model = copy written
  tokens = tokens_of(steps)
  lines = tokens.split_where(token => token is :newline)
  for at, line in lines {
    goes = line.any(token => token is :tag(_)) and not line.any(token => token is :text(_))
    for token in line {
      :tag(text) | :text(text) | :blanks(text) = token else continue
      written.add(text)
      if token is :tag(_) { model.add("~{text}") } else if not goes { model.add(text) }
    }

    if at < lines.size - 1 {
      written.add("\n")
      if not goes { model.add("\n") }
    }
  }

  expect filled(written) == filled(model).replace("~", "")
}
