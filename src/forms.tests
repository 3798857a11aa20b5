fn applied(forms: [Form], written: Str) -> Text {
  apply_all(forms, json.parse(written).tree() catch e { panic("{e}") })
}

test "each spelling of a name can be made from any other" {
  name = each("order-api", "order_api", "OrderApi", "orderAPI", "ORDER_API", " Order / API! ")
  expect Form.snake.apply(name) == "order_api"
  expect Form.kebab.apply(name) == "order-api"
  expect Form.camel.apply(name) == "orderApi"
  expect Form.pascal.apply(name) == "OrderApi"
}

test "a word starts at some capitals, and never at a digit that follows a letter" {
  (name, words) = each(
    ("myHTTPServer2Go", "my_http_server2_go"),
    ("HTTP", "http"),
    ("ABc", "a_bc"),
    ("aB", "a_b"),
    ("AB2c", "ab2c"),
    ("V2API", "v2_api"),
    ("2go 4", "2go_4"),
  )
  expect Form.snake.apply(name) == words
}

expect Form.pascal.apply("2go now") == "2goNow"
expect Form.camel.apply("--HTTP 2go") == "http2go"

test "an answer with no words can only change case" {
  (form, text) = (each(Form.snake, :kebab, :camel, :pascal), each("", "--", " ._\n"))
  expect form.apply(text) fails Refusal { objection: :no_words, .. }
  expect each(Form.upper, :lower).apply(text) == text
}

expect Form.upper.apply("a-b_C 1@[`") == "A-B_C 1@[`"
expect Form.lower.apply("a-B_C 1@[`") == "a-b_c 1@[`"

test "no spelling guesses at another alphabet" {
  form = each(Form.snake, :kebab, :camel, :pascal, :upper, :lower)
  expect form.apply(each("Été", "a\u{80}", "a—b")) fails Refusal { objection: :beyond_ascii, .. }
}

test "numbers and flags are spelled as they were written" {
  expect applied([:snake], "-1.20") == "1_20"
  expect applied([:upper], "1e5") == "1E5"
  expect applied([:pascal], "true") == "True"
}

test "forms apply from left to right" {
  expect applied([:snake, :upper], `"orderApi"`) == "ORDER_API"
  expect applied([:upper, :snake], `"orderApi"`) == "orderapi"
}

expect Form.json.apply("\"a\\b\"\n\u{0}\u{1f}") == `"\"a\\b\"\n\u0000\u001f"`
expect Form.shell.apply(`it's $HOME`) == `'it'\''s $HOME'`
expect Form.shell.apply("") == "''"
expect Form.xml.apply("&<>\"'\t\n\r&lt;") == "&amp;&lt;&gt;&quot;&apos;&#9;&#10;&#13;&amp;lt;"

test "a quoting leaves every other character as it is" {
  text = "a /é\u{7f}\u{85}\u{2028}\u{feff}\u{fffd}\u{1fffe}😀"
  expect Form.json.apply(text) == "\"{text}\""
  expect applied([:json], "[\"{text}\"]") == "[\"{text}\"]"
  expect Form.shell.apply(text) == "'{text}'"
  expect Form.xml.apply(text) == text
}

expect Form.shell.apply("a\u{0}") fails Refusal { objection: :nul, .. }

test "xml refuses what XML can't hold" {
  c = each("\u{0}", "\u{8}", "\u{b}", "\u{c}", "\u{e}", "\u{1f}", "\u{fffe}", "\u{ffff}")
  expect Form.xml.apply("a{c}") fails Refusal { objection: :not_xml, .. }
}

test "json writes any answer whole, in order and without blanks" {
  written = each("1.20", "-0", "1E+5", "false", `["a b", 1.20, null]`, `{"z": {}, "a\"": [null]}`)
  expect applied([:json], written) == written.replace(", ", ",").replace(": ", ":")
}

test "no other form takes a list or an object" {
  form = each(Form.all)
  if form is not :json {
    expect applied([form, :json], each("[]", `{"a": 1}`)) fails refusal
      and refusal == Refusal { form, objection: :list_or_object }
  }
}

test "every form gives text" {
  expect applied([each(Form.lower, :json, :xml), :json], "8080") == `"8080"`
  expect applied([:shell], "true") == "'true'"
  expect applied([:json, :shell], `["it's\u0000"]`) == `'["it'\''s\u0000"]'`
}

test "folders turns each dot into a slash, and changes nothing else" {
  expect Form.folders.apply("com.acme.orders") == "com/acme/orders"
  expect Form.folders.apply("Été. a-B_\\\n.\u{0}") == "Été/ a-B_\\\n/\u{0}"
  expect Form.folders.apply("shop") == "shop"
  expect applied([:folders], "1.20") == "1/20"
  expect applied([:folders], "true") == "true"
}

test "folders refuses a slash or an empty part in what it's handed" {
  expect Form.folders.apply(each("com/acme.orders", "/", "../up")) fails Refusal {
    objection: :slash,
    ..,
  }

  expect Form.folders.apply(each("com..acme", ".acme", "acme.", "", ".", "..")) fails Refusal {
    objection: :empty_part,
    ..,
  }

  expect applied([:snake, :folders], `"a/b..c"`) == "a_b_c"
}
