fn applied(forms: [Form], written: Str) -> Text { apply_all(forms, json.parse(written).tree()) }

test "each spelling of a name can be made from any other" {
  name = each("order-api", "order_api", "OrderApi", "orderAPI", "ORDER_API", " Order / API! ")
  expect Form.snake.apply(name) == "order_api"
  expect Form.kebab.apply(name) == "order-api"
  expect Form.camel.apply(name) == "orderApi"
  expect Form.pascal.apply(name) == "OrderApi"
}

test "a word starts at some capitals, and never at a digit that follows a letter" {
  (name, words) = each(
    ("myHTTPServer2Go", "my_http_server2_go"),
    ("HTTP", "http"),
    ("ABc", "a_bc"),
    ("aB", "a_b"),
    ("AB2c", "ab2c"),
    ("V2API", "v2_api"),
    ("2go 4", "2go_4"),
  )
  expect Form.snake.apply(name) == words
}

expect Form.pascal.apply("2go now") == "2goNow"
expect Form.camel.apply("--HTTP 2go") == "http2go"

test "an answer with no words can only change case" {
  (form, text) = (each(Form.snake, :kebab, :camel, :pascal), each("", "--", " ._\n"))
  expect form.apply(text) fails Refusal { objection: :no_words, .. }
  expect each(Form.upper, :lower).apply(text) == text
}

expect Form.upper.apply("a-b_C 1@[`") == "A-B_C 1@[`"
expect Form.lower.apply("a-B_C 1@[`") == "a-b_c 1@[`"

test "no spelling guesses at another alphabet" {
  form = each(Form.snake, :kebab, :camel, :pascal, :upper, :lower)
  expect form.apply(each("Été", "a\u{80}", "a—b")) fails Refusal { objection: :beyond_ascii, .. }
}

test "numbers and flags are spelled as they were written" {
  expect applied([:snake], "-1.20") == "1_20"
  expect applied([:upper], "1e5") == "1E5"
  expect applied([:pascal], "true") == "True"
}

test "forms apply from left to right" {
  expect applied([:snake, :upper], `"orderApi"`) == "ORDER_API"
  expect applied([:upper, :snake], `"orderApi"`) == "orderapi"
}
