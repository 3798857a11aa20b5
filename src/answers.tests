const sample =
  `{"name": "shop", "go": 1.20, "tls": false, "db": {"port": 5432}, "tags": [], "owner": null}`

test "text, numbers and flags fill placeholders as they were written" {
  given = parse(sample)
  (key, text) = each(("name", "shop"), ("go", "1.20"), ("tls", "false"), ("db.port", "5432"))
  expect given.scope().text(key) == text
}

test "an answer that's absent or null is missing" {
  given = parse(sample)
  key = each("nope", "Name", "owner", "db.host", "name.first", "nope.port")
  expect given.scope().text(key) fails Fault.missing_answer(_)
}

test "a list or an object can't fill a placeholder" {
  given = parse(sample)
  expect given.scope().text(each("tags", "db")) fails Fault.wrong_type(_, _)
}

test "anything but one JSON object is refused, as is a question that's answered twice" {
  expect parse(each("", "[]", "name = shop", `{"a": 1, "a": 2}`)) fails Malformed { .. }
}

test "just the answers with half a surrogate pair are garbled, and what's around them" {
  written = ` { "a" : [ "\ufffd" , { "b" : "x\ud83d" , "c" : "\ud83d\ude00" } ] , "d" : "\\ud83d" ,`
    + `"\u0065": {"\udc00": 1}, "f": {"g": ["ok"], "g[0]": "\ud800"}, "f.g": "\ud800" } `
  given = parse(each("", "\u{feff}") + written.replace(" ", each("", " ", "\r\n\t")))
  expect given.garbled == Set.of<Text>(["a", "a[1]", "a[1].b", "e", "f"])
}
