test "a name that could leave its folder is refused" {
  expect Name("") fails Flaw.empty
  expect Name(each(".", "..")) fails Flaw.dots
  expect Name(each("/", "/etc", "../up", "a/b", "a/")) fails Flaw.slash
  expect Name("..\u{0}x") fails Flaw.nul
}

test "odd names that Linux allows are kept" {
  text = each("...", ".git", "-rf", " ", "a\\b", "two\nlines", "café", "x".repeat(255))
  expect Name(text).text == text
}

test "length is counted in the bytes on the disk" {
  expect Name(each("x".repeat(256), "é".repeat(128))) fails Flaw.too_long
  latin1 = system.decode_file_name(List.filled(255, u8(0xe9)))
  expect Name(latin1).text == latin1
}

test "a second way to write é can't hide a clash" {
  expect system.raw_name_bytes("\u{10fec3}\u{10fea9}") == "é".bytes
  expect Name("\u{10fec3}\u{10fea9}") fails Flaw.raw_byte
}

test "no private-use character stands for a dot or a slash" {
  text = "\u{10fe2e}\u{10fe2e}\u{10fe2f}"
  expect system.raw_name_bytes(text) == text.bytes
}

expect Name(".partial-tree-of-app") fails Flaw.reserved
expect Place.top().child(Subpath("a")).child(Subpath("b/c")).path == "a/b/c"

test "each part of a subpath is judged as a name" {
  (text, flaw) = each(
    ("", Flaw.empty),
    ("..", :dots),
    ("x".repeat(256), Flaw.too_long),
    (".partial-tree-of-app", :reserved),
  )
  expect Subpath(each("{text}/a", "a/{text}/b", "a/{text}")) fails bad
    and bad == BadName { text, flaw }
}

expect Subpath("x".repeat(255) + "/" + "y".repeat(255)).text.size == 511

expect folders_above("a").list().is_empty()
expect folders_above("a/b/c/d").list() == ["a/b/c", "a/b", "a"]
expect folders_above("a/b/c/d", inside: Ancestor("a/b")).list() == ["a/b/c"]
