// Which files are text, which are copied as they are, and which stop the run.
import server/scenarios { CommandResult, read_file, read_file_bytes, run_command, write_file }
import ./machine { add_link, command, expect_problems, with_files }

// These are only right for the characters of Latin-1.
fn latin1(text: Str) -> List<u8> { text.char_list().map(c => u8(Int(c))) }

fn utf16(text: Str, is_big_endian: Bool) -> List<u8> {
  units = [u16(0xfeff)] + latin1(text).map(byte => u16(byte))
  units.flat_map(unit => if is_big_endian { unit.be_bytes() } else { unit.le_bytes() })
}

fn not_utf8(source: Str) -> Text {
  "{source}: " + `has tags but isn't UTF-8, so save it as UTF-8 or mark it {{raw}} in its name`
}

test "a PDF that's all UTF-8 is text" with scenarios {
  with_files([("t/a.pdf", `%PDF-1.4 ({{name}})`)], () => {
    expect run_command(command) == CommandResult {}
    expect read_file("app/a.pdf") == "%PDF-1.4 (shop)"
  })
}

test "a binary file is copied byte for byte, tags and all" (
  noise: List<u8>,
  is_late: Bool,
  is_nul_first: Bool,
) with scenarios {
  giveaway: [u8; 2] = if is_nul_first { [0, ' '] } else { [0xff, 0] }
  padding = " ".repeat(if is_late { 20_000 } else { 0 })
  contents = concat([`{{name}} {{nope}} {{`, "\r\n", padding, giveaway, noise])
  with_files([(`t/{{name}}.bin`, contents)], () => {
    expect run_command(command) == CommandResult {}
    expect read_file_bytes("app/shop.bin") == contents
  })
}

test "any other binary file is copied byte for byte" with scenarios {
  is_big_endian = each(false, true)
  marked = utf16(`{{name}}`, is_big_endian)
  contents = each(
    latin1(`à {name} { {`),
    utf16(`à {name} { {`, is_big_endian),
    copy marked[..2],
    copy marked[..5],                               // the second brace is cut short
    copy marked[2..],                               // no byte-order mark
    concat([marked[..2], " ", marked[2..6], " "]),  // the braces' bytes, out of step
    concat([marked[..2], "\u{0}", `{{name}}`]),
  )
  with_files([("t/a", contents)], () => {
    expect run_command(command) == CommandResult {}
    expect read_file_bytes("app/a") == contents
  })
}

test "tags in Latin-1 or UTF-16 stop the run" with scenarios {
  properties = latin1(`greeting=Bienvenue à {{name}}`)
  script = utf16(`Write-Host "{{name}}"`, is_big_endian: each(false, true))
  with_files([("t/messages.properties", properties), ("t/setup.ps1", script)], () => {
    expect_problems([not_utf8("messages.properties"), not_utf8("setup.ps1")])
  })
}

test "a file whose tags can't be filled is reported once, with the other problems" with scenarios {
  contents = each(latin1(`à {{`), utf16(`{{`, false), concat([[0xff, 0xfe], `{{`]))
  (repeated, dropped) = (`{{for x in list}}{{x}}/a`, `{{if not flag}}b`)
  with_files([("t/{repeated}", contents), ("t/{dropped}", contents), ("t/api", `{{lost}}`)], () => {
    write_file("answers", `{"list": ["web", "jobs"], "flag": true}`)
    add_link("link", "web/a")
    expect_problems([not_utf8(repeated), not_utf8(dropped), "api:1: there's no answer for lost"])
  })
}

test "a file whose tags can't be filled doesn't hide its clash" with scenarios {
  with_files([("t/shop", latin1(`à {{name}}`)), (`t/{{name}}`, "")], () => {
    expect_problems([not_utf8("shop"), `{{name}}: expands to "shop", and so does shop`])
  })
}

test "text in another encoding is copied byte for byte if it's raw" with scenarios {
  contents = each(latin1(`à {{name}}`), utf16(`{{name}}`, false), utf16(`{{name}}`, true))
  with_files([(`t/{{raw}}a`, contents), (`t/{{raw}}sub/deep/b`, contents)], () => {
    expect run_command(command) == CommandResult {}
    expect read_file_bytes("app/a") == contents
    expect read_file_bytes("app/sub/deep/b") == contents
  })
}
