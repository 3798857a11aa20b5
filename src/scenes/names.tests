// What an answer may put in a name.
import system
import server/scenarios { CommandResult, read_file, run_command, write_file }
import ./machine { add_link, command, expect_problems, with_files }

test "an answer can't lead out of the project" with scenarios {
  (answer, flaw) = each(
    ("..", "is . or .."),
    ("../evil", "has a slash in it"),
    ("/tmp", "has a slash in it"),
    ("", "is empty"),
  )
  with_files([(`t/{{name}}/a`, "")], () => {
    write_file("answers", "\{\"name\": \"{answer}\"}")
    expect_problems([`{{name}}` + ": the name \"{answer}\" {flaw}"])
  })
}

test "two harmless answers can't add up to .." with scenarios {
  with_files([(`t/{{dot}}{{dot}}/a`, "")], () => {
    write_file("answers", `{"dot": "."}`)
    expect_problems([`{{dot}}{{dot}}: the name ".." is . or ..`])
  })
}

test "an answer can't put a raw byte in a name or a target" with scenarios {
  (c, shown) = each(("\u{10fe80}", `\x{80}`), ("\u{10feff}", `\x{ff}`))
  tag = each(`{{name}}`, `{{name | xml}}`)
  with_files([("t/{tag}.txt", "hello\n")], () => {
    write_file("answers", "\{\"name\": \"x{c}\"}")
    add_link("link", tag)
    flaw = "has a private-use character that stands for a raw byte"
    expect_problems([
      "link: the name \"x{shown}\" {flaw}",
      "{tag}.txt: the name \"x{shown}.txt\" {flaw}",
    ])
  })
}

test "a default or a list can't put a raw byte in a target" with scenarios {
  c = system.decode_file_name(each(concat([[0xe9]]), copy "\u{10fee9}".bytes))
  tag = each(`{{lost | default "?"}}`, `{{list | json}}`)
  with_files([("t/a", "")], () => {
    write_file("answers", `{"list": ["\udbff\udee9"]}`)
    add_link("link", tag.replace("?", c))
    result = run_command(command)
    expect result.exit_code == 1
      and result.stderr.contains("stands for a raw byte\nstamp: 1 problem")
  })
}

test "a text may have those characters, and a name may have their neighbors" with scenarios {
  with_files([(`t/{{near | default "?"}}`.replace("?", "\u{10fe80}"), `{{odd}}`)], () => {
    write_file("answers", `{"near": "\udbff\ude7f\udbff\udf00", "odd": "\udbff\ude80"}`)
    expect run_command(command) == CommandResult {}
    expect read_file("app/\u{10fe7f}\u{10ff00}") == "\u{10fe80}"
  })
}
