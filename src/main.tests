// The command as a whole: its exit codes, where the project may go, and the save. The tests in
// scenes/ run it too, a subject to a file.
import file_details
import json { Json }
import server/scenarios {
  CommandResult, check_all_or_nothing, check_concurrent, main_host, read_file, read_file_bytes,
  run_command, write_file,
}
import ./scenes/machine {
  add_link, command, expect_problems, files_below, mode_at, names_in, on_disk, with_files,
}

test "a tree is copied with its empty folders, but not the template's history" with scenarios {
  with_files(
    [("t/src/a", "a\n"), ("t/blank", ""), ("t/.git/HEAD", "x"), ("t/src/.git", "y")],
    () => {
      on_disk(() => io.make_folders("t/logs"))
      expect run_command(command) == CommandResult {}
      expect names_in("app") == ["blank", "logs", "src"]
      expect names_in("app/src") == ["a"]
      expect read_file("app/src/a") == "a\n"
      expect read_file("app/blank") == ""
    },
  )
}

test "modes are kept, apart from the set-ID bits" with scenarios {
  (given, kept) =
    each((0o755, 0o755), (0o600, 0o600), (0o444, 0o444), (0o666, 0o666), (0o6750, 0o750))
  with_files([("t/bin/run", "#!/bin/sh\n")], () => {
    on_disk(() => {
      file_details.chmod("t/bin/run", given)
      file_details.chmod("t/bin", 0o710)
      file_details.chmod("t", 0o750)
    })

    expect run_command(command) == CommandResult {}
    expect mode_at("app/bin/run") == kept
    expect mode_at("app/bin") == 0o710
    expect mode_at("app") == 0o750
  })
}

test "those who can't enter the template can't enter the project" with scenarios {
  with_files([("t/secret", "")], () => {
    on_disk(() => file_details.chmod("t", 0o744))
    expect run_command(command) == CommandResult {}
    expect mode_at("app") == 0o700
  })
}

test "nothing that has the project's name is replaced" with scenarios {
  mine = each("app", "app/mine")
  with_files([("t/a", "new"), (mine, "old")], () => {
    expect run_command(command) == CommandResult {
      exit_code: 1,
      stderr: "stamp: app: it already exists\nstamp: 1 problem, so nothing was written\n",
    }

    expect read_file(mine) == "old"
  })
}

test "the project can't go inside its template" with scenarios {
  with_files([("t/a", "")], () => {
    expect run_command("t answers t/app").stderr
      .starts_with("stamp: t/app: it's inside the template\n")
    expect names_in("t") == ["a"]
  })
}

test "a template that can't be read is exit code 2" with scenarios {
  with_files([], () => {
    expect run_command(command)
      == CommandResult { exit_code: 2, stderr: "stamp: t: no such file or folder\n" }
  })
}

test "a full disk is exit code 3, and leaves nothing behind" with scenarios {
  with_files([("t/a", "fits"), ("t/b", "doesn't fit")], () => {
    before = names_in(".")
    main_host().edit_disk(disk => disk.free_bytes = 6)
    expect run_command(command).exit_code == 3
    expect names_in(".") == before
  })
}

test "whatever fails, the project is whole or absent" with scenarios {
  with_files([("t/a", `{{name}}`), ("t/sub/b", "b\u{0}")], () => check_all_or_nothing(command))
}

test "two runs at once don't mix their projects" with scenarios {
  with_files([("t/a", "1"), ("t/b", "1"), ("u/b", "2"), ("u/c", "2")], () => {
    check_concurrent(command, "u answers app", busy: ["busy"])
  })
}

test "placeholders are filled in names and text" with scenarios {
  with_files([(`t/{{name}}/{{name}}.conf`, `listen {{port}}`)], () => {
    expect run_command(command) == CommandResult {}
    expect read_file("app/shop/shop.conf") == "listen 8080"
  })
}

test "a binary file is copied byte for byte, tags and all" (
  noise: List<u8>,
  is_late: Bool,
  is_nul_first: Bool,
) with scenarios {
  giveaway: [u8; 2] = if is_nul_first { [0, ' '] } else { [0xff, 0] }
  padding = " ".repeat(if is_late { 20_000 } else { 0 })
  contents = concat([`{{name}} {{nope}} {{`, "\r\n", padding, giveaway, noise])
  with_files([(`t/{{name}}.bin`, contents)], () => {
    expect run_command(command) == CommandResult {}
    expect read_file_bytes("app/shop.bin") == contents
  })
}

test "an answer can't lead out of the project" with scenarios {
  (answer, flaw) = each(
    ("..", "is . or .."),
    ("../evil", "has a slash in it"),
    ("/tmp", "has a slash in it"),
    ("", "is empty"),
  )
  with_files([(`t/{{name}}/a`, "")], () => {
    write_file("answers", "\{\"name\": \"{answer}\"}")
    expect_problems([`{{name}}` + ": the name \"{answer}\" {flaw}"])
  })
}

test "two harmless answers can't add up to .." with scenarios {
  with_files([(`t/{{dot}}{{dot}}/a`, "")], () => {
    write_file("answers", `{"dot": "."}`)
    expect_problems([`{{dot}}{{dot}}: the name ".." is . or ..`])
  })
}

test "malformed answers are exit code 2, with their line" with scenarios {
  with_files([("t/a", "")], () => {
    write_file("answers", "\{\nname}")
    result = run_command(command)
    expect result.exit_code == 2 and result.stderr.starts_with("stamp: answers: line 2: ")
  })
}

test "a dropped branch needs no answers, and can't clash" with scenarios {
  with_files(
    [(`t/{{if port == "8080"}}conf/a`, "kept"), (`t/{{if not port == "8080"}}conf/{{nope}}`, "")],
    () => {
      expect run_command(command) == CommandResult {}
      expect names_in("app/conf") == ["a"]
    },
  )
}

test "a marker's answer can be missing too" with scenarios {
  with_files([(`t/{{for x in list}}{{x}}`, ""), (`t/{{if flag}}a`, "")], () => expect_problems([
    `{{for x in list}}{{x}}: there's no answer for list`,
    `{{if flag}}a: there's no answer for flag`,
  ]))
}

// There are only a few ids, so that they often repeat, clash with docs or try to escape.
table Id | text: Str | is_usable: Bool {
  api    | "api"     | true
  web    | "web"     | true
  jobs   | "jobs"    | true
  docs   | "docs"    | false
  escape | "../x"    | false
}

data Service is Json { id: Text, is_on: Bool, ports: List<u16> }

test "repeated and optional folders match a simple model" (picks: List<(Id, Bool, Set<u16>)>)
    with scenarios {
  var expected = Map<Text, Text>(), is_valid = true
  expected["docs"] = ""
  for (id, is_on, ports) in picks {
    if not is_on { continue }
    if not id.is_usable or expected.has("{id.text}/id") { is_valid = false }
    expected["{id.text}/id"] = id.text
    for port in ports { expected["{id.text}/{port}/address"] = "{id.text}:{port}" }
  }

  services = picks.map(((id, is_on, ports)) => Service { id: id.text, is_on, ports: ports.keys() })
  with_files(
    [
      ("t/docs", ""),
      (`t/{{for s in services}}{{if s.is_on}}{{s.id}}/id`, `{{s.id}}`),
      (
        `t/{{for s in services}}{{if s.is_on}}{{s.id}}/{{for p in s.ports}}{{p}}/address`,
        `{{s.id}}:{{p}}`,
      ),
    ],
    () => {
      write_file("answers", "\{\"services\": {json.encode(services)}}")
      before = names_in(".")
      expect run_command(command).exit_code == if is_valid { 0 } else { 1 }
      if is_valid { expect files_below("app") == expected } else { expect names_in(".") == before }
    },
  )
}

test "below a raw marker, names are expanded and text isn't" with scenarios {
  with_files([(`t/{{raw}}chart/deep/{{name}}.yaml`, `{{ .Values.x }} {{name}}`)], () => {
    expect run_command(command) == CommandResult {}
    expect read_file("app/chart/deep/shop.yaml") == `{{ .Values.x }} {{name}}`
  })
}

test "a mistake in a name or a target stops the run, even in a dropped branch" with scenarios {
  with_files([(`t/a{{/b`, ""), (`t/{{if name == "other"}}c/d`, `{{end}}`)], () => {
    add_link("link", `{{a b}}`)
    expect_problems([
      `a{{: this {{ has no }}`,
      `link: {{a b}} isn't a tag`,
      `{{if name == "other"}}c/d:1: there's no block to continue or end here`,
    ])
  })
}

test "an answer of the wrong kind stops the run, wherever it's used" with scenarios {
  with_files([("t/text", `{{list}}`), (`t/{{if word}}a`, ""), (`t/{{list}}`, "")], () => {
    write_file("answers", `{"list": [], "word": "true"}`)
    add_link("link", `{{list}}`)
    expect_problems([
      "link: the answer for list has to be text, a number, true or false",
      "text:1: the answer for list has to be text, a number, true or false",
      `{{if word}}a: the answer for word has to be true or false`,
      `{{list}}: the answer for list has to be text, a number, true or false`,
    ])
  })
}

test "a link that has the project's name isn't written through" with scenarios {
  target = each("empty", "nowhere")
  with_files([("t/a", "")], () => {
    on_disk(() => io.make_folders("empty"))
    add_link("app", target, below: ".")
    expect_problems(["app: it already exists"])
    expect names_in("empty").is_empty()
  })
}

// These are only right for the characters of Latin-1.
fn latin1(text: Str) -> List<u8> { text.char_list().map(c => u8(Int(c))) }

fn utf16(text: Str, is_big_endian: Bool) -> List<u8> {
  units = [u16(0xfeff)] + latin1(text).map(byte => u16(byte))
  units.flat_map(unit => if is_big_endian { unit.be_bytes() } else { unit.le_bytes() })
}

fn not_utf8(source: Str) -> Text {
  "{source}: " + `has tags but isn't UTF-8, so save it as UTF-8 or mark it {{raw}} in its name`
}

test "tags in Latin-1 or UTF-16 stop the run" with scenarios {
  properties = latin1(`greeting=Bienvenue à {{name}}`)
  script = utf16(`Write-Host "{{name}}"`, is_big_endian: each(false, true))
  with_files([("t/messages.properties", properties), ("t/setup.ps1", script)], () => {
    expect_problems([not_utf8("messages.properties"), not_utf8("setup.ps1")])
  })
}

test "a file whose tags can't be filled is reported once, with the other problems" with scenarios {
  contents = each(latin1(`à {{`), utf16(`{{`, false), concat([[0xff, 0xfe], `{{`]))
  (repeated, dropped) = (`{{for x in list}}{{x}}/a`, `{{if not flag}}b`)
  with_files([("t/{repeated}", contents), ("t/{dropped}", contents), ("t/api", `{{lost}}`)], () => {
    write_file("answers", `{"list": ["web", "jobs"], "flag": true}`)
    add_link("link", "web/a")
    expect_problems([not_utf8(repeated), not_utf8(dropped), "api:1: there's no answer for lost"])
  })
}

test "a file whose tags can't be filled doesn't hide its clash" with scenarios {
  with_files([("t/shop", latin1(`à {{name}}`)), (`t/{{name}}`, "")], () => {
    expect_problems([not_utf8("shop"), `{{name}}: expands to "shop", and so does shop`])
  })
}

test "text in another encoding is copied byte for byte if it's raw" with scenarios {
  contents = each(latin1(`à {{name}}`), utf16(`{{name}}`, false), utf16(`{{name}}`, true))
  with_files([(`t/{{raw}}a`, contents), (`t/{{raw}}sub/deep/b`, contents)], () => {
    expect run_command(command) == CommandResult {}
    expect read_file_bytes("app/a") == contents
    expect read_file_bytes("app/sub/deep/b") == contents
  })
}

test "any other binary file is copied byte for byte" with scenarios {
  is_big_endian = each(false, true)
  marked = utf16(`{{name}}`, is_big_endian)
  contents = each(
    latin1(`à {name} { {`),
    utf16(`à {name} { {`, is_big_endian),
    copy marked[..2],
    copy marked[..5],                               // the second brace is cut short
    copy marked[2..],                               // no byte-order mark
    concat([marked[..2], " ", marked[2..6], " "]),  // the braces' bytes, out of step
    concat([marked[..2], "\u{0}", `{{name}}`]),
  )
  with_files([("t/a", contents)], () => {
    expect run_command(command) == CommandResult {}
    expect read_file_bytes("app/a") == contents
  })
}

test "a clone in the template comes without its history" with scenarios {
  with_files(
    [
      ("t/README.md", `# {{name}}`),
      ("t/vendor/lib/lib.c", "int x;\n"),
      ("t/vendor/lib/.git/logs/HEAD", `Explain {{title}}`),
      ("t/vendor/lib/.git/COMMIT_EDITMSG", `Use {{ in the docs`),
    ],
    () => {
      expect run_command(command) == CommandResult {}
      expect files_below("app")
        == Map.of_pairs([("README.md", "# shop"), ("vendor/lib/lib.c", "int x;\n")])
      expect names_in("app/vendor/lib") == ["lib.c"]
    },
  )
}

test "a submodule's .git is left out even if it's raw, and names like it are kept" with scenarios {
  with_files(
    [
      ("t/.gitmodules", ""),
      (`t/{{raw}}vendor/lib/.git`, "gitdir: ../../.git/modules/lib"),
      (`t/{{raw}}vendor/lib/.gitignore`, "*.o"),
      (`t/fixture/{{raw}}.git`, "kept"),
    ],
    () => {
      expect run_command(command) == CommandResult {}
      expect names_in("app") == [".gitmodules", "fixture", "vendor"]
      expect names_in("app/vendor/lib") == [".gitignore"]
      expect read_file("app/fixture/.git") == "kept"
    },
  )
}

test "what's beside a .git is reported, and what's in it isn't" with scenarios {
  with_files([("t/sub/.git/HEAD", `{{`), ("t/sub/.github/ci.yml", `owner: {{owner}}`)], () => {
    expect_problems(["sub/.github/ci.yml:1: there's no answer for owner"])
  })
}

test "a link into a .git leads to nothing" with scenarios {
  target = each(".git/HEAD", "sub/.git", "sub/.git/HEAD")
  with_files([("t/.git/HEAD", ""), ("t/sub/.git/HEAD", "")], () => {
    add_link("link", target)
    expect_problems(["link: the link to \"{target}\" leads to nothing in the project"])
  })
}

test "a .git doesn't clash with a name that expands to it" with scenarios {
  with_files([("t/sub/.git/HEAD", ""), (`t/sub/{{history}}`, "kept")], () => {
    write_file("answers", `{"history": ".git"}`)
    expect run_command(command) == CommandResult {}
    expect read_file("app/sub/.git") == "kept"
  })
}

test "a PDF that's all UTF-8 is text" with scenarios {
  with_files([("t/a.pdf", `%PDF-1.4 ({{name}})`)], () => {
    expect run_command(command) == CommandResult {}
    expect read_file("app/a.pdf") == "%PDF-1.4 (shop)"
  })
}

test "a link into a .git leads to another entry that expands to .git" with scenarios {
  with_files([("t/.git/HEAD", "history"), (`t/{{raw}}.git/HEAD`, "kept")], () => {
    add_link("link", ".git/HEAD")
    expect run_command(command) == CommandResult {}
    expect on_disk(() => io.read_text("app/link")) == "kept"
  })
}

test "an answer can't put a raw byte in a name or a target" with scenarios {
  (c, shown) = each(("\u{10fe80}", `\x{80}`), ("\u{10feff}", `\x{ff}`))
  tag = each(`{{name}}`, `{{name | xml}}`)
  with_files([("t/{tag}.txt", "hello\n")], () => {
    write_file("answers", "\{\"name\": \"x{c}\"}")
    add_link("link", tag)
    flaw = "has a private-use character that stands for a raw byte"
    expect_problems([
      "link: the name \"x{shown}\" {flaw}",
      "{tag}.txt: the name \"x{shown}.txt\" {flaw}",
    ])
  })
}

test "a default or a list can't put a raw byte in a target" with scenarios {
  c = system.decode_file_name(each(concat([[0xe9]]), copy "\u{10fee9}".bytes))
  tag = each(`{{lost | default "?"}}`, `{{list | json}}`)
  with_files([("t/a", "")], () => {
    write_file("answers", `{"list": ["\udbff\udee9"]}`)
    add_link("link", tag.replace("?", c))
    result = run_command(command)
    expect result.exit_code == 1
      and result.stderr.contains("stands for a raw byte\nstamp: 1 problem")
  })
}

test "a text may have those characters, and a name may have their neighbors" with scenarios {
  with_files([(`t/{{near | default "?"}}`.replace("?", "\u{10fe80}"), `{{odd}}`)], () => {
    write_file("answers", `{"near": "\udbff\ude7f\udbff\udf00", "odd": "\udbff\ude80"}`)
    expect run_command(command) == CommandResult {}
    expect read_file("app/\u{10fe7f}\u{10ff00}") == "\u{10fe80}"
  })
}

test "a line of several block tags leaves no blank line in a script" with scenarios {
  lines = [
    `{{if a}}{{if b}}`,
    "#!/bin/sh",
    `{{end}} {{end}}`,
    `echo \`,
    `  {{for p in ports}}{{if p.public}}`,
    `  {{p.n}} \`,
    `  {{end}}{{end}}`,
    `  {{raw}}{{last}}{{end raw}}`,
    "",
  ]
  with_files([("t/run.sh", lines.join("\n"))], () => {
    write_file(
      "answers",
      `{"a": true, "b": true, "ports": [{"n": 80, "public": true}, {"n": 81, "public": false},`
        + `{"n": 443, "public": true}]}`,
    )
    expect run_command(command) == CommandResult {}
    expect read_file("app/run.sh")
      == ["#!/bin/sh", `echo \`, `  80 \`, `  443 \`, `  {{last}}`, ""].join("\n")
    expect run_command("app answers again").stderr.starts_with("stamp: run.sh:5: ")
  })
}
