// The command as a whole: its exit codes, where the project may go, and the save. The tests in
// scenes/ run it too, a subject to a file.
import file_details
import json { Json }
import server/scenarios {
  CommandResult, check_all_or_nothing, check_concurrent, main_host, read_file, read_file_bytes,
  run_command, write_file,
}
import ./scenes/machine {
  add_link, command, expect_problems, files_below, mode_at, names_in, on_disk, target_of,
  with_files,
}

test "a tree is copied with its empty folders, but not the template's history" with scenarios {
  with_files(
    [("t/src/a", "a\n"), ("t/blank", ""), ("t/.git/HEAD", "x"), ("t/src/.git", "y")],
    () => {
      on_disk(() => io.make_folders("t/logs"))
      expect run_command(command) == CommandResult {}
      expect names_in("app") == ["blank", "logs", "src"]
      expect names_in("app/src") == ["a"]
      expect read_file("app/src/a") == "a\n"
      expect read_file("app/blank") == ""
    },
  )
}

test "modes are kept, apart from the set-ID bits" with scenarios {
  (given, kept) =
    each((0o755, 0o755), (0o600, 0o600), (0o444, 0o444), (0o666, 0o666), (0o6750, 0o750))
  with_files([("t/bin/run", "#!/bin/sh\n")], () => {
    on_disk(() => {
      file_details.chmod("t/bin/run", given)
      file_details.chmod("t/bin", 0o710)
      file_details.chmod("t", 0o750)
    })

    expect run_command(command) == CommandResult {}
    expect mode_at("app/bin/run") == kept
    expect mode_at("app/bin") == 0o710
    expect mode_at("app") == 0o750
  })
}

test "those who can't enter the template can't enter the project" with scenarios {
  with_files([("t/secret", "")], () => {
    on_disk(() => file_details.chmod("t", 0o744))
    expect run_command(command) == CommandResult {}
    expect mode_at("app") == 0o700
  })
}

test "nothing that has the project's name is replaced" with scenarios {
  mine = each("app", "app/mine")
  with_files([("t/a", "new"), (mine, "old")], () => {
    expect run_command(command) == CommandResult {
      exit_code: 1,
      stderr: "stamp: app: it already exists\nstamp: 1 problem, so nothing was written\n",
    }

    expect read_file(mine) == "old"
  })
}

test "the project can't go inside its template" with scenarios {
  with_files([("t/a", "")], () => {
    expect run_command("t answers t/app").stderr
      .starts_with("stamp: t/app: it's inside the template\n")
    expect names_in("t") == ["a"]
  })
}

test "a template that can't be read is exit code 2" with scenarios {
  with_files([], () => {
    expect run_command(command)
      == CommandResult { exit_code: 2, stderr: "stamp: t: no such file or folder\n" }
  })
}

test "a full disk is exit code 3, and leaves nothing behind" with scenarios {
  with_files([("t/a", "fits"), ("t/b", "doesn't fit")], () => {
    before = names_in(".")
    main_host().edit_disk(disk => disk.free_bytes = 6)
    expect run_command(command).exit_code == 3
    expect names_in(".") == before
  })
}

test "whatever fails, the project is whole or absent" with scenarios {
  with_files([("t/a", `{{name}}`), ("t/sub/b", "b\u{0}")], () => check_all_or_nothing(command))
}

test "two runs at once don't mix their projects" with scenarios {
  with_files([("t/a", "1"), ("t/b", "1"), ("u/b", "2"), ("u/c", "2")], () => {
    check_concurrent(command, "u answers app", busy: ["busy"])
  })
}

test "placeholders are filled in names and text" with scenarios {
  with_files([(`t/{{name}}/{{name}}.conf`, `listen {{port}}`)], () => {
    expect run_command(command) == CommandResult {}
    expect read_file("app/shop/shop.conf") == "listen 8080"
  })
}

test "a binary file is copied byte for byte, tags and all" (
  noise: List<u8>,
  is_late: Bool,
  is_nul_first: Bool,
) with scenarios {
  giveaway: [u8; 2] = if is_nul_first { [0, ' '] } else { [0xff, 0] }
  padding = " ".repeat(if is_late { 20_000 } else { 0 })
  contents = concat([`{{name}} {{nope}} {{`, "\r\n", padding, giveaway, noise])
  with_files([(`t/{{name}}.bin`, contents)], () => {
    expect run_command(command) == CommandResult {}
    expect read_file_bytes("app/shop.bin") == contents
  })
}

test "an answer can't lead out of the project" with scenarios {
  (answer, flaw) = each(
    ("..", "is . or .."),
    ("../evil", "has a slash in it"),
    ("/tmp", "has a slash in it"),
    ("", "is empty"),
  )
  with_files([(`t/{{name}}/a`, "")], () => {
    write_file("answers", "\{\"name\": \"{answer}\"}")
    expect_problems([`{{name}}` + ": the name \"{answer}\" {flaw}"])
  })
}

test "two harmless answers can't add up to .." with scenarios {
  with_files([(`t/{{dot}}{{dot}}/a`, "")], () => {
    write_file("answers", `{"dot": "."}`)
    expect_problems([`{{dot}}{{dot}}: the name ".." is . or ..`])
  })
}

test "malformed answers are exit code 2, with their line" with scenarios {
  with_files([("t/a", "")], () => {
    write_file("answers", "\{\nname}")
    result = run_command(command)
    expect result.exit_code == 2 and result.stderr.starts_with("stamp: answers: line 2: ")
  })
}

test "a dropped branch needs no answers, and can't clash" with scenarios {
  with_files(
    [(`t/{{if port == "8080"}}conf/a`, "kept"), (`t/{{if not port == "8080"}}conf/{{nope}}`, "")],
    () => {
      expect run_command(command) == CommandResult {}
      expect names_in("app/conf") == ["a"]
    },
  )
}

test "a marker's answer can be missing too" with scenarios {
  with_files([(`t/{{for x in list}}{{x}}`, ""), (`t/{{if flag}}a`, "")], () => expect_problems([
    `{{for x in list}}{{x}}: there's no answer for list`,
    `{{if flag}}a: there's no answer for flag`,
  ]))
}

// There are only a few ids, so that they often repeat, clash with docs or try to escape.
table Id | text: Str | is_usable: Bool {
  api    | "api"     | true
  web    | "web"     | true
  jobs   | "jobs"    | true
  docs   | "docs"    | false
  escape | "../x"    | false
}

data Service is Json { id: Text, is_on: Bool, ports: List<u16> }

test "repeated and optional folders match a simple model" (picks: List<(Id, Bool, Set<u16>)>)
    with scenarios {
  var expected = Map<Text, Text>(), is_valid = true
  expected["docs"] = ""
  for (id, is_on, ports) in picks {
    if not is_on { continue }
    if not id.is_usable or expected.has("{id.text}/id") { is_valid = false }
    expected["{id.text}/id"] = id.text
    for port in ports { expected["{id.text}/{port}/address"] = "{id.text}:{port}" }
  }

  services = picks.map(((id, is_on, ports)) => Service { id: id.text, is_on, ports: ports.keys() })
  with_files(
    [
      ("t/docs", ""),
      (`t/{{for s in services}}{{if s.is_on}}{{s.id}}/id`, `{{s.id}}`),
      (
        `t/{{for s in services}}{{if s.is_on}}{{s.id}}/{{for p in s.ports}}{{p}}/address`,
        `{{s.id}}:{{p}}`,
      ),
    ],
    () => {
      write_file("answers", "\{\"services\": {json.encode(services)}}")
      before = names_in(".")
      expect run_command(command).exit_code == if is_valid { 0 } else { 1 }
      if is_valid { expect files_below("app") == expected } else { expect names_in(".") == before }
    },
  )
}

test "below a raw marker, names are expanded and text isn't" with scenarios {
  with_files([(`t/{{raw}}chart/deep/{{name}}.yaml`, `{{ .Values.x }} {{name}}`)], () => {
    expect run_command(command) == CommandResult {}
    expect read_file("app/chart/deep/shop.yaml") == `{{ .Values.x }} {{name}}`
  })
}

test "a mistake in a name or a target stops the run, even in a dropped branch" with scenarios {
  with_files([(`t/a{{/b`, ""), (`t/{{if name == "other"}}c/d`, `{{end}}`)], () => {
    add_link("link", `{{a b}}`)
    expect_problems([
      `a{{: this {{ has no }}`,
      `link: {{a b}} isn't a tag`,
      `{{if name == "other"}}c/d:1: there's no block to continue or end here`,
    ])
  })
}

test "an answer of the wrong kind stops the run, wherever it's used" with scenarios {
  with_files([("t/text", `{{list}}`), (`t/{{if word}}a`, ""), (`t/{{list}}`, "")], () => {
    write_file("answers", `{"list": [], "word": "true"}`)
    add_link("link", `{{list}}`)
    expect_problems([
      "link: the answer for list has to be text, a number, true or false",
      "text:1: the answer for list has to be text, a number, true or false",
      `{{if word}}a: the answer for word has to be true or false`,
      `{{list}}: the answer for list has to be text, a number, true or false`,
    ])
  })
}

test "a link that has the project's name isn't written through" with scenarios {
  target = each("empty", "nowhere")
  with_files([("t/a", "")], () => {
    on_disk(() => io.make_folders("empty"))
    add_link("app", target, below: ".")
    expect_problems(["app: it already exists"])
    expect names_in("empty").is_empty()
  })
}

// These are only right for the characters of Latin-1.
fn latin1(text: Str) -> List<u8> { text.char_list().map(c => u8(Int(c))) }

fn utf16(text: Str, is_big_endian: Bool) -> List<u8> {
  units = [u16(0xfeff)] + latin1(text).map(byte => u16(byte))
  units.flat_map(unit => if is_big_endian { unit.be_bytes() } else { unit.le_bytes() })
}

fn not_utf8(source: Str) -> Text {
  "{source}: " + `has tags but isn't UTF-8, so save it as UTF-8 or mark it {{raw}} in its name`
}

test "tags in Latin-1 or UTF-16 stop the run" with scenarios {
  properties = latin1(`greeting=Bienvenue à {{name}}`)
  script = utf16(`Write-Host "{{name}}"`, is_big_endian: each(false, true))
  with_files([("t/messages.properties", properties), ("t/setup.ps1", script)], () => {
    expect_problems([not_utf8("messages.properties"), not_utf8("setup.ps1")])
  })
}

test "a file whose tags can't be filled is reported once, with the other problems" with scenarios {
  contents = each(latin1(`à {{`), utf16(`{{`, false), concat([[0xff, 0xfe], `{{`]))
  (repeated, dropped) = (`{{for x in list}}{{x}}/a`, `{{if not flag}}b`)
  with_files([("t/{repeated}", contents), ("t/{dropped}", contents), ("t/api", `{{lost}}`)], () => {
    write_file("answers", `{"list": ["web", "jobs"], "flag": true}`)
    add_link("link", "web/a")
    expect_problems([not_utf8(repeated), not_utf8(dropped), "api:1: there's no answer for lost"])
  })
}

test "a file whose tags can't be filled doesn't hide its clash" with scenarios {
  with_files([("t/shop", latin1(`à {{name}}`)), (`t/{{name}}`, "")], () => {
    expect_problems([not_utf8("shop"), `{{name}}: expands to "shop", and so does shop`])
  })
}

test "text in another encoding is copied byte for byte if it's raw" with scenarios {
  contents = each(latin1(`à {{name}}`), utf16(`{{name}}`, false), utf16(`{{name}}`, true))
  with_files([(`t/{{raw}}a`, contents), (`t/{{raw}}sub/deep/b`, contents)], () => {
    expect run_command(command) == CommandResult {}
    expect read_file_bytes("app/a") == contents
    expect read_file_bytes("app/sub/deep/b") == contents
  })
}

test "any other binary file is copied byte for byte" with scenarios {
  is_big_endian = each(false, true)
  marked = utf16(`{{name}}`, is_big_endian)
  contents = each(
    latin1(`à {name} { {`),
    utf16(`à {name} { {`, is_big_endian),
    copy marked[..2],
    copy marked[..5],                               // the second brace is cut short
    copy marked[2..],                               // no byte-order mark
    concat([marked[..2], " ", marked[2..6], " "]),  // the braces' bytes, out of step
    concat([marked[..2], "\u{0}", `{{name}}`]),
  )
  with_files([("t/a", contents)], () => {
    expect run_command(command) == CommandResult {}
    expect read_file_bytes("app/a") == contents
  })
}

test "a clone in the template comes without its history" with scenarios {
  with_files(
    [
      ("t/README.md", `# {{name}}`),
      ("t/vendor/lib/lib.c", "int x;\n"),
      ("t/vendor/lib/.git/logs/HEAD", `Explain {{title}}`),
      ("t/vendor/lib/.git/COMMIT_EDITMSG", `Use {{ in the docs`),
    ],
    () => {
      expect run_command(command) == CommandResult {}
      expect files_below("app")
        == Map.of_pairs([("README.md", "# shop"), ("vendor/lib/lib.c", "int x;\n")])
      expect names_in("app/vendor/lib") == ["lib.c"]
    },
  )
}

test "a submodule's .git is left out even if it's raw, and names like it are kept" with scenarios {
  with_files(
    [
      ("t/.gitmodules", ""),
      (`t/{{raw}}vendor/lib/.git`, "gitdir: ../../.git/modules/lib"),
      (`t/{{raw}}vendor/lib/.gitignore`, "*.o"),
      (`t/fixture/{{raw}}.git`, "kept"),
    ],
    () => {
      expect run_command(command) == CommandResult {}
      expect names_in("app") == [".gitmodules", "fixture", "vendor"]
      expect names_in("app/vendor/lib") == [".gitignore"]
      expect read_file("app/fixture/.git") == "kept"
    },
  )
}

test "what's beside a .git is reported, and what's in it isn't" with scenarios {
  with_files([("t/sub/.git/HEAD", `{{`), ("t/sub/.github/ci.yml", `owner: {{owner}}`)], () => {
    expect_problems(["sub/.github/ci.yml:1: there's no answer for owner"])
  })
}

test "a link into a .git leads to nothing" with scenarios {
  target = each(".git/HEAD", "sub/.git", "sub/.git/HEAD")
  with_files([("t/.git/HEAD", ""), ("t/sub/.git/HEAD", "")], () => {
    add_link("link", target)
    expect_problems(["link: the link to \"{target}\" leads to nothing in the project"])
  })
}

test "a .git doesn't clash with a name that expands to it" with scenarios {
  with_files([("t/sub/.git/HEAD", ""), (`t/sub/{{history}}`, "kept")], () => {
    write_file("answers", `{"history": ".git"}`)
    expect run_command(command) == CommandResult {}
    expect read_file("app/sub/.git") == "kept"
  })
}

test "a PDF that's all UTF-8 is text" with scenarios {
  with_files([("t/a.pdf", `%PDF-1.4 ({{name}})`)], () => {
    expect run_command(command) == CommandResult {}
    expect read_file("app/a.pdf") == "%PDF-1.4 (shop)"
  })
}

test "a link into a .git leads to another entry that expands to .git" with scenarios {
  with_files([("t/.git/HEAD", "history"), (`t/{{raw}}.git/HEAD`, "kept")], () => {
    add_link("link", ".git/HEAD")
    expect run_command(command) == CommandResult {}
    expect on_disk(() => io.read_text("app/link")) == "kept"
  })
}

test "one answer is spelled in several ways, in names, text and targets" with scenarios {
  path = `{{name | snake}}/{{name|pascal}}.txt`
  text = `{{name | kebab}} {{ name | camel }} {{name | snake | upper}} {{other | snake}}`
  with_files([("t/{path}", text)], () => {
    write_file("answers", `{"name": "Order API", "other": "myHTTPServer2Go"}`)
    add_link("link", path)
    expect run_command(command) == CommandResult {}
    expect read_file("app/order_api/OrderApi.txt")
      == "order-api orderApi ORDER_API my_http_server2_go"
    expect target_of("app/link") == "order_api/OrderApi.txt"
  })
}

test "a name is judged after its forms" with scenarios {
  (folder, file) = (`{{for s in services}}{{s.name | kebab}}`, `{{up | lower}}`)
  with_files([("t/{folder}/run.sh", "x"), ("t/{file}", "")], () => {
    write_file("answers", `{"services": [{"name": "a/b"}, {"name": "Été"}], "up": "../X"}`)
    expect_problems([
      "{folder}: kebab can't take the answer for services[1].name, which has a character beyond ASCII",
      "{file}: the name \"../x\" has a slash in it",
    ])
  })
}

test "refusals are reported with the other problems, and hide no clash" with scenarios {
  text = [`{{name | upper}}`, `{{dashes | upper | pascal}}`, `{{lost | snake}}`].join("\n")
  with_files([("t/shop", text), (`t/{{name | lower}}`, "")], () => {
    write_file("answers", `{"name": "Shop", "dashes": "--", "list": []}`)
    add_link("link", `{{list | kebab}}`)
    expect_problems([
      "link: kebab can't take the answer for list, which is a list or an object",
      "shop:2: pascal can't take the answer for dashes, which has no letters or digits",
      "shop:3: there's no answer for lost",
      `{{name | lower}}: expands to "shop", and so does shop`,
    ])
  })
}

test "an answer is quoted for JSON, sh and XML" with scenarios {
  with_files(
    [
      (
        "t/package.json",
        `{"description": {{description | json}}, "keywords": {{keywords | json}}, `
          + `"port": {{port | default "8080" | json}}, "debug": {{debug | default "x == y | z" | json}}}`,
      ),
      ("t/run.sh", `echo {{description | shell}}`),
      ("t/pom.xml", `<d>{{description | xml}}</d>`),
    ],
    () => {
      write_file(
        "answers",
        `{"description": "Say \"hi\" \\ it's <ok>", "keywords": ["a", 1.20, null, {"z": true, "b": "é"}],`
          + `"port": null, "debug": false}`,
      )
      expect run_command(command) == CommandResult {}
      expect read_file("app/package.json")
        == `{"description": "Say \"hi\" \\ it's <ok>", "keywords": ["a",1.20,null,{"z":true,"b":"é"}], `
          + `"port": "8080", "debug": false}`
      expect read_file("app/run.sh") == `echo 'Say "hi" \ it'\''s <ok>'`
      expect read_file("app/pom.xml") == `<d>Say &quot;hi&quot; \ it&apos;s &lt;ok&gt;</d>`

      on_disk(() => io.make_folders("check"))
      write_file("check/f", `{{if port == "8080"}}{{if not debug}}{{description}}{{end}}{{end}}`)
      expect run_command("check app/package.json again") == CommandResult {}
      expect read_file("again/f") == `Say "hi" \ it's <ok>`
    },
  )
}

test "a bad form is a mistake, even in a dropped branch" with scenarios {
  text = "FROM x\n" + `LABEL n={{name | json | upper}}`
  with_files([(`t/{{if docker}}Dockerfile`, text), (`t/{{if docker}}{{name | shout}}`, "")], () => {
    write_file("answers", `{"name": "shop", "docker": false}`)
    expect_problems([
      `{{if docker}}Dockerfile:2: {{name | json | upper}} has upper after json, where only a quoting can go`,
      `{{if docker}}{{name | shout}}: {{name | shout}} has an unknown or missing form`,
    ])
  })
}

test "a default covers its own tag only" with scenarios {
  lines = [`{{port | default "80"}}`, `{{port | shell}}`, `{{name | pascal}}`, `{{name | upper}}`]
  with_files([("t/f.txt", lines.join("\n"))], () => {
    write_file("answers", `{"name": "--"}`)
    expect_problems([
      "f.txt:2: there's no answer for port",
      "f.txt:3: pascal can't take the answer for name, which has no letters or digits",
    ])
  })
}

test "a default is judged as an answer is, but only if it's used" with scenarios {
  (up, same) = (`{{lost | default ".."}}`, `{{lost | default "shop"}}`)
  text = `{{name | default "" | snake}} {{lost | default "" | camel}}`
  with_files([("t/shop", text), ("t/{up}/a", ""), ("t/{same}", "")], () => expect_problems([
    "shop:1: camel can't take the default for lost, which has no letters or digits",
    "{up}: the name \"..\" is . or ..",
    "{same}: expands to \"shop\", and so does shop",
  ]))
}

test "a slash in a target's default is part of one name" with scenarios {
  with_files([("t/a-b/shop", "")], () => {
    add_link("good", `{{lost | default "a/b" | kebab}}/{{name | default "c/d"}}`)
    expect run_command("t answers first") == CommandResult {}
    expect target_of("first/good") == "a-b/shop"

    add_link("bad", `{{lost | default "a-b/shop"}}`)
    expect_problems([`bad: the name "a-b/shop" has a slash in it`])
  })
}

test "an answer can't put a raw byte in a name or a target" with scenarios {
  (c, shown) = each(("\u{10fe80}", `\x{80}`), ("\u{10feff}", `\x{ff}`))
  tag = each(`{{name}}`, `{{name | xml}}`)
  with_files([("t/{tag}.txt", "hello\n")], () => {
    write_file("answers", "\{\"name\": \"x{c}\"}")
    add_link("link", tag)
    flaw = "has a private-use character that stands for a raw byte"
    expect_problems([
      "link: the name \"x{shown}\" {flaw}",
      "{tag}.txt: the name \"x{shown}.txt\" {flaw}",
    ])
  })
}

test "a default or a list can't put a raw byte in a target" with scenarios {
  c = system.decode_file_name(each(concat([[0xe9]]), copy "\u{10fee9}".bytes))
  tag = each(`{{lost | default "?"}}`, `{{list | json}}`)
  with_files([("t/a", "")], () => {
    write_file("answers", `{"list": ["\udbff\udee9"]}`)
    add_link("link", tag.replace("?", c))
    result = run_command(command)
    expect result.exit_code == 1
      and result.stderr.contains("stands for a raw byte\nstamp: 1 problem")
  })
}

test "a text may have those characters, and a name may have their neighbors" with scenarios {
  with_files([(`t/{{near | default "?"}}`.replace("?", "\u{10fe80}"), `{{odd}}`)], () => {
    write_file("answers", `{"near": "\udbff\ude7f\udbff\udf00", "odd": "\udbff\ude80"}`)
    expect run_command(command) == CommandResult {}
    expect read_file("app/\u{10fe7f}\u{10ff00}") == "\u{10fe80}"
  })
}

test "a package is written as a path in a text" with scenarios {
  text = `{{p|folders}} {{p | lower | folders | json}} {{lost | default "a.b" | folders | shell}}`
  with_files([("t/paths.txt", text)], () => {
    write_file("answers", `{"p": "com.Acme"}`)
    expect run_command(command) == CommandResult {}
    expect read_file("app/paths.txt") == `com/Acme "com/acme" 'a/b'`
  })
}

test "what folders refuses is reported with the other problems" with scenarios {
  lines = [
    `{{for s in services}}{{s.package | folders}}{{end}}`,
    `{{java_package | folders}}`,
    `{{lost | default "" | folders}}`,
  ]
  with_files([("t/late.txt", `{{p | folders | upper}}`), ("t/paths.txt", lines.join("\n"))], () => {
    write_file(
      "answers",
      `{"services": [{"package": "com.acme"}, {"package": "com..acme"}], "java_package": "com/acme.orders"}`,
    )
    expect_problems([
      `late.txt:1: {{p | folders | upper}} has upper after folders, where only a quoting can go`,
      "paths.txt:1: folders can't take the answer for services[1].package, which has an empty part",
      "paths.txt:2: folders can't take the answer for java_package, which has a slash in it",
      "paths.txt:3: folders can't take the default for lost, which has an empty part",
    ])
  })
}

test "a package becomes nested folders, and what its entry holds arrives in the last"
    with scenarios {
  folder = `t/src/{{package | folders}}`
  with_files(
    [
      ("{folder}/App.java", `package {{package}};`),
      ("{folder}/next.json", `{"path": {{package | folders | json}}}`),
      ("t/README", `See src/{{package|folders}}.`),
    ],
    () => {
      write_file("answers", `{"package": "com.acme.orders"}`)
      expect run_command(command) == CommandResult {}
      expect files_below("app") == Map.of_pairs([
        ("README", "See src/com/acme/orders."),
        ("src/com/acme/orders/App.java", "package com.acme.orders;"),
        ("src/com/acme/orders/next.json", `{"path": "com/acme/orders"}`),
      ])
    },
  )
}

test "packages share the folders on the way, whatever their order" with scenarios {
  with_files(
    [
      (`t/{{for p in packages}}{{p | lower | folders}}/x.json`, `{{p | json}}`),
      (`t/{{module | default "acme.cli" | folders}}.json`, `{}`),
    ],
    () => {
      write_file("answers", `{"packages": ["Com.Acme.API", "com.acme", "com.acme.worker"]}`)
      expect run_command(command) == CommandResult {}
      expect files_below("app") == Map.of_pairs([
        ("acme/cli.json", `{}`),
        ("com/acme/x.json", `"com.acme"`),
        ("com/acme/api/x.json", `"Com.Acme.API"`),
        ("com/acme/worker/x.json", `"com.acme.worker"`),
      ])
    },
  )
}

test "a folder on the way has mode 755, unless it's an entry with its own" with scenarios {
  own = each("com", `{{z}}`)  // These come before and after the package.
  with_files([("t/{own}/a", ""), (`t/{{p | folders}}/b`, "")], () => {
    write_file("answers", `{"p": "com.acme.api", "z": "com"}`)
    on_disk(() => {
      file_details.chmod("t/{own}", 0o700)
      file_details.chmod(`t/{{p | folders}}`, 0o770)
    })

    expect run_command(command) == CommandResult {}
    expect [mode_at("app/com"), mode_at("app/com/acme"), mode_at("app/com/acme/api")]
      == [0o700, 0o755, 0o770]
    expect names_in("app/com") == ["a", "acme"]
  })
}

test "what's around a package joins its first and last parts" with scenarios {
  with_files([(`t/<{{p | folders}}-{{p | folders}}.{{p}}`, "")], () => {
    write_file("answers", `{"p": "a.b"}`)
    expect run_command(command) == CommandResult {}
    expect files_below("app").keys() == ["<a/b-a/b.a.b"]
  })
}

test "no other slash makes a folder, even beside a package" with scenarios {
  (name, text) = each(
    (`{{p | folders}}{{path}}`, "a/bc/d"),
    (`{{path | lower}}{{p | folders}}`, "c/da/b"),
    (`{{p | folders | xml}}`, "a/b"),
  )
  with_files([("t/{name}", "")], () => {
    write_file("answers", `{"p": "a.b", "path": "c/d"}`)
    expect_problems(["{name}: the name \"{text}\" has a slash in it"])
  })
}

test "each part of a package is judged as a name" with scenarios {
  (name, long) = (`{{p | folders}}`, "x".repeat(256))
  with_files([("t/{name}", "")], () => {
    write_file("answers", "\{\"p\": \"a.{long}.b\"}")
    expect_problems(["{name}: the name \"{long}\" is longer than 255 bytes"])
  })
}

test "a default doesn't hide an answer of the wrong shape" with scenarios {
  dotted = `the answer for db.port has to be in nested objects, and not under the name "db.port"`
  (given, problem) = each(
    (`{"db.port": 6000}`, dotted),
    (`{"db.port": 6000, "db": {"port": null}}`, dotted),
    (`{"db": "pg"}`, "the answer for db has to be an object"),
  )
  with_files([("t/app.conf", `port = {{db.port | default "5432"}}`)], () => {
    write_file("answers", given)
    expect_problems(["app.conf:1: {problem}"])
  })
}

test "a default doesn't hide a wrong shape in an item, a name or a target" with scenarios {
  lines = [`{{for s in services}}`, `{{s.port | default "80"}}`, `{{end}}`, `{{lost}}`]
  name = `{{ports.0 | default "80"}}`
  with_files([("t/ports.txt", lines.join("\n")), ("t/{name}", "")], () => {
    write_file("answers", `{"services": [{"name": "api"}, "worker"], "ports": [9000]}`)
    add_link("link", name)
    expect_problems([
      "link: the answer for ports has to be an object",
      "ports.txt:2: the answer for services[1] has to be an object",
      "ports.txt:4: there's no answer for lost",
      "{name}: the answer for ports has to be an object",
    ])
  })
}

test "a default still covers what's null or absent on the way" with scenarios {
  text = `{"all": "{{db.port | default "5432"}} {{cache.port | default "6379"}} `
    + `{{queue.port | default "5672"}} {{mail.port | default "587"}}"}`
  with_files([("t/next.json", "{text}\n")], () => {
    write_file(
      "answers",
      `{"db": null, "queue": {"host.name": "q"}, "mail": {"port": 25}, "mail.port": 1}`,
    )
    expect run_command(command) == CommandResult {}
    expect read_file("app/next.json") == `{"all": "5432 6379 5672 25"}` + "\n"

    on_disk(() => io.make_folders("check"))
    write_file("check/f", `{{if not all == "5432 6379 5672 25"}}{{wrong_ports}}{{end}}` + "\n")
    expect run_command("check app/next.json again") == CommandResult {}
  })
}

test "without a default, an answer of the wrong shape is just missing" with scenarios {
  with_files([("t/app.conf", `{{db.port}}`)], () => {
    write_file("answers", each(`{"db.port": 6000}`, `{"db": "pg"}`))
    expect_problems(["app.conf:1: there's no answer for db.port"])
  })
}

test "a line of several block tags leaves no blank line in a script" with scenarios {
  lines = [
    `{{if a}}{{if b}}`,
    "#!/bin/sh",
    `{{end}} {{end}}`,
    `echo \`,
    `  {{for p in ports}}{{if p.public}}`,
    `  {{p.n}} \`,
    `  {{end}}{{end}}`,
    `  {{raw}}{{last}}{{end raw}}`,
    "",
  ]
  with_files([("t/run.sh", lines.join("\n"))], () => {
    write_file(
      "answers",
      `{"a": true, "b": true, "ports": [{"n": 80, "public": true}, {"n": 81, "public": false},`
        + `{"n": 443, "public": true}]}`,
    )
    expect run_command(command) == CommandResult {}
    expect read_file("app/run.sh")
      == ["#!/bin/sh", `echo \`, `  80 \`, `  443 \`, `  {{last}}`, ""].join("\n")
    expect run_command("app answers again").stderr.starts_with("stamp: run.sh:5: ")
  })
}
