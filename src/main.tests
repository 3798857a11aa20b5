// The command as a whole: its exit codes, where the project may go, and the save. The tests in
// scenes/ run it too, a subject to a file.
import file_details
import json { Json }
import server/scenarios {
  CommandResult, check_all_or_nothing, check_concurrent, main_host, read_file, run_command,
  write_file,
}
import ./scenes/machine {
  add_link, command, expect_problems, files_below, mode_at, names_in, on_disk, with_files,
}

test "modes are kept, apart from the set-ID bits" with scenarios {
  (given, kept) =
    each((0o755, 0o755), (0o600, 0o600), (0o444, 0o444), (0o666, 0o666), (0o6750, 0o750))
  with_files([("t/bin/run", "#!/bin/sh\n")], () => {
    on_disk(() => {
      file_details.chmod("t/bin/run", given)
      file_details.chmod("t/bin", 0o710)
      file_details.chmod("t", 0o750)
    })

    expect run_command(command) == CommandResult {}
    expect mode_at("app/bin/run") == kept
    expect mode_at("app/bin") == 0o710
    expect mode_at("app") == 0o750
  })
}

test "those who can't enter the template can't enter the project" with scenarios {
  with_files([("t/secret", "")], () => {
    on_disk(() => file_details.chmod("t", 0o744))
    expect run_command(command) == CommandResult {}
    expect mode_at("app") == 0o700
  })
}

test "nothing that has the project's name is replaced" with scenarios {
  mine = each("app", "app/mine")
  with_files([("t/a", "new"), (mine, "old")], () => {
    expect run_command(command) == CommandResult {
      exit_code: 1,
      stderr: "stamp: app: it already exists\nstamp: 1 problem, so nothing was written\n",
    }

    expect read_file(mine) == "old"
  })
}

test "the project can't go inside its template" with scenarios {
  with_files([("t/a", "")], () => {
    expect run_command("t answers t/app").stderr
      .starts_with("stamp: t/app: it's inside the template\n")
    expect names_in("t") == ["a"]
  })
}

test "a template that can't be read is exit code 2" with scenarios {
  with_files([], () => {
    expect run_command(command)
      == CommandResult { exit_code: 2, stderr: "stamp: t: no such file or folder\n" }
  })
}

test "a full disk is exit code 3, and leaves nothing behind" with scenarios {
  with_files([("t/a", "fits"), ("t/b", "doesn't fit")], () => {
    before = names_in(".")
    main_host().edit_disk(disk => disk.free_bytes = 6)
    expect run_command(command).exit_code == 3
    expect names_in(".") == before
  })
}

test "whatever fails, the project is whole or absent" with scenarios {
  with_files([("t/a", `{{name}}`), ("t/sub/b", "b\u{0}")], () => check_all_or_nothing(command))
}

test "two runs at once don't mix their projects" with scenarios {
  with_files([("t/a", "1"), ("t/b", "1"), ("u/b", "2"), ("u/c", "2")], () => {
    check_concurrent(command, "u answers app", busy: ["busy"])
  })
}

test "placeholders are filled in names and text" with scenarios {
  with_files([(`t/{{name}}/{{name}}.conf`, `listen {{port}}`)], () => {
    expect run_command(command) == CommandResult {}
    expect read_file("app/shop/shop.conf") == "listen 8080"
  })
}

test "an answer can't lead out of the project" with scenarios {
  (answer, flaw) = each(
    ("..", "is . or .."),
    ("../evil", "has a slash in it"),
    ("/tmp", "has a slash in it"),
    ("", "is empty"),
  )
  with_files([(`t/{{name}}/a`, "")], () => {
    write_file("answers", "\{\"name\": \"{answer}\"}")
    expect_problems([`{{name}}` + ": the name \"{answer}\" {flaw}"])
  })
}

test "two harmless answers can't add up to .." with scenarios {
  with_files([(`t/{{dot}}{{dot}}/a`, "")], () => {
    write_file("answers", `{"dot": "."}`)
    expect_problems([`{{dot}}{{dot}}: the name ".." is . or ..`])
  })
}

test "malformed answers are exit code 2, with their line" with scenarios {
  with_files([("t/a", "")], () => {
    write_file("answers", "\{\nname}")
    result = run_command(command)
    expect result.exit_code == 2 and result.stderr.starts_with("stamp: answers: line 2: ")
  })
}

test "a dropped branch needs no answers, and can't clash" with scenarios {
  with_files(
    [(`t/{{if port == "8080"}}conf/a`, "kept"), (`t/{{if not port == "8080"}}conf/{{nope}}`, "")],
    () => {
      expect run_command(command) == CommandResult {}
      expect names_in("app/conf") == ["a"]
    },
  )
}

test "a marker's answer can be missing too" with scenarios {
  with_files([(`t/{{for x in list}}{{x}}`, ""), (`t/{{if flag}}a`, "")], () => expect_problems([
    `{{for x in list}}{{x}}: there's no answer for list`,
    `{{if flag}}a: there's no answer for flag`,
  ]))
}

// There are only a few ids, so that they often repeat, clash with docs or try to escape.
table Id | text: Str | is_usable: Bool {
  api    | "api"     | true
  web    | "web"     | true
  jobs   | "jobs"    | true
  docs   | "docs"    | false
  escape | "../x"    | false
}

data Service is Json { id: Text, is_on: Bool, ports: List<u16> }

test "repeated and optional folders match a simple model" (picks: List<(Id, Bool, Set<u16>)>)
    with scenarios {
  var expected = Map<Text, Text>(), is_valid = true
  expected["docs"] = ""
  for (id, is_on, ports) in picks {
    if not is_on { continue }
    if not id.is_usable or expected.has("{id.text}/id") { is_valid = false }
    expected["{id.text}/id"] = id.text
    for port in ports { expected["{id.text}/{port}/address"] = "{id.text}:{port}" }
  }

  services = picks.map(((id, is_on, ports)) => Service { id: id.text, is_on, ports: ports.keys() })
  with_files(
    [
      ("t/docs", ""),
      (`t/{{for s in services}}{{if s.is_on}}{{s.id}}/id`, `{{s.id}}`),
      (
        `t/{{for s in services}}{{if s.is_on}}{{s.id}}/{{for p in s.ports}}{{p}}/address`,
        `{{s.id}}:{{p}}`,
      ),
    ],
    () => {
      write_file("answers", "\{\"services\": {json.encode(services)}}")
      before = names_in(".")
      expect run_command(command).exit_code == if is_valid { 0 } else { 1 }
      if is_valid { expect files_below("app") == expected } else { expect names_in(".") == before }
    },
  )
}

test "below a raw marker, names are expanded and text isn't" with scenarios {
  with_files([(`t/{{raw}}chart/deep/{{name}}.yaml`, `{{ .Values.x }} {{name}}`)], () => {
    expect run_command(command) == CommandResult {}
    expect read_file("app/chart/deep/shop.yaml") == `{{ .Values.x }} {{name}}`
  })
}

test "a mistake in a name or a target stops the run, even in a dropped branch" with scenarios {
  with_files([(`t/a{{/b`, ""), (`t/{{if name == "other"}}c/d`, `{{end}}`)], () => {
    add_link("link", `{{a b}}`)
    expect_problems([
      `a{{: this {{ has no }}`,
      `link: {{a b}} isn't a tag`,
      `{{if name == "other"}}c/d:1: there's no block to continue or end here`,
    ])
  })
}

test "an answer of the wrong kind stops the run, wherever it's used" with scenarios {
  with_files([("t/text", `{{list}}`), (`t/{{if word}}a`, ""), (`t/{{list}}`, "")], () => {
    write_file("answers", `{"list": [], "word": "true"}`)
    add_link("link", `{{list}}`)
    expect_problems([
      "link: the answer for list has to be text, a number, true or false",
      "text:1: the answer for list has to be text, a number, true or false",
      `{{if word}}a: the answer for word has to be true or false`,
      `{{list}}: the answer for list has to be text, a number, true or false`,
    ])
  })
}

test "a link that has the project's name isn't written through" with scenarios {
  target = each("empty", "nowhere")
  with_files([("t/a", "")], () => {
    on_disk(() => io.make_folders("empty"))
    add_link("app", target, below: ".")
    expect_problems(["app: it already exists"])
    expect names_in("empty").is_empty()
  })
}

test "an answer can't put a raw byte in a name or a target" with scenarios {
  (c, shown) = each(("\u{10fe80}", `\x{80}`), ("\u{10feff}", `\x{ff}`))
  tag = each(`{{name}}`, `{{name | xml}}`)
  with_files([("t/{tag}.txt", "hello\n")], () => {
    write_file("answers", "\{\"name\": \"x{c}\"}")
    add_link("link", tag)
    flaw = "has a private-use character that stands for a raw byte"
    expect_problems([
      "link: the name \"x{shown}\" {flaw}",
      "{tag}.txt: the name \"x{shown}.txt\" {flaw}",
    ])
  })
}

test "a default or a list can't put a raw byte in a target" with scenarios {
  c = system.decode_file_name(each(concat([[0xe9]]), copy "\u{10fee9}".bytes))
  tag = each(`{{lost | default "?"}}`, `{{list | json}}`)
  with_files([("t/a", "")], () => {
    write_file("answers", `{"list": ["\udbff\udee9"]}`)
    add_link("link", tag.replace("?", c))
    result = run_command(command)
    expect result.exit_code == 1
      and result.stderr.contains("stands for a raw byte\nstamp: 1 problem")
  })
}

test "a text may have those characters, and a name may have their neighbors" with scenarios {
  with_files([(`t/{{near | default "?"}}`.replace("?", "\u{10fe80}"), `{{odd}}`)], () => {
    write_file("answers", `{"near": "\udbff\ude7f\udbff\udf00", "odd": "\udbff\ude80"}`)
    expect run_command(command) == CommandResult {}
    expect read_file("app/\u{10fe7f}\u{10ff00}") == "\u{10fe80}"
  })
}

test "a line of several block tags leaves no blank line in a script" with scenarios {
  lines = [
    `{{if a}}{{if b}}`,
    "#!/bin/sh",
    `{{end}} {{end}}`,
    `echo \`,
    `  {{for p in ports}}{{if p.public}}`,
    `  {{p.n}} \`,
    `  {{end}}{{end}}`,
    `  {{raw}}{{last}}{{end raw}}`,
    "",
  ]
  with_files([("t/run.sh", lines.join("\n"))], () => {
    write_file(
      "answers",
      `{"a": true, "b": true, "ports": [{"n": 80, "public": true}, {"n": 81, "public": false},`
        + `{"n": 443, "public": true}]}`,
    )
    expect run_command(command) == CommandResult {}
    expect read_file("app/run.sh")
      == ["#!/bin/sh", `echo \`, `  80 \`, `  443 \`, `  {{last}}`, ""].join("\n")
    expect run_command("app answers again").stderr.starts_with("stamp: run.sh:5: ")
  })
}
