// These tests run the real main on a simulated machine, where the template is t and the project is
// app.
import file_details
import json { Json }
import server/scenarios {
  CommandResult, check_all_or_nothing, check_concurrent, main_host, read_file, read_file_bytes,
  run_command, write_file,
}

const command = "t answers app"

fn with_files(files: [(Str, [u8])], scene: fn()) {
  scenarios.run(main, autostart: false, files: files, () => {
    write_file("answers", `{"name": "shop", "same": "shop", "port": 8080}`)
    scene()
  })
}

// Runs `f` on the simulated machine's disk.
fn on_disk<R>(f: fn() -> R fails io.Error) -> R {
  main_host().run_function(() => f() catch e { panic("{e}") })
}

fn names_in(folder: Path) -> List<Text> { on_disk(() => io.list_names(folder)) }

fn mode_at(path: Path) -> Int? { on_disk(() => file_details.metadata(path, false)?.mode) }

test "a tree is copied with its empty folders, but not the template's history" with scenarios {
  with_files(
    [("t/src/a", "a\n"), ("t/blank", ""), ("t/.git/HEAD", "x"), ("t/src/.git", "y")],
    () => {
      on_disk(() => io.make_folders("t/logs"))
      expect run_command(command) == CommandResult {}
      expect names_in("app") == ["blank", "logs", "src"]
      expect names_in("app/src") == [".git", "a"]
      expect read_file("app/src/a") == "a\n"
      expect read_file("app/blank") == ""
    },
  )
}

test "modes are kept, apart from the set-ID bits" with scenarios {
  (given, kept) =
    each((0o755, 0o755), (0o600, 0o600), (0o444, 0o444), (0o666, 0o666), (0o6750, 0o750))
  with_files([("t/bin/run", "#!/bin/sh\n")], () => {
    on_disk(() => {
      file_details.chmod("t/bin/run", given)
      file_details.chmod("t/bin", 0o710)
      file_details.chmod("t", 0o750)
    })

    expect run_command(command) == CommandResult {}
    expect mode_at("app/bin/run") == kept
    expect mode_at("app/bin") == 0o710
    expect mode_at("app") == 0o750
  })
}

test "nothing that has the project's name is replaced" with scenarios {
  mine = each("app", "app/mine")
  with_files([("t/a", "new"), (mine, "old")], () => {
    expect run_command(command) == CommandResult {
      exit_code: 1,
      stderr: "stamp: app: it already exists\nstamp: 1 problem, so nothing was written\n",
    }

    expect read_file(mine) == "old"
  })
}

test "the project can't go inside its template" with scenarios {
  with_files([("t/a", "")], () => {
    expect run_command("t answers t/app").stderr
      .starts_with("stamp: t/app: it's inside the template\n")
    expect names_in("t") == ["a"]
  })
}

test "a template that can't be read is exit code 2" with scenarios {
  with_files([], () => {
    expect run_command(command)
      == CommandResult { exit_code: 2, stderr: "stamp: t: no such file or folder\n" }
  })
}

test "a full disk is exit code 3, and leaves nothing behind" with scenarios {
  with_files([("t/a", "fits"), ("t/b", "doesn't fit")], () => {
    before = names_in(".")
    main_host().edit_disk(disk => disk.free_bytes = 6)
    expect run_command(command).exit_code == 3
    expect names_in(".") == before
  })
}

test "whatever fails, the project is whole or absent" with scenarios {
  with_files([("t/a", `{{name}}`), ("t/sub/b", "b\u{0}")], () => check_all_or_nothing(command))
}

test "two runs at once don't mix their projects" with scenarios {
  with_files([("t/a", "1"), ("t/b", "1"), ("u/b", "2"), ("u/c", "2")], () => {
    check_concurrent(command, "u answers app", busy: ["busy"])
  })
}

// Runs the command, and expects exactly these problems and nothing new on the disk.
fn expect_problems(problems: [Str]) {
  before = names_in(".")
  count = problems.size.with_noun("problem", "problems")
  lines = problems.map(problem => "stamp: {problem}\n").join("")
  expect run_command(command)
    == CommandResult { exit_code: 1, stderr: "{lines}stamp: {count}, so nothing was written\n" }
  expect names_in(".") == before
}

test "placeholders are filled in names and text" with scenarios {
  with_files([(`t/{{name}}/{{name}}.conf`, `listen {{port}}`)], () => {
    expect run_command(command) == CommandResult {}
    expect read_file("app/shop/shop.conf") == "listen 8080"
  })
}

test "a binary file is copied byte for byte, tags and all" (
  noise: List<u8>,
  is_late: Bool,
  has_nul: Bool,
) with scenarios {
  giveaway: [u8; 1] = if has_nul { [0] } else { [0xff] }
  padding = " ".repeat(if is_late { 20_000 } else { 0 })
  contents = concat([`{{name}} {{nope}} {{`, "\r\n", padding, giveaway, noise])
  with_files([(`t/{{name}}.bin`, contents)], () => {
    expect run_command(command) == CommandResult {}
    expect read_file_bytes("app/shop.bin") == contents
  })
}

test "clashes, missing answers and bad tags are reported together" with scenarios {
  with_files(
    [
      ("t/broken", `{{oops`),
      (`t/{{name}}/a`, `{{owner}}`),
      (`t/{{same}}/a`, `{{year}} {{year}}`),
      (`t/{{team}}/shop`, `{{lead}}`),
      (`t/{{team}}/{{name}}`, ""),
    ],
    () => expect_problems([
      `broken:1: this {{ has no }}`,
      `{{name}}/a:1: there's no answer for owner`,
      `{{same}}: expands to "shop", and so does {{name}}`,
      `{{same}}/a:1: there's no answer for year`,
      `{{team}}: there's no answer for team`,
      `{{team}}/shop:1: there's no answer for lead`,
      `{{team}}/{{name}}: expands to "?/shop", and so does {{team}}/shop`,
    ]),
  )
}

test "an answer can't lead out of the project" with scenarios {
  (answer, flaw) = each(
    ("..", "is . or .."),
    ("../evil", "has a slash in it"),
    ("/tmp", "has a slash in it"),
    ("", "is empty"),
  )
  with_files([(`t/{{name}}/a`, "")], () => {
    write_file("answers", "\{\"name\": \"{answer}\"}")
    expect_problems([`{{name}}` + ": the name \"{answer}\" {flaw}"])
  })
}

test "two harmless answers can't add up to .." with scenarios {
  with_files([(`t/{{dot}}{{dot}}/a`, "")], () => {
    write_file("answers", `{"dot": "."}`)
    expect_problems([`{{dot}}{{dot}}: the name ".." is . or ..`])
  })
}

test "malformed answers are exit code 2, with their line" with scenarios {
  with_files([("t/a", "")], () => {
    write_file("answers", "\{\nname}")
    result = run_command(command)
    expect result.exit_code == 2 and result.stderr.starts_with("stamp: answers: line 2: ")
  })
}

test "a dropped branch needs no answers, and can't clash" with scenarios {
  with_files(
    [(`t/{{if port == "8080"}}conf/a`, "kept"), (`t/{{if not port == "8080"}}conf/{{nope}}`, "")],
    () => {
      expect run_command(command) == CommandResult {}
      expect names_in("app/conf") == ["a"]
    },
  )
}

test "a marker's answer can be missing too" with scenarios {
  with_files([(`t/{{for x in list}}{{x}}`, ""), (`t/{{if flag}}a`, "")], () => expect_problems([
    `{{for x in list}}{{x}}: there's no answer for list`,
    `{{if flag}}a: there's no answer for flag`,
  ]))
}

test "an item that's listed twice is one clash" with scenarios {
  with_files([(`t/{{for x in list}}{{x}}/a`, "")], () => {
    write_file("answers", `{"list": ["api", "web", "api"]}`)
    expect_problems([`{{for x in list}}{{x}}: expands to "api" more than once`])
  })
}

// There are only a few ids, so that they often repeat, clash with docs or try to escape.
table Id | text: Str | is_usable: Bool {
  api    | "api"     | true
  web    | "web"     | true
  jobs   | "jobs"    | true
  docs   | "docs"    | false
  escape | "../x"    | false
}

data Service is Json { id: Text, is_on: Bool, ports: List<u16> }

fn files_below(folder: Path) -> Map<Text, Text> {
  on_disk(() => {
    files = io.walk(folder, _ => true).filter(entry => entry.stat.kind is :file)
    Map.of_pairs(files.map(entry => (entry.name, io.read_text(entry.path))))
  })
}

test "repeated and optional folders match a simple model" (picks: List<(Id, Bool, Set<u16>)>)
    with scenarios {
  var expected = Map<Text, Text>(), is_valid = true
  expected["docs"] = ""
  for (id, is_on, ports) in picks {
    if not is_on { continue }
    if not id.is_usable or expected.has("{id.text}/id") { is_valid = false }
    expected["{id.text}/id"] = id.text
    for port in ports { expected["{id.text}/{port}/address"] = "{id.text}:{port}" }
  }

  services = picks.map(((id, is_on, ports)) => Service { id: id.text, is_on, ports: ports.keys() })
  with_files(
    [
      ("t/docs", ""),
      (`t/{{for s in services}}{{if s.is_on}}{{s.id}}/id`, `{{s.id}}`),
      (
        `t/{{for s in services}}{{if s.is_on}}{{s.id}}/{{for p in s.ports}}{{p}}/address`,
        `{{s.id}}:{{p}}`,
      ),
    ],
    () => {
      write_file("answers", "\{\"services\": {json.encode(services)}}")
      before = names_in(".")
      expect run_command(command).exit_code == if is_valid { 0 } else { 1 }
      if is_valid { expect files_below("app") == expected } else { expect names_in(".") == before }
    },
  )
}
