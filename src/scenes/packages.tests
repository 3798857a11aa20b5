// The form `folders`, and the folders on the way that it makes.
import file_details
import server/scenarios { CommandResult, read_file, run_command, write_file }
import ./machine { command, expect_problems, files_below, mode_at, names_in, on_disk, with_files }

test "a package is written as a path in a text" with scenarios {
  text = `{{p|folders}} {{p | lower | folders | json}} {{lost | default "a.b" | folders | shell}}`
  with_files([("t/paths.txt", text)], () => {
    write_file("answers", `{"p": "com.Acme"}`)
    expect run_command(command) == CommandResult {}
    expect read_file("app/paths.txt") == `com/Acme "com/acme" 'a/b'`
  })
}

test "what folders refuses is reported with the other problems" with scenarios {
  lines = [
    `{{for s in services}}{{s.package | folders}}{{end}}`,
    `{{java_package | folders}}`,
    `{{lost | default "" | folders}}`,
  ]
  with_files([("t/late.txt", `{{p | folders | upper}}`), ("t/paths.txt", lines.join("\n"))], () => {
    write_file(
      "answers",
      `{"services": [{"package": "com.acme"}, {"package": "com..acme"}], "java_package": "com/acme.orders"}`,
    )
    expect_problems([
      `late.txt:1: {{p | folders | upper}} has upper after folders, where only a quoting can go`,
      "paths.txt:1: folders can't take the answer for services[1].package, which has an empty part",
      "paths.txt:2: folders can't take the answer for java_package, which has a slash in it",
      "paths.txt:3: folders can't take the default for lost, which has an empty part",
    ])
  })
}

test "a package becomes nested folders, and what its entry holds arrives in the last"
    with scenarios {
  folder = `t/src/{{package | folders}}`
  with_files(
    [
      ("{folder}/App.java", `package {{package}};`),
      ("{folder}/next.json", `{"path": {{package | folders | json}}}`),
      ("t/README", `See src/{{package|folders}}.`),
    ],
    () => {
      write_file("answers", `{"package": "com.acme.orders"}`)
      expect run_command(command) == CommandResult {}
      expect files_below("app") == Map.of_pairs([
        ("README", "See src/com/acme/orders."),
        ("src/com/acme/orders/App.java", "package com.acme.orders;"),
        ("src/com/acme/orders/next.json", `{"path": "com/acme/orders"}`),
      ])
    },
  )
}

test "packages share the folders on the way, whatever their order" with scenarios {
  with_files(
    [
      (`t/{{for p in packages}}{{p | lower | folders}}/x.json`, `{{p | json}}`),
      (`t/{{module | default "acme.cli" | folders}}.json`, `{}`),
    ],
    () => {
      write_file("answers", `{"packages": ["Com.Acme.API", "com.acme", "com.acme.worker"]}`)
      expect run_command(command) == CommandResult {}
      expect files_below("app") == Map.of_pairs([
        ("acme/cli.json", `{}`),
        ("com/acme/x.json", `"com.acme"`),
        ("com/acme/api/x.json", `"Com.Acme.API"`),
        ("com/acme/worker/x.json", `"com.acme.worker"`),
      ])
    },
  )
}

test "a folder on the way has mode 755, unless it's an entry with its own" with scenarios {
  own = each("com", `{{z}}`)  // These come before and after the package.
  with_files([("t/{own}/a", ""), (`t/{{p | folders}}/b`, "")], () => {
    write_file("answers", `{"p": "com.acme.api", "z": "com"}`)
    on_disk(() => {
      file_details.chmod("t/{own}", 0o700)
      file_details.chmod(`t/{{p | folders}}`, 0o770)
    })

    expect run_command(command) == CommandResult {}
    expect [mode_at("app/com"), mode_at("app/com/acme"), mode_at("app/com/acme/api")]
      == [0o700, 0o755, 0o770]
    expect names_in("app/com") == ["a", "acme"]
  })
}

test "what's around a package joins its first and last parts" with scenarios {
  with_files([(`t/<{{p | folders}}-{{p | folders}}.{{p}}`, "")], () => {
    write_file("answers", `{"p": "a.b"}`)
    expect run_command(command) == CommandResult {}
    expect files_below("app").keys() == ["<a/b-a/b.a.b"]
  })
}

test "no other slash makes a folder, even beside a package" with scenarios {
  (name, text) = each(
    (`{{p | folders}}{{path}}`, "a/bc/d"),
    (`{{path | lower}}{{p | folders}}`, "c/da/b"),
    (`{{p | folders | xml}}`, "a/b"),
  )
  with_files([("t/{name}", "")], () => {
    write_file("answers", `{"p": "a.b", "path": "c/d"}`)
    expect_problems(["{name}: the name \"{text}\" has a slash in it"])
  })
}

test "each part of a package is judged as a name" with scenarios {
  (name, long) = (`{{p | folders}}`, "x".repeat(256))
  with_files([("t/{name}", "")], () => {
    write_file("answers", "\{\"p\": \"a.{long}.b\"}")
    expect_problems(["{name}: the name \"{long}\" is longer than 255 bytes"])
  })
}
