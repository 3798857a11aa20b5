// Entries that need the same path, and that each clash is reported whatever else is wrong.
import server/scenarios { run_command, write_file }
import ./machine { add_link, command, expect_problems, names_in, with_empty_files, with_files }

test "two folders with one name are one clash, even if their files share a name" with scenarios {
  with_files([("t/shop/f", "a\n"), (`t/{{name}}/f`, "b\n")], () => {
    expect_problems([`{{name}}: expands to "shop", and so does shop`])
  })
}

test "an item that's listed twice is one clash" with scenarios {
  with_files([(`t/{{for x in list}}{{x}}/a`, "")], () => {
    write_file("answers", `{"list": ["api", "web", "api"]}`)
    expect_problems([`{{for x in list}}{{x}}: expands to "api" more than once`])
  })
}

test "names that a form makes the same clash" with scenarios {
  folder = `{{for s in services}}{{s.name | snake}}`
  with_files([("t/{folder}/run.sh", "x")], () => {
    write_file("answers", `{"services": [{"name": "Order-API"}, {"name": "order_api"}]}`)
    expect_problems(["{folder}: expands to \"order_api\" more than once"])
  })
}

test "a package's own folder isn't merged with another entry's" with scenarios {
  name = `{{for p in packages}}{{p | folders}}`
  with_files([("t/com/acme/a", ""), ("t/{name}/b", "")], () => {
    write_file("answers", `{"packages": ["com.acme", "org.a.b", "org.a", "org.a"]}`)
    expect_problems([
      "{name}: expands to \"com/acme\", and so does com/acme",
      "{name}/b: expands to \"org/a/b\", and so does {name}",
      "{name}: expands to \"org/a\" more than once",
    ])
  })
}

test "clashes, missing answers and bad tags are reported together" with scenarios {
  with_files(
    [
      ("t/broken", `{{oops`),
      (`t/{{name}}/a`, `{{owner}}`),
      (`t/{{same}}/a`, `{{year}} {{year}}`),
      (`t/{{team}}/shop`, `{{lead}}`),
      (`t/{{team}}/{{name}}`, ""),
    ],
    () => expect_problems([
      `broken:1: this {{ has no }}`,
      `{{name}}/a:1: there's no answer for owner`,
      `{{same}}: expands to "shop", and so does {{name}}`,
      `{{same}}/a:1: there's no answer for year`,
      `{{team}}: there's no answer for team`,
      `{{team}}/shop:1: there's no answer for lead`,
      `{{team}}/{{name}}: expands to "?/shop", and so does {{team}}/shop`,
    ]),
  )
}

test "a link that leads out doesn't hide its clash" with scenarios {
  with_files([(`t/{{name}}`, "")], () => {
    add_link("shop", "/etc")
    add_link("users", "shop/passwd")
    expect_problems([
      `shop: the link to "/etc" could lead out of the project`,
      `{{name}}: expands to "shop", and so does shop`,
    ])
  })
}

test "a file or a link on the way is a clash, and hides no other problem" with scenarios {
  (other, kind) = (each("com", `{{z}}`), each("file", "link", "link without an answer"))
  (one, two) = (`{{p | folders}}`, `{{p|folders}}`)
  with_files([("t/{one}/a", `{{lost}}`), ("t/{two}", ""), ("t/sub/b", "")], () => {
    write_file("answers", `{"p": "com.acme", "z": "com"}`)
    match kind {
      "file" => write_file("t/{other}", "")
      "link" => add_link(other, "sub")
      else => add_link(other, `{{gone}}`)
    }

    result = run_command(command)
    expect result.exit_code == 1 and not names_in(".").has("app")
    expect result.stderr.contains("{one}: expands to \"com\", and so does {other}\n")
    expect result.stderr.contains("{two}: expands to \"com/acme\", and so does {one}\n")
    expect result.stderr.contains("{one}/a:1: there's no answer for lost\n")
  })
}

test "a clash on the way is found in a folder that has no name yet" with scenarios {
  with_files(
    [(`t/{{lost}}/com`, ""), (`t/{{lost}}/{{p | default "com.acme" | folders}}`, "")],
    () => {
      expect_problems([
        `{{lost}}: there's no answer for lost`,
        `{{lost}}/{{p | default "com.acme" | folders}}: expands to "?/com", and so does {{lost}}/com`,
      ])
    },
  )
}

test "a folder's clash with a file hides no clash of what's in it" with scenarios {
  (folder, module) = (`{{name}}`, `{{module | folders}}.py`)
  inner = "{folder}/cli.py: expands to \"acme/cli.py\", and so does {module}"
  other = each("acme", `{{script}}`)  // These come before and after the folder.
  with_files([("t/{other}", "x"), ("t/{folder}/cli.py", "a"), ("t/{module}", "b")], () => {
    write_file("answers", `{"name": "acme", "module": "acme.cli", "script": "acme"}`)
    if other == "acme" {
      expect_problems([
        "{folder}: expands to \"acme\", and so does acme",
        "{module}: expands to \"acme\", and so does acme",
        inner,
      ])
    } else {
      expect_problems([inner, "{other}: expands to \"acme\", and so does {folder}"])
    }
  })
}

test "two folders that clash are compared with a package, but not with each other" with scenarios {
  (folder, module) = (`{{name}}`, `{{module | folders}}`)
  with_empty_files(["t/acme/same", "t/{folder}/same", "t/{folder}/cli", "t/{module}"], () => {
    (package, clash) = each(
      ("acme.cli", "{folder}/cli: expands to \"acme/cli\", and so does {module}"),
      ("acme.cli.run", "{module}: expands to \"acme/cli\", and so does {folder}/cli"),
    )
    write_file("answers", "\{\"name\": \"acme\", \"module\": \"{package}\"}")
    expect_problems(["{folder}: expands to \"acme\", and so does acme", clash])
  })
}

test "a package's clash with each copy of a folder is reported once" with scenarios {
  (folder, module) = (`{{for s in list}}{{s}}`, `{{module | folders}}`)
  with_files([("t/{folder}/cli", ""), ("t/{module}", "")], () => {
    write_file("answers", `{"list": ["api", "api"], "module": "api.cli"}`)
    expect_problems([
      "{folder}: expands to \"api\" more than once",
      "{module}: expands to \"api/cli\", and so does {folder}/cli",
    ])
  })
}
