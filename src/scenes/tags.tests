// Placeholders, blocks and markers, and mistakes in them or in their answers.
import json { Json }
import server/scenarios { CommandResult, read_file, run_command, write_file }
import ./machine { add_link, command, expect_problems, files_below, names_in, with_files }

test "placeholders are filled in names and text" with scenarios {
  with_files([(`t/{{name}}/{{name}}.conf`, `listen {{port}}`)], () => {
    expect run_command(command) == CommandResult {}
    expect read_file("app/shop/shop.conf") == "listen 8080"
  })
}

test "another tool's tag is filled if an answer fits, and a misspelled key gets its default"
    with scenarios {
  text = `{"all": "{{for s in services}}{{s}}{{else}}none{{end}} {{go}} `
    + `${{ env.name }} {{prot | default "80"}}"}`
  check = `{{if not all == "none 1.20 $prod 80"}}{{wrong_text}}{{end}}`
  with_files([("t/next.json", "{text}\n"), ("t2/check", "{check}\n")], () => {
    write_file("answers", `{"services": [], "go": 1.20, "env": {"name": "prod"}, "port": 9000}`)
    expect run_command(command) == CommandResult {}
    expect read_file("app/next.json") == `{"all": "none 1.20 $prod 80"}` + "\n"
    expect run_command("t2 app/next.json again") == CommandResult {}
    expect read_file("again/check") == "\n"
  })
}

test "a raw block runs on past a plain end, to the next end raw" with scenarios {
  with_files([("t/f", `{{raw}}a{{end}} {{lost}} {{raw}}b{{end raw}} {{name}}` + "\n")], () => {
    expect run_command(command) == CommandResult {}
    expect read_file("app/f") == `a{{end}} {{lost}} {{raw}}b shop` + "\n"
  })
}

test "an answer of the wrong kind stops the run, wherever it's used" with scenarios {
  with_files([("t/text", `{{list}}`), (`t/{{if word}}a`, ""), (`t/{{list}}`, "")], () => {
    write_file("answers", `{"list": [], "word": "true"}`)
    add_link("link", `{{list}}`)
    expect_problems([
      "link: the answer for list has to be text, a number, true or false",
      "text:1: the answer for list has to be text, a number, true or false",
      `{{if word}}a: the answer for word has to be true or false`,
      `{{list}}: the answer for list has to be text, a number, true or false`,
    ])
  })
}

test "a mistake in a name or a target stops the run, even in a dropped branch" with scenarios {
  with_files([(`t/a{{/b`, ""), (`t/{{if name == "other"}}c/d`, `{{end}}`)], () => {
    add_link("link", `{{a b}}`)
    expect_problems([
      `a{{: this {{ has no }}`,
      `link: {{a b}} isn't a tag`,
      `{{if name == "other"}}c/d:1: there's no block to continue or end here`,
    ])
  })
}

test "a line of several block tags leaves no blank line in a script" with scenarios {
  lines = [
    `{{if a}}{{if b}}`,
    "#!/bin/sh",
    `{{end}} {{end}}`,
    `echo \`,
    `  {{for p in ports}}{{if p.public}}`,
    `  {{p.n}} \`,
    `  {{end}}{{end}}`,
    `  {{raw}}{{last}}{{end raw}}`,
    "",
  ]
  with_files([("t/run.sh", lines.join("\n"))], () => {
    write_file(
      "answers",
      `{"a": true, "b": true, "ports": [{"n": 80, "public": true}, {"n": 81, "public": false},`
        + `{"n": 443, "public": true}]}`,
    )
    expect run_command(command) == CommandResult {}
    expect read_file("app/run.sh")
      == ["#!/bin/sh", `echo \`, `  80 \`, `  443 \`, `  {{last}}`, ""].join("\n")
    expect run_command("app answers again").stderr.starts_with("stamp: run.sh:5: ")
  })
}

test "a dropped branch needs no answers, and can't clash" with scenarios {
  with_files(
    [(`t/{{if port == "8080"}}conf/a`, "kept"), (`t/{{if not port == "8080"}}conf/{{nope}}`, "")],
    () => {
      expect run_command(command) == CommandResult {}
      expect names_in("app/conf") == ["a"]
    },
  )
}

test "what's under a marker isn't asked for while its answer is of the wrong kind" with scenarios {
  with_files([(`t/{{if docker}}Dockerfile`, `FROM {{image}}`), (`t/{{name}}/f`, "x\n")], () => {
    write_file("answers", `{"docker": "no", "name": ".."}`)
    expect_problems([
      `{{if docker}}Dockerfile: the answer for docker has to be true or false`,
      `{{name}}: the name ".." is . or ..`,
    ])
  })
}

test "a marker's answer can be missing too" with scenarios {
  with_files([(`t/{{for x in list}}{{x}}`, ""), (`t/{{if flag}}a`, "")], () => expect_problems([
    `{{for x in list}}{{x}}: there's no answer for list`,
    `{{if flag}}a: there's no answer for flag`,
  ]))
}

// There are only a few ids, so that they often repeat, clash with docs or try to escape.
table Id | text: Str | is_usable: Bool {
  api    | "api"     | true
  web    | "web"     | true
  jobs   | "jobs"    | true
  docs   | "docs"    | false
  escape | "../x"    | false
}

data Service is Json { id: Text, is_on: Bool, ports: List<u16> }

test "repeated and optional folders match a simple model" (picks: List<(Id, Bool, Set<u16>)>)
    with scenarios {
  var expected = Map<Text, Text>(), is_valid = true
  expected["docs"] = ""
  for (id, is_on, ports) in picks {
    if not is_on { continue }
    if not id.is_usable or expected.has("{id.text}/id") { is_valid = false }
    expected["{id.text}/id"] = id.text
    for port in ports { expected["{id.text}/{port}/address"] = "{id.text}:{port}" }
  }

  services = picks.map(((id, is_on, ports)) => Service { id: id.text, is_on, ports: ports.keys() })
  with_files(
    [
      ("t/docs", ""),
      (`t/{{for s in services}}{{if s.is_on}}{{s.id}}/id`, `{{s.id}}`),
      (
        `t/{{for s in services}}{{if s.is_on}}{{s.id}}/{{for p in s.ports}}{{p}}/address`,
        `{{s.id}}:{{p}}`,
      ),
    ],
    () => {
      write_file("answers", "\{\"services\": {json.encode(services)}}")
      before = names_in(".")
      expect run_command(command).exit_code == if is_valid { 0 } else { 1 }
      if is_valid { expect files_below("app") == expected } else { expect names_in(".") == before }
    },
  )
}

test "below a raw marker, names are expanded and text isn't" with scenarios {
  with_files([(`t/{{raw}}chart/deep/{{name}}.yaml`, `{{ .Values.x }} {{name}}`)], () => {
    expect run_command(command) == CommandResult {}
    expect read_file("app/chart/deep/shop.yaml") == `{{ .Values.x }} {{name}}`
  })
}
