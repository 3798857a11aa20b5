// Spellings and quotings, and the answers that they refuse.
import io
import server/scenarios { CommandResult, read_file, run_command, write_file }
import ./machine { add_link, command, expect_problems, on_disk, target_of, with_files }

test "one answer is spelled in several ways, in names, text and targets" with scenarios {
  path = `{{name | snake}}/{{name|pascal}}.txt`
  text = `{{name | kebab}} {{ name | camel }} {{name | snake | upper}} {{other | snake}}`
  with_files([("t/{path}", text)], () => {
    write_file("answers", `{"name": "Order API", "other": "myHTTPServer2Go"}`)
    add_link("link", path)
    expect run_command(command) == CommandResult {}
    expect read_file("app/order_api/OrderApi.txt")
      == "order-api orderApi ORDER_API my_http_server2_go"
    expect target_of("app/link") == "order_api/OrderApi.txt"
  })
}

test "an answer is quoted for JSON, sh and XML" with scenarios {
  with_files(
    [
      (
        "t/package.json",
        `{"description": {{description | json}}, "keywords": {{keywords | json}}, `
          + `"port": {{port | default "8080" | json}}, "debug": {{debug | default "x == y | z" | json}}}`,
      ),
      ("t/run.sh", `echo {{description | shell}}`),
      ("t/pom.xml", `<d>{{description | xml}}</d>`),
    ],
    () => {
      write_file(
        "answers",
        `{"description": "Say \"hi\" \\ it's <ok>", "keywords": ["a", 1.20, null, {"z": true, "b": "é"}],`
          + `"port": null, "debug": false}`,
      )
      expect run_command(command) == CommandResult {}
      expect read_file("app/package.json")
        == `{"description": "Say \"hi\" \\ it's <ok>", "keywords": ["a",1.20,null,{"z":true,"b":"é"}], `
          + `"port": "8080", "debug": false}`
      expect read_file("app/run.sh") == `echo 'Say "hi" \ it'\''s <ok>'`
      expect read_file("app/pom.xml") == `<d>Say &quot;hi&quot; \ it&apos;s &lt;ok&gt;</d>`

      on_disk(() => io.make_folders("check"))
      write_file("check/f", `{{if port == "8080"}}{{if not debug}}{{description}}{{end}}{{end}}`)
      expect run_command("check app/package.json again") == CommandResult {}
      expect read_file("again/f") == `Say "hi" \ it's <ok>`
    },
  )
}

test "a name is judged after its forms" with scenarios {
  (folder, file) = (`{{for s in services}}{{s.name | kebab}}`, `{{up | lower}}`)
  with_files([("t/{folder}/run.sh", "x"), ("t/{file}", "")], () => {
    write_file("answers", `{"services": [{"name": "a/b"}, {"name": "Été"}], "up": "../X"}`)
    expect_problems([
      "{folder}: kebab can't take the answer for services[1].name, which has a character beyond ASCII",
      "{file}: the name \"../x\" has a slash in it",
    ])
  })
}

test "refusals are reported with the other problems, and hide no clash" with scenarios {
  text = [`{{name | upper}}`, `{{dashes | upper | pascal}}`, `{{lost | snake}}`].join("\n")
  with_files([("t/shop", text), (`t/{{name | lower}}`, "")], () => {
    write_file("answers", `{"name": "Shop", "dashes": "--", "list": []}`)
    add_link("link", `{{list | kebab}}`)
    expect_problems([
      "link: kebab can't take the answer for list, which is a list or an object",
      "shop:2: pascal can't take the answer for dashes, which has no letters or digits",
      "shop:3: there's no answer for lost",
      `{{name | lower}}: expands to "shop", and so does shop`,
    ])
  })
}

test "a bad form is a mistake, even in a dropped branch" with scenarios {
  text = "FROM x\n" + `LABEL n={{name | json | upper}}`
  with_files([(`t/{{if docker}}Dockerfile`, text), (`t/{{if docker}}{{name | shout}}`, "")], () => {
    write_file("answers", `{"name": "shop", "docker": false}`)
    expect_problems([
      `{{if docker}}Dockerfile:2: {{name | json | upper}} has upper after json, where only a quoting can go`,
      `{{if docker}}{{name | shout}}: {{name | shout}} has an unknown or missing form`,
    ])
  })
}
