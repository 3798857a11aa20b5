// When a default is used, and the answers of the wrong shape that it mustn't hide.
import io
import server/scenarios { CommandResult, read_file, run_command, write_file }
import ./machine { add_link, command, expect_problems, on_disk, target_of, with_files }

test "a default covers its own tag only" with scenarios {
  lines = [`{{port | default "80"}}`, `{{port | shell}}`, `{{name | pascal}}`, `{{name | upper}}`]
  with_files([("t/f.txt", lines.join("\n"))], () => {
    write_file("answers", `{"name": "--"}`)
    expect_problems([
      "f.txt:2: there's no answer for port",
      "f.txt:3: pascal can't take the answer for name, which has no letters or digits",
    ])
  })
}

test "a default is judged as an answer is, but only if it's used" with scenarios {
  (up, same) = (`{{lost | default ".."}}`, `{{lost | default "shop"}}`)
  text = `{{name | default "" | snake}} {{lost | default "" | camel}}`
  with_files([("t/shop", text), ("t/{up}/a", ""), ("t/{same}", "")], () => expect_problems([
    "shop:1: camel can't take the default for lost, which has no letters or digits",
    "{up}: the name \"..\" is . or ..",
    "{same}: expands to \"shop\", and so does shop",
  ]))
}

test "a slash in a target's default is part of one name" with scenarios {
  with_files([("t/a-b/shop", "")], () => {
    add_link("good", `{{lost | default "a/b" | kebab}}/{{name | default "c/d"}}`)
    expect run_command("t answers first") == CommandResult {}
    expect target_of("first/good") == "a-b/shop"

    add_link("bad", `{{lost | default "a-b/shop"}}`)
    expect_problems([`bad: the name "a-b/shop" has a slash in it`])
  })
}

test "a default doesn't hide an answer of the wrong shape" with scenarios {
  dotted = `the answer for db.port has to be in nested objects, and not under the name "db.port"`
  (given, problem) = each(
    (`{"db.port": 6000}`, dotted),
    (`{"db.port": 6000, "db": {"port": null}}`, dotted),
    (`{"db": "pg"}`, "the answer for db has to be an object"),
  )
  with_files([("t/app.conf", `port = {{db.port | default "5432"}}`)], () => {
    write_file("answers", given)
    expect_problems(["app.conf:1: {problem}"])
  })
}

test "a default doesn't hide a wrong shape in an item, a name or a target" with scenarios {
  lines = [`{{for s in services}}`, `{{s.port | default "80"}}`, `{{end}}`, `{{lost}}`]
  name = `{{ports.0 | default "80"}}`
  with_files([("t/ports.txt", lines.join("\n")), ("t/{name}", "")], () => {
    write_file("answers", `{"services": [{"name": "api"}, "worker"], "ports": [9000]}`)
    add_link("link", name)
    expect_problems([
      "link: the answer for ports has to be an object",
      "ports.txt:2: the answer for services[1] has to be an object",
      "ports.txt:4: there's no answer for lost",
      "{name}: the answer for ports has to be an object",
    ])
  })
}

test "a default still covers what's null or absent on the way" with scenarios {
  text = `{"all": "{{db.port | default "5432"}} {{cache.port | default "6379"}} `
    + `{{queue.port | default "5672"}} {{mail.port | default "587"}}"}`
  with_files([("t/next.json", "{text}\n")], () => {
    write_file(
      "answers",
      `{"db": null, "queue": {"host.name": "q"}, "mail": {"port": 25}, "mail.port": 1}`,
    )
    expect run_command(command) == CommandResult {}
    expect read_file("app/next.json") == `{"all": "5432 6379 5672 25"}` + "\n"

    on_disk(() => io.make_folders("check"))
    write_file("check/f", `{{if not all == "5432 6379 5672 25"}}{{wrong_ports}}{{end}}` + "\n")
    expect run_command("check app/next.json again") == CommandResult {}
  })
}

test "without a default, an answer of the wrong shape is just missing" with scenarios {
  with_files([("t/app.conf", `{{db.port}}`)], () => {
    write_file("answers", each(`{"db.port": 6000}`, `{"db": "pg"}`))
    expect_problems(["app.conf:1: there's no answer for db.port"])
  })
}
