// A loop's word that could also mean something else in a link's target.
import server/scenarios { CommandResult, run_command, write_file }
import ./machine { add_link, command, expect_problems, files_below, target_of, with_files }

fn two_meanings(link: Str, word: Str) -> Text {
  "{link}: the word {word} has two meanings in the link's target, so give its loop another word"
}

test "a link can't use a loop's word that's also an answer's key" with scenarios {
  folder = `{{for name in services}}{{name}}`
  with_files([(`t/{{name}}/f`, ""), ("t/{folder}/f", `{{lost}}`)], () => {
    write_file("answers", `{"name": "shop", "services": ["api", "web"]}`)
    add_link("{folder}/core", `../{{name}}`)
    expect_problems([
      two_meanings("{folder}/core", "name"),
      "{folder}/f:1: there's no answer for lost",
    ])
  })
}

test "with a word of its own, that loop's link leads to the answer's folder" with scenarios {
  folder = `{{for s in services}}{{s}}`
  with_files([(`t/{{name}}/f`, ""), ("t/{folder}/f", "")], () => {
    write_file("answers", `{"name": "shop", "services": ["api"]}`)
    add_link("{folder}/core", `../{{name}}`)
    expect run_command(command) == CommandResult {}
    expect target_of("app/api/core") == "../shop"
  })
}

test "a link can't use the word of two loops around it" with scenarios {
  outer = `{{for s in a}}{{s}}`
  inner = outer + `/{{for s in b}}{{s}}`
  with_files([("t/{outer}/f", ""), ("t/{inner}/g", "")], () => {
    write_file("answers", `{"a": ["x", "y"], "b": ["y"]}`)
    add_link("{inner}/l", "../../{outer}/f")
    expect_problems([two_meanings("{inner}/l", "s")])
  })
}

test "a link can't use its loop's word for another list's folder" with scenarios {
  (library, service) = (`{{for s in libs}}{{s}}`, `{{for s in services}}{{s}}`)
  with_files([("t/{library}/f", ""), ("t/{service}/f", "")], () => {
    write_file("answers", `{"libs": ["core"], "services": ["api"]}`)
    add_link("{service}/core", "../{library}")
    expect_problems([two_meanings("{service}/core", "s")])
  })
}

test "a loop's own link is judged too, by the first word of each key" with scenarios {
  link = `{{for s in services}}{{s.id}}`
  target = each(`{{s.dir | lower}}`, `{{s.lost | default "f"}}`, `{{s.dir}}/{{s.dir}}`)
  with_files([("t/f", "")], () => {
    write_file("answers", `{"s": false, "services": [{"id": "api", "dir": "f"}]}`)
    add_link(link, target)
    expect_problems([two_meanings(link, "s")])
  })
}

test "a link still leads to its item's own folder in another loop over that list" with scenarios {
  folder = `{{for s in services}}{{s}}`
  with_files([("t/{folder}/f", ""), ("t/logs/{folder}/f", "")], () => {
    write_file("answers", `{"services": ["api", "web"], "s": null}`)
    add_link("{folder}/log", "../logs/" + each(folder, `{{ for s  in services }}{{s}}`))
    expect run_command(command) == CommandResult {}
    expect [target_of("app/api/log"), target_of("app/web/log")] == ["../logs/api", "../logs/web"]
  })
}

test "in names and text, a loop's word still hides an answer" with scenarios {
  folder = `{{for name in services}}{{name}}`
  with_files([(`t/{{name}}`, `{{name}}`), ("t/{folder}/f", `{{name}}`)], () => {
    write_file("answers", `{"name": "shop", "services": ["api"]}`)
    expect run_command(command) == CommandResult {}
    expect files_below("app") == Map.of_pairs([("api/f", "api"), ("shop", "shop")])
  })
}
