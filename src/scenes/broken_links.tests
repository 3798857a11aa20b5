// Links that lead out or to nothing, and those that only look broken beside another problem.
import server/scenarios { write_file }
import ./machine { add_link, expect_problems, with_files }

test "a link can't lead out, even by way of another" with scenarios {
  target = each("/etc/passwd", "..", "../t/sub", "sub/../..", "sub/up/..")
  with_files([("t/sub/a", "")], () => {
    add_link("sub/up", "..")
    add_link("out", target)
    expect_problems(["out: the link to \"{target}\" could lead out of the project"])
  })
}

test "an answer can't steer a link" with scenarios {
  with_files([("t/sub/a", "")], () => {
    write_file("answers", `{"up": "..", "root": ""}`)
    add_link("sub/link", `{{root}}/{{up}}`)
    expect_problems([`sub/link: the name "" is empty`, `sub/link: the name ".." is . or ..`])
  })
}

test "a link that leads out of the template can't hide in a package's depth" with scenarios {
  link = `{{p | folders}}/{{p | folders}}`
  (target, shown) = each(("../../etc", "../../../../etc"), ("/etc", "/etc"))
  with_files([(`t/{{p | folders}}/etc`, ""), ("t/etc", "")], () => {
    write_file("answers", `{"p": "a.b"}`)
    add_link(link, target)
    expect_problems(["{link}: the link to \"{shown}\" could lead out of the project"])
  })
}

test "a link that wouldn't work stops the run" with scenarios {
  with_files([("t/file", ""), (`t/{{if name == "other"}}dropped`, "")], () => {
    add_link("a", "dropped")
    add_link("b", "file/")
    add_link("c", "c")
    expect_problems([
      `a: the link to "dropped" leads to nothing in the project`,
      `b: the link to "file/" leads to nothing in the project`,
      `c: the link to "c" loops, or passes through too many links`,
    ])
  })
}

test "a missing answer doesn't make a link look broken, or hide its clash" with scenarios {
  with_files([(`t/sub/{{if docs}}docs`, ""), (`t/{{name}}`, "")], () => {
    add_link("help", "sub/docs")
    add_link("shop", `{{first}}`)
    expect_problems([
      "shop: there's no answer for first",
      `sub/{{if docs}}docs: there's no answer for docs`,
      `{{name}}: expands to "shop", and so does shop`,
    ])
  })
}

test "a link doesn't look broken because it goes through one that lacks an answer" with scenarios {
  with_files([("t/docs/index", "")], () => {
    add_link("current", `{{first}}`)
    add_link("help", "current/index")
    expect_problems(["current: there's no answer for first"])
  })
}

test "a link doesn't look broken because an entry that shares its folders lacks an answer"
    with scenarios {
  (sharer, lost) = each(
    (`{{lost | folders}}`, "lost"),
    (`{{for p in list}}{{p | folders}}`, "list"),
    (`{{if flag}}com`, "flag"),
  )
  with_files([(`t/src/{{p | folders}}`, ""), ("t/src/{sharer}/a", ""), ("t/docs/a", "")], () => {
    write_file("answers", `{"p": "com.acme.api"}`)
    add_link("pending", "src/com/acme/a")
    add_link("wrong", "docs/b")
    expect_problems([
      "src/{sharer}: there's no answer for {lost}",
      `wrong: the link to "docs/b" leads to nothing in the project`,
    ])
  })
}

test "an entry without folders can't mend a link into another entry's own folder" with scenarios {
  with_files([(`t/{{p | folders}}/a`, ""), (`t/{{lost}}`, "")], () => {
    write_file("answers", `{"p": "com.acme"}`)
    add_link("link", "com/acme/b")
    expect_problems([
      `{{lost}}: there's no answer for lost`,
      `link: the link to "com/acme/b" leads to nothing in the project`,
    ])
  })
}

test "a link doesn't look broken because a file is in its own way" with scenarios {
  with_files([("t/acme", "")], () => {
    write_file("answers", `{"m": "acme.cli.link"}`)
    add_link(`{{m | folders}}`, "acme")
    expect_problems([`{{m | folders}}: expands to "acme", and so does acme`])
  })
}

test "a link doesn't look broken because a file clashes with a folder in its target"
    with scenarios {
  (folder, package) = each((`{{package | folders}}`, "acme.tools"), (`{{package}}`, "acme"))
  with_files([("t/acme", ""), ("t/{folder}/cli.py", "")], () => {
    write_file("answers", "\{\"package\": \"{package}\"}")
    add_link("run", "{folder}/cli.py")
    expect_problems(["{folder}: expands to \"acme\", and so does acme"])
  })
}

test "a link doesn't look broken because it leads into the second of two folders that clash"
    with scenarios {
  with_files([("t/shop/bin/a", ""), (`t/{{name}}/bin/b`, "")], () => {
    add_link("run", `{{name}}/bin/b`)
    expect_problems([`{{name}}: expands to "shop", and so does shop`])
  })
}

test "a link that clashes with a folder in its own target isn't said to loop" with scenarios {
  folder = `{{package | folders}}`
  with_files([("t/{folder}/cli.py", "")], () => {
    write_file("answers", `{"package": "acme.tools"}`)
    add_link("acme", folder)
    expect_problems(["{folder}: expands to \"acme\", and so does acme"])
  })
}

test "a link that's broken apart from any clash is still reported" with scenarios {
  folder = `{{package | folders}}`
  target = each("nowhere", "acme/tools/nowhere", "acme/tools/cli.py/nowhere")
  with_files([("t/acme", ""), ("t/{folder}/cli.py", "")], () => {
    write_file("answers", `{"package": "acme.tools"}`)
    add_link("run", "{folder}/cli.py")
    add_link("wrong", target)
    expect_problems([
      "{folder}: expands to \"acme\", and so does acme",
      "wrong: the link to \"{target}\" leads to nothing in the project",
    ])
  })
}
