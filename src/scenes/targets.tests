// Where a link leads in the project, once its target has been filled in and rewritten.
import io
import server/scenarios { CommandResult, run_command, write_file }
import ./machine { add_link, command, on_disk, target_of, with_empty_files, with_files }

test "a link follows its target through placeholders and markers" with scenarios {
  with_files(
    [(`t/{{for x in list}}{{x}}/{{x}}.conf`, `{{x}}`), (`t/{{if docs}}docs/index`, "help")],
    () => {
      write_file("answers", `{"list": ["api", "web"], "first": "web", "docs": true}`)
      add_link(`{{for x in list}}{{x}}/conf`, `./{{x}}.conf`)
      add_link(`{{for x in list}}{{x}}/docs`, `../{{if docs}}docs/`)
      add_link("help", `{{first}}/docs/index`)
      expect run_command(command) == CommandResult {}
      expect target_of("app/api/conf") == "./api.conf"
      expect target_of("app/web/docs") == "../docs/"
      expect on_disk(() => io.read_text("app/help")) == "help"
    },
  )
}

test "a link to a dropped branch leads to another entry with that name" with scenarios {
  with_files([(`t/{{if tls}}site`, "secure"), (`t/{{if not tls}}site`, "plain")], () => {
    write_file("answers", `{"tls": false}`)
    add_link("link", `{{if tls}}site`)
    expect run_command(command) == CommandResult {}
    expect on_disk(() => io.read_text("app/link")) == "plain"
  })
}

test "an absolute link into the template leads into the project" with scenarios {
  with_files([(`t/sub/{{name}}`, "")], () => {
    top = on_disk(() => io.real_path("t"))
    add_link("sub/file", top + `/sub/{{name}}`)
    add_link("top", top)
    expect run_command(command) == CommandResult {}
    expect target_of("app/sub/file") == "shop"
    expect target_of("app/top") == "."
  })
}

test "an absolute link to the file beside it doesn't lead to another copy of that" with scenarios {
  folder = `{{for x in sites}}{{x}}/{{for x in apps}}{{x}}`
  with_files([("t/{folder}/run", "")], () => {
    write_file("answers", `{"sites": ["admin", "shop"], "apps": ["admin"]}`)
    top = on_disk(() => io.real_path("t"))
    add_link("{folder}/start", "{top}/{folder}/run")
    expect run_command(command) == CommandResult {}
    expect on_disk(() => io.real_path("app/shop/admin/start")).ends_with("/app/shop/admin/run")
  })
}

// These all use x, so an inner one may hide what an outer one is named by.
table Level | written: Str {
  plain     | "p"
  answered  | `{{x}}`
  repeated  | `{{for x in both}}{{x}}`
  once      | `{{for x in one}}{{x}}`
}

test "a link to a file in one of its own folders leads to the one in that same copy" (
  levels: [Level; 3],
  is_absolute: Bool,
) with scenarios {
  depths = [0, 1, 2, 3]
  folders = depths.map(depth => levels[..depth].map(level => "{level.written}/").join(""))
  with_empty_files(folders.map(folder => "t/{folder}file"), () => {
    write_file("answers", `{"x": "p", "both": ["p", "q"], "one": ["q"]}`)
    top = on_disk(() => io.real_path("t"))
    for depth, folder in folders {
      way = if is_absolute { "{top}/{folder}" } else { "../".repeat(3 - depth) }
      add_link("{folders[3]}link{depth}", "{way}file")
    }

    expect run_command(command) == CommandResult {}
    on_disk(() => {
      project = io.real_path("app")
      found = io.walk("app", _ => true).filter(entry => entry.stat.kind is :link)
      expect found.size == 4 << levels.count(level => level is :repeated)
      for link in found {
        depth = link.name.last_bytes(1).to_int() else panic("each link's name ends in its depth")
        own_folder = link.name.split('/').list()[..depth].map(name => "{name}/").join("")
        expect io.real_path(link.path) == "{project}/{own_folder}file"
      }
    })
  })
}

test "a link leads into a package, out of one, and from a name in one" with scenarios {
  (folder, module) = (`src/{{p | folders}}`, `{{m | folders}}`)
  with_files([("t/{folder}/App", "app"), ("t/README", "help"), ("t/{module}.py", "code")], () => {
    write_file("answers", `{"p": "com.acme.orders", "m": "acme.cli"}`)
    add_link("app", "{folder}/App")
    add_link("{folder}/beside", "App")
    add_link("{folder}/help", "../../README")
    add_link("{module}.link", "{module}.py")
    expect run_command(command) == CommandResult {}
    expect target_of("app/app") == "src/com/acme/orders/App"
    expect target_of("app/src/com/acme/orders/beside") == "App"
    expect target_of("app/src/com/acme/orders/help") == "../../../../README"
    expect target_of("app/acme/cli.link") == "../acme/cli.py"
  })
}

test "a link leads to the same file as in the template, however deep its packages are"
    with scenarios {
  (outer, inner, name) = (each("a", "a.b.c"), each("d", "d.e"), each("link", "f.link"))
  folders = ["", `{{outer | folders}}/`, `{{outer | folders}}/{{inner | folders}}/`]
  with_empty_files(folders.map(folder => "t/{folder}file"), () => {
    write_file("answers", "\{\"outer\": \"{outer}\", \"inner\": \"{inner}\", \"name\": \"{name}\"}")
    top = on_disk(() => io.real_path("t"))
    for depth, folder in folders {
      link = folders[2] + `{{name | folders}}` + "{depth}"
      add_link("{link}-relative", "./" + "../".repeat(2 - depth) + "file")
      add_link("{link}-absolute", "{top}/{folder}file")
    }

    expect run_command(command) == CommandResult {}
    project: Path = "app"
    for depth, folder in ["", "{outer}/", "{outer}/{inner}/"] {
      for kind in ["relative", "absolute"] {
        link = "{outer}/{inner}/{name}{depth}-{kind}".replace(".", "/")
        expect on_disk(() => io.real_path(project.inside(link) else panic("it only goes down")))
          .ends_with("/app/{folder.replace(".", "/")}file")
      }
    }
  })
}
