// The command as a whole: its exit codes, where the project may go, and the save. The tests in
// scenes/ run it too, a subject to a file.
import file_details
import server/scenarios {
  CommandResult, check_all_or_nothing, check_concurrent, main_host, read_file, run_command,
  write_file,
}
import ./scenes/machine {
  add_link, command, expect_problems, mode_at, names_in, on_disk, with_files,
}

test "a template that can't be read is exit code 2" with scenarios {
  with_files([], () => {
    expect run_command(command)
      == CommandResult { exit_code: 2, stderr: "stamp: t: no such file or folder\n" }
  })
}

test "malformed answers are exit code 2, with their line" with scenarios {
  with_files([("t/a", "")], () => {
    write_file("answers", "\{\nname}")
    result = run_command(command)
    expect result.exit_code == 2 and result.stderr.starts_with("stamp: answers: line 2: ")
  })
}

test "answers that aren't an object are exit code 2" with scenarios {
  with_files([("t/a", "")], () => {
    write_file("answers", `["shop"]`)
    expect run_command(command) == CommandResult {
      exit_code: 2,
      stderr: "stamp: answers: the answers have to be a JSON object\n",
    }
  })
}

test "nothing that has the project's name is replaced" with scenarios {
  mine = each("app", "app/mine")
  with_files([("t/a", "new"), (mine, "old")], () => {
    expect run_command(command) == CommandResult {
      exit_code: 1,
      stderr: "stamp: app: it already exists\nstamp: 1 problem, so nothing was written\n",
    }

    expect read_file(mine) == "old"
  })
}

test "a link that has the project's name isn't written through" with scenarios {
  target = each("empty", "nowhere")
  with_files([("t/a", "")], () => {
    on_disk(() => io.make_folders("empty"))
    add_link("app", target, below: ".")
    expect_problems(["app: it already exists"])
    expect names_in("empty").is_empty()
  })
}

test "the project can't go inside its template" with scenarios {
  with_files([("t/a", "")], () => {
    result = run_command("t answers t/app")
    expect result.exit_code == 1
    expect result.stderr.starts_with("stamp: t/app: it's inside the template\n")
    expect names_in("t") == ["a"]
  })
}

test "modes are kept, apart from the set-ID bits" with scenarios {
  (given, kept) =
    each((0o755, 0o755), (0o600, 0o600), (0o444, 0o444), (0o666, 0o666), (0o6750, 0o750))
  with_files([("t/bin/run", "#!/bin/sh\n")], () => {
    on_disk(() => {
      file_details.chmod("t/bin/run", given)
      file_details.chmod("t/bin", 0o710)
      file_details.chmod("t", 0o750)
    })

    expect run_command(command) == CommandResult {}
    expect mode_at("app/bin/run") == kept
    expect mode_at("app/bin") == 0o710
    expect mode_at("app") == 0o750
  })
}

test "those who can't enter the template can't enter the project" with scenarios {
  with_files([("t/secret", "")], () => {
    on_disk(() => file_details.chmod("t", 0o744))
    expect run_command(command) == CommandResult {}
    expect mode_at("app") == 0o700
  })
}

test "a full disk is exit code 3, and leaves nothing behind" with scenarios {
  with_files([("t/a", "fits"), ("t/b", "doesn't fit")], () => {
    before = names_in(".")
    main_host().edit_disk(disk => disk.free_bytes = 6)
    expect run_command(command).exit_code == 3
    expect names_in(".") == before
  })
}

test "whatever fails, the project is whole or absent" with scenarios {
  with_files([("t/a", `{{name}}`), ("t/sub/b", "b\u{0}")], () => check_all_or_nothing(command))
}

test "two runs at once don't mix their projects" with scenarios {
  with_files([("t/a", "1"), ("t/b", "1"), ("u/b", "2"), ("u/c", "2")], () => {
    check_concurrent(command, "u answers app", busy: ["busy"])
  })
}
