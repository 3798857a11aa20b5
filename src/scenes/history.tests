// What becomes of .git, and of names like it.
import io
import server/scenarios { CommandResult, read_file, run_command, write_file }
import ./machine { add_link, command, expect_problems, files_below, names_in, on_disk, with_files }

test "a tree is copied with its empty folders, but not the template's history" with scenarios {
  with_files(
    [("t/src/a", "a\n"), ("t/blank", ""), ("t/.git/HEAD", "x"), ("t/src/.git", "y")],
    () => {
      on_disk(() => io.make_folders("t/logs"))
      expect run_command(command) == CommandResult {}
      expect names_in("app") == ["blank", "logs", "src"]
      expect names_in("app/src") == ["a"]
      expect read_file("app/src/a") == "a\n"
      expect read_file("app/blank") == ""
    },
  )
}

test "a clone in the template comes without its history" with scenarios {
  with_files(
    [
      ("t/README.md", `# {{name}}`),
      ("t/vendor/lib/lib.c", "int x;\n"),
      ("t/vendor/lib/.git/logs/HEAD", `Explain {{title}}`),
      ("t/vendor/lib/.git/COMMIT_EDITMSG", `Use {{ in the docs`),
    ],
    () => {
      expect run_command(command) == CommandResult {}
      expect files_below("app")
        == Map.of_pairs([("README.md", "# shop"), ("vendor/lib/lib.c", "int x;\n")])
      expect names_in("app/vendor/lib") == ["lib.c"]
    },
  )
}

test "a submodule's .git is left out even if it's raw, and names like it are kept" with scenarios {
  with_files(
    [
      ("t/.gitmodules", ""),
      (`t/{{raw}}vendor/lib/.git`, "gitdir: ../../.git/modules/lib"),
      (`t/{{raw}}vendor/lib/.gitignore`, "*.o"),
      (`t/fixture/{{raw}}.git`, "kept"),
    ],
    () => {
      expect run_command(command) == CommandResult {}
      expect names_in("app") == [".gitmodules", "fixture", "vendor"]
      expect names_in("app/vendor/lib") == [".gitignore"]
      expect read_file("app/fixture/.git") == "kept"
    },
  )
}

test "what's beside a .git is reported, and what's in it isn't" with scenarios {
  with_files([("t/sub/.git/HEAD", `{{`), ("t/sub/.github/ci.yml", `owner: {{owner}}`)], () => {
    expect_problems(["sub/.github/ci.yml:1: there's no answer for owner"])
  })
}

test "a .git doesn't clash with a name that expands to it" with scenarios {
  with_files([("t/sub/.git/HEAD", ""), (`t/sub/{{history}}`, "kept")], () => {
    write_file("answers", `{"history": ".git"}`)
    expect run_command(command) == CommandResult {}
    expect read_file("app/sub/.git") == "kept"
  })
}

test "a link into a .git leads to nothing" with scenarios {
  target = each(".git/HEAD", "sub/.git", "sub/.git/HEAD")
  with_files([("t/.git/HEAD", ""), ("t/sub/.git/HEAD", "")], () => {
    add_link("link", target)
    expect_problems(["link: the link to \"{target}\" leads to nothing in the project"])
  })
}

test "a link into a .git leads to another entry that expands to .git" with scenarios {
  with_files([("t/.git/HEAD", "history"), (`t/{{raw}}.git/HEAD`, "kept")], () => {
    add_link("link", ".git/HEAD")
    expect run_command(command) == CommandResult {}
    expect on_disk(() => io.read_text("app/link")) == "kept"
  })
}

test "the history of Mercurial or Subversion is filled like any other folder" with scenarios {
  folder = each(".hg", ".svn")
  with_files([("t/{folder}/last-message.txt", `Explain {{title}}`)], () => {
    expect_problems(["{folder}/last-message.txt:1: there's no answer for title"])
  })
}
