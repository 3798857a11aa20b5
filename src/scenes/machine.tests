// The tests in this folder run the real main on a simulated machine, where the template is t and
// the project is app. Each file has one subject, and these are the helpers that they share.
import file_details
import io
import system
import unix
import server/scenarios { CommandResult, main_host, run_command, write_file }
import ../main as program

pub const command = "t answers app"

pub fn with_files(files: [(Str, [u8])], scene: fn()) {
  scenarios.run(program.main, autostart: false, files: files, () => {
    write_file("answers", `{"name": "shop", "same": "shop", "port": 8080}`)
    scene()
  })
}

pub fn with_empty_files(paths: [Text], scene: fn()) {
  with_files(paths.map(path => (path[..], "".bytes)), scene)
}

// Runs `f` on the simulated machine's disk.
pub fn on_disk<R>(f: fn() -> R fails io.Error) -> R {
  main_host().run_function(() => f() catch e { panic("{e}") })
}

// Makes a link with exactly this target, in the template unless another folder is given.
pub fn add_link(path: Str, target: Str, below: Path = "t") {
  on_disk(() => io.Folder.open_to_edit(below).with_parent(path, (folder, name) => {
    expect unix.FileControl.any_link_in(target, folder.handle, name) is :done
  }))
}

pub fn names_in(folder: Path) -> List<Text> { on_disk(() => io.list_names(folder)) }

pub fn mode_at(path: Path) -> Int? { on_disk(() => file_details.metadata(path, false)?.mode) }

pub fn target_of(path: Path) -> Text {
  on_disk(() => system.decode_file_name(file_details.link_target(path)))
}

pub fn files_below(folder: Path) -> Map<Text, Text> {
  on_disk(() => {
    files = io.walk(folder, _ => true).filter(entry => entry.stat.kind is :file)
    Map.of_pairs(files.map(entry => (entry.name, io.read_text(entry.path))))
  })
}

// Runs the command, and expects exactly these problems and nothing new on the disk.
pub fn expect_problems(problems: [Str]) {
  before = names_in(".")
  count = problems.size.with_noun("problem", "problems")
  lines = problems.map(problem => "stamp: {problem}\n").join("")
  expect run_command(command)
    == CommandResult { exit_code: 1, stderr: "{lines}stamp: {count}, so nothing was written\n" }
  expect names_in(".") == before
}
