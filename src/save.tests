import error
import system { FakeDisk }
import unix
import ./answers
import ./expand
import ./template as templates

fn plan_for(folder: io.Folder) -> Plan {
  expand.plan_project(templates.read(folder, io.real_path("t")), answers.parse(`{}`))
}

test "a file that changes after it was planned stops the save"
    with Fs, Disk, FileInfo, FileControl = FakeDisk.new(), Process = unix.FakeProcess.new() {
  Fs.files["t/logo"] = [0, 1]
  folder = io.Folder.open_to_read("t")
  plan = plan_for(folder)

  io.save("t/logo", `now it's text with a {{tag}}`)
  expect save_project(plan, folder, 0o755, "app") fails io.Error { reason: :changed, .. }
  expect io.list_names(".") == ["t"]
}

test "a copy is exact at the edges of its chunks"
    with Fs, Disk, FileInfo, FileControl = FakeDisk.new(), Process = unix.FakeProcess.new() {
  size = each(0, 1, 2) * max_chunk_bytes + each(0, 1, max_chunk_bytes - 1)
  contents = List.filled_by(size, at => u8(at % 251))
  Fs.files["t/a"] = contents
  Fs.files["t/b"] = [0, 1]
  folder = io.Folder.open_to_read("t")
  plan = plan_for(folder)

  save_project(plan, folder, 0o755, "app")
  expect io.read("app/a") == contents
  expect io.read("app/b") == [0, 1]
}

test "a folder that takes the project's name after planning is kept, even if it's empty"
    with Fs, Disk, FileInfo, FileControl = FakeDisk.new(), Process = unix.FakeProcess.new() {
  Fs.files["t/a"] = []
  folder = io.Folder.open_to_read("t")
  plan = plan_for(folder)

  io.make_folders("app")
  if each(false, true) { io.save("app/mine", "old") }
  before = io.list_names("app")
  expect save_project(plan, folder, 0o755, "app") fails error.Error { code: "exists", .. }
  expect io.list_names("app") == before
  expect io.list_names(".") == ["app", "t"]
}
