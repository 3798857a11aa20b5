fn Plan.add_folder(edit self, parent: Place, name: Str, source: Str) -> Bool {
  @add(parent, Subpath(name), Entry { source, content: :folder(0o755) })
}

test "the second entry with a name is reported, and the first is kept" {
  var plan = Plan()
  expect plan.add_folder(Place.top(), "api", "one")
  expect not plan.add_folder(Place.top(), "api", "two")
  expect plan.entries["api"].source == "one"
  expect plan.problems.map(problem => problem.text()) == [`two: expands to "api", and so does one`]
}

test "the same name in two folders is no clash" {
  var plan = Plan()
  expect plan.add_folder(Place.top(), "api", "one")
  expect plan.add_folder(Place.top().child(Subpath("api")), "api", "one/two")
  expect plan.entries.keys() == ["api", "api/api"]
  expect plan.problems.is_empty()
}

test "the folders on the way are shared, and one that's an entry keeps its mode" {
  var plan = Plan()
  for name in each(
    ["com/acme", "com/acme/x/api", "com/acme/x/web"],
    ["com/acme/x/web", "com/acme/x/api", "com/acme"],
  ) {
    expect plan.add(Place.top(), Subpath(name), Entry { source: name, content: :folder(0o700) })
  }

  plan.add_folders_on_the_way()
  expect plan.problems.is_empty() and plan.entries.size == 5
  expect plan.entries[each("com", "com/acme/x")].content == :folder(0o755)
  expect plan.entries["com/acme"].content == :folder(0o700)
}

test "nothing but a folder can be on the way" {
  other = each(
    Entry { source: "other", content: :text(0o644, "") },
    Entry { source: "other", content: :link(".") },
    Entry { source: "other", content: :stand_in },
  )
  var plan = Plan()
  expect plan.add_folder(Place.top(), "com/acme/api", "one")
  expect plan.add(Place.top(), Subpath("com"), other)
  expect plan.add_folder(Place.top(), "com/acme/web", "two")
  plan.add_folders_on_the_way()
  expect plan.problems.map(problem => problem.text())
    == [`one: expands to "com", and so does other`, `two: expands to "com", and so does other`]
}
