fn Plan.add_folder(edit self, parent: Place, name: Str, source: Str) -> Bool {
  @add(parent, Name(name), Entry { source, content: :folder(0o755) })
}

test "the second entry with a name is reported, and the first is kept" {
  var plan = Plan()
  expect plan.add_folder(Place.top(), "api", "one")
  expect not plan.add_folder(Place.top(), "api", "two")
  expect plan.entries["api"].source == "one"
  expect plan.problems.map(problem => problem.text()) == [`two: expands to "api", and so does one`]
}

test "the same name in two folders is no clash" {
  var plan = Plan()
  expect plan.add_folder(Place.top(), "api", "one")
  expect plan.add_folder(Place.top().child(Name("api")), "api", "one/two")
  expect plan.entries.keys() == ["api", "api/api"]
  expect plan.problems.is_empty()
}
