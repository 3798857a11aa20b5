// Reads the file of answers, and looks up what a template asks for by a key such as `db.port`.
import json { Tree }
import scan
import ./problems { Fault }

pub type Answers { tree: Tree }

pub data Malformed { reason: Text }

pub fn parse(contents: Str) -> Answers {
  tree = json.parse(contents).tree() catch e {
    line = if e.offset is some(at) { "line {scan.position(contents, at).line}: " } else { "" }
    fail Malformed { reason: "{line}{e}" }
  }

  if tree is not :object(_) {
    fail Malformed { reason: "the answers have to be a JSON object" }
  }

  Answers { tree }
}

// The answers as they're seen from one place in a template. `items` has the current item of each
// `for` around that place, which hides any answer with the same name.
pub type Scope { top: read Tree, items: List<(Text, Found)> = [] }

pub fn Answers.scope(self) -> Scope { Scope { top: @tree } }

// `label` says where the value is in the file of answers, as in services[2].port.
type Found { label: Text, value: read Tree }

// A null counts as a missing answer.
fn Scope.find(self, key: Str) -> Found {
  (first, rest) = key.cut('.')
  (label, answer) = if @items.last_where(((name, _)) => name == first) is some((_, item)) {
    ("{item.label}{key[first.size..]}", descend(item.value, rest))
  } else {
    ("{key}", descend(@top, key))
  }

  value = answer else fail Fault.missing_answer(label)
  if value is :null { fail Fault.missing_answer(label) }

  Found { label, value }
}

fn descend(tree: Tree, key: Str?) -> read Tree? {
  (first, rest) = (key else return tree).cut('.')
  descend(try tree.get(first), rest)
}

// What a placeholder is filled with. A number is spelled as it was in the file.
pub fn Scope.text(self, key: Str) -> Text {
  found = @find(key)
  match found.value {
    :text(text) => text
    :number(number) => number.source
    :bool(flag) => "{flag}"
    else => fail Fault.wrong_type(found.label, "text, a number, true or false")
  }
}

// Nothing but true and false will do, so that "no" or "false" can't switch a branch on.
pub fn Scope.flag(self, key: Str) -> Bool {
  found = @find(key)
  found.value.as_bool() else fail Fault.wrong_type(found.label, "true or false")
}

// Returns a scope for each item of a list, in which `name` is that item.
pub fn Scope.for_items(self, name: Str, list_key: Str) -> List<Scope> {
  found = @find(list_key)
  :list(values) = found.value else fail Fault.wrong_type(found.label, "a list")
  var scopes = List<Scope>()
  for index, value in values {
    var inner = copy self
    inner.items.push((name, Found { label: "{found.label}[{index}]", value }))
    scopes.push(inner)
  }

  scopes
}
