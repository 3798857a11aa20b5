// Reads the file of answers, and looks up what a template asks for by a key such as `db.port`.
import json { Tree }
import scan
import ./forms { Form, Refusal }
import ./problems { Fault }
import ./tags { Header }

// Half a surrogate pair, such as "\ud83d", is U+FFFD in `tree`. `garbled` has the label of each
// answer that has one, and of each list and object around it.
pub type Answers { tree: Tree, garbled: Set<Text> }

pub data Malformed { reason: Text }

pub fn parse(contents: Str) -> Answers {
  tree = json.parse(contents).tree() catch e {
    line = if e.offset is some(at) { "line {scan.position(contents, at).line}: " } else { "" }
    fail Malformed { reason: "{line}{e}" }
  }

  if tree is not :object(_) {
    fail Malformed { reason: "the answers have to be a JSON object" }
  }

  var garbled = Set<Text>()
  if json.has_lone_surrogate(contents) {
    add_garbled_members(edit garbled, "", contents.trim_prefix("\u{feff}").trim())
  }

  Answers { tree, garbled }
}

// These take a value as it's written in the file.
fn add_garbled(edit labels: Set<Text>, label: Str, value: Str) {
  if not json.has_lone_surrogate(value) { return }

  labels.add(label)
  if value.starts_with(`{`) { add_garbled_members(edit labels, "{label}.", value) }
  if value.starts_with("[") {
    var items = json.Parts.of(value), index = 0
    while items.next_item() is some(item) {
      add_garbled(edit labels, "{label}[{index}]", item)
      index += 1
    }
  }
}

fn add_garbled_members(edit labels: Set<Text>, prefix: Str, object: Str) {
  var members = json.Parts.of(object)
  while members.next_member() is some((name, value)) {
    // No key can ask for a name such as a.b or a[0], and its label would be another answer's.
    if not name.has('.') and not name.has('[') { add_garbled(edit labels, "{prefix}{name}", value) }
  }
}

// The answers as they're seen from one place in a template. `loops` has each `for` around that
// place, from the outermost in.
pub type Scope { top: read Tree, garbled: read Set<Text>, loops: List<Loop> = [] }

// `word` stands for the current item, and hides any answer with that name.
type Loop { word: Text, list_key: Text, item: Found }

pub fn Answers.scope(self) -> Scope { Scope { top: @tree, garbled: @garbled } }

// `label` says where the value is in the file of answers, as in services[2].port.
type Found { label: Text, value: read Tree }

// The item of the nearest `for` that uses this word.
spec fn Scope.item_for(self, word: [u8]) -> Found? {
  @loops[try @loops.find_last_where(around => around.word == word)].item
}

spec fn member_at(tree: Tree, key: Str) -> Tree? {
  decreases key.size

  (first, rest) = key.cut('.')
  member = try tree.get(first)
  if rest is some(below) { member_at(member, below) } else { member }
}

// What the file of answers has for a key.
pub spec fn Scope.answer(self, key: Str) -> Tree? {
  (first, rest) = key.cut('.')
  item = @item_for(first) else return member_at(@top, key)
  if rest is some(below) { member_at(item.value, below) } else { item.value }
}

// How a key is shown to the user.
spec fn Scope.label(self, key: Str) -> [u8] {
  (first, _) = key.cut('.')
  item = @item_for(first) else return key.bytes
  item.label.bytes + key.bytes[first.size..]
}

// Whether the answer for a key is absent or null.
pub spec fn Scope.lacks(self, key: Str) -> Bool { @answer(key) is none | some(:null) }

// Whether that's so, and `label` is how the user should be told.
pub spec fn Scope.misses(self, key: Str, label: Str) -> Bool {
  @lacks(key) and label == @label(key)
}

// Whether the answers don't have the nested objects that a key's dots call for. A loop's word leads
// straight to its item, so the top isn't on the way then.
pub spec fn Scope.has_wrong_shape(self, key: Str) -> Bool {
  (@item_for(key.cut('.').0) is none and has_dotted_member(@top, key))
    or any dot in 0..key.size { @has_wrong_shape_at(key, dot) }
}

spec fn Scope.has_wrong_shape_at(self, key: Str, dot: Int) -> Bool {
  0 <= dot < key.size
    and key[dot] == '.'
    and @answer(key[..dot]) is some(outer)
    and outer is not :null
    and (outer is not :object(_) or has_dotted_member(outer, key[dot + 1..]))
}

// Whether a member's name is two or more of a key's first words.
spec fn has_dotted_member(object: Tree, key: Str) -> Bool {
  any end in 0..=key.size {
    (end == key.size or key[end] == '.')
      and key[..end].has('.')
      and object.get(key[..end]) is not none
  }
}

// What a placeholder stands for, if its answer is of a kind that can fill one.
pub spec fn Scope.as_written(self, key: Str) -> [u8]? {
  match try @answer(key) {
    :text(text) => text.bytes
    :number(number) => number.source.bytes
    :bool(true) => "true".bytes
    :bool(false) => "false".bytes
    :null | :list(_) | :object(_) => none
  }
}

fn Scope.find(self, key: Str) -> Found {
  claim fails == @lacks(key)
  claim if fails { fails :missing_answer(label) and label == @label(key) }
  claim if succeeds {
    @answer(key) is some(value) and identical(result.value, value)
  }

  (first, rest) = key.cut('.')
  (label, answer) = if @loops.last_where(around => around.word == first)
      is some(Loop { item, .. }) {
    ("{item.label}{key[first.size..]}", descend(item.value, rest))
  } else {
    ("{key}", descend(@top, key))
  }

  value = answer else fail Fault.missing_answer(label)
  if value is :null { fail Fault.missing_answer(label) }

  Found { label, value }
}

fn descend(tree: Tree, key: Str?) -> read Tree? {
  claim identical(result, if key is some(path) { member_at(tree, path) } else { some(tree) })

  (first, rest) = (key else return tree).cut('.')
  descend(try tree.get(first), rest)
}

// Fails if the answer for a key may only look absent, because it was given in another shape.
pub fn Scope.check_shape(self, key: Str) {
  claim fails == @has_wrong_shape(key)
  claim if fails { fails :wrong_shape(_, _) }

  (first, _) = key.cut('.')
  if not @loops.any(around => around.word == first) { check_members(@top, "", key) }

  for dot in 0..key.size {
    if key[dot] != '.' { continue }

    outer = @find(key[..dot]) catch _ { continue }
    if outer.value is not :object(_) { fail Fault.wrong_shape(outer.label, :not_an_object) }
    check_members(outer.value, "{outer.label}.", key[dot + 1..])
  }
}

// `prefix` and `key` make up the answer's label.
fn check_members(object: Tree, prefix: Str, key: Str) {
  claim fails == has_dotted_member(object, key)

  for end in 0..=key.size {
    if end < key.size and key[end] != '.' { continue }

    name = key[..end]
    if name.has('.') and object.get(name) is not none {
      fail Fault.wrong_shape("{prefix}{key}", :dotted_member(name))
    }
  }
}

// What a placeholder is filled with. A number is written as it was in the file.
pub fn Scope.text(self, key: Str) -> Text {
  claim every label: Text { (fails :missing_answer(label)) == @misses(key, label) }
  claim if @as_written(key) is some(bytes) { succeeds and result == bytes } else { fails }

  found = @find(key)
  match found.value {
    :text(text) => text
    :number(number) => number.source
    :bool(flag) => "{flag}"
    else => fail Fault.wrong_type(found.label, "text, a number, true or false")
  }
}

// The same, for a placeholder that has forms.
pub fn Scope.formed(self, key: Str, wanted: [Form]) -> Text {
  require not wanted.is_empty()

  claim every label: Text { (fails :missing_answer(label)) == @misses(key, label) }
  claim if succeeds and forms.only_quote(wanted) and @answer(key) is some(:text(text)) {
    forms.read_back(wanted, result) == text.bytes
  }

  found = @find(key)
  if @garbled.has(found.label) {
    fail Fault.refused(found.label, Refusal { form: wanted[0], objection: :half_surrogate })
  }

  forms.apply_all(wanted, found.value) catch refusal { fail Fault.refused(found.label, refusal) }
}

// Nothing but true and false will do, so that "no" or "false" can't switch a branch on.
pub fn Scope.flag(self, key: Str) -> Bool {
  claim every label: Text { (fails :missing_answer(label)) == @misses(key, label) }
  claim if @answer(key) is some(:bool(flag)) { succeeds and result == flag } else { fails }

  found = @find(key)
  found.value.as_bool() else fail Fault.wrong_type(found.label, "true or false")
}

// Whether this is `outer` with one more loop, whose word, list and item are these.
pub spec fn Scope.is_within(self, outer: Scope, word: Str, list_key: Str, value: Tree) -> Bool {
  nearest = @loops.last() else return false
  nearest.word == word
    and nearest.list_key == list_key
    and identical(nearest.item.value, value)
    and identical(@loops[..@loops.size - 1], outer.loops)
    and identical(@top, outer.top)
    and identical(@garbled, outer.garbled)
}

// Returns a scope for each item of a list, in which `word` stands for that item.
pub fn Scope.for_items(self, word: Str, list_key: Str) -> List<Scope> {
  claim every label: Text { (fails :missing_answer(label)) == @misses(list_key, label) }
  claim if @answer(list_key) is some(:list(values)) {
    succeeds
      and result.size == values.size
      and every at, inner in result { inner.is_within(self, word, list_key, values[at]) }
  } else {
    fails
  }

  found = @find(list_key)
  :list(values) = found.value else fail Fault.wrong_type(found.label, "a list")
  var scopes = List<Scope>()
  for index, value in values {
    var inner = copy self
    item = Found { label: "{found.label}[{index}]", value }
    inner.loops.push(Loop { word, list_key, item })
    scopes.push(inner)
  }

  scopes
}

// Whether a loop's word could mean something else too, in a link's target that has these markers.
pub spec fn Scope.has_two_meanings(self, word: Str, markers: [Header]) -> Bool {
  any at, own in @loops {
    own.word == word
      and ((any other_at, other in @loops { other_at != at and other.word == word })
        or (@top.get(word) is some(answer) and answer is not :null)
        or any marker in markers {
          marker is :repeat(other_word, list_key)
            and other_word == word
            and list_key != own.list_key
        })
  }
}

pub fn Scope.finds_two_meanings(self, word: Str, markers: [Header]) -> Bool {
  claim result == @has_two_meanings(word, markers)

  at = @loops.find_where(around => around.word == word) else return false
  @loops[at + 1..].any(inner => inner.word == word)
    or (@top.get(word) is some(answer) and answer is not :null)
    or markers.any(marker => {
      marker is :repeat(other, list_key) and other == word and list_key != @loops[at].list_key
    })
}
