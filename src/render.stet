// Fills in parsed text. An answer is only ever copied to the output, and never parsed for tags.
import ./answers { Scope }
import ./forms
import ./names { Flaw }
import ./problems { Fault }
import ./syntax { Block, Node }
import ./tags { Condition, Header, Placeholder }

// Each fault comes with its line. If there are any, the text is incomplete.
pub data Rendered { text: Text = "", faults: List<(Int, Fault)> = [] }

// Whether a condition is met, or none if its answer is missing or of the wrong kind.
spec fn verdict(condition: Condition, scope: Scope) -> Bool? {
  if condition.equals is some(wanted) {
    given = try scope.as_written(condition.key)
    return if condition.is_negated { given != wanted } else { given == wanted }
  }

  :bool(flag) = try scope.answer(condition.key) else return none
  if condition.is_negated { not flag } else { flag }
}

// The key of the answer that a header needs.
pub spec fn key_of(header: Header) -> Text {
  match header {
    :when(condition) => condition.key
    :repeat(_, list_key) => list_key
  }
}

// What a placeholder stands for, or none if its answer is missing, of the wrong kind or refused. A
// default covers a missing answer, unless that has the wrong shape.
spec fn filling(placeholder: Placeholder, scope: Scope) -> [u8]? {
  if placeholder.default is some(default) and scope.lacks(placeholder.key) {
    if scope.has_wrong_shape(placeholder.key) { return none }
    return if forms.apply_to_text(placeholder.forms, default) returns text {
      text.bytes
    } else {
      none
    }
  }

  if placeholder.forms.is_empty() { return scope.as_written(placeholder.key) }
  if scope.formed(placeholder.key, placeholder.forms) returns text { text.bytes } else { none }
}

// What some nodes stand for, leaving out each part that can't be filled.
pub spec fn text_of(nodes: [Node], scope: Scope) -> [u8] {
  nodes.flat_map(node => match node {
    :text(text) => text.bytes
    :fill(placeholder, _) => filling(placeholder, scope) else []
    :block(block) => text_of_block(block, scope)
  })
}

spec fn text_of_block(block: Block, scope: Scope) -> [u8] {
  if repetitions(block.header, scope) returns scopes {
    if scopes.is_empty() { return text_of(block.otherwise, scope) }
    return text_for_each(block.body, scopes)
  }

  []
}

spec fn text_for_each(nodes: [Node], scopes: [Scope]) -> [u8] {
  last = scopes.last() else return []
  text_for_each(nodes, scopes[..scopes.size - 1]) + text_of(nodes, last)
}

// Whether each answer that some nodes need is there, is of the right kind and suits its forms.
pub spec fn can_fill(nodes: [Node], scope: Scope) -> Bool {
  every node in nodes {
    match node {
      :text(_) => true
      :fill(placeholder, _) => filling(placeholder, scope) is not none
      :block(block) => can_fill_block(block, scope)
    }
  }
}

spec fn can_fill_block(block: Block, scope: Scope) -> Bool {
  if repetitions(block.header, scope) returns scopes {
    if scopes.is_empty() { return can_fill(block.otherwise, scope) }
    return every inner in scopes { can_fill(block.body, inner) }
  }

  false
}

// Whether a tag on this line, in a part that isn't dropped, needs the missing answer `label`.
pub spec fn text_misses(nodes: [Node], scope: Scope, line: Int, label: Str) -> Bool {
  any node in nodes {
    match node {
      :text(_) => false
      :fill(placeholder, at) =>
        at == line and placeholder.default is none and scope.misses(placeholder.key, label)
      :block(block) => block_misses(block, scope, line, label)
    }
  }
}

spec fn block_misses(block: Block, scope: Scope, line: Int, label: Str) -> Bool {
  if repetitions(block.header, scope) returns scopes {
    if scopes.is_empty() { return text_misses(block.otherwise, scope, line, label) }
    return any inner in scopes { text_misses(block.body, inner, line, label) }
  }

  block.line == line and scope.misses(key_of(block.header), label)
}

// Whether each slash in a name comes from a tag whose last form is `folders`, and each raw byte
// from the template's own text.
pub spec fn has_no_stray(name: [Node], scope: Scope) -> Bool {
  every at, node in name {
    text = text_of(name[at..at + 1], scope)
    (not text.has('/') or (node is :fill(tag, _) and tag.forms.last() is some(:folders)))
      and (node is :text(_) or not names.stands_for_raw_bytes(text))
  }
}

pub spec fn Rendered.reports(self, line: Int, label: Str) -> Bool {
  @faults.has((line, :missing_answer(label)))
}

pub fn render(nodes: [Node], scope: Scope) -> Rendered {
  claim result.text == text_of(nodes, scope)
  claim result.faults.is_empty() == can_fill(nodes, scope)

  // Each missing answer is reported with its line, and no other answer is called missing.
  claim every line: Int, label: Text {
    result.reports(line, label) == text_misses(nodes, scope, line, label)
  }

  var output = Rendered {}
  output.add(nodes, scope)
  output
}

// Fails if a name gets a slash or a raw byte from a node that may not give it one.
pub fn check_fillings(name: [Node], scope: Scope) {
  claim succeeds == has_no_stray(name, scope)

  for at, node in name {
    text = render(name[at..at + 1], scope).text
    if text.has('/') and not makes_folders(node) { fail Flaw.slash }
    if node is not :text(_) and names.has_raw_bytes(text) { fail Flaw.raw_byte }
  }
}

// What a quoting gives is plain text, even after `folders`.
pub fn makes_folders(node: Node) -> Bool {
  node is :fill(placeholder, _) and placeholder.forms.last() is some(:folders)
}

fn Rendered.add(edit self, nodes: [Node], scope: Scope) {
  claim @text == old @text + text_of(nodes, scope)
  claim @faults.is_empty() == ((old @faults).is_empty() and can_fill(nodes, scope))
  claim every line: Int, label: Text {
    @reports(line, label)
      == ((old self).reports(line, label) or text_misses(nodes, scope, line, label))
  }

  for node in nodes {
    match node {
      :text(text) => @text.add(text)
      :fill(placeholder, line) => @text.add(fill(placeholder, scope)) catch fault {
        @faults.push((line, fault))
      }
      :block(block) => @add_block(block, scope)
    }
  }
}

fn Rendered.add_block(edit self, block: Block, scope: Scope) {
  claim @text == old @text + text_of_block(block, scope)
  claim @faults.is_empty() == ((old @faults).is_empty() and can_fill_block(block, scope))
  claim every line: Int, label: Text {
    @reports(line, label)
      == ((old self).reports(line, label) or block_misses(block, scope, line, label))
  }

  scopes = repetitions(block.header, scope) catch fault { return @faults.push((block.line, fault)) }
  for inner in scopes { @add(block.body, inner) }
  if scopes.is_empty() { @add(block.otherwise, scope) }
}

fn fill(placeholder: Placeholder, scope: Scope) -> Text {
  claim if filling(placeholder, scope) is some(bytes) {
    succeeds and result == bytes
  } else {
    fails
  }

  // Text that's only quoted is read back exactly, whether it's an answer or a default.
  claim if succeeds and forms.only_quote(placeholder.forms) {
    read = forms.read_back(placeholder.forms, result)
    match scope.answer(placeholder.key) {
      some(:text(text)) => read == text.bytes
      none | some(:null) => placeholder.default is some(text) and read == text.bytes
      else => true
    }
  }

  Placeholder { key, default, forms: wanted } = placeholder
  (if wanted.is_empty() { scope.text(key) } else { scope.formed(key, wanted) }) catch fault {
    (:missing_answer(label), some(text)) = (fault, default) else fail fault
    scope.check_shape(key)
    forms.apply_to_text(wanted, text) catch refusal { fail Fault.refused_default(label, refusal) }
  }
}

// Returns a scope for each time that what's under a header is used. An `if` has one or none.
pub fn repetitions(header: Header, scope: Scope) -> List<Scope> {
  claim every label: Text {
    (fails :missing_answer(label)) == scope.misses(key_of(header), label)
  }

  claim match header {
    :when(condition) => match verdict(condition, scope) {
      some(true) => succeeds and identical(result, [scope])
      some(false) => succeeds and result.is_empty()
      none => fails
    }
    :repeat(word, list_key) => if scope.answer(list_key) is some(:list(values)) {
      succeeds
        and result.size == values.size
        and every at, inner in result { inner.is_within(scope, word, list_key, values[at]) }
    } else {
      fails
    }
  }

  match header {
    :when(condition) => if holds(condition, scope) { [scope] } else { [] }
    :repeat(word, list_key) => scope.for_items(word, list_key)
  }
}

fn holds(condition: Condition, scope: Scope) -> Bool {
  key = condition.key
  is_met = if condition.equals is some(text) { scope.text(key) == text } else { scope.flag(key) }
  is_met != condition.is_negated
}
