// Fills in parsed text. An answer is only ever copied to the output, and never parsed for tags.
import ./answers { Scope }
import ./problems { Fault }
import ./syntax { Block, Condition, Header, Node }

// Each fault comes with its line. If there are any, the text is incomplete.
pub data Rendered { text: Text = "", faults: List<(Int, Fault)> = [] }

pub fn render(nodes: [Node], scope: Scope) -> Rendered {
  var output = Rendered {}
  output.add(nodes, scope)
  output
}

fn Rendered.add(edit self, nodes: [Node], scope: Scope) {
  for node in nodes {
    match node {
      :text(text) => @text.add(text)
      :fill(key, line) => @text.add(scope.text(key)) catch fault { @faults.push((line, fault)) }
      :block(block) => @add_block(block, scope)
    }
  }
}

fn Rendered.add_block(edit self, block: Block, scope: Scope) {
  scopes = repetitions(block.header, scope) catch fault { return @faults.push((block.line, fault)) }
  for inner in scopes { @add(block.body, inner) }
  if scopes.is_empty() { @add(block.otherwise, scope) }
}

// Returns a scope for each time that what's under a header is used. An `if` has one or none.
pub fn repetitions(header: Header, scope: Scope) -> List<Scope> {
  match header {
    :when(condition) => if holds(condition, scope) { [scope] } else { [] }
    :repeat(item, list_key) => scope.for_items(item, list_key)
  }
}

fn holds(condition: Condition, scope: Scope) -> Bool {
  key = condition.key
  is_met = if condition.equals is some(text) { scope.text(key) == text } else { scope.flag(key) }
  is_met != condition.is_negated
}
