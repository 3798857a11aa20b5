// Fills in parsed text. An answer is only ever copied to the output, and never parsed for tags.
import ./answers { Scope }
import ./problems { Fault }
import ./syntax { Node }

// Each fault comes with its line. If there are any, the text is incomplete.
pub data Rendered { text: Text = "", faults: List<(Int, Fault)> = [] }

pub fn render(nodes: [Node], scope: Scope) -> Rendered {
  var output = Rendered {}
  output.add(nodes, scope)
  output
}

fn Rendered.add(edit self, nodes: [Node], scope: Scope) {
  for node in nodes {
    match node {
      :text(text) => @text.add(text)
      :fill(key, line) => @text.add(scope.text(key)) catch fault { @faults.push((line, fault)) }
    }
  }
}
