// Which answers a template needs and doesn't get. Only claims use this, so keep it apart from the
// code in expand.stet that it checks.
import ./answers { Scope }
import ./problems { Problem }
import ./render { key_of, repetitions, text_misses }
import ./syntax { Node }
import ./tags { Header }
import ./template { Item, Step }

// A missing answer, and where it's needed. `line` is none in a name, a marker or a link's target.
pub data Gap { source: Text, line: Int?, label: Text }

pub spec fn Gap.problem(self) -> Problem {
  Problem { source: @source, line: @line, fault: :missing_answer(@label) }
}

pub spec fn Gap.is_in_items(self, items: [Item], scope: Scope) -> Bool {
  any item in items {
    item.name is some(pattern) and @is_in_copies(item, pattern.markers, pattern.nodes, scope)
  }
}

// What's under a marker is only needed for the copies that the marker calls for.
pub spec fn Gap.is_in_copies(
  self,
  item: Item,
  markers: [Header],
  name: [Node],
  scope: Scope,
) -> Bool {
  marker = markers.first() else return @is_in_item(item, name, scope)
  if repetitions(marker, scope) returns scopes {
    return any inner in scopes { @is_in_copies(item, markers[1..], name, inner) }
  }

  @source == item.path and @line is none and scope.misses(key_of(marker), @label)
}

pub spec fn Gap.is_in_item(self, item: Item, name: [Node], scope: Scope) -> Bool {
  @is_in_name(item, name, scope)
    or @is_in_content(item, scope)
    or (item.kind is :folder(_, children) and @is_in_items(children, scope))
}

pub spec fn Gap.is_in_name(self, item: Item, name: [Node], scope: Scope) -> Bool {
  @source == item.path
    and @line is none
    and any line: Int { text_misses(name, scope, line, @label) }
}

pub spec fn Gap.is_in_content(self, item: Item, scope: Scope) -> Bool {
  match item.kind {
    :text(_, nodes) =>
      @source == item.path and @line is some(line) and text_misses(nodes, scope, line, @label)
    :link(some(steps)) => @is_in_target(item, steps, scope)
    :link(none) | :folder(_, _) | :verbatim(_, _) | :special => false
  }
}

pub spec fn Gap.is_in_target(self, item: Item, steps: [Step], scope: Scope) -> Bool {
  any step in steps {
    step is :named(pattern) and @is_in_name(item, pattern.nodes, scope)
  }
}
