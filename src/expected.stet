// The entries that a template and its answers call for. Only claims use this, so keep it apart from
// the code in expand.stet that it checks.
import io
import ./answers { Scope }
import ./names { path_to }
import ./plan { Content, Plan }
import ./render { can_fill, repetitions, text_of }
import ./syntax { Header, Node }
import ./template { Item, Step }

pub spec type Shape =
  | folder(mode: Int)
  | text(mode: Int, List<u8>)
  | link(target: List<u8>)
  | copied(mode: Int, seen: io.Stat)

// `unknown` stands for what can't be worked out, and no plan lists that.
pub spec type Listed = entry(path: List<u8>, source: Text, Shape) | unknown

pub spec fn shape_of(content: Content) -> Shape {
  match content {
    :folder(mode) => :folder(mode)
    :text(mode, text) => :text(mode, text.bytes)
    :link(target) => :link(target.bytes)
    :copied(mode, seen) => :copied(mode, seen)
  }
}

// What a plan really has, in order.
pub spec fn listing(plan: Plan) -> [Listed] {
  plan.entries.entry_list()
    .map(pair => Listed.entry(pair.key.bytes, pair.value.source, shape_of(pair.value.content)))
}

pub spec fn has_clash(entries: [Listed]) -> Bool {
  any second in 0..entries.size, first in 0..second {
    entries[first] is :entry(path, _, _)
      and entries[second] is :entry(other, _, _)
      and path == other
  }
}

// What a plan should have for these items, if they go in `folder`.
pub spec fn of_items(items: [Item], folder: [u8], scope: Scope) -> [Listed] {
  decreases (weight_of_all(items), 0, 0)

  last = items.last() else return []
  pattern = last.name else return [:unknown]
  of_items(items[..items.size - 1], folder, scope)
    + of_copies(last, pattern.markers, pattern.nodes, folder, scope)
}

pub spec fn of_copies(
  item: Item,
  markers: [Header],
  name: [Node],
  folder: [u8],
  scope: Scope,
) -> [Listed] {
  decreases (weight(item), markers.size, 0)

  marker = markers.first() else return of_item(item, name, folder, scope)
  if repetitions(marker, scope) returns scopes {
    return for_each(item, markers[1..], name, folder, scopes)
  }

  [:unknown]
}

pub spec fn for_each(
  item: Item,
  markers: [Header],
  name: [Node],
  folder: [u8],
  scopes: [Scope],
) -> [Listed] {
  decreases (weight(item), markers.size, scopes.size)

  last = scopes.last() else return []
  for_each(item, markers, name, folder, scopes[..scopes.size - 1])
    + of_copies(item, markers, name, folder, last)
}

pub spec fn of_item(item: Item, name: [Node], folder: [u8], scope: Scope) -> [Listed] {
  decreases (weight(item) - 1, 0, 0)

  if not can_fill(name, scope) { return [:unknown] }

  shape = shape_for(item, scope) else return [:unknown]
  path = path_to(folder, text_of(name, scope))
  own = Listed.entry(path, item.path, shape)
  if item.kind is :folder(_, children) { [own] + of_items(children, path, scope) } else { [own] }
}

pub spec fn shape_for(item: Item, scope: Scope) -> Shape? {
  match item.kind {
    :folder(mode, _) => :folder(mode)
    :verbatim(mode, seen) => :copied(mode, seen)
    :text(mode, nodes) if can_fill(nodes, scope) => :text(mode, text_of(nodes, scope))
    :link(some(steps)) if can_fill_target(steps, scope) => :link(parts_of(steps, scope).join("/"))
    :text(_, _) | :link(_) | :special => none
  }
}

pub spec fn can_fill_target(steps: [Step], scope: Scope) -> Bool {
  every step in steps {
    if step is :named(pattern) { can_fill(pattern.nodes, scope) }
  }
}

pub spec fn parts_of(steps: [Step], scope: Scope) -> [[u8]] {
  steps.map(step => match step {
    :fixed(text) => text.bytes
    :named(pattern) => text_of(pattern.nodes, scope)
  })
}

// These only show that the recursion above ends.
spec fn weight(item: Item) -> Int {
  claim result >= 2

  if item.kind is :folder(_, children) { 2 + weight_of_all(children) } else { 2 }
}

spec fn weight_of_all(items: [Item]) -> Int {
  claim result >= 1 and every item in items { weight(item) < result }

  1 + items.sum(item => weight(item))
}
