// The entries that a template and its answers call for. Only claims use this, so keep it apart from
// the code in expand.stet that it checks.
import io
import ./answers { Scope }
import ./entry { Content }
import ./names { Place, path_to }
import ./plan { Plan }
import ./render { can_fill, has_no_stray, repetitions, text_of }
import ./syntax { Node }
import ./tags { Header }
import ./template { Item, Step }

pub spec type Shape =
  | folder(mode: Int)
  | text(mode: Int, List<u8>)
  | link(target: List<u8>)
  | copied(mode: Int, seen: io.Stat)
  | stand_in  // No template calls for this.

// `unknown` stands for what can't be worked out, and no plan lists that.
pub spec type Listed = entry(path: List<u8>, source: Text, Shape) | unknown

// A path in the project, and how many folders on the way each of the template's names added to it.
pub spec data Spot { path: [u8], extra_levels: [Int] }

pub spec fn spot_of(place: Place) -> Spot {
  Spot { path: place.path.bytes, extra_levels: place.extra_levels }
}

pub spec fn Spot.child(self, name: [u8]) -> Spot {
  Spot { path: path_to(@path, name), extra_levels: @extra_levels + [name.count_occurrences("/")] }
}

pub spec fn shape_of(content: Content) -> Shape {
  match content {
    :folder(mode) => :folder(mode)
    :text(mode, text) => :text(mode, text.bytes)
    :link(target) => :link(target.bytes)
    :copied(mode, seen) => :copied(mode, seen)
    :stand_in => :stand_in
  }
}

// What a plan really has, in order, apart from the folders that are only on the way.
pub spec fn listing(plan: Plan) -> [Listed] {
  plan.named_entries()
    .map(pair => Listed.entry(pair.key.bytes, pair.value.source, shape_of(pair.value.content)))
}

pub spec fn has_clash(entries: [Listed]) -> Bool {
  any second in 0..entries.size, first in 0..second {
    entries[first] is :entry(path, _, _)
      and entries[second] is :entry(other, _, _)
      and path == other
  }
}

// What a plan should have for these items, if they go in `folder`.
pub spec fn of_items(items: [Item], folder: Spot, scope: Scope) -> [Listed] {
  decreases (weight_of_all(items), 0, 0)

  last = items.last() else return []
  pattern = last.name else return [:unknown]
  of_items(items[..items.size - 1], folder, scope)
    + of_copies(last, pattern.markers, pattern.nodes, folder, scope)
}

pub spec fn of_copies(
  item: Item,
  markers: [Header],
  name: [Node],
  folder: Spot,
  scope: Scope,
) -> [Listed] {
  decreases (weight(item), markers.size, 0)

  marker = markers.first() else return of_item(item, name, folder, scope)
  if repetitions(marker, scope) returns scopes {
    return for_each(item, markers[1..], name, folder, scopes)
  }

  [:unknown]
}

pub spec fn for_each(
  item: Item,
  markers: [Header],
  name: [Node],
  folder: Spot,
  scopes: [Scope],
) -> [Listed] {
  decreases (weight(item), markers.size, scopes.size)

  last = scopes.last() else return []
  for_each(item, markers, name, folder, scopes[..scopes.size - 1])
    + of_copies(item, markers, name, folder, last)
}

pub spec fn of_item(item: Item, name: [Node], folder: Spot, scope: Scope) -> [Listed] {
  decreases (weight(item) - 1, 0, 0)

  if not can_name(name, scope) { return [:unknown] }

  spot = folder.child(text_of(name, scope))
  own = own_entry(item, spot, scope)
  if item.kind is :folder(_, children) { [own] + of_items(children, spot, scope) } else { [own] }
}

pub spec fn own_entry(item: Item, spot: Spot, scope: Scope) -> Listed {
  shape = shape_for(item, spot, scope) else return :unknown
  :entry(spot.path, item.path, shape)
}

pub spec fn can_name(name: [Node], scope: Scope) -> Bool {
  can_fill(name, scope) and has_no_stray(name, scope)
}

pub spec fn shape_for(item: Item, spot: Spot, scope: Scope) -> Shape? {
  match item.kind {
    :folder(mode, _) => :folder(mode)
    :verbatim(mode, seen) => :copied(mode, seen)
    :text(mode, nodes) if can_fill(nodes, scope) => :text(mode, text_of(nodes, scope))
    :link(some(steps))
      if can_fill_target(steps, scope) and not target_has_two_meanings(steps, scope) =>
        :link(relocated(parts_of(steps, scope).join("/"), spot.extra_levels))
    :text(_, _) | :link(_) | :special => none
  }
}

pub spec fn can_fill_target(steps: [Step], scope: Scope) -> Bool {
  every step in steps {
    if step is :named(pattern) { can_name(pattern.nodes, scope) }
  }
}

// Whether a placeholder in a target uses a word that has two meanings.
pub spec fn target_has_two_meanings(steps: [Step], scope: Scope) -> Bool {
  markers = steps.flat_map(step => if step is :named(pattern) { pattern.markers } else { [] })
  any step in steps {
    step is :named(pattern) and name_has_two_meanings(pattern.nodes, markers, scope)
  }
}

pub spec fn name_has_two_meanings(name: [Node], markers: [Header], scope: Scope) -> Bool {
  any node in name {
    node is :fill(tag, _) and scope.has_two_meanings(tag.key.cut('.').0, markers)
  }
}

pub spec fn parts_of(steps: [Step], scope: Scope) -> [[u8]] {
  steps.map(step => match step {
    :fixed(text) => text.bytes
    :named(pattern) => text_of(pattern.nodes, scope)
  })
}

// A relative target also climbs the extra levels of the link's own name, and of each that it
// leaves.
pub spec fn relocated(target: [u8], extra_levels: [Int]) -> [u8] {
  if target.first() == '/' { return target }

  ups = target.parts('/').count(part => part == "..".bytes)
  "../".bytes.repeat(max(extra_levels.last_items(ups + 1).sum(), 0)) + target
}

// These only show that the recursion above ends.
spec fn weight(item: Item) -> Int {
  claim result >= 2

  if item.kind is :folder(_, children) { 2 + weight_of_all(children) } else { 2 }
}

spec fn weight_of_all(items: [Item]) -> Int {
  claim result >= 1 and every item in items { weight(item) < result }

  1 + items.sum(item => weight(item))
}
