// Works out the whole project from a template and its answers, without touching the disk. It
// carries on past each problem, so that they can all be reported together.
import ./answers { Answers, Scope }
import ./entry { Content, Entry }
import ./expected { Listed, listing, shape_of, spot_of }
import ./links { Hole, hole_for }
import ./missing { Gap }
import ./names { Place, Subpath }
import ./plan { Plan, is_tree }
import ./problems { Fault, Problem }
import ./render { check_fillings, render, repetitions, text_misses, text_of }
import ./syntax { Node }
import ./tags { Header }
import ./targets
import ./template { Item, Step, Template, are_parsed, is_parsed }

pub fn plan_project(source: Template, given: Answers) -> Plan uses nothing {
  // Every missing answer is reported, whatever else is wrong, and no other is called missing.
  claim every gap: Gap {
    result.problems.has(gap.problem())
      == (source.problems.has(gap.problem()) or gap.is_in_items(source.items, given.scope()))
  }

  // A plan without problems has just what the template calls for. So no entry is lost, half filled
  // or a stand-in, and a binary file is a copy of its own source.
  claim if result.problems.is_empty() {
    listing(result) == expected.of_items(source.items, spot_of(Place.top()), given.scope())
  }

  // Each entry is directly in one of the plan's folders, so nothing is written through a link.
  claim if result.problems.is_empty() { is_tree(result.entries) }

  // A problem that was found in reading the template always stops the run.
  claim if result.problems.is_empty() { source.problems.is_empty() }

  // Two entries that expand to the same path always stop the run.
  claim if expected.has_clash(
    expected.of_items(source.items, spot_of(Place.top()), given.scope())
  ) {
    not result.problems.is_empty()
  }

  // No link gets past the check that it leads somewhere.
  claim if result.problems.is_empty() { links.all_work(result.entries) }

  var expander = Expander { plan: Plan() }
  expander.plan.report_all(source.problems)
  expander.expand_items(source.items, Place.top(), given.scope())
  expander.finish()
  expander.plan
}

type Expander { plan: Plan, holes: Set<Hole> = Set() }

spec fn Expander.reports(self, gap: Gap) -> Bool { @plan.problems.has(gap.problem()) }

spec fn Expander.is_clean(self) -> Bool { @plan.problems.is_empty() }

// Unless there's a problem, there was none `before`, and just these entries have been added since.
// That's only owed if their items `were_parsed`, since the template's reader reports those that
// weren't.
spec fn Expander.adds(self, before: Expander, were_parsed: Bool, entries: [Listed]) -> Bool {
  if @is_clean() {
    before.is_clean()
      and if were_parsed {
        listing(@plan) == listing(before.plan) + entries and identical(@holes, before.holes)
      }
  }
}

// No entry has been added since `before`, and a problem has been reported unless `is_fine`.
spec fn Expander.only_checks(self, before: Expander, is_fine: Bool) -> Bool {
  identical(@plan.entries, before.plan.entries)
    and identical(@holes, before.holes)
    and @is_clean() == (before.is_clean() and is_fine)
}

fn Expander.report(edit self, item: Item, fault: Fault, line: Int? = none) {
  @plan.report(Problem { source: item.path, line, fault })
}

// Completes the plan, and reports the problems that only show once every entry is known.
fn Expander.finish(edit self) {
  claim every gap: Gap { @reports(gap) == (old self).reports(gap) }
  claim @adds(old self, true, [])
  claim if @is_clean() { is_tree(@plan.entries) }
  claim if @is_clean() and @holes.is_empty() { links.all_work(@plan.entries) }

  @plan.finish()
  @plan.report_all(links.find_broken(@plan, @holes))
}

fn Expander.expand_items(edit self, items: [Item], folder: Place, scope: Scope) {
  claim every gap: Gap {
    @reports(gap) == ((old self).reports(gap) or gap.is_in_items(items, scope))
  }

  claim @adds(old self, are_parsed(items), expected.of_items(items, spot_of(folder), scope))

  for item in items {
    pattern = item.name else {
      @holes.add(:directly_in(folder.path))
      continue
    }

    @expand_copies(item, pattern.markers, pattern.nodes, folder, scope)
  }
}

// Expands the item as many times as its markers call for, which may be none.
fn Expander.expand_copies(
  edit self,
  item: Item,
  markers: [Header],
  pattern: [Node],
  folder: Place,
  scope: Scope,
) {
  claim every gap: Gap {
    @reports(gap) == ((old self).reports(gap) or gap.is_in_copies(item, markers, pattern, scope))
  }

  claim @adds(
    old self,
    is_parsed(item.kind),
    expected.of_copies(item, markers, pattern, spot_of(folder), scope),
  )

  marker = markers.first() else return @expand_item(item, pattern, folder, scope)
  scopes = repetitions(marker, scope) catch fault {
    @holes.add(hole_for(pattern, folder))
    return @report(item, fault)
  }

  for at, inner in scopes {
    invariant @adds(
      old self,
      is_parsed(item.kind),
      expected.for_each(item, markers[1..], pattern, spot_of(folder), scopes[..at]),
    )

    @expand_copies(item, markers[1..], pattern, folder, inner)
  }
}

fn Expander.expand_item(edit self, item: Item, pattern: [Node], folder: Place, scope: Scope) {
  claim every gap: Gap {
    @reports(gap) == ((old self).reports(gap) or gap.is_in_item(item, pattern, scope))
  }

  claim @adds(
    old self,
    is_parsed(item.kind),
    expected.of_item(item, pattern, spot_of(folder), scope),
  )

  expanded = @expand_name(item, pattern, scope)
  inside = folder.child(expanded else Subpath.unknown())

  content = @expand_content(item, inside, scope)
  entry = Entry { source: item.path, content: content else :stand_in, folders: folder.named }
  is_placed = expanded is some(name) and @plan.add(folder, name, entry)
  if not is_placed or content is none { @holes.add(hole_for(pattern, folder)) }

  :folder(_, children) = item.kind else return
  if is_placed { return @expand_items(children, inside, scope) }

  // With no name, nothing else can reach what's in the folder, so only its problems matter.
  apart = @expand_apart(children, inside, scope)
  if expanded is none { return }

  @holes.add_all(apart.holes)
  @plan.leave_out(inside, apart.plan)
}

// Works out what's in a folder that has no name, or whose name is taken, as a plan of its own, and
// reports its problems. clashes.stet says why it's kept apart.
fn Expander.expand_apart(edit self, items: [Item], folder: Place, scope: Scope) -> Expander {
  claim every gap: Gap {
    @reports(gap) == ((old self).reports(gap) or gap.is_in_items(items, scope))
  }

  claim if @is_clean() { (old self).is_clean() }

  var apart = Expander { plan: Plan() }
  apart.expand_items(items, folder, scope)
  apart.plan.finish()
  @plan.report_all(apart.plan.problems.keys())
  apart
}

fn Expander.expand_name(edit self, item: Item, pattern: [Node], scope: Scope) -> Subpath? {
  claim every gap: Gap {
    @reports(gap) == ((old self).reports(gap) or gap.is_in_name(item, pattern, scope))
  }

  claim @only_checks(old self, result is not none)
  claim if result is some(name) {
    expected.can_name(pattern, scope) and name.text == text_of(pattern, scope)
  }

  output = render(pattern, scope)
  prove every (line, fault) in output.faults {
    if fault is :missing_answer(label) {
      output.reports(line, label) and text_misses(pattern, scope, line, label)
    }
  }

  for at, (_, fault) in output.faults {
    invariant every gap: Gap {
      @reports(gap)
        == ((old self).reports(gap)
          or (gap.source == item.path
            and gap.line is none
            and any (_, done) in output.faults[..at] { done == :missing_answer(gap.label) }))
    }

    @report(item, fault)
  }

  if not output.faults.is_empty() { return none }

  check_fillings(pattern, scope) catch flaw {
    @report(item, :bad_name(output.text, flaw))
    return none
  }

  Subpath(output.text) catch bad {
    @report(item, :bad_name(bad.text, bad.flaw))
    return none
  }
}

fn Expander.expand_content(edit self, item: Item, place: Place, scope: Scope) -> Content? {
  claim every gap: Gap {
    @reports(gap) == ((old self).reports(gap) or gap.is_in_content(item, scope))
  }

  claim if is_parsed(item.kind) {
    @only_checks(
      old self,
      result is not none and expected.shape_for(item, spot_of(place), scope) is not none,
    )
  }

  claim if result is some(content)
      and expected.shape_for(item, spot_of(place), scope) is some(shape) {
    shape_of(content) == shape
  }

  match item.kind {
    :folder(mode, _) => :folder(mode)
    :verbatim(mode, seen) => :copied(mode, seen)
    :text(mode, nodes) => {
      output = render(nodes, scope)
      for at, (line, fault) in output.faults {
        invariant every gap: Gap {
          @reports(gap)
            == ((old self).reports(gap)
              or (gap.source == item.path
                and gap.line is some(on)
                and output.faults[..at].has((on, :missing_answer(gap.label)))))
        }

        @report(item, fault, line)
      }

      :text(mode, output.text)
    }
    :link(parsed) => {
      steps = try parsed
      has_two_meanings = @report_two_meanings(item, steps, scope)
      target = try @expand_target(item, steps, scope)
      if has_two_meanings { none } else { :link(targets.relocate(target, place.extra_levels)) }
    }
    :special => {
      @report(item, :special_file)
      none
    }
  }
}

// Reports each word in a target that has two meanings, and returns whether there's any. The nearer
// loop can't just win here, since a target has names that are outside that loop.
fn Expander.report_two_meanings(edit self, item: Item, steps: [Step], scope: Scope) -> Bool {
  claim every gap: Gap { @reports(gap) == (old self).reports(gap) }
  claim @only_checks(old self, not result)
  claim result == expected.target_has_two_meanings(steps, scope)

  markers = steps.flat_map(step => if step is :named(pattern) { pattern.markers } else { [] })
  var has_any = false
  for at, step in steps {
    invariant has_any == any done in steps[..at] {
      done is :named(name) and expected.name_has_two_meanings(name.nodes, markers, scope)
    }

    :named(pattern) = step else continue
    spec had_any = has_any
    for index, node in pattern.nodes {
      invariant has_any
        == (had_any or expected.name_has_two_meanings(pattern.nodes[..index], markers, scope))

      :fill(tag, _) = node else continue
      (word, _) = tag.key.cut('.')
      if scope.finds_two_meanings(word, markers) {
        @report(item, :two_meanings(word))
        has_any = true
      }
    }
  }

  has_any
}

// A target can be written as the template's entries are, so the markers in it are passed over.
fn Expander.expand_target(edit self, item: Item, steps: [Step], scope: Scope) -> Text? {
  claim every gap: Gap {
    @reports(gap) == ((old self).reports(gap) or gap.is_in_target(item, steps, scope))
  }

  claim @only_checks(old self, result is not none)
  claim if result is some(target) {
    expected.can_fill_target(steps, scope) and target == expected.parts_of(steps, scope).join("/")
  }

  var parts = List<Text>()
  for at, step in steps {
    invariant parts.size <= at and @only_checks(old self, parts.size == at)
    invariant if parts.size == at {
      expected.can_fill_target(steps[..at], scope)
        and parts == expected.parts_of(steps[..at], scope)
    }

    match step {
      :fixed(text) => parts.push(text)
      :named(pattern) => if @expand_name(item, pattern.nodes, scope) is some(name) {
        parts.push(name.text)
      }
    }
  }

  if parts.size == steps.size { parts.join("/") } else { none }
}
