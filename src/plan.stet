// The whole new project, worked out in memory, along with whatever stands in its way.
import system
import ./clashes { clash }
import ./entry { Entry }
import ./names { Ancestor, Place, Subpath, folder_of, folders_above, is_inside }
import ./problems { Problem }

// `entries` is keyed by the path in the project, in the order that they were added. `requested` has
// the path of every call of `add`, whether or not it was accepted. `left_out` has each entry whose
// path was taken, and all that's in such a folder.
pub type Plan {
  pub readonly entries: Map<Text, Entry> = Map(),
  pub readonly problems: Set<Problem> = Set(),
  pub readonly left_out: List<(Text, Entry)> = [],
  requested: ProofOnly<List<Text>> = proof_only([]),
}
  // Nothing lands outside the project.
  claim every path, _ in @entries { is_inside(path.bytes) }
  // A link's target is relative, goes up no further than the top, and then only goes down.
  claim every path, entry in @entries {
    if entry.content is :link(target) { system.climbs_within(path, target) }
  }
  // A folder that's only on the way has mode 755, and has something in it.
  claim every path, entry in @entries {
    if entry.role is :on_the_way {
      entry.content == :folder(0o755) and any inner, _ in @entries { folder_of(inner) == path }
    }
  }
  // No path is left out, and each that was asked for twice has a clash reported, whatever else is
  // wrong.
  claim every path in @requested { @entries.has(path) }
  claim every path in @requested {
    @requested.count(other => other == path) == 1
      or any problem in @problems { problem.fault is :clash(taken, _) and taken == path }
  }

pub spec fn Plan.named_entries(self) -> [MapEntry<Text, Entry>] {
  @entries.entry_list().filter(pair => pair.value.role is not :on_the_way)
}

// Whether each entry is at the top, or else directly in a folder that's an entry too.
pub spec fn is_tree(entries: Map<Text, Entry>) -> Bool {
  every path, _ in entries { is_in_folder(entries, path) }
}

spec fn is_in_folder(entries: Map<Text, Entry>, path: Str) -> Bool {
  if folder_of(path) is some(folder) {
    entries.get(folder) is some(Entry { content: :folder(_), .. })
  }
}

pub fn Plan.new() -> Plan { Plan {} }

pub fn Plan.report(edit self, problem: Problem) {
  claim @problems.has(problem) and @problems.has_all(old @problems)
  claim every other: Problem {
    @problems.has(other) == (other == problem or (old @problems).has(other))
  }

  @problems.add(problem)
}

pub fn Plan.report_all(edit self, found: [Problem]) {
  claim every other: Problem {
    @problems.has(other) == (found.has(other) or (old @problems).has(other))
  }

  for problem in found { @report(problem) }
}

// Adds an entry, or else reports a clash or a link that leads out, and returns false.
pub fn Plan.add(edit self, folder: Place, name: Subpath, take entry: Entry) -> Bool {
  proved require entry.role is not :on_the_way

  // A file or a folder always gets a path that's free, and no entry is ever replaced.
  claim if (old entry).content is not :link(_) {
    result == not (old @entries).has(folder.child(name).path)
  }

  claim if result { @entries.get(folder.child(name).path) == old entry }
  claim if result {
    identical(
      @named_entries(),
      (old self).named_entries() + [MapEntry { key: folder.child(name).path, value: old entry }],
    )
  }

  claim every path, earlier in old @entries { @entries.get(path) == earlier }

  // A refusal is always reported, and no earlier problem is forgotten.
  claim (result or not @problems.is_empty()) and @problems.has_all(old @problems)

  path = folder.path_of(name)
  @requested = proof_only(@requested + [path])
  if @entries.get(path) is some(holder) {
    @problems.add(clash(path, entry, holder))
    @left_out.push((path, entry))
    return false
  }

  if entry.content is :link(target) and not system.climbs_within(path, target) {
    @problems.add(Problem { source: entry.source, fault: :link_leaves(target) })
    @entries[path] = Entry { ..entry, content: :stand_in }
    return false
  }

  @entries[path] = entry
  true
}

// Keeps what was planned apart for a folder whose name is taken.
pub fn Plan.leave_out(edit self, folder: Place, apart: Plan) {
  taken_folder = Ancestor(folder.path)
  for path, entry in apart.entries {
    if entry.role is :own { @left_out.push((path, Entry { ..entry, taken_folder })) }
  }

  for (path, entry) in apart.left_out { @left_out.push((path, Entry { ..entry, taken_folder })) }
}

// Adds the folders and reports the clashes that only show once every entry is known.
pub fn Plan.finish(edit self) {
  claim @is_finished_from(old self)

  @add_folders_on_the_way()
  @report_all(clashes.across_taken_folders(@entries, @left_out, @problems))
}

// Nothing has been added since `before` but folders on the way, and clashes. Unless there's a
// problem, each entry is in a folder.
pub spec fn Plan.is_finished_from(self, before: Plan) -> Bool {
  identical(@named_entries(), before.named_entries())
    and @problems.has_all(before.problems)
    and (every problem in @problems {
      before.problems.has(problem) or problem.fault is :clash(_, _)
    })
    and if @problems.is_empty() { before.problems.is_empty() and is_tree(@entries) }
}

// Adds each folder that an entry is below, unless it's an entry itself, and reports a clash with
// whatever else is in its place. This comes after all the entries, so their order doesn't matter.
fn Plan.add_folders_on_the_way(edit self) {
  claim @is_finished_from(old self)

  paths = @entries.keys()
  for at, path in paths {
    invariant every other in paths { @entries.has(other) }
    invariant if @problems.is_empty() {
      every other, _ in @entries { paths[at..].has(other) or is_in_folder(@entries, other) }
    }

    @make_way_for(path)
  }
}

// Goes up from an entry as far as the next one that the template names, which makes its own way.
fn Plan.make_way_for(edit self, path: Str) {
  proved require @entries.has(path)

  claim @has_made_way(old self, path, none)

  spec var below = path
  for folder in folders_above(path) {
    invariant _rest.inside is none and _rest.reached == below
    invariant @entries.has(below) and @has_made_way(old self, path, below)

    // The climb skips no folder.
    prove folder_of(below) == folder
    spec below = folder
    match @entries.get(folder) {
      none => @entries[folder] = Entry.on_the_way(@entries[path].source)
      some(holder) if holder.role is :on_the_way => {}
      some(holder) => {
        if not holder.is_folder() { @problems.add(clash(folder, @entries[path], holder)) }
        return
      }
    }
  }
}

// Nothing has been added since `before` but folders on the way, and clashes. Unless there's a
// problem, `path` and each of those folders is in a folder, apart from the one that's `pending`.
spec fn Plan.has_made_way(self, before: Plan, path: Str, pending: Str?) -> Bool {
  identical(@named_entries(), before.named_entries())
    and (every other, entry in before.entries { @entries.get(other) == entry })
    and @problems.has_all(before.problems)
    and (every problem in @problems {
      before.problems.has(problem) or problem.fault is :clash(_, _)
    })
    and if @problems.is_empty() {
      before.problems.is_empty() and every other, _ in @entries {
        if other == path or not before.entries.has(other) {
          other == pending or is_in_folder(@entries, other)
        }
      }
    }
}
