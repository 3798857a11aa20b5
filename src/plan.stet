// The whole new project, worked out in memory, along with whatever stands in its way.
import io
import system
import ./names { Place, Subpath, folder_of, is_inside }
import ./problems { Problem }

// The permission bits and the sticky bit.
pub type Mode = Int where 0 <= it <= 0o1777

pub type Content =
  | folder(Mode)
  | text(Mode, Text)
  | link(target: Text)
  | copied(Mode, seen: io.Stat)  // the bytes of the source, which has to be as it was seen

// A folder that's `on_the_way` is only there because a name, such as com/acme, leads through it.
pub type Role = own | stand_in | on_the_way

// `source` is the path in the template that this came from.
pub data Entry { source: Text, content: Content, role: Role = :own }

// An empty folder that holds the name of an entry with a problem, so that a clash is still found.
pub fn Entry.stand_in(source: Str) -> Entry {
  Entry { source, content: :folder(0), role: :stand_in }
}

fn Entry.is_folder(self) -> Bool { @content is :folder(_) and @role is not :stand_in }

// `entries` is keyed by the path in the project, in the order that they were added. `requested` has
// the path of every call of `add`, whether or not it was accepted.
pub type Plan {
  pub readonly entries: Map<Text, Entry> = Map(),
  pub readonly problems: Set<Problem> = Set(),
  requested: ProofOnly<List<Text>> = proof_only([]),
}
  // Nothing lands outside the project.
  claim every path, _ in @entries { is_inside(path.bytes) }
  // A link's target is relative, goes up no further than the top, and then only goes down.
  claim every path, entry in @entries {
    if entry.content is :link(target) { system.climbs_within(path, target) }
  }
  // No path is left out, and each that was asked for twice has a clash reported, whatever else is
  // wrong.
  claim every path in @requested { @entries.has(path) }
  claim every path in @requested {
    @requested.count(other => other == path) == 1
      or any problem in @problems { problem.fault is :clash(taken, _) and taken == path }
  }

pub fn Plan.new() -> Plan { Plan {} }

pub fn Plan.report(edit self, problem: Problem) {
  claim @problems.has(problem) and @problems.has_all(old @problems)
  claim every other: Problem {
    @problems.has(other) == (other == problem or (old @problems).has(other))
  }

  @problems.add(problem)
}

pub fn Plan.report_all(edit self, found: [Problem]) {
  claim every other: Problem {
    @problems.has(other) == (found.has(other) or (old @problems).has(other))
  }

  for problem in found { @report(problem) }
}

// Adds an entry, or else reports a clash or a link that leads out, and returns false.
pub fn Plan.add(edit self, folder: Place, name: Subpath, take entry: Entry) -> Bool {
  // A file or a folder always gets a path that's free, and no entry is ever replaced.
  claim if (old entry).content is not :link(_) {
    result == not (old @entries).has(folder.child(name).path)
  }

  claim if result { @entries.get(folder.child(name).path) == old entry }
  claim every path, earlier in old @entries { @entries.get(path) == earlier }

  // A refusal is always reported, and no earlier problem is forgotten.
  claim (result or not @problems.is_empty()) and @problems.has_all(old @problems)

  path = folder.child(name).path
  @requested = proof_only(@requested + [path])
  if @entries.get(path) is some(first) {
    @problems.add(Problem { source: entry.source, fault: :clash(path, first.source) })
    return false
  }

  if entry.content is :link(target) and not system.climbs_within(path, target) {
    @problems.add(Problem { source: entry.source, fault: :link_leaves(target) })
    @entries[path] = Entry.stand_in(entry.source)
    return false
  }

  @entries[path] = entry
  true
}

// Adds each folder that an entry is below, unless it's an entry itself, and reports a clash with
// whatever else is in its place. This comes after all the entries, so their order doesn't matter.
pub fn Plan.add_folders_on_the_way(edit self) {
  var needed = Map<Text, Entry>()
  for path, entry in @entries {
    var below: Str = path
    while folder_of(below) is some(folder) {
      if @entries.get(folder) is some(other) {
        if not other.is_folder() {
          @problems.add(Problem { source: entry.source, fault: :clash(folder, other.source) })
        }

        break
      }

      if not needed.has(folder) {
        needed[folder] = Entry { source: entry.source, content: :folder(0o755), role: :on_the_way }
      }

      below = folder
    }
  }

  for path, entry in take needed { @entries[path] = entry }
}

// Whether something else has the place of a folder that a path goes through.
pub fn Plan.is_blocked(self, path: Str) -> Bool {
  var below = path
  while folder_of(below) is some(folder) {
    if not @entries[folder].is_folder() { return true }
    below = folder
  }

  false
}
