// Looks at the entries that a clash has kept out of a plan, so that it hides no other clash.
import ./entry { Entry }
import ./names { Ancestor, folders_above }
import ./plan { Plan }
import ./problems { Problem }

// What matters of an entry in a clash. The copies of a repeated entry are mostly equal in this.
type Rival { source: Str, is_folder: Bool, folders: [Ancestor], taken: Ancestor? }

fn Rival.new(entry: Entry, taken: Ancestor?) -> Rival {
  Rival { source: entry.source, is_folder: entry.is_folder(), folders: entry.folders, taken }
}

fn Rival.is_apart_at(self, folder: Ancestor) -> Bool { @taken is some(taken) and folder >= taken }

// Whether two entries that need the same path are still to be compared. They aren't if they were in
// one plan, or are in two folders that clash, where they could bury the one clash that matters.
fn Rival.meets(self, other: Rival) -> Bool {
  (@taken is not none or other.taken is not none) and not @folders.any(folder => {
    (@is_apart_at(folder) or other.is_apart_at(folder)) and other.folders.has(folder)
  })
}

// The clashes between what's in a folder whose name is taken and what reaches there by `folders`.
pub fn in_taken_folders(plan: Plan) -> List<Problem> {
  claim every problem in result { problem.fault is :clash(_, _) }

  if plan.left_out.all(other => other.taken is none) { return [] }

  var named = List<(Str, Rival)>()
  for path, entry in plan.entries {
    if entry.role is not :on_the_way { named.push((path, Rival(entry, none))) }
  }

  for other in plan.left_out { named.push((other.path, Rival(other.entry, other.taken))) }

  // What's in a taken folder comes last, so that it's what a clash is reported under.
  named.sort_by(((_, rival)) => rival.taken is not none)

  var found = List<Problem>(), rivals = Map<Str, List<Rival>>()
  for (path, one) in named {
    edit earlier = rivals.get_or_insert(path, [])
    for other in earlier {
      // Another copy of the same folder may have met it first, and been reported the other way.
      if one.meets(other) and not plan.problems.has(clash(path, other, one)) {
        found.push(clash(path, one, other))
      }
    }

    earlier.push_unique(one)
  }

  for (path, one) in named {
    for on_the_way in folders_above(path, inside: one.folders.last()) {
      for other in rivals.get(on_the_way) else [] {
        if not other.is_folder and one.meets(other) { found.push(clash(on_the_way, one, other)) }
      }
    }
  }

  found
}

fn clash(path: Str, one: Rival, other: Rival) -> Problem {
  Problem { source: one.source, fault: :clash(path, other.source) }
}
