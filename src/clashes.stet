// Looks at the entries that a clash has kept out of a plan, so that it hides no other clash and
// makes no good link look broken.
import ./entry { Entry }
import ./names { folder_of }
import ./plan { Plan }
import ./problems { Problem }

// What matters of an entry in a clash. The copies of a repeated entry are mostly equal in this.
type Rival { source: Str, is_folder: Bool, folders: [Size], taken: Size? }

fn Rival.new(entry: Entry, taken: Size?) -> Rival {
  Rival { source: entry.source, is_folder: entry.is_folder(), folders: entry.folders, taken }
}

fn Rival.is_apart_at(self, folder: Size) -> Bool { @taken is some(size) and folder >= size }

// Whether two entries that need the same path are still to be compared. They aren't if they were in
// one plan, or are in two folders that clash, where they could bury the one clash that matters.
fn Rival.meets(self, other: Rival) -> Bool {
  (@taken is not none or other.taken is not none) and not @folders.any(folder => {
    (@is_apart_at(folder) or other.is_apart_at(folder)) and other.folders.has(folder)
  })
}

// The clashes between what's in a folder whose name is taken and what reaches there by `folders`.
pub fn in_taken_folders(plan: Plan) -> List<Problem> {
  claim every problem in result { problem.fault is :clash(_, _) }

  if plan.left_out.all(other => other.taken is none) { return [] }

  var named = List<(Str, Rival)>()
  for path, entry in plan.entries {
    if entry.role is not :on_the_way { named.push((path, Rival(entry, none))) }
  }

  for other in plan.left_out { named.push((other.path, Rival(other.entry, other.taken))) }

  // What's in a taken folder comes last, so that it's what a clash is reported under.
  named.sort_by(((_, rival)) => rival.taken is not none)

  var found = List<Problem>(), rivals = Map<Str, List<Rival>>()
  for (path, one) in named {
    edit earlier = rivals.get_or_insert(path, [])
    for other in earlier {
      // Another copy of the same folder may have met it first, and been reported the other way.
      if one.meets(other) and not plan.problems.has(clash(path, other, one)) {
        found.push(clash(path, one, other))
      }
    }

    earlier.push_unique(one)
  }

  for (path, one) in named {
    var below = path
    while folder_of(below) is some(on_the_way) and on_the_way.size != one.folders.last() {
      for other in rivals.get(on_the_way) else [] {
        if not other.is_folder and one.meets(other) { found.push(clash(on_the_way, one, other)) }
      }

      below = on_the_way
    }
  }

  found
}

fn clash(path: Str, one: Rival, other: Rival) -> Problem {
  Problem { source: one.source, fault: :clash(path, other.source) }
}

// For each path, what would do a link most good among the entries that have it, whichever of them
// is kept. So a link that's broken among these is broken apart from any clash. Files are empty.
pub fn best_for_links(plan: Plan) -> Map<Text, Entry> {
  var best = Map<Text, Entry>()
  for path, entry in plan.entries { offer(edit best, path, entry) }
  for other in plan.left_out { offer(edit best, other.path, other.entry) }

  for path in best.keys() {
    on_the_way = Entry.on_the_way(best[path].source)
    var below = path[..]
    while folder_of(below) is some(folder) {
      was_there = best.has(folder)
      offer(edit best, folder, on_the_way)
      if was_there { break }  // That one makes its own way.
      below = folder
    }
  }

  best
}

fn offer(edit best: Map<Text, Entry>, path: Str, entry: Entry) {
  offered = match entry.content {
    :folder(_) | :link(_) | :stand_in => entry
    :text(_, _) | :copied(_, _) => Entry { source: entry.source, content: :text(0, "") }
  }

  edit kept = best.get_or_insert(path, offered)
  if kept.content is :link(_) or offered.content is :link(_) {
    // Nothing is known of where a path leads, if it may or may not be this link.
    if kept.content != offered.content { kept = Entry { source: kept.source, content: :stand_in } }
  } else if rank(offered) > rank(kept) {
    kept = offered
  }
}

fn rank(entry: Entry) -> Int {
  match entry.role {
    _ if entry.content is :stand_in => 3
    :own if entry.content is :folder(_) => 2
    :on_the_way => 1
    :own => 0
  }
}
