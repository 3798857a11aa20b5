// Looks at the entries that a clash has kept out of a plan, so that it misleads no other check.
import ./names { folder_of }
import ./plan { Entry, Plan }

// For each path, what would do a link most good among the entries that have it, whichever of them
// is kept. So a link that's broken among these is broken apart from any clash. Files are empty.
pub fn best_for_links(plan: Plan) -> Map<Text, Entry> {
  var best = Map<Text, Entry>()
  for path, entry in plan.entries { offer(edit best, path, entry) }
  for other in plan.left_out { offer(edit best, other.path, other.entry) }

  for path in best.keys() {
    on_the_way = Entry.on_the_way(best[path].source)
    var below = path[..]
    while folder_of(below) is some(folder) {
      was_there = best.has(folder)
      offer(edit best, folder, on_the_way)
      if was_there { break }  // That one makes its own way.
      below = folder
    }
  }

  best
}

fn offer(edit best: Map<Text, Entry>, path: Str, entry: Entry) {
  offered = match entry.content {
    :folder(_) | :link(_) => entry
    :text(_, _) | :copied(_, _) => Entry { source: entry.source, content: :text(0, "") }
  }

  edit kept = best.get_or_insert(path, offered)
  if kept.content is :link(_) or offered.content is :link(_) {
    // Nothing is known of where a path leads, if it may or may not be this link.
    if kept.content != offered.content { kept = Entry.stand_in(kept.source) }
  } else if rank(offered) > rank(kept) {
    kept = offered
  }
}

fn rank(entry: Entry) -> Int {
  match entry.role {
    :stand_in => 3
    :own if entry.content is :folder(_) => 2
    :on_the_way => 1
    :own => 0
  }
}
