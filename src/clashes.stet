// Two entries clash if they have the same path, or if one isn't a folder and is on the way to the
// other. A plan holds one entry for each path, so it comes upon most clashes as it's filled: the
// first kind in `Plan.add`, and the second in `Plan.finish`.
//
// What's in a folder whose name is taken never gets into the plan, since each entry might clash
// with its twin in the other folder, and bury the one clash that matters. It's planned apart, which
// finds its own clashes in the same way. That leaves those with the entries that reach into the
// folder by `folders`, for which `Plan.finish` calls `across_taken_folders`.
import ./entry { Entry }
import ./names { Ancestor, folders_above }
import ./problems { Problem }

// A clash is reported under the entry that found the path in use.
pub fn clash(path: Str, latecomer: Entry, holder: Entry) -> Problem {
  Problem { source: latecomer.source, fault: :clash(path, holder.source) }
}

// Takes a plan's entries, those that it left out, and the problems that it has so far.
pub fn across_taken_folders(
  kept: Map<Text, Entry>,
  left_out: [(Text, Entry)],
  reported: Set<Problem>,
) -> List<Problem> {
  claim every problem in result { problem.fault is :clash(_, _) }

  if left_out.all(((_, entry)) => entry.taken_folder is none) { return [] }

  var named = List<(Str, read Entry)>()
  for path, entry in kept {
    if entry.role is :own { named.push((path, entry)) }
  }

  for (path, entry) in left_out { named.push((path, entry)) }

  // What's in a taken folder comes last, so that it's the latecomer.
  named.sort_by(((_, entry)) => entry.taken_folder is not none)

  var found = List<Problem>(), holders = Map<Str, List<read Entry>>()
  for (path, one) in named {
    edit earlier = holders.get_or_insert(path, [])
    for other in earlier {
      // Another copy of the same folder may have met it first, and been reported the other way.
      if have_yet_to_meet(one, other) and not reported.has(clash(path, other, one)) {
        found.push(clash(path, one, other))
      }
    }

    if not earlier.any(other => clash_alike(one, other)) { earlier.push(one) }
  }

  for (path, one) in named {
    for on_the_way in folders_above(path, inside: one.folders.last()) {
      for other in holders.get(on_the_way) else [] {
        if not other.is_folder() and have_yet_to_meet(one, other) {
          found.push(clash(on_the_way, one, other))
        }
      }
    }
  }

  found
}

// Whether two entries that need the same path are still to be compared. That's when one is in a
// taken folder, and the other reaches into it from further up. If a folder of the template has that
// path, or one below it, for both, then they were in one plan or are in two folders that clash.
fn have_yet_to_meet(one: Entry, other: Entry) -> Bool {
  if one.taken_folder is none and other.taken_folder is none { return false }

  not one.folders.any(folder => {
    (is_apart_at(one, folder) or is_apart_at(other, folder)) and other.folders.has(folder)
  })
}

fn is_apart_at(entry: Entry, folder: Ancestor) -> Bool {
  entry.taken_folder is some(taken) and folder >= taken
}

// The copies of a repeated entry mostly have the same clashes. Only one of those is held, or the
// work would grow with the square of their number.
fn clash_alike(one: Entry, other: Entry) -> Bool {
  one.source == other.source
    and one.is_folder() == other.is_folder()
    and one.folders == other.folders
    and one.taken_folder == other.taken_folder
}
