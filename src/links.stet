// Finds the links in a plan that lead to nothing or loop. A link isn't blamed for another problem,
// so it's only reported if mending those couldn't put it right. Each kind is allowed for here:
// - An entry whose content has a problem has a stand-in, which `follow` counts as found.
// - One that couldn't be placed or worked out leaves a `Hole`, for `may_lack_entries`.
// - One that a clash kept out of the plan is put back by `best_of_each_path`.
//
// Two faults of a target are reported sooner, and leave a stand-in: expand.stet refuses one that
// can't be filled in, and `Plan.add` one that could lead out of the project.
import ./entry { Content, Entry, Role }
import ./names { Place, folder_of, folders_above }
import ./plan { Plan }
import ./problems { Fault, Problem }
import ./render { makes_folders }
import ./syntax { Node }

const max_links_followed = 40  // Linux gives up after this many.

type Outcome = found | missing_from(folder: Text) | through_file | endless

// Where an entry might have gone, if a problem hadn't kept it from being worked out.
pub type Hole = directly_in(folder: Text) | anywhere_below(folder: Text)

pub fn hole_for(name: [Node], folder: Place) -> Hole {
  if name.any(node => makes_folders(node)) {
    :anywhere_below(folder.path)
  } else {
    :directly_in(folder.path)
  }
}

pub spec fn all_work(entries: Map<Text, Entry>) -> Bool {
  every path, entry in entries { works(entries, path, entry) }
}

spec fn works(entries: Map<Text, Entry>, path: Str, entry: Entry) -> Bool {
  if entry.content is :link(_) { follow(entries, path) is :found }
}

pub fn find_broken(plan: Plan, holes: Set<Hole>) -> List<Problem> {
  claim every problem in result { problem.fault is not :missing_answer(_) }

  // A plan without problems is checked as it is.
  claim if result.is_empty() and plan.problems.is_empty() and holes.is_empty() {
    all_work(plan.entries)
  }

  if plan.problems.any(problem => problem.fault is :clash(_, _)) {
    broken_among(best_of_each_path(plan), holes)
  } else {
    broken_among(plan.entries, holes)
  }
}

fn broken_among(entries: Map<Text, Entry>, holes: Set<Hole>) -> List<Problem> {
  claim every problem in result { problem.fault is not :missing_answer(_) }
  claim if result.is_empty() and holes.is_empty() { all_work(entries) }

  var broken = List<Problem>()
  for path, entry in entries {
    :link(target) = entry.content else continue
    fault: Fault = match follow(entries, path) {
      :found => continue
      :missing_from(folder) if may_lack_entries(entries, holes, folder) => continue
      :missing_from(_) | :through_file => :link_dangles(target)
      :endless => :link_loops(target)
    }

    broken.push(Problem { source: entry.source, fault })
  }

  broken
}

// Follows the link at `path` as Linux will once the project exists, starting in its own folder.
fn follow(entries: Map<Text, Entry>, path: Str) -> Outcome {
  var folders = path.split('/').list(), links_followed = 0
  var steps_left = folders.split_off(folders.size - 1)
  while steps_left.pop() is some(step) {
    if step is "" | "." { continue }
    if step == ".." {
      _ = folders.pop() else panic("no link in a plan leads above the project")
      continue
    }

    folder = folders.join("/")
    entry = entries.get(names.join(folder, step)) else return :missing_from(folder)
    match entry.content {
      :stand_in => return :found
      :folder(_) => folders.push(step)
      :text(_, _) | :copied(_, _) => if not steps_left.is_empty() { return :through_file }
      :link(target) => {
        if links_followed == max_links_followed { return :endless }
        links_followed += 1
        steps_left.append(target.split('/').list().reversed())
      }
    }
  }

  :found
}

// Whether mending some problem might put more in a folder. One that's only on the way may turn out
// to be an entry that's missing from the folder above.
fn may_lack_entries(entries: Map<Text, Entry>, holes: Set<Hole>, folder: Str) -> Bool {
  claim if holes.is_empty() { not result }

  var above = folder, is_shared = true
  loop {
    if holes.has(:anywhere_below(above)) { return true }
    if is_shared and holes.has(:directly_in(above)) { return true }
    if above.is_empty() { return false }

    is_shared = is_shared and entries[above].role is :on_the_way
    above = folder_of(above) else ""
  }
}

// For each path, what would do a link most good among the entries that have it, whichever of them
// is kept. So a link that's broken among these is broken apart from any clash. Files are empty.
fn best_of_each_path(plan: Plan) -> Map<Text, Entry> {
  var best = Map<Text, Entry>()
  for path, entry in plan.entries { offer(edit best, path, entry) }
  for (path, entry) in plan.left_out { offer(edit best, path, entry) }

  for path in best.keys() {
    on_the_way = Entry.on_the_way(best[path].source)
    for folder in folders_above(path) {
      was_there = best.has(folder)
      offer(edit best, folder, on_the_way)
      if was_there { break }  // That one makes its own way.
    }
  }

  best
}

fn offer(edit best: Map<Text, Entry>, path: Str, entry: Entry) {
  offered = match entry.content {
    :folder(_) | :link(_) | :stand_in => entry
    :text(_, _) | :copied(_, _) => Entry { source: entry.source, content: :text(0, "") }
  }

  edit kept = best.get_or_insert(path, offered)
  if kept.content is :link(_) or offered.content is :link(_) {
    // Nothing is known of where a path leads, if it may or may not be this link.
    if kept.content != offered.content { kept = Entry { source: kept.source, content: :stand_in } }
  } else if rank(offered.content, offered.role) > rank(kept.content, kept.role) {
    kept = offered
  }
}

// A file only lets a link end at its path, a folder also lets it go on, and a stand-in lets it
// lead anywhere. The template's own folder comes above one on the way because those two don't
// clash: they're one folder, the template's, and `may_lack_entries` has to know that.
table rank(content: Content, role: Role) -> Int {
  :stand_in  | _           => 3
  :folder(_) | :own        => 2
  :folder(_) | :on_the_way => 1
  _          | _           => 0
}
