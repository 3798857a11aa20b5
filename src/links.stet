// Follows a path through a plan, as Linux will once the project exists.
import ./entry { Entry }
import ./names

const max_links_followed = 40  // Linux gives up after this many.

pub type Outcome = found | missing_from(folder: Text) | through_file | endless

pub spec fn all_work(entries: Map<Text, Entry>) -> Bool {
  every path, entry in entries { works(entries, path, entry) }
}

pub spec fn works(entries: Map<Text, Entry>, path: Str, entry: Entry) -> Bool {
  if entry.content is :link(_) { follow(entries, path) is :found }
}

// Starts in the link's own folder. A stand-in could turn out to be anything, so whatever reaches
// one counts as found.
pub fn follow(entries: Map<Text, Entry>, path: Str) -> Outcome {
  var folders = path.split('/').list(), links_followed = 0
  var steps_left = folders.split_off(folders.size - 1)
  while steps_left.pop() is some(step) {
    if step is "" | "." { continue }
    if step == ".." {
      _ = folders.pop() else panic("no link in a plan leads above the project")
      continue
    }

    folder = folders.join("/")
    entry = entries.get(names.join(folder, step)) else return :missing_from(folder)
    match entry.content {
      :stand_in => return :found
      :folder(_) => folders.push(step)
      :text(_, _) | :copied(_, _) => if not steps_left.is_empty() { return :through_file }
      :link(target) => {
        if links_followed == max_links_followed { return :endless }
        links_followed += 1
        steps_left.append(target.split('/').list().reversed())
      }
    }
  }

  :found
}
