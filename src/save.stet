// Writes a finished plan. The library builds the tree in a private folder beside the project,
// through open handles, and then syncs it and gives it its name with a rename that replaces
// nothing.
import file_trees
import io
import system { EntryMetadata, UnpackStep }
import ./plan { Entry, Mode, Plan }

pub fn save_project(plan: Plan, template: io.Folder, top_mode: Mode, project: Path) {
  proved require plan.problems.is_empty()

  paths = plan.entries.keys()
  keep = file_trees.Preserve { times: false, modes: true }
  var next = 0, copying: OpenSource? = none
  _ = file_trees.save_tree_preserving(
    project,
    tree_options(top_mode),
    keep,
    none,
    (_, edit bytes) => {
      if edit copying is some(source) {
        if not source.read_chunk(edit bytes) { copying = none }
        return :bytes
      }

      path = paths.get(next) else return :done
      next += 1
      entry = plan.entries[path]
      match entry.content {
        :folder(mode) => :folder(path, EntryMetadata { mode })
        :link(target) => :link(path, target, EntryMetadata {})
        :text(mode, text) => {
          bytes.extend(text)
          :file(path, EntryMetadata { mode })
        }
        :copied(mode, seen) => {
          copying = OpenSource { file: template.open(entry.source), seen }
          :file(path, EntryMetadata { mode })
        }
      }
    },
  )
}

// The library's default limits are for untrusted archives, so they're lifted.
fn tree_options(top_mode: Mode) -> system.TreeOptions {
  system.TreeOptions {
    max_total_bytes: Size.largest(),
    max_entries: Size.largest(),
    max_name_bytes: Size.largest(),
    max_depth: Size.largest(),
    special_files: :inside_links_or_reject,
    allow_control_chars: true,
    // Every entry has its own mode, so this decides only who may use the top folder.
    mode: 0o600 | (top_mode & 0o066),
  }
}

// A template file that's being copied a chunk at a time, so that it needn't fit in memory.
type OpenSource { file: io.File, seen: io.Stat, offset: Int = 0 }

// Returns false at the end. Fails if the file is no longer the one that the plan was made from.
fn OpenSource.read_chunk(edit self, edit bytes: List<u8>) -> Bool {
  size_before = bytes.size
  has_more = @file.read_more(@offset, edit bytes)
  @offset += bytes.size - size_before
  if @file.stat() != @seen { fail @file.error(:changed) }

  has_more
}
