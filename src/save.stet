// Writes a finished plan. The library builds the tree in a private folder beside the project,
// through open handles, and then syncs it and gives it its name with a rename that replaces
// nothing.
import file_trees
import io
import system { EntryMetadata, UnpackStep }
import ./entry { Content, Entry, Mode }
import ./plan { Plan }

// The step that tells the library to make an entry.
spec fn step_for(path: Text, content: Content) -> UnpackStep {
  match content {
    :folder(mode) => :folder(path, EntryMetadata { mode })
    :text(mode, _) | :copied(mode, _) => :file(path, EntryMetadata { mode })
    :link(target) => :link(path, target, EntryMetadata {})
    :stand_in => :done  // No step makes one.
  }
}

spec fn steps_for(plan: Plan) -> [UnpackStep] {
  plan.entries.keys().sorted().map(path => step_for(path, plan.entries[path].content))
}

// The top folder's mode, before the umask. The library lets whoever may read it enter it too, and
// gives it no sticky bit.
spec fn top_mode_from(options: system.TreeOptions) -> Int {
  options.mode | ((options.mode & 0o444) >> 2)
}

// Whether a folder lets its group or others do nothing that `original` doesn't. Without its sticky
// bit, those who may write could remove each other's files.
spec fn is_no_more_open(mode: Int, original: Mode) -> Bool {
  (mode & 0o077 & ~original) == 0 and if (original & 0o1000) != 0 { (mode & 0o022) == 0 }
}

pub fn save_project(plan: Plan, template: io.Folder, top_mode: Mode, project: Path) {
  proved require plan.problems.is_empty()

  // The disk is only changed by one save of a tree, at the project's path, which replaces nothing.
  claim never uses files except [files.read, file_trees.save_tree_preserving]
  claim file_trees.save_tree_preserving.calls.size <= 1
  claim before file_trees.save_tree_preserving(to, options, keep, _, _) {
    to == project
      and keep.modes
      and options.durable
      and not options.replace_target
      and not options.allow_empty_target
      and options.links_anywhere is none
  }

  // The top folder is no more open than the template's, and stays open to those who could read and
  // enter that.
  claim before file_trees.save_tree_preserving(_, options, _, _, _) {
    is_no_more_open(top_mode_from(options), top_mode) and every access in [0o050, 0o005] {
      if (top_mode & access) == access { (top_mode_from(options) & access) == access }
    }
  }

  // The library's steps all come from one feeder of this plan, which has got to its end if the save
  // succeeds.
  claim Feeder.new.calls.size <= 1
  claim before Feeder.new(fed) { identical(fed, plan) }
  claim before Feeder.finish(finished) { identical(finished.plan, plan) }
  claim if succeeds { Feeder.finish returned _ }

  keep = file_trees.Preserve { times: false, modes: true }
  var feeder = Feeder(plan)
  _ = file_trees.save_tree_preserving(
    project,
    tree_options(top_mode),
    keep,
    none,
    (_, edit bytes) => {
      // Each step is passed on as it is, with its bytes.
      claim Feeder.next_step.calls.size <= 1
      claim if succeeds {
        any Feeder.next_step(_, from, added) returned step {
          from.name == template.name and result == step and bytes == added
        }
      }

      feeder.next_step(template, edit bytes)
    },
  )

  feeder.finish()
}

// Hands a plan to the library a step at a time. `given` has each step so far that starts an entry.
type Feeder {
  plan: read Plan,
  paths: List<Text>,
  started: Size = 0,
  copying: OpenSource? = none,
  given: ProofOnly<List<UnpackStep>> = proof_only([]),
}
  claim @paths == @plan.entries.keys().sorted() and @started <= @paths.size
  claim @given == steps_for(@plan)[..@started]

// Sorting puts each folder before what's in it, as the library needs.
fn Feeder.new(plan: Plan) -> Feeder { Feeder { plan, paths: plan.entries.keys().sorted() } }

// This does nothing as it runs. Its caller has to prove that the whole plan was handed over.
fn Feeder.finish(self) {
  proved require @given == steps_for(@plan) and @copying is none
}

fn Feeder.next_step(edit self, template: io.Folder, edit bytes: List<u8>) -> UnpackStep {
  claim never uses files except [files.read]
  claim identical(@plan, old @plan)
  claim if succeeds {
    @given == if result is :bytes | :done { old @given } else { old @given + [result] }
  }

  claim if succeeds and result is :done { @given == steps_for(@plan) and @copying is none }

  // An entry starts with its whole text, or else with its own source open at the first byte.
  claim if succeeds and old @copying is none {
    match if @paths.get(old @started) is some(path) { @plan.entries.get(path) } else { none } {
      some(Entry { content: :text(_, text), .. }) =>
        bytes == old bytes + text.bytes and @copying is none
      some(Entry { content: :copied(_, seen), source, .. }) => bytes == old bytes
        and @copying is some(opened)
        and opened.file.name == template.name_of(source)
        and opened.seen == seen
        and opened.offset == 0
      else => bytes == old bytes and @copying is none
    }
  }

  // A copy then goes on to the source's last byte, with none skipped, changed or repeated.
  claim every contents: List<u8> {
    if succeeds
        and old @copying is some(was)
        and io.holds(was.file.name, contents)
        and was.offset <= contents.size {
      result is :bytes and match @copying {
        some(now) => now.file.name == was.file.name
          and was.offset < now.offset <= contents.size
          and bytes == old bytes + contents[was.offset..now.offset]
        none => bytes == old bytes + contents[was.offset..]
      }
    }
  }

  if edit @copying is some(source) {
    if not source.read_chunk(edit bytes) { @copying = none }
    return :bytes
  }

  path = @paths.get(@started) else return :done
  entry = @plan.entries[path]
  step: UnpackStep = match entry.content {
    :folder(mode) => :folder(path, EntryMetadata { mode })
    :link(target) => :link(path, target, EntryMetadata {})
    :text(mode, text) => {
      bytes.extend(text)
      :file(path, EntryMetadata { mode })
    }
    :copied(mode, seen) => {
      @copying = OpenSource { file: template.open(entry.source), seen }
      :file(path, EntryMetadata { mode })
    }
    :stand_in => panic("a plan without problems has no stand-in")
  }

  @started += 1
  @given = proof_only(@given + [step])
  step
}

// The library's default limits are for untrusted archives, so they're lifted.
fn tree_options(top_mode: Mode) -> system.TreeOptions {
  system.TreeOptions {
    max_total_bytes: Size.largest(),
    max_entries: Size.largest(),
    max_name_bytes: Size.largest(),
    max_depth: Size.largest(),
    special_files: :inside_links_or_reject,
    allow_control_chars: true,
    // Every entry has its own mode, so this decides only who may use the top folder.
    mode: 0o600 | shared_access(top_mode),
  }
}

// The bits for the group and others to read and write, less any that would let them do more in the
// project than in the template.
fn shared_access(top_mode: Mode) -> Int {
  may_enter = top_mode & 0o011
  is_sticky = (top_mode & 0o1000) != 0
  top_mode & ((may_enter << 2) | if is_sticky { 0 } else { 0o022 })
}

// A template file that's being copied a chunk at a time, so that it needn't fit in memory.
type OpenSource { file: io.File, seen: io.Stat, offset: Offset = 0 }

type Offset = Int where it >= 0

const max_chunk_bytes = 256 * 1024

// Returns false at the end. Fails if the file is no longer the one that the plan was made from.
fn OpenSource.read_chunk(edit self, edit bytes: List<u8>) -> Bool {
  // With room for one byte too many, a small file's first read also finds its end.
  room = (@seen.size + 1).clamp(1, max_chunk_bytes)
  start = bytes.size
  bytes.grow_by(room, 0)
  count = @file.read_at(@offset, edit bytes[start..])
  bytes.truncate(start + count)
  @offset += count
  if @file.stat() != @seen { fail @file.error(:changed) }

  count == room
}
