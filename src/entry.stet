// One file, folder or link of the new project.
import io
import ./names { Ancestor }

// The permission bits and the sticky bit.
pub type Mode = Int where 0 <= it <= 0o1777

// A `stand_in` holds the name of an entry whose content has a problem, so that a clash with it is
// still found. It could turn out to be anything.
pub type Content =
  | folder(Mode)
  | text(Mode, Text)
  | link(target: Text)
  | copied(Mode, seen: io.Stat)  // the bytes of the source, which has to be as it was seen
  | stand_in

// A folder that's `on_the_way` is only there because a name, such as com/acme, leads through it.
pub type Role = own | on_the_way

// `source` is the path in the template that this came from. `folders` has what each of the
// template's folders that it's in became, from the top down, and `taken_folder` is the first of
// those whose name another entry had taken.
pub data Entry {
  source: Text,
  content: Content,
  role: Role = :own,
  folders: List<Ancestor> = [],
  taken_folder: Ancestor? = none,
}

pub fn Entry.on_the_way(source: Str) -> Entry {
  Entry { source, content: :folder(0o755), role: :on_the_way }
}

pub fn Entry.is_folder(self) -> Bool { @content is :folder(_) }
