// Reads a template folder into memory. No link in it is followed.
import file_details
import io
import unix
import ./names
import ./plan { Mode }

pub data Template { mode: Mode, items: List<Item> }

// `path` is relative to the top of the template.
pub data Item { path: Text, name: Text, kind: Kind }

pub type Kind = folder(Mode, List<Item>) | file(Mode, io.Stat) | special

pub fn read(top: io.Folder) -> Template {
  Template { mode: mode_of(file_details.metadata_of(top)), items: read_items(top, "") }
}

// The set-ID bits are left behind, since they would lend the rights of whoever ran the program.
fn mode_of(metadata: unix.Metadata) -> Mode { metadata.mode & 0o1777 }

fn read_items(folder: io.Folder, folder_path: Str) -> List<Item> {
  var items = List<Item>()
  for name in folder.list_names() {
    path = names.join(folder_path, name)
    if path == ".git" { continue }  // This is the template's own history.

    items.push(Item { path, name, kind: read_kind(folder, name, path) })
  }

  items
}

fn read_kind(folder: io.Folder, name: Str, path: Str) -> Kind {
  metadata = file_details.metadata_in(folder, name) else fail folder.error(name, :missing)
  match metadata.kind {
    :folder => :folder(mode_of(metadata), read_items(folder.subfolder(name), path))
    :file => :file(mode_of(metadata), folder.open(name).stat())
    else => :special
  }
}
