// What can be wrong with a template and its answers, and how each is worded for the user.
import ./names

// `source` is a path in the template.
pub data Problem { source: Text, fault: Fault }

pub type Fault = clash(path: Text, other_source: Text) | bad_name(Text, names.Flaw) | special_file

pub fn Problem.text(self) -> Text {
  what = match @fault {
    :clash(path, other) if other == @source => "expands to \"{path}\" more than once"
    :clash(path, other) => "expands to \"{path}\", and so does {other}"
    :bad_name(name, flaw) => "the name \"{name}\" {flaw.text}"
    :special_file => "isn't a file, a folder or a link"
  }

  "{@source}: {what}"
}
