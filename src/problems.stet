// What can be wrong with a template and its answers, and how each is worded for the user.
import ./forms { Refusal }
import ./names

// `source` is a path in the template. `line` is none unless the fault is in that file's text.
pub data Problem { source: Text, line: Int? = none, fault: Fault }

pub type Fault =
  | clash(path: Text, other_source: Text)
  | missing_answer(key: Text)
  | wrong_type(key: Text, wanted: Text)
  | wrong_shape(key: Text, WrongShape)
  | refused(key: Text, Refusal)
  | refused_default(key: Text, Refusal)
  | bad_name(Text, names.Flaw)
  | bad_syntax(Text)
  | unfillable_tags
  | two_meanings(word: Text)
  | link_leaves(target: Text)
  | link_dangles(target: Text)
  | link_loops(target: Text)
  | special_file

// How the answers differ from the nested objects that a key's dots call for.
pub type WrongShape = not_an_object | dotted_member(name: Text)

pub fn Problem.text(self) -> Text {
  what = match @fault {
    :clash(path, other) if other == @source => "expands to \"{path}\" more than once"
    :clash(path, other) => "expands to \"{path}\", and so does {other}"
    :missing_answer(key) => "there's no answer for {key}"
    :wrong_type(key, wanted) => "the answer for {key} has to be {wanted}"
    :wrong_shape(key, :not_an_object) => "the answer for {key} has to be an object"
    :wrong_shape(key, :dotted_member(name)) =>
      "the answer for {key} has to be in nested objects, and not under the name \"{name}\""
    :refused(key, Refusal { form, objection }) =>
      "{form.name} can't take the answer for {key}, which {objection.text}"
    :refused_default(key, Refusal { form, objection }) =>
      "{form.name} can't take the default for {key}, which {objection.text}"
    :bad_name(name, flaw) => "the name \"{name}\" {flaw.text}"
    :bad_syntax(reason) => reason
    :unfillable_tags =>
      `has tags but isn't UTF-8, so save it as UTF-8 or mark it {{raw}} in its name`
    :two_meanings(word) =>
      "the word {word} has two meanings in the link's target, so give its loop another word"
    :link_leaves(target) => "the link to \"{target}\" could lead out of the project"
    :link_dangles(target) => "the link to \"{target}\" leads to nothing in the project"
    :link_loops(target) => "the link to \"{target}\" loops, or passes through too many links"
    :special_file => "isn't a file, a folder or a link"
  }

  if @line is some(line) { "{@source}:{line}: {what}" } else { "{@source}: {what}" }
}
