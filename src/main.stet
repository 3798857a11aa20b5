// stamp TEMPLATE ANSWERS PROJECT
import cli
import error
import io
import sockets
import system
import ./answers
import ./expand
import ./save
import ./template

// The disk is changed only by saving a plan, and only by one that has no problems.
claim never uses files except [files.read, save.save_project]
claim before save.save_project(plan, _, _, _) { plan.problems.is_empty() }

// That plan is the one that was worked out, and its copies and its top's mode come from the
// template that was read.
claim before expand.plan_project(source, given) {
  (last template.read returned was_read and identical(source, was_read))
    and (last answers.parse returned parsed and identical(given, parsed))
}

claim before save.save_project(plan, folder, top_mode, _) {
  (last expand.plan_project returned planned and identical(plan, planned))
    and (last template.read(top, _) returned source
      and top.name == folder.name
      and top_mode == source.mode)
}

// Creates a new project from a template folder and a file of answers.
data Options {
  template: cli.File,  // the folder to expand
  answers: cli.File,   // a JSON object
  project: cli.File,   // the folder to create
}

Options is cli.Cli {
  template as "TEMPLATE", answers as "ANSWERS", project as "PROJECT"
}

table Stage | exit_code: u8 {
  planning  | 1
  reading   | 2
  writing   | 3
}

// Where a run stopped, and a line for the user about each reason.
type Stopped { stage: Stage, reasons: List<Text> }

fn unreadable(e: io.Error) -> Stopped { Stopped { stage: :reading, reasons: [e.unquoted()] } }

fn refused(take reasons: List<Text>) -> Stopped {
  reasons.push("{reasons.size.with_noun("problem", "problems")}, so nothing was written")
  Stopped { stage: :planning, reasons }
}

fn read_answers(path: Path) -> answers.Answers {
  contents = io.read_text(path) catch e { fail unreadable(e) }
  answers.parse(contents) catch e {
    fail Stopped { stage: :reading, reasons: ["{path}: {e.reason}"] }
  }
}

// Says why the project can't go where the user asked, if it can't.
fn destination_refusal(options: Options) -> Text? {
  project = options.project.path()
  if io.exists(project) { return "{project}: it already exists" }
  if io.is_within(project, options.template.path()) { return "{project}: it's inside the template" }

  none
}

// Lets `work` clear away what it has written before a signal such as Ctrl-C ends the program.
fn interruptibly<E>(work: fn() fails E) {
  (_, received) = sockets.until_signal([:int, :term, :hup], 30s, work)
  if received is some(signal) { Signals.exit_with_signal(signal) }
}

fn run(options: Options) {
  claim before save.save_project(_, _, _, project) { project == options.project.path() }
  claim if succeeds { save.save_project returned _ }

  given = read_answers(options.answers.path())
  folder = io.Folder.open_to_read(options.template.path()) catch e { fail unreadable(e) }
  source = template.read(folder, io.real_path(options.template.path())) catch e {
    fail unreadable(e)
  }

  refusal = destination_refusal(options) catch e { fail unreadable(e) }

  plan = expand.plan_project(source, given)
  if not plan.problems.is_empty() or refusal is not none {
    var reasons = plan.problems.map(problem => problem.text())
    if refusal is some(reason) { reasons.push(reason) }
    fail refused(reasons)
  }

  project = options.project.path()
  interruptibly(() => save.save_project(plan, folder, source.mode, project)) catch e {
    reason = match e {
      io.Error(cause) => cause.unquoted()
      // Someone else took the name after it was found to be free.
      error.Error(cause) if cause.code == "exists" => fail refused([cause.operator_message()])
      error.Error(cause) => cause.operator_message()
    }

    fail Stopped { stage: :writing, reasons: ["couldn't save the project: {reason}"] }
  }
}

pub fn main() -> u8 {
  // A run that was refused, or whose save failed, doesn't look like a success.
  claim if result == 0 { run never failed }

  options = cli.read<Options>("stamp") catch e { return cli.report(e) }
  run(options) catch stopped {
    for reason in stopped.reasons { Log.line("stamp: {system.unquoted_line(reason)}") }
    return stopped.stage.exit_code
  }

  0
}
