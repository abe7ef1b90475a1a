// A small command that drives the library, with each history in a JSON file.
import cli
import io
import json
import ./catalog { Catalog }
import ./history { Activity, Event, History, Name }
import ./outcome
import ./plan { Days, Plan, Response }
import ./report

// Decides whether an extension may show a tip, a survey or a rating request.
type Command =
  // name a prompt to show, or say why each must wait
  | decide(catalog: cli.File, history: cli.File, Look)
  | ask(catalog: cli.File, history: cli.File, Ask)  // decide, and record the showing
  | plan(catalog: cli.File, history: cli.File, Preview)  // list what the coming days would show
  | record(history: cli.File, Source, Activity)  // add an event to a history
  | merge(history: cli.File, others: Files)  // add the events of other histories to the first

type Files = List<cli.File> where it.size > 0

data Look {
  at: Moment?,       // the time, if it isn't now
  only: List<Name>,  // a prompt to choose from, if not all of them fit
}

data Ask {
  browser: Name,     // the browser that this happens in
  at: Moment?,       // the time, if it isn't now
  only: List<Name>,  // a prompt to choose from, if not all of them fit
}

data Source {
  browser: Name,  // the browser that this happens in
  at: Moment?,    // the time, if it isn't now
}

data Preview {
  browser: Name,      // the browser that has a session each day
  days: Days,         // how many days to play
  at: Moment?,        // the time of the first day, if it isn't now
  answer: Response?,  // what the user says to every prompt, if it isn't ignored
}

Command is cli.Cli
Look is cli.Cli { at as "--at TIME", only as "--only ID" }

Ask is cli.Cli {
  browser as "--browser NAME", at as "--at TIME", only as "--only ID"
}

Source is cli.Cli { browser as "--browser NAME", at as "--at TIME" }

Preview is cli.Cli {
  browser as "--browser NAME", days as "--days N", at as "--at TIME", answer as "--answer"
}

data Invalid { file: Text, problem: json.Error }

fn read_catalog(file: cli.File) -> Catalog {
  source = io.read(file.path())
  Catalog.from_json(source) catch problem { fail Invalid { file: file.text(), problem } }
}

fn parse_history(file: cli.File, source: [u8]) -> History {
  History.from_json(source) catch problem { fail Invalid { file: file.text(), problem } }
}

fn read_history(file: cli.File) -> History { parse_history(file, io.read(file.path())) }

// Returns none without --only, since every prompt is then a candidate.
fn candidates(catalog: Catalog, ids: [Name]) -> Set<Name>? {
  if catalog.first_unknown(ids) is some(id) {
    fail cli.invalid("when-to-ask", "--only: no prompt in the catalog has the id {id}")
  }

  if ids.is_empty() { none } else { Set.of(ids) }
}

// Other runs wait meanwhile, so that none of them loses another's events.
fn change_history(file: cli.File, change: pure fn(edit History)) {
  io.update(file.path(), saved => {
    var history = if saved is some(source) { parse_history(file, source) } else { History.new() }
    change(edit history)
    history.to_json().into_bytes()
  })
}

// Prints only after the showing is saved, so that no prompt is shown without being paid for. A
// missing history is an error, since a mistyped name would ignore all that the user has chosen.
fn ask(catalog: Catalog, file: cli.File, options: Ask) {
  only = candidates(catalog, options.only)
  var answer = ""
  io.update(file.path(), saved => {
    var history = parse_history(file, saved else fail io.error(file.path(), :missing))
    now = options.at else Clock.now()
    answer = report.text(outcome.ask(catalog, edit history, options.browser, now, only))
    history.to_json().into_bytes()
  })

  io.write_stdout(answer)
}

fn decide(catalog: Catalog, file: cli.File, options: Look) {
  only = candidates(catalog, options.only)
  history = read_history(file)
  now = options.at else Clock.now()
  io.write_stdout(report.text(outcome.decide(catalog, history, now, only)))
}

fn print_plan(catalog: Catalog, history: History, preview: Preview) {
  start = preview.at else Clock.now()
  plan = Plan.of(catalog, history, preview.browser, preview.days, start, preview.answer)
  io.write_stdout(report.plan_text(plan, preview.days))
}

fn run(command: Command) {
  match command {
    :decide(catalog, file, options) => decide(read_catalog(catalog), file, options)
    :ask(catalog, file, options) => ask(read_catalog(catalog), file, options)
    :plan(catalog, file, preview) => print_plan(read_catalog(catalog), read_history(file), preview)
    :record(file, source, what) => {
      event = Event { at: source.at else Clock.now(), browser: source.browser, what }
      change_history(file, (edit history) => history.record(event))
    }
    :merge(file, others) => {
      histories = others.map(other => read_history(other))
      change_history(file, (edit history) => for other in histories { history.merge(other) })
    }
  }
}

fn main() -> u8 {
  command = cli.read<Command>("when-to-ask") catch e { return cli.report(e) }
  run(command) catch failure {
    return match failure {
      Invalid(invalid) => io.report(1, "when-to-ask: {invalid.file}: {invalid.problem}")
      cli.Error(e) => cli.report(e)
      io.Error(e) => io.report(1, "when-to-ask: {e}")
    }
  }

  0
}
