// A small command that drives the library, with each history in a JSON file.
import cli
import io
import json
import ./catalog { Catalog }
import ./history { Activity, Event, History, Name }
import ./outcome
import ./plan { Days, Plan, Response }
import ./report

// Decides whether an extension may show a tip, a survey or a rating request.
type Command =
  // name a prompt to show, or say why each must wait
  | decide(catalog: cli.File, history: cli.File, DecideOptions)
  | ask(catalog: cli.File, history: cli.File, AskOptions)  // decide, and record the showing
  // list what the coming days would show
  | plan(catalog: cli.File, history: cli.File, PlanOptions)
  | record(history: cli.File, RecordOptions, Activity)  // add an event to a history
  | merge(history: cli.File, others: Files)  // add the events of other histories to the first

type Files = List<cli.File> where it.size > 0

data DecideOptions {
  at: AtOption,
  only: List<Name>,  // a prompt to choose from, if not all of them fit
}

data AskOptions { browser: BrowserOption, decide: DecideOptions }
data RecordOptions { browser: BrowserOption, at: AtOption }

// A plan's --browser and --at mean something else, so they have their own help.
data PlanOptions {
  browser: Name,      // the browser that has a session each day
  days: Days,         // how many days to play
  at: Moment?,        // the time of the first day, if it isn't now
  answer: Response?,  // what the user says to every prompt, if it isn't ignored
}

data BrowserOption {
  name: Name,  // the browser that this happens in
}

data AtOption {
  time: Moment?,  // the time, if it isn't now
}

Command is cli.Cli
DecideOptions is cli.Cli { only as "--only ID" }
BrowserOption is cli.Cli { name as "--browser NAME" }
AtOption is cli.Cli { time as "--at TIME" }

PlanOptions is cli.Cli {
  browser as "--browser NAME", days as "--days N", at as "--at TIME", answer as "--answer"
}

fn AtOption.or_now(self) -> Moment { @time else Clock.now() }

data Invalid { file: Text, problem: json.Error }

fn read_catalog(file: cli.File) -> Catalog {
  source = io.read(file.path())
  Catalog.from_json(source) catch problem { fail Invalid { file: file.text(), problem } }
}

fn parse_history(file: cli.File, source: [u8]) -> History {
  History.from_json(source) catch problem { fail Invalid { file: file.text(), problem } }
}

fn read_history(file: cli.File) -> History { parse_history(file, io.read(file.path())) }

// Returns none without --only, since every prompt is then a candidate.
fn candidates(catalog: Catalog, ids: [Name]) -> Set<Name>? {
  if catalog.first_unknown(ids) is some(id) {
    fail cli.invalid("when-to-ask", "--only: no prompt in the catalog has the id {id}")
  }

  if ids.is_empty() { none } else { Set.of(ids) }
}

// Other runs wait meanwhile, so that none of them loses another's events.
fn change_history(file: cli.File, change: pure fn(edit History)) {
  io.update(file.path(), saved => {
    var history = if saved is some(source) { parse_history(file, source) } else { History.new() }
    change(edit history)
    history.to_json().into_bytes()
  })
}

// Prints only after the showing is saved, so that no prompt is shown without being paid for. A
// missing history is an error, since a mistyped name would ignore all that the user has chosen.
fn ask(catalog: Catalog, file: cli.File, options: AskOptions) {
  only = candidates(catalog, options.decide.only)
  var answer = ""
  io.update(file.path(), saved => {
    var history = parse_history(file, saved else fail io.error(file.path(), :missing))
    now = options.decide.at.or_now()
    answer = report.text(outcome.ask(catalog, edit history, options.browser.name, now, only))
    history.to_json().into_bytes()
  })

  io.write_stdout(answer)
}

fn decide(catalog: Catalog, file: cli.File, options: DecideOptions) {
  only = candidates(catalog, options.only)
  history = read_history(file)
  now = options.at.or_now()
  io.write_stdout(report.text(outcome.decide(catalog, history, now, only)))
}

fn print_plan(catalog: Catalog, history: History, options: PlanOptions) {
  start = options.at else Clock.now()
  plan = Plan.of(catalog, history, options.browser, options.days, start, options.answer)
  io.write_stdout(report.plan_text(plan, options.days))
}

fn run(command: Command) {
  match command {
    :decide(catalog, file, options) => decide(read_catalog(catalog), file, options)
    :ask(catalog, file, options) => ask(read_catalog(catalog), file, options)
    :plan(catalog, file, options) => print_plan(read_catalog(catalog), read_history(file), options)
    :record(file, options, what) => {
      event = Event { at: options.at.or_now(), browser: options.browser.name, what }
      change_history(file, (edit history) => history.record(event))
    }
    :merge(file, others) => {
      histories = others.map(other => read_history(other))
      change_history(file, (edit history) => for other in histories { history.merge(other) })
    }
  }
}

fn main() -> u8 {
  command = cli.read<Command>("when-to-ask") catch e { return cli.report(e) }
  run(command) catch failure {
    return match failure {
      Invalid(invalid) => io.report(1, "when-to-ask: {invalid.file}: {invalid.problem}")
      cli.Error(e) => cli.report(e)
      io.Error(e) => io.report(1, "when-to-ask: {e}")
    }
  }

  0
}
