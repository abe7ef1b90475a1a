// What a browser extension's scripts import, once this is built with `--lib js`. It reads no clock
// and no file.
import json
import printf
import ./catalog { Catalog }
import ./decision
import ./history as events { Activity, Event, Name }
import ./outcome { Outcome }
import ./plan { Days, Offer, Plan, Response }
import ./promises

pub data Answer {
  // The id of the prompt to show, or null if each has to wait.
  show: Name?,
  // If there's none to show, each candidate in the catalog's order.
  waiting: List<Waiting>,
  // The points that are left of the budget. It's negative if the budget is overdrawn.
  tolerance: Int,
  budget: Int,
}

pub data Preview {
  showings: List<Offer>,
  // In the catalog's order, with the reasons that each had when the last day asked.
  never_shown: List<Waiting>,
}

pub data Waiting { prompt: Name, reasons: List<Reason> }

pub data Reason {
  // As the command prints it.
  words: Text,
  // When the wait ends, rounded up to a whole millisecond, if the words give a date.
  until: Moment?,
}

// The ids of the prompts to choose from, in any order.
pub type Ids = List<Name> where not it.is_empty(), "can't be empty"

// A Date that was made from seconds falls before March 1973, where it would end every wait early.
pub type Time = Moment
  where it >= events.earliest_time_in_ms,
    "is before 1973-03-03T09:46:40Z, but a Date counts milliseconds and not seconds"

// What was refused, with where and why.
pub type Invalid = catalog(Text) | history(Text) | activity(Text)

Invalid is Shown {
  fn text(self) -> Text {
    match self {
      :catalog(problem) => "catalog: {problem}"
      :history(problem) => "history: {problem}"
      :activity(problem) => "activity: {problem}"
    }
  }
}

// What a user has done. A call that throws leaves it as it was.
pub type History { log: events.History }

export fn History.new() -> History { History { log: events.History.new() } }

export fn History.from_json(source: Str) -> History fails Invalid uses nothing {
  History { log: events.History.from_json(source) catch e { fail Invalid.history("{e}") } }
}

export fn History.to_json(self) -> Text { @log.to_json() }

// Names a prompt to show, or says why each has to wait. It only looks, so use `ask` to show one.
// With `only`, just those prompts are candidates.
export fn History.decide(self, catalog_json: Str, now: Time, only: Ids? = none) -> Answer
    fails Invalid uses nothing {
  require has_only_own_ids(only, catalog_json), "each id has to be a prompt's own in the catalog"

  catalog = read_catalog(catalog_json)
  answer_of(outcome.decide(catalog, @log, now, only.map(ids => Set.of(ids))))
}

// Decides, and records the showing. Save the history before you show the prompt.
export fn History.ask(
  edit self,
  catalog_json: Str,
  browser: Name,
  now: Time,
  only: Ids? = none,
) -> Answer fails Invalid uses nothing {
  require has_only_own_ids(only, catalog_json), "each id has to be a prompt's own in the catalog"
  claim if fails { identical(self, old self) }

  catalog = read_catalog(catalog_json)
  answer_of(outcome.ask(catalog, edit @log, browser, now, only.map(ids => Set.of(ids))))
}

// Plays some days on a copy of this history, 24 hours apart. Each records a session, asks once, and
// gives the answer to any prompt that's shown. Without an answer, every prompt is ignored.
export fn History.plan(
  self,
  catalog_json: Str,
  browser: Name,
  days: Days,
  start: Time,
  answer: Response? = none,
) -> Preview fails Invalid uses nothing {
  plan = Plan.of(read_catalog(catalog_json), @log, browser, days, start, answer)
  Preview { showings: plan.showings, never_shown: plan.never_shown.map(each => in_words(each)) }
}

// Adds an event. `what` is as in a history's JSON, such as "session" or { used: "tags" }.
export fn History.record(edit self, what: json.RawJson, browser: Name, at: Time) fails Invalid
    uses nothing {
  claim if fails { identical(self, old self) }

  activity = json.decode_strict<Activity>(what.text()) catch e { fail Invalid.activity("{e}") }
  @log.record(Event { at, browser, what: activity })
}

// Adds the events of another history's JSON that this one lacks.
export fn History.merge(edit self, other_json: Str) fails Invalid uses nothing {
  claim if fails { identical(self, old self) }

  @log.merge(History.from_json(other_json).log)
}

fn read_catalog(source: Str) -> Catalog {
  Catalog.from_json(source) catch e { fail Invalid.catalog("{e}") }
}

// Only a `require` can throw InvalidArgument, so this reads the catalog before the call does. One
// that can't be read is left for the call to report.
fn has_only_own_ids(only: Ids?, catalog_json: Str) -> Bool {
  ids = only else return true
  catalog = Catalog.from_json(catalog_json) catch _ { return true }
  catalog.first_unknown(ids) is none
}

fn answer_of(given: Outcome) -> Answer {
  Outcome { tolerance, budget, .. } = given
  match given.decision {
    :show(prompt) => Answer { show: prompt.id, waiting: [], tolerance, budget }
    :wait(all) => Answer { show: none, waiting: all.map(each => in_words(each)), tolerance, budget }
  }
}

// A Date holds only milliseconds, so an alarm is for the first whole one at which the wait is over.
// The last Moment has none after it.
spec fn is_alarm_for(alarm: Moment?, end: Moment?) -> Bool {
  exact = end else return alarm is none
  alarm is some(at)
    and at.micros() % 1000 == 0
    and at.micros() < exact.micros() + 1000
    and (at >= exact or at.micros() + 1000 > promises.last_micros)
}

fn in_words(waiting: decision.Waiting) -> Waiting {
  claim result.reasons.size == waiting.reasons.size
    and every i, reason in waiting.reasons { is_alarm_for(result.reasons[i].until, reason.until()) }

  Waiting {
    prompt: waiting.prompt,
    reasons: waiting.reasons.map(reason => Reason {
      words: printf.replace_control_chars("{reason}"),
      until: reason.until().map(end => to_whole_ms(end)),
    }),
  }
}

// Rounding up stops at the last Moment, which isn't a whole millisecond.
fn to_whole_ms(end: Moment) -> Moment { end.round_up(1ms).round_down(1ms) }
