// A preview of what a catalog would show to a user who comes back every day.
import ./catalog { Catalog }
import ./decision { Waiting }
import ./history { Activity, Event, History, Name }

pub type Days = Int where 1 <= it <= 3650

// What the user says to every prompt.
pub type Response = accepted | snoozed | dismissed

pub data Offer {
  // The first day is 1.
  day: Days,
  at: Moment,
  prompt: Name,
}

pub data Plan {
  showings: List<Offer>,
  // In the catalog's order, with the reasons that each had when the last day asked.
  never_shown: List<Waiting>,
}

// Records a session, asks and answers on each day, in a copy of the history. If there's no
// response, the user ignores every prompt.
pub fn Plan.of(
  catalog: Catalog,
  history: History,
  browser: Name,
  days: Days,
  start: Moment,
  response: Response?,
) -> Plan {
  var played = copy history, showings = List<Offer>(), last_reasons = List<Waiting>()
  for day in 1..=days {
    at = start + 24h * (day - 1)
    played.record(Event { at, browser, what: :session })
    if day == days { last_reasons = decision.explain(catalog, played, at) }

    :show(prompt) = decision.ask(catalog, edit played, browser, at) else continue
    showings.push(Offer { day, at, prompt: prompt.id })
    if response is some(given) {
      played.record(Event { at, browser, what: given.to(prompt.id) })
    }
  }

  last_reasons.retain(waiting => not showings.any(offer => offer.prompt == waiting.prompt))
  Plan { showings, never_shown: last_reasons }
}

fn Response.to(self, prompt: Name) -> Activity {
  match self {
    :accepted => :accepted(prompt)
    :snoozed => :snoozed(prompt)
    :dismissed => :dismissed(prompt)
  }
}
