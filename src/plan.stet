// A preview of what a catalog would show to a user who comes back every day.
import ./catalog { Catalog }
import ./decision { Waiting }
import ./history { Activity, Event, History, Name }
import ./promises

pub type Days = Int where 1 <= it <= 3650

// What the user says to every prompt.
pub type Response = accepted | snoozed | dismissed

pub data Offer {
  // The first day is 1.
  day: Days,
  at: Moment,
  prompt: Name,
}

pub data Plan {
  showings: List<Offer>,
  // In the catalog's order, with the reasons that each had when the last day asked.
  never_shown: List<Waiting>,
}

// Records a session, asks and answers on each day, in a copy of the history. If there's no
// response, the user ignores every prompt.
pub fn Plan.of(
  catalog: Catalog,
  history: History,
  browser: Name,
  days: Days,
  start: Moment,
  response: Response?,
) -> Plan {
  claim every offer in result.showings { is_fair(offer, catalog, history, days, start) }
  claim every i in 1..result.showings.size { result.showings[i - 1].day < result.showings[i].day }

  // Each prompt is either shown, or listed with a reason.
  claim every prompt in catalog.prompts {
    result.showings.any(offer => offer.prompt == prompt.id)
      != result.never_shown.any(waiting => waiting.prompt == prompt.id)
  }

  claim every waiting in result.never_shown { not waiting.reasons.is_empty() }

  var played = copy history, showings = List<Offer>(), last_reasons = List<Waiting>()
  for day in 1..days + 1 {
    invariant every event in history.events { played.events.has(event) }
    invariant every offer in showings {
      offer.day < day and is_fair(offer, catalog, history, days, start)
    }

    invariant if day > days {
      last_reasons.size == catalog.prompts.size and every i, waiting in last_reasons {
        waiting.prompt == catalog.prompts[i].id
          and (not waiting.reasons.is_empty()
            or showings.any(offer => offer.prompt == waiting.prompt))
      }
    }

    at = start + 24h * (day - 1)
    played.record(Event { at, browser, what: :session })
    if day == days { last_reasons = decision.explain(catalog, played, at) }

    :show(prompt) = decision.ask(catalog, edit played, browser, at) else continue
    shown = Offer { day, at, prompt: prompt.id }

    // These steps save the prover a long search.
    prove not promises.is_refused(prompt, history)
    prove is_fair(shown, catalog, history, days, start)
    showings.push(shown)
    if response is some(given) {
      played.record(Event { at, browser, what: given.to(prompt.id) })
    }
  }

  last_reasons.retain(waiting => not showings.any(offer => offer.prompt == waiting.prompt))
  Plan { showings, never_shown: last_reasons }
}

// The offer is on one of the plan's days, and is of a prompt that the user hasn't refused.
spec fn is_fair(
  offer: Offer,
  catalog: Catalog,
  history: History,
  days: Days,
  start: Moment,
) -> Bool {
  offer.day <= days
    and offer.at.micros()
      == min(start.micros() + (offer.day - 1) * 24h.micros(), promises.last_micros)
    and any prompt in catalog.prompts {
      prompt.id == offer.prompt and not promises.is_refused(prompt, history)
    }
}

fn Response.to(self, prompt: Name) -> Activity {
  match self {
    :accepted => :accepted(prompt)
    :snoozed => :snoozed(prompt)
    :dismissed => :dismissed(prompt)
  }
}
