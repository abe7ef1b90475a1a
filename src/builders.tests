// Small builders that the tests share.
import ./budget { Budget }
import ./catalog { Catalog, Prompt }
import ./decision { decide }
import ./history { Activity, Event, History, Kind, Name, Points, Showing }
import ./reason { Reason }
import ./span { Span }

// Day 0 is 1 January 1970.
pub fn day(number: Int) -> Moment { Moment.epoch() + 24h * number }

// A tip teaches the feature that has its id.
pub fn prompt_of(id: Name, kind: Kind) -> Prompt {
  Prompt { id, kind, teaches: if kind is :tip { id } else { none }, cost: 4 }
}

pub fn catalog_of(prompts: List<Prompt>) -> Catalog {
  Catalog {
    budget: Budget { points: 10, window: Span.of_days(30), dismissal_cost: 1 },
    quiet_after_error: Span.of_days(2),
    prompts,
  }
}

// Takes the day of each event, and what happened.
pub fn history_of(events: [(Int, Activity)], browser: Name = "laptop") -> History {
  History.of(events.map(((number, what)) => Event { at: day(number), browser, what }))
}

pub fn shown(prompt: Name, cost: Points = 0, kind: Kind? = none) -> Activity {
  :shown(Showing { prompt, cost, kind })
}

// Returns why a prompt that's alone in its catalog has to wait.
pub fn reasons(prompt: Prompt, history: History, now: Moment) -> List<Reason> {
  match decide(catalog_of([prompt]), history, now) {
    :show(_) => []
    :wait(all) => all[0].reasons
  }
}
