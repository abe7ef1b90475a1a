// The terms in which the claims are written. They speak of the raw events, and call none of the
// code that they judge, so that a slip there can't change both.
import ./budget { Budget }
import ./catalog { Catalog, Prompt }
import ./history { Event, History, Name, Scope }

spec fn goes_by(prompt: Prompt, name: Name) -> Bool {
  prompt.id == name or prompt.formerly.has(name)
}

pub spec fn covers(scope: Scope, prompt: Prompt) -> Bool {
  match scope {
    :everything => true
    :kind(kind) => prompt.kind == kind
    :prompt(name) => goes_by(prompt, name)
  }
}

pub spec fn is_refused(prompt: Prompt, history: History) -> Bool {
  any event in history.events { event.what is :opted_out(scope) and covers(scope, prompt) }
}

pub spec fn is_quiet_period(catalog: Catalog, history: History, now: Moment) -> Bool {
  any event in history.events {
    event.what is :error
      and now.micros() < event.at.micros() + catalog.quiet_after_error.length.micros()
  }
}

pub spec fn owed(budget: Budget, event: Event, now: Moment) -> Int {
  if event.at.micros() + budget.window.length.micros() <= now.micros() { return 0 }
  match event.what {
    :shown(showing) => showing.cost
    :dismissed(_) => budget.dismissal_cost
    else => 0
  }
}

pub spec fn spent(budget: Budget, history: History, now: Moment) -> Int {
  history.events.keys().sum(event => owed(budget, event, now))
}
