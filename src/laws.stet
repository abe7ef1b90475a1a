// Rules that span several calls. Nothing runs these functions: they're here to be proved.
import ./catalog { Catalog, Prompt }
import ./decision { ask, decide }
import ./history { Event, History, Name, Scope }
import ./promises

pub type Change = record(Event) | merge(History) | ask(Catalog, Name, Moment)

fn apply(edit history: History, change: Change) {
  claim every event in (old history).events { history.events.has(event) }

  match change {
    :record(event) => history.record(event)
    :merge(other) => history.merge(other)
    :ask(catalog, browser, now) => _ = ask(catalog, edit history, browser, now)
  }
}

// Once the user opts out, nothing that it covers is offered, whatever then happens to the history,
// and whatever catalog a later version brings.
pub fn never_means_never(
  take history: History,
  choice: Event,
  changes: [Change],
  catalog: Catalog,
  now: Moment,
) -> decision.Decision {
  claim if choice.what is :opted_out(scope) and result is :show(prompt) {
    not promises.covers(scope, prompt)
  }

  history.record(choice)
  for change in changes {
    invariant history.events.has(choice)

    apply(edit history, change)
  }

  decide(catalog, history, now)
}

// After one more dismissal, a prompt stays away twice as long as it had to after the one before.
pub fn dismissing_again_lengthens_the_wait(
  take history: History,
  dismissal: Event,
  catalog: Catalog,
  now: Moment,
) -> decision.Decision {
  require not history.events.has(dismissal)
  claim if result is :show(prompt)
      and promises.is_dismissal(prompt, dismissal)
      and promises.dismissals(prompt, old history) > 0 {
    before = promises.backoff_micros(prompt, old history)
    before > 0 and (now - dismissal.at).micros() >= min(2 * before, promises.longest_micros)
  }

  history.record(dismissal)
  decide(catalog, history, now)
}

// The second merge leaves the history exactly as it was, so no count can change.
pub fn merging_twice_changes_nothing(take history: History, other: History) -> ProofOnly<Bool> {
  claim result

  history.merge(other)
  spec once = history
  history.merge(other)
  proof_only(identical(history, once))
}

// Asking never takes any window over the budget, even with a clock that has jumped back.
pub fn asking_never_overspends(
  catalog: Catalog,
  edit history: History,
  browser: Name,
  now: Moment,
  start: Moment,
) {
  claim if promises.window_fits(catalog.budget, old history, start) {
    promises.window_fits(catalog.budget, history, start)
  }

  _ = ask(catalog, edit history, browser, now)
}
