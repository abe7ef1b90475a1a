// Rules that span several calls. Nothing runs these functions: they're here to be proved. Their
// helper proofs are in lemmas.stet.
import ./catalog { Catalog, Prompt }
import ./decision { Decision, ask, decide, tolerance }
import ./facts { Facts }
import ./history { Event, History, Name }
import ./lemmas
import ./promises

pub type Change = record(Event) | merge(History) | ask(Catalog, Name, Moment, Set<Name>?)

fn apply(edit history: History, change: Change) {
  claim every event in (old history).events { history.events.has(event) }

  match change {
    :record(event) => history.record(event)
    :merge(other) => history.merge(other)
    :ask(catalog, browser, now, only) => _ = ask(catalog, edit history, browser, now, only)
  }
}

// Once the user opts out, nothing that it covers is offered, whatever then happens to the history,
// and whatever catalog a later version brings.
pub fn never_means_never(
  take history: History,
  choice: Event,
  changes: [Change],
  catalog: Catalog,
  now: Moment,
  only: Set<Name>?,
) -> Decision {
  claim if choice.what is :opted_out(scope) and result is :show(prompt) {
    not promises.covers(scope, prompt)
  }

  history.record(choice)
  for change in changes {
    invariant if choice.what is :opted_out(_) { history.events.has(choice) }

    apply(edit history, change)
  }

  decide(catalog, history, now, only)
}

// Once the user refuses a prompt that `ask` showed, no browser that has merged that history offers
// it again, whether its catalog is newer or older, and whatever kind that gives it.
pub fn refusal_holds_in_every_catalog(
  take laptop: History,
  laptop_catalog: Catalog,
  browser: Name,
  asked_at: Moment,
  asked_for: Set<Name>?,
  choice: Event,
  take phone: History,
  phone_catalog: Catalog,
  changes: [Change],
  now: Moment,
  only: Set<Name>?,
) -> (Decision, Decision) {
  claim if result is (:show(shown), :show(offered))
      and choice.what is :opted_out(scope)
      and (scope == :everything or scope == :kind(shown.kind) or scope == :prompt(shown.id)) {
    not promises.is_same_prompt(offered, phone_catalog, shown)
  }

  asked = ask(laptop_catalog, edit laptop, browser, asked_at, asked_for)
  laptop.record(choice)
  phone.merge(laptop)
  for change in changes {
    invariant every event in laptop.events { phone.events.has(event) }

    apply(edit phone, change)
  }

  facts = Facts.of(phone_catalog, phone)
  if asked is :show(shown) and choice.what is :opted_out(scope) {
    showing = Event { at: asked_at, browser, what: :shown(shown.showing()) }
    prove laptop.events.has(showing) and laptop.events.has(choice)
    prove phone.events.has(showing)
      and facts.history.events.has(showing)
      and facts.history.events.has(choice)
    prove every i, prompt in phone_catalog.prompts {
      if promises.is_same_prompt(prompt, phone_catalog, shown)
          and (scope == :everything or scope == :kind(shown.kind) or scope == :prompt(shown.id)) {
        promises.is_refused(facts.catalog.prompts[i], facts.history)
      }
    }
  }

  (asked, decide(phone_catalog, phone, now, only))
}

// After one more dismissal, a prompt stays away twice as long as it had to after the one before,
// whether that was for its snooze or for its backoff.
pub fn dismissing_again_lengthens_the_wait(
  take history: History,
  dismissal: Event,
  catalog: Catalog,
  now: Moment,
  only: Set<Name>?,
) -> Decision {
  require not history.events.has(dismissal)
  claim if result is :show(prompt)
      and promises.is_dismissal(prompt, dismissal)
      and promises.dismissals(prompt, old history) > 0 {
    before = max(prompt.snooze.length.micros(), promises.backoff_micros(prompt, old history))
    before > 0 and (now - dismissal.at).micros() >= min(2 * before, promises.longest_micros)
  }

  history.record(dismissal)
  decide(catalog, history, now, only)
}

// Even if the user dismisses the prompt that `ask` shows, an earlier one that's saving up has its
// points when it's due, and the gap is over. One that's already free has its points from now on. It
// needn't be among those that were asked for.
pub fn saved_points_are_there_when_due(
  catalog: Catalog,
  edit history: History,
  browser: Name,
  now: Moment,
  only: Set<Name>?,
  position: Size,
  due: Moment,
) -> Decision {
  require position < catalog.prompts.size, due.micros() < promises.last_micros
  spec facts = Facts.of(catalog, old history)
  claim if result is :show(shown)
      and (every i in 0..=position { catalog.prompts[i].id != shown.id })
      and promises.is_due(due, facts.catalog, facts.catalog.prompts[position], facts.history, now) {
    after = Facts.of(catalog, history).history
    not promises.is_over_budget(catalog.budget, catalog.prompts[position].cost, after, due)
      and not promises.is_too_soon(catalog, after, due)
  }

  claim if result is :show(shown)
      and (every i in 0..=position { catalog.prompts[i].id != shown.id })
      and catalog.prompts[position].save_up
      and promises.is_free_but_for_kept_points(facts.catalog, position, facts.history, now)
      and now <= due {
    after = Facts.of(catalog, history).history
    not promises.is_over_budget(catalog.budget, catalog.prompts[position].cost, after, due)
  }

  before = Facts.of(catalog, history)
  asked = ask(catalog, edit history, browser, now, only)
  :show(shown) = asked else return asked
  proof lemmas.later_prompt_isnt_held(before, shown, position, now, due)

  showing = Event { at: now, browser, what: :shown(shown.showing()) }
  dismissal = Event { at: now, browser, what: :dismissed(shown.id) }
  history.record(dismissal)
  after = Facts.of(catalog, history)
  proof lemmas.dismissed_showing_adds_no_other(before, after, showing, dismissal)
  proof lemmas.two_more_events(catalog, before.history, after.history, showing, dismissal, due)
  prove if promises.is_due(
    due,
    before.catalog,
    before.catalog.prompts[position],
    before.history,
    now,
  ) {
    now < due and not promises.is_too_soon(catalog, before.history, due)
  }

  prove if now <= due {
    promises.spent(catalog.budget, before.history, due)
      <= promises.spent(catalog.budget, before.history, now)
  }

  asked
}

// Once a browser has recorded a showing, its answer brings no other showing with it, under
// whichever of the prompt's ids each of them was recorded.
pub fn answering_adds_no_showing(
  catalog: Catalog,
  edit history: History,
  showing: Event,
  answer: Event,
) {
  require history.events.has(showing), showing.browser == answer.browser, showing.at <= answer.at
  require answer.what.answered() is not none
  spec facts = Facts.of(catalog, old history)
  claim if showing.what is :shown(shown)
      and answer.what.answered() is some(id)
      and any prompt in facts.catalog.prompts {
        promises.goes_by(prompt, shown.prompt) and promises.goes_by(prompt, id)
      } {
    after = Facts.of(catalog, history).history
    every event in after.events { facts.history.events.has(event) or event == answer }
  }

  before = Facts.of(catalog, history)
  history.record(answer)
  after = Facts.of(catalog, history)
  prove if showing.what is :shown(shown)
      and answer.what.answered() is some(id)
      and promises.name_one_prompt(shown.prompt, id, before.catalog.prompts) {
    every event in after.history.events { before.history.events.has(event) or event == answer }
  } by {
    lemmas.answer_to_showing_adds_no_other(before, after, showing, answer)
  }
}

// Another copy of a showing spends no points, and counts against no prompt. The copy may have any
// kind, but no new former id, since a new link can change what an answer costs.
pub fn a_copy_counts_for_nothing(
  catalog: Catalog,
  edit history: History,
  saved: Event,
  again: Event,
  now: Moment,
) {
  require history.events.has(saved), again.at == saved.at, again.browser == saved.browser
  require saved.what is :shown(first)
    and again.what is :shown(second)
    and second.prompt == first.prompt
    and second.cost == first.cost
    and every former in second.formerly { first.formerly.has(former) }
  claim tolerance(catalog, history, now) == tolerance(catalog, old history, now)
  claim every prompt: Prompt {
    promises.showings(prompt, Facts.of(catalog, history).history, now)
      == promises.showings(prompt, Facts.of(catalog, old history).history, now)
  }

  before = Facts.of(catalog, history)
  history.add(again)
  after = Facts.of(catalog, history)
  proof lemmas.copy_changes_no_count(before, after, saved, again, now)
}

// The second merge leaves the history exactly as it was, so no count can change.
pub fn merging_twice_changes_nothing(take history: History, other: History) -> ProofOnly<Bool> {
  claim result

  history.merge(other)
  spec once = history
  history.merge(other)
  proof_only(identical(history, once))
}

// Two browsers that have merged each other's events offer the same prompt, or both wait.
pub fn merge_order_is_ignored(
  catalog: Catalog,
  laptop: History,
  phone: History,
  now: Moment,
  only: Set<Name>?,
) -> (Decision, Decision) {
  claim match result {
    (:show(first), :show(second)) => first == second
    (:wait(_), :wait(_)) => true
    else => false
  }

  var one = laptop, other = phone
  one.merge(phone)
  other.merge(laptop)
  left = Facts.of(catalog, one)
  right = Facts.of(catalog, other)
  proof lemmas.same_events_free_the_same(left, right, now)
  (decide(catalog, one, now, only), decide(catalog, other, now, only))
}

// Asking never takes any window over the budget, even with a clock that has jumped back.
pub fn asking_never_overspends(
  catalog: Catalog,
  edit history: History,
  browser: Name,
  now: Moment,
  only: Set<Name>?,
  start: Moment,
) {
  claim if promises.window_fits(catalog.budget, old history, start) {
    promises.window_fits(catalog.budget, history, start)
  }

  :show(shown) = ask(catalog, edit history, browser, now, only) else return
  showing = Event { at: now, browser, what: :shown(shown.showing()) }
  proof lemmas.affordable_showing_fits(catalog.budget, old history, history, showing, start)
}

// A place that asks for certain prompts adds nothing to the history but a showing of one of them.
pub fn asking_for_some_records_no_other(
  catalog: Catalog,
  edit history: History,
  browser: Name,
  now: Moment,
  ids: Set<Name>,
) {
  claim every event in history.events {
    (old history).events.has(event) or (event.what is :shown(showing) and ids.has(showing.prompt))
  }

  _ = ask(catalog, edit history, browser, now, ids)
}
