// Rules that span several calls. Nothing runs these functions: they're here to be proved. Their
// helper proofs are in lemmas.stet.
import ./catalog { Catalog, Prompt }
import ./decision { ask, decide, tolerance }
import ./history { Event, History, Name }
import ./lemmas
import ./links { with_links }
import ./promises
import ./showings { with_showings }

pub type Change = record(Event) | merge(History) | ask(Catalog, Name, Moment, Set<Name>?)

fn apply(edit history: History, change: Change) {
  claim every event in (old history).events { history.events.has(event) }

  match change {
    :record(event) => history.record(event)
    :merge(other) => history.merge(other)
    :ask(catalog, browser, now, only) => _ = ask(catalog, edit history, browser, now, only)
  }
}

// Once the user opts out, nothing that it covers is offered, whatever then happens to the history,
// and whatever catalog a later version brings.
pub fn never_means_never(
  take history: History,
  choice: Event,
  changes: [Change],
  catalog: Catalog,
  now: Moment,
  only: Set<Name>?,
) -> decision.Decision {
  claim if choice.what is :opted_out(scope) and result is :show(prompt) {
    not promises.covers(scope, prompt)
  }

  history.record(choice)
  for change in changes {
    invariant if choice.what is :opted_out(_) { history.events.has(choice) }

    apply(edit history, change)
  }

  decide(catalog, history, now, only)
}

// Once the user refuses a prompt that `ask` showed, no browser that has merged that history offers
// it again, whether its catalog is newer or older, and whatever kind that gives it.
pub fn refusal_holds_in_every_catalog(
  take laptop: History,
  laptop_catalog: Catalog,
  browser: Name,
  asked_at: Moment,
  asked_for: Set<Name>?,
  choice: Event,
  take phone: History,
  phone_catalog: Catalog,
  changes: [Change],
  now: Moment,
  only: Set<Name>?,
) -> (decision.Decision, decision.Decision) {
  claim if result is (:show(shown), :show(offered))
      and choice.what is :opted_out(scope)
      and (scope == :everything or scope == :kind(shown.kind) or scope == :prompt(shown.id)) {
    not promises.is_same_prompt(offered, phone_catalog, shown)
  }

  asked = ask(laptop_catalog, edit laptop, browser, asked_at, asked_for)
  laptop.record(choice)
  phone.merge(laptop)
  for change in changes {
    invariant every event in laptop.events { phone.events.has(event) }

    apply(edit phone, change)
  }

  linked = with_links(phone_catalog, phone)
  whole = with_showings(linked, phone)
  if asked is :show(shown) and choice.what is :opted_out(scope) {
    showing = Event { at: asked_at, browser, what: :shown(shown.showing()) }
    prove laptop.events.has(showing) and laptop.events.has(choice)
    prove phone.events.has(showing) and whole.events.has(showing) and whole.events.has(choice)
    prove every i, prompt in phone_catalog.prompts {
      if promises.is_same_prompt(prompt, phone_catalog, shown)
          and (scope == :everything or scope == :kind(shown.kind) or scope == :prompt(shown.id)) {
        promises.is_refused(linked.prompts[i], whole)
      }
    }
  }

  (asked, decide(phone_catalog, phone, now, only))
}

// After one more dismissal, a prompt stays away twice as long as it had to after the one before,
// whether that was for its snooze or for its backoff.
pub fn dismissing_again_lengthens_the_wait(
  take history: History,
  dismissal: Event,
  catalog: Catalog,
  now: Moment,
  only: Set<Name>?,
) -> decision.Decision {
  require not history.events.has(dismissal)
  claim if result is :show(prompt)
      and promises.is_dismissal(prompt, dismissal)
      and promises.dismissals(prompt, old history) > 0 {
    before = max(prompt.snooze.length.micros(), promises.backoff_micros(prompt, old history))
    before > 0 and (now - dismissal.at).micros() >= min(2 * before, promises.longest_micros)
  }

  history.record(dismissal)
  decide(catalog, history, now, only)
}

// Even if the user dismisses the prompt that `ask` shows, an earlier one that's saving up has its
// points when it's due, and the gap is over. One that's already free has its points from now on. It
// needn't be among those that were asked for.
pub fn saved_points_are_there_when_due(
  catalog: Catalog,
  edit history: History,
  browser: Name,
  now: Moment,
  only: Set<Name>?,
  position: Size,
  due: Moment,
) -> decision.Decision {
  require position < catalog.prompts.size, due.micros() < promises.last_micros
  spec linked = with_links(catalog, old history)
  spec before = with_showings(linked, old history)
  claim if result is :show(shown)
      and (every i in 0..=position { catalog.prompts[i].id != shown.id })
      and promises.is_due(due, linked, linked.prompts[position], before, now) {
    after = with_showings(with_links(catalog, history), history)
    not promises.is_over_budget(catalog.budget, catalog.prompts[position].cost, after, due)
      and not promises.is_too_soon(catalog, after, due)
  }

  claim if result is :show(shown)
      and (every i in 0..=position { catalog.prompts[i].id != shown.id })
      and catalog.prompts[position].save_up
      and promises.is_free_but_for_kept_points(linked, position, before, now)
      and now <= due {
    after = with_showings(with_links(catalog, history), history)
    not promises.is_over_budget(catalog.budget, catalog.prompts[position].cost, after, due)
  }

  was = copy history
  full = with_links(catalog, was)
  whole = with_showings(full, was)
  asked = ask(catalog, edit history, browser, now, only)
  :show(shown) = asked else return asked
  proof lemmas.later_prompt_isnt_held(catalog, full, was, whole, shown, position, now, due)

  showing = Event { at: now, browser, what: :shown(shown.showing()) }
  dismissal = Event { at: now, browser, what: :dismissed(shown.id) }
  history.record(dismissal)
  prove promises.is_known(shown.id, catalog)
  prove lemmas.adds_dismissed_showing(was, history, showing, dismissal)

  relinked = with_links(catalog, history)
  later = with_showings(relinked, history)
  proof lemmas.known_id_links_nothing(catalog, full, relinked, was, history, showing, dismissal)
  proof lemmas.showing_implies_no_other(full, relinked, was, history, showing, dismissal)
  proof lemmas.nothing_else_is_new(full, relinked, was, history, whole, later, showing, dismissal)
  proof lemmas.two_more_events(catalog, whole, later, showing, dismissal, due)
  prove if promises.is_due(due, full, full.prompts[position], whole, now) {
    now < due and not promises.is_too_soon(catalog, whole, due)
  }

  prove if now <= due {
    promises.spent(catalog.budget, whole, due) <= promises.spent(catalog.budget, whole, now)
  }

  asked
}

// Once a browser has recorded a showing, its answer brings no other showing with it, under
// whichever of the prompt's ids each of them was recorded.
pub fn answering_adds_no_showing(
  catalog: Catalog,
  edit history: History,
  showing: Event,
  answer: Event,
) {
  require history.events.has(showing), showing.browser == answer.browser, showing.at <= answer.at
  require answer.what.answered() is not none
  spec linked = with_links(catalog, old history)
  spec before = with_showings(linked, old history)
  claim if showing.what is :shown(shown)
      and answer.what.answered() is some(id)
      and any prompt in linked.prompts {
        promises.goes_by(prompt, shown.prompt) and promises.goes_by(prompt, id)
      } {
    after = with_showings(with_links(catalog, history), history)
    every event in after.events { before.events.has(event) or event == answer }
  }

  was = copy history
  full = with_links(catalog, was)
  whole = with_showings(full, was)
  history.record(answer)
  relinked = with_links(catalog, history)
  later = with_showings(relinked, history)
  proof lemmas.answer_renames_nothing(was, history, answer)
  proof lemmas.same_ids_name_the_same(full.prompts, relinked.prompts)
  prove if showing.what is :shown(shown)
      and answer.what.answered() is some(id)
      and promises.name_one_prompt(shown.prompt, id, full.prompts) {
    promises.follows_showing(answer, id, relinked.prompts, history)
  }

  proof lemmas.only_the_answer_is_new(full, relinked, was, history, whole, later, answer)
}

// Another copy of a showing spends no points, and counts against no prompt. The copy may have any
// kind, but no new former id, since a new link can change what an answer costs.
pub fn a_copy_counts_for_nothing(
  catalog: Catalog,
  edit history: History,
  saved: Event,
  again: Event,
  now: Moment,
) {
  require history.events.has(saved), again.at == saved.at, again.browser == saved.browser
  require saved.what is :shown(first)
    and again.what is :shown(second)
    and second.prompt == first.prompt
    and second.cost == first.cost
    and every former in second.formerly { first.formerly.has(former) }
  spec before = with_showings(with_links(catalog, old history), old history)
  claim tolerance(catalog, history, now) == tolerance(catalog, old history, now)
  claim every prompt: Prompt {
    promises.showings(prompt, with_showings(with_links(catalog, history), history), now)
      == promises.showings(prompt, before, now)
  }

  was = copy history
  full = with_links(catalog, was)
  whole = with_showings(full, was)
  history.add(again)
  relinked = with_links(catalog, history)
  later = with_showings(relinked, history)
  prove lemmas.adds_copy(was, history, saved, again)
  prove every former: Name {
    every name: Name {
      promises.was_renamed(former, name, was) == promises.was_renamed(former, name, history)
    }
  }

  prove every i, prompt in full.prompts { lemmas.has_same_ids(prompt, relinked.prompts[i]) }
  proof lemmas.copy_implies_the_same(full, relinked, was, history, saved, again)
  proof lemmas.copy_is_all_thats_new(full, relinked, was, history, whole, later, saved, again)
  prove every prompt: Prompt {
    promises.showings(prompt, later, now) == promises.showings(prompt, whole, now)
  } by {
    lemmas.copy_is_counted_once(catalog, prompt, whole, later, saved, again, now)
  }

  proof lemmas.copy_spends_nothing(catalog, whole, later, saved, again, now)
}

// The second merge leaves the history exactly as it was, so no count can change.
pub fn merging_twice_changes_nothing(take history: History, other: History) -> ProofOnly<Bool> {
  claim result

  history.merge(other)
  spec once = history
  history.merge(other)
  proof_only(identical(history, once))
}

// Two browsers that have merged each other's events offer the same prompt, or both wait.
pub fn merge_order_is_ignored(
  catalog: Catalog,
  laptop: History,
  phone: History,
  now: Moment,
  only: Set<Name>?,
) -> (decision.Decision, decision.Decision) {
  claim match result {
    (:show(first), :show(second)) => first == second
    (:wait(_), :wait(_)) => true
    else => false
  }

  var one = laptop, other = phone
  one.merge(phone)
  other.merge(laptop)
  prove one.events == other.events
  left = with_links(catalog, one)
  right = with_links(catalog, other)
  prove every former: Name {
    every name: Name {
      promises.was_renamed(former, name, one) == promises.was_renamed(former, name, other)
    }
  }

  a = with_showings(left, one)
  b = with_showings(right, other)
  proof lemmas.same_ids_name_the_same(left.prompts, right.prompts)
  prove every answer: Event {
    every event: Event {
      promises.implies(answer, event, left, one) == promises.implies(answer, event, right, other)
    }
  } by {
    if event.what is :shown(showing) {
      lemmas.same_ids_cost_the_same(showing.cost, showing.prompt, left.prompts, right.prompts)
    }
  }

  prove every event: Event { a.events.has(event) == b.events.has(event) }
  prove a.events == b.events
  prove every i, prompt in left.prompts {
    promises.is_free_alone(left, prompt, a, now)
      == promises.is_free_alone(right, right.prompts[i], b, now)
  } by {
    lemmas.order_frees_nothing(left, prompt, a, b, now)
    lemmas.same_ids_are_as_free(left, right, prompt, right.prompts[i], b, now)
  }

  prove every i in 0..left.prompts.size {
    every due: Moment {
      promises.is_due(due, left, left.prompts[i], a, now)
        == promises.is_due(due, right, right.prompts[i], b, now)
    }
  } by {
    lemmas.order_moves_no_due_date(due, left, right, left.prompts[i], right.prompts[i], a, b, now)
  }

  prove every at: Moment {
    promises.spent(catalog.budget, a, at) == promises.spent(catalog.budget, b, at)
  } by {
    lemmas.order_spends_the_same(catalog, a, b, at)
  }

  prove every i in 0..left.prompts.size {
    promises.is_free_but_for_kept_points(left, i, a, now)
      == promises.is_free_but_for_kept_points(right, i, b, now)
  }

  prove every i in 0..left.prompts.size {
    promises.is_free(left, i, a, now) == promises.is_free(right, i, b, now)
  }

  (decide(catalog, one, now, only), decide(catalog, other, now, only))
}

// Asking never takes any window over the budget, even with a clock that has jumped back.
pub fn asking_never_overspends(
  catalog: Catalog,
  edit history: History,
  browser: Name,
  now: Moment,
  only: Set<Name>?,
  start: Moment,
) {
  claim if promises.window_fits(catalog.budget, old history, start) {
    promises.window_fits(catalog.budget, history, start)
  }

  _ = ask(catalog, edit history, browser, now, only)
}

// A place that asks for certain prompts adds nothing to the history but a showing of one of them.
pub fn asking_for_some_records_no_other(
  catalog: Catalog,
  edit history: History,
  browser: Name,
  now: Moment,
  ids: Set<Name>,
) {
  claim every event in history.events {
    (old history).events.has(event) or (event.what is :shown(showing) and ids.has(showing.prompt))
  }

  _ = ask(catalog, edit history, browser, now, ids)
}
