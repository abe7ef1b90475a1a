// Rules that span several calls. Nothing runs these functions: they're here to be proved.
import ./catalog { Catalog, Prompt }
import ./decision { ask, decide, tolerance }
import ./history { Activity, Event, History, Name, Points, Scope }
import ./lemmas
import ./links { with_links }
import ./promises
import ./showings { with_showings }

pub type Change = record(Event) | merge(History) | ask(Catalog, Name, Moment, Set<Name>?)

fn apply(edit history: History, change: Change) {
  claim every event in (old history).events { history.events.has(event) }

  match change {
    :record(event) => history.record(event)
    :merge(other) => history.merge(other)
    :ask(catalog, browser, now, only) => _ = ask(catalog, edit history, browser, now, only)
  }
}

// Once the user opts out, nothing that it covers is offered, whatever then happens to the history,
// and whatever catalog a later version brings.
pub fn never_means_never(
  take history: History,
  choice: Event,
  changes: [Change],
  catalog: Catalog,
  now: Moment,
  only: Set<Name>?,
) -> decision.Decision {
  claim if choice.what is :opted_out(scope) and result is :show(prompt) {
    not promises.covers(scope, prompt)
  }

  history.record(choice)
  for change in changes {
    invariant if choice.what is :opted_out(_) { history.events.has(choice) }

    apply(edit history, change)
  }

  decide(catalog, history, now, only)
}

// Once the user refuses a prompt that `ask` showed, no browser that has merged that history offers
// it again, whether its catalog is newer or older, and whatever kind that gives it.
pub fn refusal_holds_in_every_catalog(
  take laptop: History,
  laptop_catalog: Catalog,
  browser: Name,
  asked_at: Moment,
  asked_for: Set<Name>?,
  choice: Event,
  take phone: History,
  phone_catalog: Catalog,
  changes: [Change],
  now: Moment,
  only: Set<Name>?,
) -> (decision.Decision, decision.Decision) {
  claim if result is (:show(shown), :show(offered))
      and choice.what is :opted_out(scope)
      and (scope == :everything or scope == :kind(shown.kind) or scope == :prompt(shown.id)) {
    not promises.is_same_prompt(offered, phone_catalog, shown)
  }

  asked = ask(laptop_catalog, edit laptop, browser, asked_at, asked_for)
  laptop.record(choice)
  phone.merge(laptop)
  for change in changes {
    invariant every event in laptop.events { phone.events.has(event) }

    apply(edit phone, change)
  }

  linked = with_links(phone_catalog, phone)
  whole = with_showings(linked, phone)
  if asked is :show(shown) and choice.what is :opted_out(scope) {
    showing = Event { at: asked_at, browser, what: :shown(shown.showing()) }
    prove laptop.events.has(showing) and laptop.events.has(choice)
    prove phone.events.has(showing) and whole.events.has(showing) and whole.events.has(choice)
    prove every i, prompt in phone_catalog.prompts {
      if promises.is_same_prompt(prompt, phone_catalog, shown)
          and (scope == :everything or scope == :kind(shown.kind) or scope == :prompt(shown.id)) {
        promises.is_refused(linked.prompts[i], whole)
      }
    }
  }

  (asked, decide(phone_catalog, phone, now, only))
}

// After one more dismissal, a prompt stays away twice as long as it had to after the one before,
// whether that was for its snooze or for its backoff.
pub fn dismissing_again_lengthens_the_wait(
  take history: History,
  dismissal: Event,
  catalog: Catalog,
  now: Moment,
  only: Set<Name>?,
) -> decision.Decision {
  require not history.events.has(dismissal)
  claim if result is :show(prompt)
      and promises.is_dismissal(prompt, dismissal)
      and promises.dismissals(prompt, old history) > 0 {
    before = max(prompt.snooze.length.micros(), promises.backoff_micros(prompt, old history))
    before > 0 and (now - dismissal.at).micros() >= min(2 * before, promises.longest_micros)
  }

  history.record(dismissal)
  decide(catalog, history, now, only)
}

// Even if the user dismisses the prompt that `ask` shows, an earlier one that's saving up has its
// points when it's due, and the gap is over. One that's already free has its points from now on. It
// needn't be among those that were asked for.
pub fn saved_points_are_there_when_due(
  catalog: Catalog,
  edit history: History,
  browser: Name,
  now: Moment,
  only: Set<Name>?,
  position: Size,
  due: Moment,
) -> decision.Decision {
  require position < catalog.prompts.size, due.micros() < promises.last_micros
  spec linked = with_links(catalog, old history)
  spec before = with_showings(linked, old history)
  claim if result is :show(shown)
      and (every i in 0..=position { catalog.prompts[i].id != shown.id })
      and promises.is_due(due, linked, linked.prompts[position], before, now) {
    after = with_showings(with_links(catalog, history), history)
    not promises.is_over_budget(catalog.budget, catalog.prompts[position].cost, after, due)
      and not promises.is_too_soon(catalog, after, due)
  }

  claim if result is :show(shown)
      and (every i in 0..=position { catalog.prompts[i].id != shown.id })
      and catalog.prompts[position].save_up
      and promises.is_free_but_for_kept_points(linked, position, before, now)
      and now <= due {
    after = with_showings(with_links(catalog, history), history)
    not promises.is_over_budget(catalog.budget, catalog.prompts[position].cost, after, due)
  }

  was = copy history
  full = with_links(catalog, was)
  whole = with_showings(full, was)
  asked = ask(catalog, edit history, browser, now, only)
  :show(shown) = asked else return asked
  proof later_prompt_isnt_held(catalog, full, was, whole, shown, position, now, due)

  showing = Event { at: now, browser, what: :shown(shown.showing()) }
  dismissal = Event { at: now, browser, what: :dismissed(shown.id) }
  history.record(dismissal)
  prove promises.is_known(shown.id, catalog)
  prove adds_dismissed_showing(was, history, showing, dismissal)

  relinked = with_links(catalog, history)
  later = with_showings(relinked, history)
  proof known_id_links_nothing(catalog, full, relinked, was, history, showing, dismissal)
  proof showing_implies_no_other(full, relinked, was, history, showing, dismissal)
  proof nothing_else_is_new(full, relinked, was, history, whole, later, showing, dismissal)
  proof two_more_events(catalog, whole, later, showing, dismissal, due)
  prove if promises.is_due(due, full, full.prompts[position], whole, now) {
    now < due and not promises.is_too_soon(catalog, whole, due)
  }

  prove if now <= due {
    promises.spent(catalog.budget, whole, due) <= promises.spent(catalog.budget, whole, now)
  }

  asked
}

spec fn adds_dismissed_showing(
  was: History,
  now: History,
  showing: Event,
  dismissal: Event,
) -> Bool {
  showing.what is :shown(shown)
    and dismissal == Event { ..showing, what: :dismissed(shown.prompt) }
    and every event: Event {
      now.events.has(event) == (was.events.has(event) or event == showing or event == dismissal)
    }
}

proof fn known_id_links_nothing(
  catalog: Catalog,
  linked: Catalog,
  relinked: Catalog,
  was: History,
  now: History,
  showing: Event,
  dismissal: Event,
) {
  require adds_dismissed_showing(was, now, showing, dismissal)
  require showing.what is :shown(shown) and promises.is_known(shown.prompt, catalog)
  require linked.prompts.size == catalog.prompts.size, relinked.prompts.size == catalog.prompts.size
  require every i, prompt in catalog.prompts {
    promises.is_linked(linked.prompts[i], prompt, catalog, was)
      and promises.is_linked(relinked.prompts[i], prompt, catalog, now)
  }

  claim every i, prompt in linked.prompts { has_same_ids(prompt, relinked.prompts[i]) }
}

proof fn showing_implies_no_other(
  linked: Catalog,
  relinked: Catalog,
  was: History,
  now: History,
  showing: Event,
  dismissal: Event,
) {
  require adds_dismissed_showing(was, now, showing, dismissal)
  require linked.prompts.size == relinked.prompts.size
  require every i, prompt in linked.prompts { has_same_ids(prompt, relinked.prompts[i]) }
  claim every answer in now.events {
    every event: Event {
      if promises.implies(answer, event, relinked, now) {
        was.events.has(answer) and promises.implies(answer, event, linked, was)
      }
    }
  }

  more_events_imply_no_more(linked, relinked, was, now)
}

// `whole` is the history with the showings that its answers stand for.
spec fn is_whole(whole: History, catalog: Catalog, history: History) -> Bool {
  every event: Event {
    whole.events.has(event)
      == (history.events.has(event)
        or any answer in history.events { promises.implies(answer, event, catalog, history) })
  }
}

proof fn nothing_else_is_new(
  linked: Catalog,
  relinked: Catalog,
  was: History,
  now: History,
  before: History,
  after: History,
  showing: Event,
  dismissal: Event,
) {
  require adds_dismissed_showing(was, now, showing, dismissal)
  require every answer in now.events {
    every event: Event {
      if promises.implies(answer, event, relinked, now) {
        was.events.has(answer) and promises.implies(answer, event, linked, was)
      }
    }
  }

  require is_whole(before, linked, was), is_whole(after, relinked, now)
  claim every event in after.events {
    before.events.has(event) or event == showing or event == dismissal
  }
}

proof fn later_prompt_isnt_held(
  catalog: Catalog,
  linked: Catalog,
  history: History,
  whole: History,
  shown: Prompt,
  position: Size,
  now: Moment,
  due: Moment,
) {
  require position < catalog.prompts.size, linked.prompts.size == catalog.prompts.size
  require every i, prompt in catalog.prompts {
    promises.is_linked(linked.prompts[i], prompt, catalog, history)
  }

  require any i in 0..catalog.prompts.size {
    identical(shown, catalog.prompts[i]) and promises.is_free(linked, i, whole, now)
  }

  claim if (every i in 0..=position { catalog.prompts[i].id != shown.id }) {
    not promises.holds(linked.prompts[position], due, shown, linked, whole, now)
      and not promises.keeps_from(linked, position, shown, whole, now)
  }
}

proof fn two_more_events(
  catalog: Catalog,
  before: History,
  after: History,
  a: Event,
  b: Event,
  at: Moment,
) {
  require every event in after.events { before.events.has(event) or event == a or event == b }

  spec budget = catalog.budget
  claim promises.spent(budget, after, at)
    <= promises.spent(budget, before, at)
      + promises.owed(budget, a, at)
      + promises.owed(budget, b, at)

  more =
    promises.encounters(before) + [promises.counted_as(a) else a, promises.counted_as(b) else b]
  prove every once in promises.encounters(after) { more.has(once) }
  lemmas.subset_sum(
    promises.encounters(after),
    more,
    event => promises.owed(catalog.budget, event, at),
  )
}

// Once a browser has recorded a showing, its answer brings no other showing with it, under
// whichever of the prompt's ids each of them was recorded.
pub fn answering_adds_no_showing(
  catalog: Catalog,
  edit history: History,
  showing: Event,
  answer: Event,
) {
  require history.events.has(showing), showing.browser == answer.browser, showing.at <= answer.at
  require answer.what.answered() is not none
  spec linked = with_links(catalog, old history)
  spec before = with_showings(linked, old history)
  claim if showing.what is :shown(shown)
      and answer.what.answered() is some(id)
      and any prompt in linked.prompts {
        promises.goes_by(prompt, shown.prompt) and promises.goes_by(prompt, id)
      } {
    after = with_showings(with_links(catalog, history), history)
    every event in after.events { before.events.has(event) or event == answer }
  }

  was = copy history
  full = with_links(catalog, was)
  whole = with_showings(full, was)
  history.record(answer)
  relinked = with_links(catalog, history)
  later = with_showings(relinked, history)
  proof answer_renames_nothing(was, history, answer)
  proof same_ids_name_the_same(full.prompts, relinked.prompts)
  prove if showing.what is :shown(shown)
      and answer.what.answered() is some(id)
      and promises.name_one_prompt(shown.prompt, id, full.prompts) {
    promises.follows_showing(answer, id, relinked.prompts, history)
  }

  proof only_the_answer_is_new(full, relinked, was, history, whole, later, answer)
}

proof fn answer_renames_nothing(was: History, now: History, answer: Event) {
  require every event: Event {
    now.events.has(event) == (was.events.has(event) or event == answer)
  }

  require answer.what is not :shown(_)
  claim every former: Name {
    every name: Name {
      promises.was_renamed(former, name, was) == promises.was_renamed(former, name, now)
    }
  }
}

proof fn only_the_answer_is_new(
  linked: Catalog,
  relinked: Catalog,
  was: History,
  now: History,
  before: History,
  after: History,
  answer: Event,
) {
  require every event: Event {
    now.events.has(event) == (was.events.has(event) or event == answer)
  }

  require linked.prompts.size == relinked.prompts.size
  require every i, prompt in linked.prompts { has_same_ids(prompt, relinked.prompts[i]) }
  require is_whole(before, linked, was), is_whole(after, relinked, now)
  claim if answer.what.answered() is some(id)
      and promises.follows_showing(answer, id, relinked.prompts, now) {
    every event in after.events { before.events.has(event) or event == answer }
  }

  more_events_imply_no_more(linked, relinked, was, now)
}

// An answer stands for a showing in a longer history only if it does in the shorter one.
proof fn more_events_imply_no_more(linked: Catalog, relinked: Catalog, was: History, now: History) {
  require every event in was.events { now.events.has(event) }
  require linked.prompts.size == relinked.prompts.size
  require every i, prompt in linked.prompts { has_same_ids(prompt, relinked.prompts[i]) }
  claim every answer: Event {
    every event: Event {
      if promises.implies(answer, event, relinked, now) {
        promises.implies(answer, event, linked, was)
      }
    }
  }
}

// Another copy of a showing spends no points, and counts against no prompt. The copy may have any
// kind, but no new former id, since a new link can change what an answer costs.
pub fn a_copy_counts_for_nothing(
  catalog: Catalog,
  edit history: History,
  saved: Event,
  again: Event,
  now: Moment,
) {
  require history.events.has(saved), again.at == saved.at, again.browser == saved.browser
  require saved.what is :shown(first)
    and again.what is :shown(second)
    and second.prompt == first.prompt
    and second.cost == first.cost
    and every former in second.formerly { first.formerly.has(former) }
  spec before = with_showings(with_links(catalog, old history), old history)
  claim tolerance(catalog, history, now) == tolerance(catalog, old history, now)
  claim every prompt: Prompt {
    promises.showings(prompt, with_showings(with_links(catalog, history), history), now)
      == promises.showings(prompt, before, now)
  }

  was = copy history
  full = with_links(catalog, was)
  whole = with_showings(full, was)
  history.add(again)
  relinked = with_links(catalog, history)
  later = with_showings(relinked, history)
  prove adds_copy(was, history, saved, again)
  prove every former: Name {
    every name: Name {
      promises.was_renamed(former, name, was) == promises.was_renamed(former, name, history)
    }
  }

  prove every i, prompt in full.prompts { has_same_ids(prompt, relinked.prompts[i]) }
  proof copy_implies_the_same(full, relinked, was, history, saved, again)
  proof copy_is_all_thats_new(full, relinked, was, history, whole, later, saved, again)
  prove every prompt: Prompt {
    promises.showings(prompt, later, now) == promises.showings(prompt, whole, now)
  } by {
    copy_is_counted_once(catalog, prompt, whole, later, saved, again, now)
  }

  proof copy_spends_nothing(catalog, whole, later, saved, again, now)
}

spec fn adds_copy(was: History, now: History, saved: Event, again: Event) -> Bool {
  was.events.has(saved)
    and saved.what is :shown(_)
    and again.what is :shown(_)
    and promises.counted_as(again) == promises.counted_as(saved)
    and every event: Event {
      now.events.has(event) == (was.events.has(event) or event == again)
    }
}

proof fn copy_implies_the_same(
  linked: Catalog,
  relinked: Catalog,
  was: History,
  now: History,
  saved: Event,
  again: Event,
) {
  require adds_copy(was, now, saved, again)
  require linked.prompts.size == relinked.prompts.size
  require every i, prompt in linked.prompts { has_same_ids(prompt, relinked.prompts[i]) }
  claim every answer: Event {
    every event: Event {
      promises.implies(answer, event, relinked, now) == promises.implies(answer, event, linked, was)
    }
  }

  same_ids_name_the_same(linked.prompts, relinked.prompts)
  prove every answer: Event {
    every name: Name {
      promises.follows_showing(answer, name, relinked.prompts, now)
        == promises.follows_showing(answer, name, linked.prompts, was)
    }
  }

  prove every event: Event {
    if event.what is :shown(shown) {
      promises.is_cost_of(shown.cost, shown.prompt, linked.prompts)
        == promises.is_cost_of(shown.cost, shown.prompt, relinked.prompts)
    }
  } by {
    if event.what is :shown(shown) {
      same_ids_cost_the_same(shown.cost, shown.prompt, linked.prompts, relinked.prompts)
    }
  }
}

proof fn copy_is_all_thats_new(
  linked: Catalog,
  relinked: Catalog,
  was: History,
  now: History,
  before: History,
  after: History,
  saved: Event,
  again: Event,
) {
  require adds_copy(was, now, saved, again)
  require every answer: Event {
    every event: Event {
      promises.implies(answer, event, relinked, now) == promises.implies(answer, event, linked, was)
    }
  }

  require is_whole(before, linked, was), is_whole(after, relinked, now)
  claim adds_copy(before, after, saved, again)
}

proof fn copy_spends_nothing(
  catalog: Catalog,
  a: History,
  b: History,
  saved: Event,
  again: Event,
  now: Moment,
) {
  require adds_copy(a, b, saved, again)
  claim is_permutation(promises.encounters(a), promises.encounters(b))
  claim promises.spent(catalog.budget, a, now) == promises.spent(catalog.budget, b, now)

  lemmas.same_encounters(a, b)
}

proof fn copy_is_counted_once(
  catalog: Catalog,
  prompt: Prompt,
  a: History,
  b: History,
  saved: Event,
  again: Event,
  now: Moment,
) {
  require adds_copy(a, b, saved, again)
  claim promises.showings(prompt, a, now) == promises.showings(prompt, b, now)

  copy_spends_nothing(catalog, a, b, saved, again, now)
  prove every event: Event {
    promises.is_new_version(event, a) == promises.is_new_version(event, b)
  }

  prove every event: Event {
    promises.is_forgotten(prompt, event, a, now) == promises.is_forgotten(prompt, event, b, now)
  }

  count_same(
    promises.encounters(a),
    event => promises.counts_as_showing(prompt, event, a, now),
    event => promises.counts_as_showing(prompt, event, b, now),
  )
}

// The second merge leaves the history exactly as it was, so no count can change.
pub fn merging_twice_changes_nothing(take history: History, other: History) -> ProofOnly<Bool> {
  claim result

  history.merge(other)
  spec once = history
  history.merge(other)
  proof_only(identical(history, once))
}

// Two browsers that have merged each other's events offer the same prompt, or both wait.
pub fn merge_order_is_ignored(
  catalog: Catalog,
  laptop: History,
  phone: History,
  now: Moment,
  only: Set<Name>?,
) -> (decision.Decision, decision.Decision) {
  claim match result {
    (:show(first), :show(second)) => first == second
    (:wait(_), :wait(_)) => true
    else => false
  }

  var one = laptop, other = phone
  one.merge(phone)
  other.merge(laptop)
  prove one.events == other.events
  left = with_links(catalog, one)
  right = with_links(catalog, other)
  prove every former: Name {
    every name: Name {
      promises.was_renamed(former, name, one) == promises.was_renamed(former, name, other)
    }
  }

  a = with_showings(left, one)
  b = with_showings(right, other)
  proof same_ids_name_the_same(left.prompts, right.prompts)
  prove every answer: Event {
    every event: Event {
      promises.implies(answer, event, left, one) == promises.implies(answer, event, right, other)
    }
  } by {
    if event.what is :shown(showing) {
      same_ids_cost_the_same(showing.cost, showing.prompt, left.prompts, right.prompts)
    }
  }

  prove every event: Event { a.events.has(event) == b.events.has(event) }
  prove a.events == b.events
  prove every i, prompt in left.prompts {
    promises.is_free_alone(left, prompt, a, now)
      == promises.is_free_alone(right, right.prompts[i], b, now)
  } by {
    order_frees_nothing(left, prompt, a, b, now)
    same_ids_are_as_free(left, right, prompt, right.prompts[i], b, now)
  }

  prove every i in 0..left.prompts.size {
    every due: Moment {
      promises.is_due(due, left, left.prompts[i], a, now)
        == promises.is_due(due, right, right.prompts[i], b, now)
    }
  } by {
    order_moves_no_due_date(due, left, right, left.prompts[i], right.prompts[i], a, b, now)
  }

  prove every at: Moment {
    promises.spent(catalog.budget, a, at) == promises.spent(catalog.budget, b, at)
  } by {
    order_spends_the_same(catalog, a, b, at)
  }

  prove every i in 0..left.prompts.size {
    promises.is_free_but_for_kept_points(left, i, a, now)
      == promises.is_free_but_for_kept_points(right, i, b, now)
  }

  prove every i in 0..left.prompts.size {
    promises.is_free(left, i, a, now) == promises.is_free(right, i, b, now)
  }

  (decide(catalog, one, now, only), decide(catalog, other, now, only))
}

// The prompts differ at most in the order of their former ids.
spec fn has_same_ids(a: Prompt, b: Prompt) -> Bool {
  identical(b, Prompt { ..a, formerly: b.formerly })
    and every name: Name { a.formerly.has(name) == b.formerly.has(name) }
}

proof fn same_ids_cost_the_same(cost: Points, name: Name, a: [Prompt], b: [Prompt]) {
  require a.size == b.size and every i, prompt in a { has_same_ids(prompt, b[i]) }
  claim promises.is_cost_of(cost, name, a) == promises.is_cost_of(cost, name, b)
}

proof fn same_ids_name_the_same(a: [Prompt], b: [Prompt]) {
  require a.size == b.size and every i, prompt in a { has_same_ids(prompt, b[i]) }
  claim every one: Name {
    every other: Name {
      promises.name_one_prompt(one, other, a) == promises.name_one_prompt(one, other, b)
    }
  }
}

proof fn same_ids_are_as_free(
  left: Catalog,
  right: Catalog,
  a: Prompt,
  b: Prompt,
  history: History,
  now: Moment,
) {
  require identical(right, Catalog { ..left, prompts: right.prompts }), has_same_ids(a, b)
  claim promises.is_free_alone(left, a, history, now)
    == promises.is_free_alone(right, b, history, now)
  claim promises.must_wait(left, a, history, now) == promises.must_wait(right, b, history, now)
  claim promises.needs_only_time(a, history, now) == promises.needs_only_time(b, history, now)

  prove promises.dismissals(a, history) == promises.dismissals(b, history)
  prove promises.showings(a, history, now) == promises.showings(b, history, now)
  prove promises.is_refused(a, history) == promises.is_refused(b, history)
}

proof fn order_frees_nothing(
  catalog: Catalog,
  prompt: Prompt,
  a: History,
  b: History,
  now: Moment,
) {
  require a.events == b.events
  claim promises.is_free_alone(catalog, prompt, a, now)
    == promises.is_free_alone(catalog, prompt, b, now)
  claim promises.must_wait(catalog, prompt, a, now) == promises.must_wait(catalog, prompt, b, now)
  claim promises.needs_only_time(prompt, a, now) == promises.needs_only_time(prompt, b, now)

  lemmas.same_members_permute(a.events.keys(), b.events.keys())
  lemmas.same_members_permute(promises.encounters(a), promises.encounters(b))
  prove promises.spent(catalog.budget, a, now) == promises.spent(catalog.budget, b, now)
  prove promises.dismissals(prompt, a) == promises.dismissals(prompt, b)
  prove every what: Activity { promises.times(what, a, now) == promises.times(what, b, now) }
  prove every event: Event {
    promises.is_new_version(event, a) == promises.is_new_version(event, b)
  }

  prove every event: Event {
    promises.is_forgotten(prompt, event, a, now) == promises.is_forgotten(prompt, event, b, now)
  }

  prove promises.showings(prompt, a, now) == promises.showings(prompt, b, now)
  prove promises.is_retired(prompt, a, now) == promises.is_retired(prompt, b, now)
  prove promises.is_earned(prompt.needs, a, now) == promises.is_earned(prompt.needs, b, now)
}

proof fn order_spends_the_same(catalog: Catalog, a: History, b: History, at: Moment) {
  require a.events == b.events
  claim promises.spent(catalog.budget, a, at) == promises.spent(catalog.budget, b, at)

  lemmas.same_members_permute(promises.encounters(a), promises.encounters(b))
}

proof fn order_moves_no_due_date(
  due: Moment,
  left: Catalog,
  right: Catalog,
  one: Prompt,
  other: Prompt,
  a: History,
  b: History,
  now: Moment,
) {
  require identical(right, Catalog { ..left, prompts: right.prompts }), has_same_ids(one, other)
  require a.events == b.events
  claim promises.is_due(due, left, one, a, now) == promises.is_due(due, right, other, b, now)

  prove every at: Moment {
    promises.must_wait(left, one, a, at) == promises.must_wait(right, other, b, at)
  } by {
    order_frees_nothing(left, one, a, b, at)
    same_ids_are_as_free(left, right, one, other, b, at)
  }

  order_frees_nothing(left, one, a, b, now)
  same_ids_are_as_free(left, right, one, other, b, now)
}

// Asking never takes any window over the budget, even with a clock that has jumped back.
pub fn asking_never_overspends(
  catalog: Catalog,
  edit history: History,
  browser: Name,
  now: Moment,
  only: Set<Name>?,
  start: Moment,
) {
  claim if promises.window_fits(catalog.budget, old history, start) {
    promises.window_fits(catalog.budget, history, start)
  }

  _ = ask(catalog, edit history, browser, now, only)
}

// A place that asks for certain prompts adds nothing to the history but a showing of one of them.
pub fn asking_for_some_records_no_other(
  catalog: Catalog,
  edit history: History,
  browser: Name,
  now: Moment,
  ids: Set<Name>,
) {
  claim every event in history.events {
    (old history).events.has(event) or (event.what is :shown(showing) and ids.has(showing.prompt))
  }

  _ = ask(catalog, edit history, browser, now, ids)
}
