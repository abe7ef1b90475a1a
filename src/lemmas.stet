// The helper proofs, which say nothing that a user relies on. The general ones come first, and then
// those for the rules, for `decide` and for src/laws.stet.
import ./budget { Budget }
import ./catalog { Catalog, Prompt }
import ./facts { Facts }
import ./history { Activity, Event, History, Name, Points }
import ./promises

pub proof fn filter_twice<T: Exact>(
  xs: [T],
  f: fn(T) -> Bool,
  g: fn(T) -> Bool,
  both: fn(T) -> Bool,
) {
  require every x in xs { both(x) == (f(x) and g(x)) }
  claim identical(xs.filter(f).filter(g), xs.filter(both))
}

pub proof fn count_filtered<T: Exact>(
  xs: [T],
  f: fn(T) -> Bool,
  g: fn(T) -> Bool,
  both: fn(T) -> Bool,
) {
  require every x in xs { both(x) == (f(x) and g(x)) }
  claim xs.filter(f).count(g) == xs.count(both)
}

proof fn same_members_permute<T: Exact>(a: [T], b: [T]) {
  require a.all_distinct(x => x), b.all_distinct(x => x)
  require every x in a + b { a.has(x) and b.has(x) }
  claim is_permutation(a, b)
}

proof fn more_doublings(start: Int, few: Int, many: Int) {
  require start >= 0, 0 <= few <= many
  claim start * Int(2).power(few) <= start * Int(2).power(many)
}

proof fn subset_sum<T: Exact>(few: [T], many: [T], f: fn(T) -> Int) {
  require few.all_distinct(x => x), every x in few { many.has(x) }
  require every x in many { f(x) >= 0 }
  claim few.sum(f) <= many.sum(f)

  if few.last() is some(last) and many.find(last) is some(at) {
    subset_sum(few[..few.size - 1], many.without(at), f)
  }
}

pub proof fn copies_snooze_alike(
  prompt: Prompt,
  encounters: [Event],
  history: History,
  at: Moment,
) {
  require identical(
    encounters,
    promises.encounters(history).filter(event => promises.concerns(prompt, event)),
  )
  claim promises.is_snoozed(prompt, history, at) == any event in encounters {
    event.what is :shown(_) | :snoozed(_)
      and at.micros() < event.at.micros() + prompt.snooze.length.micros()
  }

  prove every event in history.events {
    if promises.concerns(prompt, event) {
      promises.counted_as(event) is some(once)
        and promises.encounters(history).has(once)
        and promises.concerns(prompt, once)
        and encounters.has(once)
    }
  }

  prove every once in encounters {
    promises.concerns(prompt, once)
      and any event in history.events { promises.counted_as(event) == once }
  }
}

pub proof fn dismissals_have_no_copies(prompt: Prompt, events: [Event]) {
  require events.all_distinct(event => event)
  claim identical(
    promises.encounters_in(events).filter(event => promises.is_dismissal(prompt, event)),
    events.filter(event => promises.is_dismissal(prompt, event)),
  )

  if events.last() is some(last) {
    before = events[..events.size - 1]
    dismissals_have_no_copies(prompt, before)
  }
}

// A prompt that's free with its links is free without them, since each rule then sees less.
pub proof fn free_by_its_own_ids(facts: Facts, position: Size, now: Moment) {
  spec own = facts.given_catalog.prompts[position]
  spec given = facts.given_history

  require position < facts.catalog.prompts.size
  require promises.dismissals(own, facts.history) == promises.dismissals(own, given)
  require promises.is_free_alone(facts.catalog, facts.catalog.prompts[position], facts.history, now)

  claim not promises.is_refused(own, given)
  claim not promises.is_backing_off(own, given, now)
  claim not promises.is_resting(own, given, now)
  claim not promises.is_done(own, facts.history, now)

  linked = facts.catalog.prompts[position]
  prove promises.dismissals(own, facts.history) <= promises.dismissals(linked, facts.history)
  prove promises.showings(own, facts.history, now) <= promises.showings(linked, facts.history, now)

  if promises.dismissals(own, given) > 0 {
    more_doublings(
      max(own.backoff.length.micros(), own.snooze.length.micros()),
      promises.dismissals(own, given) - 1,
      promises.dismissals(linked, facts.history) - 1,
    )
    prove promises.backoff_micros(own, given) <= promises.backoff_micros(linked, facts.history)
  }
}

// The prompts differ at most in the order of their former ids.
spec fn has_same_ids(a: Prompt, b: Prompt) -> Bool {
  identical(b, Prompt { ..a, formerly: b.formerly })
    and every name: Name { a.formerly.has(name) == b.formerly.has(name) }
}

spec fn have_same_links(a: Facts, b: Facts) -> Bool {
  identical(b.catalog, Catalog { ..a.catalog, prompts: b.catalog.prompts })
    and a.catalog.prompts.size == b.catalog.prompts.size
    and every i, prompt in a.catalog.prompts { has_same_ids(prompt, b.catalog.prompts[i]) }
}

// Each rename that one history tells of, the other does too, unless the catalog has the new id.
spec fn tell_of_same_renames(a: Facts, b: Facts) -> Bool {
  identical(a.given_catalog, b.given_catalog) and every former: Name {
    every name: Name {
      promises.is_known(name, a.given_catalog)
        or promises.was_renamed(former, name, a.given_history)
          == promises.was_renamed(former, name, b.given_history)
    }
  }
}

proof fn same_renames_link_the_same(a: Facts, b: Facts) {
  require tell_of_same_renames(a, b)
  claim have_same_links(a, b)
}

proof fn same_ids_cost_the_same(cost: Points, name: Name, a: [Prompt], b: [Prompt]) {
  require a.size == b.size and every i, prompt in a { has_same_ids(prompt, b[i]) }
  claim promises.is_cost_of(cost, name, a) == promises.is_cost_of(cost, name, b)
}

proof fn same_ids_name_the_same(a: [Prompt], b: [Prompt]) {
  require a.size == b.size and every i, prompt in a { has_same_ids(prompt, b[i]) }
  claim every one: Name {
    every other: Name {
      promises.name_one_prompt(one, other, a) == promises.name_one_prompt(one, other, b)
    }
  }
}

// Every showing in `few` has a copy in `many`.
spec fn has_showings_of(many: History, few: History) -> Bool {
  every event in few.events {
    if event.what is :shown(_) {
      any other in many.events { promises.counted_as(other) == promises.counted_as(event) }
    }
  }
}

// If the event is an answer, it goes with a recorded showing, and so stands for none.
spec fn needs_no_showing(event: Event, facts: Facts) -> Bool {
  if event.what.answered() is some(id) {
    promises.follows_showing(event, id, facts.catalog.prompts, facts.given_history)
  }
}

// If a change to a history adds no link, loses no showing, and adds no answer without its showing,
// then no answer stands for a showing that it didn't before.
proof fn only_given_events_are_new(before: Facts, after: Facts) {
  require tell_of_same_renames(before, after)
  require has_showings_of(after.given_history, before.given_history)
  require every event in after.given_history.events {
    before.given_history.events.has(event) or needs_no_showing(event, after)
  }

  claim every event in after.history.events {
    before.history.events.has(event) or after.given_history.events.has(event)
  }

  same_renames_link_the_same(before, after)
  same_ids_name_the_same(before.catalog.prompts, after.catalog.prompts)

  prove every answer: Event {
    every event: Event {
      if promises.implies(answer, event, after.catalog, after.given_history) {
        promises.implies(answer, event, before.catalog, before.given_history)
      }
    }
  } by {
    if event.what is :shown(shown) {
      same_ids_cost_the_same(
        shown.cost, shown.prompt, before.catalog.prompts, after.catalog.prompts,
      )
    }
  }
}

pub proof fn later_prompt_isnt_held(
  facts: Facts,
  shown: Prompt,
  position: Size,
  now: Moment,
  due: Moment,
) {
  spec prompts = facts.given_catalog.prompts

  require position < prompts.size
  require any i in 0..prompts.size {
    identical(shown, prompts[i]) and promises.is_free(facts.catalog, i, facts.history, now)
  }

  claim if (every i in 0..=position { prompts[i].id != shown.id }) {
    not promises.holds(
      facts.catalog.prompts[position],
      due,
      shown,
      facts.catalog,
      facts.history,
      now,
    ) and not promises.keeps_from(facts.catalog, position, shown, facts.history, now)
  }
}

// Showing a prompt of the catalog, and dismissing it at once, adds just those two events.
pub proof fn dismissed_showing_adds_no_other(
  before: Facts,
  after: Facts,
  showing: Event,
  dismissal: Event,
) {
  require identical(before.given_catalog, after.given_catalog)
  require showing.what is :shown(shown)
    and promises.is_known(shown.prompt, before.given_catalog)
    and dismissal == Event { ..showing, what: :dismissed(shown.prompt) }
  require every event: Event {
    after.given_history.events.has(event)
      == (before.given_history.events.has(event) or event == showing or event == dismissal)
  }

  claim every event in after.history.events {
    before.history.events.has(event) or event == showing or event == dismissal
  }

  only_given_events_are_new(before, after)
}

pub proof fn two_more_events(
  catalog: Catalog,
  before: History,
  after: History,
  a: Event,
  b: Event,
  at: Moment,
) {
  require every event in after.events { before.events.has(event) or event == a or event == b }

  spec budget = catalog.budget
  claim promises.spent(budget, after, at)
    <= promises.spent(budget, before, at)
      + promises.owed(budget, a, at)
      + promises.owed(budget, b, at)

  more =
    promises.encounters(before) + [promises.counted_as(a) else a, promises.counted_as(b) else b]
  prove every once in promises.encounters(after) { more.has(once) }
  subset_sum(promises.encounters(after), more, event => promises.owed(catalog.budget, event, at))
}

// Answering a recorded showing, under any id of its prompt, adds just that answer.
pub proof fn answer_to_showing_adds_no_other(
  before: Facts,
  after: Facts,
  showing: Event,
  answer: Event,
) {
  require identical(before.given_catalog, after.given_catalog)
  require before.given_history.events.has(showing)
  require showing.browser == answer.browser, showing.at <= answer.at
  require showing.what is :shown(shown)
    and answer.what.answered() is some(id)
    and promises.name_one_prompt(shown.prompt, id, before.catalog.prompts)
  require every event: Event {
    after.given_history.events.has(event)
      == (before.given_history.events.has(event) or event == answer)
  }

  claim every event in after.history.events { before.history.events.has(event) or event == answer }

  same_renames_link_the_same(before, after)
  same_ids_name_the_same(before.catalog.prompts, after.catalog.prompts)
  only_given_events_are_new(before, after)
}

// `after` is `before` with `again`, which is another copy of the showing `saved`.
spec fn adds_copy(before: History, after: History, saved: Event, again: Event) -> Bool {
  before.events.has(saved)
    and saved.what is :shown(_)
    and again.what is :shown(_)
    and promises.counted_as(again) == promises.counted_as(saved)
    and every event: Event {
      after.events.has(event) == (before.events.has(event) or event == again)
    }
}

pub proof fn copy_changes_no_count(
  before: Facts,
  after: Facts,
  saved: Event,
  again: Event,
  now: Moment,
) {
  spec budget = before.given_catalog.budget

  require tell_of_same_renames(before, after)
  require adds_copy(before.given_history, after.given_history, saved, again)

  claim promises.spent(budget, before.history, now) == promises.spent(budget, after.history, now)
  claim every prompt: Prompt {
    promises.showings(prompt, before.history, now) == promises.showings(prompt, after.history, now)
  } by {
    copy_is_counted_once(
      before.given_catalog, prompt, before.history, after.history, saved, again, now,
    )
  }

  only_given_events_are_new(before, after)
  only_given_events_are_new(after, before)
  prove adds_copy(before.history, after.history, saved, again)
  copy_spends_nothing(before.given_catalog, before.history, after.history, saved, again, now)
}

proof fn copy_spends_nothing(
  catalog: Catalog,
  a: History,
  b: History,
  saved: Event,
  again: Event,
  now: Moment,
) {
  require adds_copy(a, b, saved, again)
  claim is_permutation(promises.encounters(a), promises.encounters(b))
  claim promises.spent(catalog.budget, a, now) == promises.spent(catalog.budget, b, now)

  same_encounters(a, b)
}

proof fn copy_is_counted_once(
  catalog: Catalog,
  prompt: Prompt,
  a: History,
  b: History,
  saved: Event,
  again: Event,
  now: Moment,
) {
  require adds_copy(a, b, saved, again)
  claim promises.showings(prompt, a, now) == promises.showings(prompt, b, now)

  copy_spends_nothing(catalog, a, b, saved, again, now)
  prove every event: Event {
    promises.is_new_version(event, a) == promises.is_new_version(event, b)
  }

  prove every event: Event {
    promises.is_forgotten(prompt, event, a, now) == promises.is_forgotten(prompt, event, b, now)
  }

  count_same(
    promises.encounters(a),
    event => promises.counts_as_showing(prompt, event, a, now),
    event => promises.counts_as_showing(prompt, event, b, now),
  )
}

proof fn same_encounters(a: History, b: History) {
  require every once: Event {
    (any event in a.events { promises.counted_as(event) == once })
      == any event in b.events { promises.counted_as(event) == once }
  }

  claim is_permutation(promises.encounters(a), promises.encounters(b))

  same_members_permute(promises.encounters(a), promises.encounters(b))
}

// The order of a history's events doesn't change which prompts are free.
pub proof fn same_events_free_the_same(a: Facts, b: Facts, now: Moment) {
  require identical(a.given_catalog, b.given_catalog)
  require a.given_history.events == b.given_history.events
  claim every i in 0..a.catalog.prompts.size {
    promises.is_free(a.catalog, i, a.history, now) == promises.is_free(b.catalog, i, b.history, now)
  }

  only_given_events_are_new(a, b)
  only_given_events_are_new(b, a)
  prove every event: Event { a.history.events.has(event) == b.history.events.has(event) }
  same_facts_free_the_same(a.catalog, b.catalog, a.history, b.history, now)
}

proof fn same_facts_free_the_same(
  left: Catalog,
  right: Catalog,
  a: History,
  b: History,
  now: Moment,
) {
  require identical(right, Catalog { ..left, prompts: right.prompts }), a.events == b.events
  require left.prompts.size == right.prompts.size
  require every i, prompt in left.prompts { has_same_ids(prompt, right.prompts[i]) }
  claim every i in 0..left.prompts.size {
    promises.is_free(left, i, a, now) == promises.is_free(right, i, b, now)
  }

  prove every i, prompt in left.prompts {
    promises.is_free_alone(left, prompt, a, now)
      == promises.is_free_alone(right, right.prompts[i], b, now)
  } by {
    order_frees_nothing(left, prompt, a, b, now)
    same_ids_are_as_free(left, right, prompt, right.prompts[i], b, now)
  }

  prove every i in 0..left.prompts.size {
    every due: Moment {
      promises.is_due(due, left, left.prompts[i], a, now)
        == promises.is_due(due, right, right.prompts[i], b, now)
    }
  } by {
    order_moves_no_due_date(due, left, right, left.prompts[i], right.prompts[i], a, b, now)
  }

  prove every at: Moment {
    promises.spent(left.budget, a, at) == promises.spent(left.budget, b, at)
  } by {
    order_spends_the_same(left, a, b, at)
  }

  prove every i in 0..left.prompts.size {
    promises.is_free_but_for_kept_points(left, i, a, now)
      == promises.is_free_but_for_kept_points(right, i, b, now)
  }
}

proof fn same_ids_are_as_free(
  left: Catalog,
  right: Catalog,
  a: Prompt,
  b: Prompt,
  history: History,
  now: Moment,
) {
  require identical(right, Catalog { ..left, prompts: right.prompts }), has_same_ids(a, b)
  claim promises.is_free_alone(left, a, history, now)
    == promises.is_free_alone(right, b, history, now)
  claim promises.must_wait(left, a, history, now) == promises.must_wait(right, b, history, now)
  claim promises.needs_only_time(a, history, now) == promises.needs_only_time(b, history, now)

  prove promises.dismissals(a, history) == promises.dismissals(b, history)
  prove promises.showings(a, history, now) == promises.showings(b, history, now)
  prove promises.is_refused(a, history) == promises.is_refused(b, history)
}

proof fn order_frees_nothing(
  catalog: Catalog,
  prompt: Prompt,
  a: History,
  b: History,
  now: Moment,
) {
  require a.events == b.events
  claim promises.is_free_alone(catalog, prompt, a, now)
    == promises.is_free_alone(catalog, prompt, b, now)
  claim promises.must_wait(catalog, prompt, a, now) == promises.must_wait(catalog, prompt, b, now)
  claim promises.needs_only_time(prompt, a, now) == promises.needs_only_time(prompt, b, now)

  same_members_permute(a.events.keys(), b.events.keys())
  same_members_permute(promises.encounters(a), promises.encounters(b))
  prove promises.spent(catalog.budget, a, now) == promises.spent(catalog.budget, b, now)
  prove promises.dismissals(prompt, a) == promises.dismissals(prompt, b)
  prove every what: Activity { promises.times(what, a, now) == promises.times(what, b, now) }
  prove every event: Event {
    promises.is_new_version(event, a) == promises.is_new_version(event, b)
  }

  prove every event: Event {
    promises.is_forgotten(prompt, event, a, now) == promises.is_forgotten(prompt, event, b, now)
  }

  prove promises.showings(prompt, a, now) == promises.showings(prompt, b, now)
  prove promises.is_retired(prompt, a, now) == promises.is_retired(prompt, b, now)
  prove promises.is_earned(prompt.needs, a, now) == promises.is_earned(prompt.needs, b, now)
}

proof fn order_spends_the_same(catalog: Catalog, a: History, b: History, at: Moment) {
  require a.events == b.events
  claim promises.spent(catalog.budget, a, at) == promises.spent(catalog.budget, b, at)

  same_members_permute(promises.encounters(a), promises.encounters(b))
}

proof fn order_moves_no_due_date(
  due: Moment,
  left: Catalog,
  right: Catalog,
  one: Prompt,
  other: Prompt,
  a: History,
  b: History,
  now: Moment,
) {
  require identical(right, Catalog { ..left, prompts: right.prompts }), has_same_ids(one, other)
  require a.events == b.events
  claim promises.is_due(due, left, one, a, now) == promises.is_due(due, right, other, b, now)

  prove every at: Moment {
    promises.must_wait(left, one, a, at) == promises.must_wait(right, other, b, at)
  } by {
    order_frees_nothing(left, one, a, b, at)
    same_ids_are_as_free(left, right, one, other, b, at)
  }

  order_frees_nothing(left, one, a, b, now)
  same_ids_are_as_free(left, right, one, other, b, now)
}

// Whatever else is in a window with the showing was still unpaid when it was shown.
pub proof fn affordable_showing_fits(
  budget: Budget,
  before: History,
  after: History,
  showing: Event,
  start: Moment,
) {
  require after.events.keys() == before.events.keys() + [showing]
  require showing.what is :shown(shown)
    and promises.spent(budget, before, showing.at) + shown.cost <= budget.points
  claim if promises.window_fits(budget, before, start) {
    promises.window_fits(budget, after, start)
  }

  earlier = promises.encounters(before)
  once = promises.counted_as(showing) else showing
  prove promises.encounters(after) == earlier or promises.encounters(after) == earlier + [once]
  if promises.cost_in_window(budget, once, start) > 0 {
    prove earlier.sum(event => promises.cost_in_window(budget, event, start))
      <= promises.spent(budget, before, showing.at)
  }
}
