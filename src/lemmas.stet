// Facts about lists, numbers and histories that the proofs use.
import ./catalog { Catalog, Prompt }
import ./history { Activity, Event, History, Name, Points }
import ./promises

pub proof fn filter_twice<T: Exact>(
  xs: [T],
  f: fn(T) -> Bool,
  g: fn(T) -> Bool,
  both: fn(T) -> Bool,
) {
  require every x in xs { both(x) == (f(x) and g(x)) }
  claim identical(xs.filter(f).filter(g), xs.filter(both))
}

pub proof fn count_filtered<T: Exact>(
  xs: [T],
  f: fn(T) -> Bool,
  g: fn(T) -> Bool,
  both: fn(T) -> Bool,
) {
  require every x in xs { both(x) == (f(x) and g(x)) }
  claim xs.filter(f).count(g) == xs.count(both)
}

pub proof fn same_members_permute<T: Exact>(a: [T], b: [T]) {
  require a.all_distinct(x => x), b.all_distinct(x => x)
  require every x in a + b { a.has(x) and b.has(x) }
  claim is_permutation(a, b)
}

pub proof fn more_doublings(start: Int, few: Int, many: Int) {
  require start >= 0, 0 <= few <= many
  claim start * Int(2).power(few) <= start * Int(2).power(many)
}

pub proof fn subset_sum<T: Exact>(few: [T], many: [T], f: fn(T) -> Int) {
  require few.all_distinct(x => x), every x in few { many.has(x) }
  require every x in many { f(x) >= 0 }
  claim few.sum(f) <= many.sum(f)

  if few.last() is some(last) and many.find(last) is some(at) {
    subset_sum(few[..few.size - 1], many.without(at), f)
  }
}

pub proof fn copies_snooze_alike(
  prompt: Prompt,
  encounters: [Event],
  history: History,
  at: Moment,
) {
  require identical(
    encounters,
    promises.encounters(history).filter(event => promises.concerns(prompt, event)),
  )
  claim promises.is_snoozed(prompt, history, at) == any event in encounters {
    event.what is :shown(_) | :snoozed(_)
      and at.micros() < event.at.micros() + prompt.snooze.length.micros()
  }

  prove every event in history.events {
    if promises.concerns(prompt, event) {
      promises.counted_as(event) is some(once)
        and promises.encounters(history).has(once)
        and promises.concerns(prompt, once)
        and encounters.has(once)
    }
  }

  prove every once in encounters {
    promises.concerns(prompt, once)
      and any event in history.events { promises.counted_as(event) == once }
  }
}

pub proof fn dismissals_have_no_copies(prompt: Prompt, events: [Event]) {
  require events.all_distinct(event => event)
  claim identical(
    promises.encounters_in(events).filter(event => promises.is_dismissal(prompt, event)),
    events.filter(event => promises.is_dismissal(prompt, event)),
  )

  if events.last() is some(last) {
    before = events[..events.size - 1]
    dismissals_have_no_copies(prompt, before)
  }
}

pub proof fn same_encounters(a: History, b: History) {
  require every once: Event {
    (any event in a.events { promises.counted_as(event) == once })
      == any event in b.events { promises.counted_as(event) == once }
  }

  claim is_permutation(promises.encounters(a), promises.encounters(b))

  same_members_permute(promises.encounters(a), promises.encounters(b))
}

// A prompt that's free with its links is free without them, since each rule then sees less.
pub proof fn free_by_its_own_ids(
  own: Prompt,
  linked: Prompt,
  catalog: Catalog,
  history: History,
  whole: History,
  now: Moment,
) {
  require identical(linked, Prompt { ..own, formerly: linked.formerly })
  require every name in own.formerly { linked.formerly.has(name) }
  require every event in history.events { whole.events.has(event) }
  require promises.dismissals(own, whole) == promises.dismissals(own, history)
  require promises.is_free_alone(catalog, linked, whole, now)
  claim not promises.is_refused(own, history)
  claim not promises.is_backing_off(own, history, now)
  claim not promises.is_resting(own, history, now)
  claim not promises.is_done(own, whole, now)

  prove promises.dismissals(own, whole) <= promises.dismissals(linked, whole)
  prove promises.showings(own, whole, now) <= promises.showings(linked, whole, now)

  if promises.dismissals(own, history) > 0 {
    more_doublings(
      max(own.backoff.length.micros(), own.snooze.length.micros()),
      promises.dismissals(own, history) - 1,
      promises.dismissals(linked, whole) - 1,
    )
    prove promises.backoff_micros(own, history) <= promises.backoff_micros(linked, whole)
  }
}

pub spec fn adds_dismissed_showing(
  was: History,
  grown: History,
  showing: Event,
  dismissal: Event,
) -> Bool {
  showing.what is :shown(shown)
    and dismissal == Event { ..showing, what: :dismissed(shown.prompt) }
    and every event: Event {
      grown.events.has(event) == (was.events.has(event) or event == showing or event == dismissal)
    }
}

pub proof fn known_id_links_nothing(
  catalog: Catalog,
  linked: Catalog,
  relinked: Catalog,
  was: History,
  grown: History,
  showing: Event,
  dismissal: Event,
) {
  require adds_dismissed_showing(was, grown, showing, dismissal)
  require showing.what is :shown(shown) and promises.is_known(shown.prompt, catalog)
  require linked.prompts.size == catalog.prompts.size, relinked.prompts.size == catalog.prompts.size
  require every i, prompt in catalog.prompts {
    promises.is_linked(linked.prompts[i], prompt, catalog, was)
      and promises.is_linked(relinked.prompts[i], prompt, catalog, grown)
  }

  claim every i, prompt in linked.prompts { has_same_ids(prompt, relinked.prompts[i]) }
}

pub proof fn showing_implies_no_other(
  linked: Catalog,
  relinked: Catalog,
  was: History,
  grown: History,
  showing: Event,
  dismissal: Event,
) {
  require adds_dismissed_showing(was, grown, showing, dismissal)
  require linked.prompts.size == relinked.prompts.size
  require every i, prompt in linked.prompts { has_same_ids(prompt, relinked.prompts[i]) }
  claim every answer in grown.events {
    every event: Event {
      if promises.implies(answer, event, relinked, grown) {
        was.events.has(answer) and promises.implies(answer, event, linked, was)
      }
    }
  }

  more_events_imply_no_more(linked, relinked, was, grown)
}

// `whole` is the history with the showings that its answers stand for.
spec fn is_whole(whole: History, catalog: Catalog, history: History) -> Bool {
  every event: Event {
    whole.events.has(event)
      == (history.events.has(event)
        or any answer in history.events { promises.implies(answer, event, catalog, history) })
  }
}

pub proof fn nothing_else_is_new(
  linked: Catalog,
  relinked: Catalog,
  was: History,
  grown: History,
  before: History,
  after: History,
  showing: Event,
  dismissal: Event,
) {
  require adds_dismissed_showing(was, grown, showing, dismissal)
  require every answer in grown.events {
    every event: Event {
      if promises.implies(answer, event, relinked, grown) {
        was.events.has(answer) and promises.implies(answer, event, linked, was)
      }
    }
  }

  require is_whole(before, linked, was), is_whole(after, relinked, grown)
  claim every event in after.events {
    before.events.has(event) or event == showing or event == dismissal
  }
}

pub proof fn later_prompt_isnt_held(
  catalog: Catalog,
  linked: Catalog,
  history: History,
  whole: History,
  shown: Prompt,
  position: Size,
  now: Moment,
  due: Moment,
) {
  require position < catalog.prompts.size, linked.prompts.size == catalog.prompts.size
  require every i, prompt in catalog.prompts {
    promises.is_linked(linked.prompts[i], prompt, catalog, history)
  }

  require any i in 0..catalog.prompts.size {
    identical(shown, catalog.prompts[i]) and promises.is_free(linked, i, whole, now)
  }

  claim if (every i in 0..=position { catalog.prompts[i].id != shown.id }) {
    not promises.holds(linked.prompts[position], due, shown, linked, whole, now)
      and not promises.keeps_from(linked, position, shown, whole, now)
  }
}

pub proof fn two_more_events(
  catalog: Catalog,
  before: History,
  after: History,
  a: Event,
  b: Event,
  at: Moment,
) {
  require every event in after.events { before.events.has(event) or event == a or event == b }

  spec budget = catalog.budget
  claim promises.spent(budget, after, at)
    <= promises.spent(budget, before, at)
      + promises.owed(budget, a, at)
      + promises.owed(budget, b, at)

  more =
    promises.encounters(before) + [promises.counted_as(a) else a, promises.counted_as(b) else b]
  prove every once in promises.encounters(after) { more.has(once) }
  subset_sum(promises.encounters(after), more, event => promises.owed(catalog.budget, event, at))
}

pub proof fn answer_renames_nothing(was: History, grown: History, answer: Event) {
  require every event: Event {
    grown.events.has(event) == (was.events.has(event) or event == answer)
  }

  require answer.what is not :shown(_)
  claim every former: Name {
    every name: Name {
      promises.was_renamed(former, name, was) == promises.was_renamed(former, name, grown)
    }
  }
}

pub proof fn only_the_answer_is_new(
  linked: Catalog,
  relinked: Catalog,
  was: History,
  grown: History,
  before: History,
  after: History,
  answer: Event,
) {
  require every event: Event {
    grown.events.has(event) == (was.events.has(event) or event == answer)
  }

  require linked.prompts.size == relinked.prompts.size
  require every i, prompt in linked.prompts { has_same_ids(prompt, relinked.prompts[i]) }
  require is_whole(before, linked, was), is_whole(after, relinked, grown)
  claim if answer.what.answered() is some(id)
      and promises.follows_showing(answer, id, relinked.prompts, grown) {
    every event in after.events { before.events.has(event) or event == answer }
  }

  more_events_imply_no_more(linked, relinked, was, grown)
}

// An answer stands for a showing in a longer history only if it does in the shorter one.
proof fn more_events_imply_no_more(
  linked: Catalog,
  relinked: Catalog,
  was: History,
  grown: History,
) {
  require every event in was.events { grown.events.has(event) }
  require linked.prompts.size == relinked.prompts.size
  require every i, prompt in linked.prompts { has_same_ids(prompt, relinked.prompts[i]) }
  claim every answer: Event {
    every event: Event {
      if promises.implies(answer, event, relinked, grown) {
        promises.implies(answer, event, linked, was)
      }
    }
  }
}

pub spec fn adds_copy(was: History, grown: History, saved: Event, again: Event) -> Bool {
  was.events.has(saved)
    and saved.what is :shown(_)
    and again.what is :shown(_)
    and promises.counted_as(again) == promises.counted_as(saved)
    and every event: Event {
      grown.events.has(event) == (was.events.has(event) or event == again)
    }
}

pub proof fn copy_implies_the_same(
  linked: Catalog,
  relinked: Catalog,
  was: History,
  grown: History,
  saved: Event,
  again: Event,
) {
  require adds_copy(was, grown, saved, again)
  require linked.prompts.size == relinked.prompts.size
  require every i, prompt in linked.prompts { has_same_ids(prompt, relinked.prompts[i]) }
  claim every answer: Event {
    every event: Event {
      promises.implies(answer, event, relinked, grown)
        == promises.implies(answer, event, linked, was)
    }
  }

  same_ids_name_the_same(linked.prompts, relinked.prompts)
  prove every answer: Event {
    every name: Name {
      promises.follows_showing(answer, name, relinked.prompts, grown)
        == promises.follows_showing(answer, name, linked.prompts, was)
    }
  }

  prove every event: Event {
    if event.what is :shown(shown) {
      promises.is_cost_of(shown.cost, shown.prompt, linked.prompts)
        == promises.is_cost_of(shown.cost, shown.prompt, relinked.prompts)
    }
  } by {
    if event.what is :shown(shown) {
      same_ids_cost_the_same(shown.cost, shown.prompt, linked.prompts, relinked.prompts)
    }
  }
}

pub proof fn copy_is_all_thats_new(
  linked: Catalog,
  relinked: Catalog,
  was: History,
  grown: History,
  before: History,
  after: History,
  saved: Event,
  again: Event,
) {
  require adds_copy(was, grown, saved, again)
  require every answer: Event {
    every event: Event {
      promises.implies(answer, event, relinked, grown)
        == promises.implies(answer, event, linked, was)
    }
  }

  require is_whole(before, linked, was), is_whole(after, relinked, grown)
  claim adds_copy(before, after, saved, again)
}

pub proof fn copy_spends_nothing(
  catalog: Catalog,
  a: History,
  b: History,
  saved: Event,
  again: Event,
  now: Moment,
) {
  require adds_copy(a, b, saved, again)
  claim is_permutation(promises.encounters(a), promises.encounters(b))
  claim promises.spent(catalog.budget, a, now) == promises.spent(catalog.budget, b, now)

  same_encounters(a, b)
}

pub proof fn copy_is_counted_once(
  catalog: Catalog,
  prompt: Prompt,
  a: History,
  b: History,
  saved: Event,
  again: Event,
  now: Moment,
) {
  require adds_copy(a, b, saved, again)
  claim promises.showings(prompt, a, now) == promises.showings(prompt, b, now)

  copy_spends_nothing(catalog, a, b, saved, again, now)
  prove every event: Event {
    promises.is_new_version(event, a) == promises.is_new_version(event, b)
  }

  prove every event: Event {
    promises.is_forgotten(prompt, event, a, now) == promises.is_forgotten(prompt, event, b, now)
  }

  count_same(
    promises.encounters(a),
    event => promises.counts_as_showing(prompt, event, a, now),
    event => promises.counts_as_showing(prompt, event, b, now),
  )
}

// The prompts differ at most in the order of their former ids.
pub spec fn has_same_ids(a: Prompt, b: Prompt) -> Bool {
  identical(b, Prompt { ..a, formerly: b.formerly })
    and every name: Name { a.formerly.has(name) == b.formerly.has(name) }
}

pub proof fn same_ids_cost_the_same(cost: Points, name: Name, a: [Prompt], b: [Prompt]) {
  require a.size == b.size and every i, prompt in a { has_same_ids(prompt, b[i]) }
  claim promises.is_cost_of(cost, name, a) == promises.is_cost_of(cost, name, b)
}

pub proof fn same_ids_name_the_same(a: [Prompt], b: [Prompt]) {
  require a.size == b.size and every i, prompt in a { has_same_ids(prompt, b[i]) }
  claim every one: Name {
    every other: Name {
      promises.name_one_prompt(one, other, a) == promises.name_one_prompt(one, other, b)
    }
  }
}

pub proof fn same_ids_are_as_free(
  left: Catalog,
  right: Catalog,
  a: Prompt,
  b: Prompt,
  history: History,
  now: Moment,
) {
  require identical(right, Catalog { ..left, prompts: right.prompts }), has_same_ids(a, b)
  claim promises.is_free_alone(left, a, history, now)
    == promises.is_free_alone(right, b, history, now)
  claim promises.must_wait(left, a, history, now) == promises.must_wait(right, b, history, now)
  claim promises.needs_only_time(a, history, now) == promises.needs_only_time(b, history, now)

  prove promises.dismissals(a, history) == promises.dismissals(b, history)
  prove promises.showings(a, history, now) == promises.showings(b, history, now)
  prove promises.is_refused(a, history) == promises.is_refused(b, history)
}

pub proof fn order_frees_nothing(
  catalog: Catalog,
  prompt: Prompt,
  a: History,
  b: History,
  now: Moment,
) {
  require a.events == b.events
  claim promises.is_free_alone(catalog, prompt, a, now)
    == promises.is_free_alone(catalog, prompt, b, now)
  claim promises.must_wait(catalog, prompt, a, now) == promises.must_wait(catalog, prompt, b, now)
  claim promises.needs_only_time(prompt, a, now) == promises.needs_only_time(prompt, b, now)

  same_members_permute(a.events.keys(), b.events.keys())
  same_members_permute(promises.encounters(a), promises.encounters(b))
  prove promises.spent(catalog.budget, a, now) == promises.spent(catalog.budget, b, now)
  prove promises.dismissals(prompt, a) == promises.dismissals(prompt, b)
  prove every what: Activity { promises.times(what, a, now) == promises.times(what, b, now) }
  prove every event: Event {
    promises.is_new_version(event, a) == promises.is_new_version(event, b)
  }

  prove every event: Event {
    promises.is_forgotten(prompt, event, a, now) == promises.is_forgotten(prompt, event, b, now)
  }

  prove promises.showings(prompt, a, now) == promises.showings(prompt, b, now)
  prove promises.is_retired(prompt, a, now) == promises.is_retired(prompt, b, now)
  prove promises.is_earned(prompt.needs, a, now) == promises.is_earned(prompt.needs, b, now)
}

pub proof fn order_spends_the_same(catalog: Catalog, a: History, b: History, at: Moment) {
  require a.events == b.events
  claim promises.spent(catalog.budget, a, at) == promises.spent(catalog.budget, b, at)

  same_members_permute(promises.encounters(a), promises.encounters(b))
}

pub proof fn order_moves_no_due_date(
  due: Moment,
  left: Catalog,
  right: Catalog,
  one: Prompt,
  other: Prompt,
  a: History,
  b: History,
  now: Moment,
) {
  require identical(right, Catalog { ..left, prompts: right.prompts }), has_same_ids(one, other)
  require a.events == b.events
  claim promises.is_due(due, left, one, a, now) == promises.is_due(due, right, other, b, now)

  prove every at: Moment {
    promises.must_wait(left, one, a, at) == promises.must_wait(right, other, b, at)
  } by {
    order_frees_nothing(left, one, a, b, at)
    same_ids_are_as_free(left, right, one, other, b, at)
  }

  order_frees_nothing(left, one, a, b, now)
  same_ids_are_as_free(left, right, one, other, b, now)
}
