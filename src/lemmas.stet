// Facts about lists, numbers and histories that the proofs use.
import ./catalog { Prompt }
import ./history { Event, History }
import ./promises

pub proof fn filter_twice<T: Exact>(
  xs: [T],
  f: fn(T) -> Bool,
  g: fn(T) -> Bool,
  both: fn(T) -> Bool,
) {
  require every x in xs { both(x) == (f(x) and g(x)) }
  claim identical(xs.filter(f).filter(g), xs.filter(both))
}

pub proof fn count_filtered<T: Exact>(
  xs: [T],
  f: fn(T) -> Bool,
  g: fn(T) -> Bool,
  both: fn(T) -> Bool,
) {
  require every x in xs { both(x) == (f(x) and g(x)) }
  claim xs.filter(f).count(g) == xs.count(both)
}

pub proof fn same_members_permute<T: Exact>(a: [T], b: [T]) {
  require a.all_distinct(x => x), b.all_distinct(x => x)
  require every x in a + b { a.has(x) and b.has(x) }
  claim is_permutation(a, b)
}

pub proof fn more_doublings(start: Int, few: Int, many: Int) {
  require start >= 0, 0 <= few <= many
  claim start * Int(2).power(few) <= start * Int(2).power(many)
}

pub proof fn subset_sum<T: Exact>(few: [T], many: [T], f: fn(T) -> Int) {
  require few.all_distinct(x => x), every x in few { many.has(x) }
  require every x in many { f(x) >= 0 }
  claim few.sum(f) <= many.sum(f)

  if few.last() is some(last) and many.find(last) is some(at) {
    subset_sum(few[..few.size - 1], many.without(at), f)
  }
}

pub proof fn copies_snooze_alike(
  prompt: Prompt,
  encounters: [Event],
  history: History,
  at: Moment,
) {
  require identical(
    encounters,
    promises.encounters(history).filter(event => promises.concerns(prompt, event)),
  )
  claim promises.is_snoozed(prompt, history, at) == any event in encounters {
    event.what is :shown(_) | :snoozed(_)
      and at.micros() < event.at.micros() + prompt.snooze.length.micros()
  }

  prove every event in history.events {
    if promises.concerns(prompt, event) {
      promises.counted_as(event) is some(once)
        and promises.encounters(history).has(once)
        and promises.concerns(prompt, once)
        and encounters.has(once)
    }
  }

  prove every once in encounters {
    promises.concerns(prompt, once)
      and any event in history.events { promises.counted_as(event) == once }
  }
}

pub proof fn dismissals_have_no_copies(prompt: Prompt, events: [Event]) {
  require events.all_distinct(event => event)
  claim identical(
    promises.encounters_in(events).filter(event => promises.is_dismissal(prompt, event)),
    events.filter(event => promises.is_dismissal(prompt, event)),
  )

  if events.last() is some(last) {
    before = events[..events.size - 1]
    dismissals_have_no_copies(prompt, before)
  }
}

pub proof fn same_encounters(a: History, b: History) {
  require every once: Event {
    (any event in a.events { promises.counted_as(event) == once })
      == any event in b.events { promises.counted_as(event) == once }
  }

  claim is_permutation(promises.encounters(a), promises.encounters(b))

  same_members_permute(promises.encounters(a), promises.encounters(b))
}
