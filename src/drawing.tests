// Draws catalogs, events and answers at random, for the tests that have generated inputs.
import sim
import ./budget { Budget }
import ./builders { day }
import ./catalog { Catalog, Needs, Prompt }
import ./history { Activity, Event, Kind, Name, Scope, Showing }
import ./span { Span }

// Prompts, features and versions share a few names, so that events often concern each other.
pub fn any_name() -> Name { ["a", "b", "c"][Sim.below(3)] }

// In alphabetical order. No catalog has "d" or "e", and only some have "c".
pub const prompt_ids: List<Name> = ["a", "b", "c", "d", "e", "f"]

fn any_id() -> Name { prompt_ids[Sim.below(prompt_ids.size)] }

fn any_showing() -> Showing {
  Showing {
    prompt: any_id(),
    cost: u32(Sim.below(5)),
    kind: if Sim.below(3) > 0 { any_kind() } else { none },
    formerly: List.filled_by(Sim.below(3), _ => any_id()),
  }
}

fn any_kind() -> Kind { Kind.all[Sim.below(3)] }

fn any_activity() -> Activity {
  match Sim.below(24) {
    0..=3 => :session
    4..=6 => :used(any_name())
    7..=8 => :error
    9..=12 => :updated(any_name())
    13..=16 => :shown(any_showing())
    17 => :accepted(any_id())
    18..=19 => :snoozed(any_id())
    20..=22 => :dismissed(any_id())
    else => :opted_out([Scope.everything, :kind(any_kind()), :prompt(any_id())][Sim.below(3)])
  }
}

pub fn any_prompt(id: Name) -> Prompt {
  kind = any_kind()
  Prompt {
    id,
    formerly: if Sim.below(3) == 0 { ["c"] } else { [] },
    kind,
    teaches: if kind is :tip { any_name() } else { none },
    cost: u32(Sim.below(5)),
    needs: Needs {
      sessions: Sim.below(3),
      age: if Sim.below(3) == 0 { Span.of_days(Sim.below(5)) } else { none },
      uses: Map.of_pairs([(any_name(), Sim.below(3))]),
      update: if Sim.below(4) == 0 { any_name() } else { none },
    },
    snooze: Span.of_days(1 + Sim.below(4)),
    backoff: Span.of_days(1 + Sim.below(3)),
    max_showings: 1 + Sim.below(3),
    again_after_update: Sim.below(2) == 0,
    save_up: Sim.below(2) == 0,
  }
}

pub fn any_catalog() -> Catalog {
  Catalog {
    budget: Budget {
      points: u32(4 + Sim.below(4)),
      window: Span.of_days(1 + Sim.below(9)),
      dismissal_cost: u32(Sim.below(3)),
    },
    quiet_after_error: Span.of_days(Sim.below(3)),
    quiet_after_update: Span.of_days(Sim.below(2)),
    gap: Span.of_days(Sim.below(3)),
    prompts: [any_prompt("a"), any_prompt("b"), any_prompt("f")],
  }
}

pub fn any_candidates(catalog: Catalog) -> Set<Name>? {
  if Sim.below(2) == 0 { return none }
  Set.of(
    List.filled_by(1 + Sim.below(3), _ => copy catalog.prompts[Sim.below(catalog.prompts.size)].id)
  )
}

pub type Length = Int where 0 <= it <= 30

// Events on days 0 to 11, with no repeats. A showing is sometimes followed by another copy of it.
pub fn any_events(length: Length) -> List<Event> {
  var events = List<Event>()
  for _ in 0..length {
    event = Event { at: day(Sim.below(12)), browser: any_name(), what: any_activity() }
    events.push_unique(event)
    if event.what is :shown(showing) and Sim.below(3) == 0 {
      again = Showing { ..any_showing(), prompt: showing.prompt, cost: showing.cost }
      events.push_unique(Event { ..event, what: :shown(again) })
    }
  }

  events
}

pub fn any_answer(id: Name) -> Activity {
  match Sim.below(8) {
    0 => :accepted(id)
    1 => :opted_out(:prompt(id))
    2..=4 => :snoozed(id)
    else => :dismissed(id)
  }
}
