// What the developers describe: their prompts, and the limits that all of the prompts share.
import json { Json }
import ./budget { Budget }
import ./history { Kind, Name, Points, Showing }
import ./span { Span, no_time }

// What a user has to have done, in all browsers together, before a prompt is earned.
pub data Needs {
  sessions: Size = 0,
  // The time since the first session.
  age: Span? = none,
  // How many times each of these features was used.
  uses: Map<Name, Size> = Map(),
  // A version that the extension was updated to, as for a tip on what's new.
  update: Name? = none,
}

pub data Prompt {
  id: Name,
  // Ids that it had in earlier versions. Whatever the user said to those applies to this prompt.
  formerly: List<Name> = [],
  kind: Kind,
  // The feature that a tip is about. Using it retires the tip.
  teaches: Name? = none,
  cost: Points,
  needs: Needs = Needs {},
  // How long it stays away after it's shown, and after the user puts it off.
  snooze: Span = Span.of_days(7),
  // How long it stays away after the first dismissal, unless the snooze is longer. Each further
  // one doubles that.
  backoff: Span = Span.of_days(14),
  max_showings: Size = 3,
  // Whether a new version forgets its showings and that it was accepted, as for a survey on each
  // release. No update forgets a snooze, a dismissal or a choice never to be asked.
  again_after_update: Bool = false,
  // Whether, while it only has to wait, it holds back later prompts that would put it off.
  save_up: Bool = false,
}
  // The user's answers are recorded under the id that was printed, so it has to print as it is.
  where not id.chars.any(c => c.is_unsafe_to_print()),
    "an id can't have a control character or a direction mark",
    snooze.length > 0s, "snooze can't be 0s",
    backoff.length > 0s, "backoff can't be 0s",
    (kind is :tip) == (teaches is not none), "a tip has to say what it teaches, and only a tip can"

pub fn Prompt.is_named(self, name: Name) -> Bool { name == @id or @formerly.has(name) }

pub fn Prompt.showing(self) -> Showing {
  Showing { prompt: @id, cost: @cost, kind: @kind, formerly: @formerly }
}

// A shorter wait than the snooze would hide behind it, so that a dismissal changed nothing.
pub fn Prompt.first_backoff(self) -> Span { Span { length: max(@backoff.length, @snooze.length) } }

pub data Catalog {
  budget: Budget,
  quiet_after_error: Span,
  quiet_after_update: Span = no_time,
  // The least time between any two prompts.
  gap: Span = no_time,
  // The most important first.
  prompts: List<Prompt>,
}
  where has_distinct_ids(prompts), "two prompts have the same id",
    every prompt in prompts { prompt.cost <= budget.points },
    "a prompt costs more than the whole budget"

pub Catalog is Json

fn has_distinct_ids(prompts: [Prompt]) -> Bool {
  Set.of(prompts.map(prompt => prompt.id)).size == prompts.size
}

// The most that offering a prompt can spend at once, which is if the user dismisses it.
pub fn Catalog.cost_if_dismissed(self, prompt: Prompt) -> Int {
  Int(prompt.cost) + @budget.dismissal_cost
}

// Returns the first of these ids that isn't a prompt's own, even if it's a former one.
pub fn Catalog.first_unknown(self, ids: [Name]) -> Name? {
  claim (result is none) == every id in ids {
    any prompt in @prompts { prompt.id == id }
  }

  claim if result is some(id) {
    ids.has(id) and every prompt in @prompts { prompt.id != id }
  }

  ids.first_where(id => not @prompts.any(prompt => prompt.id == id))
}

// Refuses a name that it doesn't know, since a misspelled limit would otherwise be no limit.
pub fn Catalog.from_json(source: [u8]) -> Catalog { json.decode_strict<Catalog>(source) }
