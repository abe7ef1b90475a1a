// What a history says about the user at one moment. It's rebuilt for each decision and never saved,
// and nothing in it depends on the order in which events were recorded or merged.
import ./budget { Charge }
import ./catalog { Catalog, Prompt }
import ./facts { Facts }
import ./history { Activity, Event, History, Kind, Name, Scope }
import ./promises
import ./reason { Reason }

// What counts toward earning a prompt. Unlike the rest of a Profile, it leaves out events that are
// dated after now, so that a wrong clock can't bring a prompt forward.
pub data Usage {
  sessions: Size = 0,
  first_session: Moment? = none,
  uses: Map<Name, Size> = Map(),
  // When each version first arrived in any browser.
  versions: Map<Name, Moment> = Map(),
}

// `first` is the earliest time at which something has happened so far, or none if it hasn't.
spec fn is_first(first: Moment?, what: Activity, events: [Event], now: Moment) -> Bool {
  (if first is some(at) {
    at <= now and any event in events { event.what == what and event.at == at }
  })
    and every event in events {
      if event.what == what and event.at <= now { first is some(at) and at <= event.at }
    }
}

spec fn Usage.describes(self, events: [Event], now: Moment) -> Bool {
  @sessions == events.count(event => event.what == :session and event.at <= now)
    and is_first(@first_session, :session, events, now)
    and (every feature: Name {
      (@uses.get(feature) else 0)
        == events.count(event => event.what == :used(feature) and event.at <= now)
    })
    and every version: Name {
      is_first(@versions.get(version), :updated(version), events, now)
    }
}

fn Usage.of(events: [Event], now: Moment) -> Usage {
  claim result.describes(events, now)

  var usage = Usage {}
  for done, event in events {
    invariant usage.describes(events[..done], now)

    if event.at > now { continue }
    match event.what {
      :session => {
        usage.sessions += 1
        usage.first_session = min(event.at, usage.first_session else event.at)
      }
      :used(feature) => usage.uses.get_or_insert(feature, 0) += 1
      :updated(version) => {
        edit arrival = usage.versions.get_or_insert(version, event.at)
        arrival = min(arrival, event.at)
      }
      :error | :shown(_) | :accepted(_) | :snoozed(_) | :dismissed(_) | :opted_out(_) => {}
    }
  }

  usage
}

pub type Profile {
  // What it was built from, so that the rules' claims can speak of the raw events.
  pub readonly history: ProofOnly<History>,
  pub readonly catalog: ProofOnly<Catalog>,
  pub readonly now: Moment,
  pub readonly usage: Usage,
  pub readonly discovered: Set<Name>,
  pub readonly opt_outs: List<Scope>,
  // Each id, with each kind that a showing of it had.
  shown_as: Set<(Name, Kind)>,
  pub readonly last_error: Moment?,
  pub readonly last_update: Moment?,
  pub readonly last_showing: Moment?,
  // Every showing of a prompt, and every answer to one, each once.
  encounters: List<Event>,
  pub readonly charges: List<Charge>,
  pub readonly tolerance: Int,
}
  claim @usage.describes(@history.events.keys(), @now)
  claim every feature: Name {
    @discovered.has(feature) == any event in @history.events { event.what == :used(feature) }
  }
  claim every scope: Scope {
    @opt_outs.has(scope) == any event in @history.events { event.what == :opted_out(scope) }
  }
  claim are_kinds_shown(@shown_as, @history.events.keys())
  claim is_latest(@last_error, @history.events.keys(), what => what is :error)
  claim is_latest(@last_update, @history.events.keys(), what => what is :updated(_))
  claim is_latest(@last_showing, @history.events.keys(), what => what is :shown(_))
  claim @catalog.budget.are_charges(@charges, promises.encounters(@history), @now)
  claim @charges.sum(charge => Int(charge.cost)) == promises.spent(@catalog.budget, @history, @now)
  claim @tolerance == @catalog.budget.points - promises.spent(@catalog.budget, @history, @now)
  claim identical(@encounters, promises.encounters(@history))

pub fn Profile.of(facts: Facts, now: Moment) -> Profile {
  events = facts.history.events.keys()
  encounters = facts.history.encounters()
  budget = facts.catalog.budget
  charges = budget.charges(encounters, now)
  Profile {
    history: proof_only(facts.history),
    catalog: proof_only(facts.catalog),
    now,
    usage: Usage.of(events, now),
    discovered: features_used(events),
    opt_outs: events.filter_map(event => event.what.opt_out()),
    shown_as: kinds_shown(events),
    last_error: latest(events, what => what is :error),
    last_update: latest(events, what => what is :updated(_)),
    last_showing: latest(events, what => what is :shown(_)),
    encounters,
    tolerance: budget.tolerance(charges),
    charges,
  }
}

// A version that reaches a second browser isn't new again.
pub fn Profile.last_new_version(self) -> Moment? {
  claim if result is some(at) {
    at <= @now and any event in @history.events {
      event.at == at and promises.is_new_version(event, @history)
    }
  }

  claim every event in @history.events {
    if event.at <= @now and promises.is_new_version(event, @history) {
      result is some(at) and event.at <= at
    }
  }

  @usage.versions.values().max()
}

// Returns the showings of one prompt and the answers to it, under any of its ids.
pub fn Profile.encounters_with(self, prompt: Prompt) -> List<Event> {
  claim @are_encounters(prompt, result)

  @encounters.filter(event => event.what.prompt() is some(id) and prompt.is_named(id))
}

pub fn Profile.was_shown_as(self, prompt: Prompt, kind: Kind) -> Bool {
  claim result == promises.was_shown_as(prompt, kind, @history)

  @shown_as.has((prompt.id, kind)) or prompt.formerly.any(id => @shown_as.has((id, kind)))
}

pub spec fn Profile.are_encounters(self, prompt: Prompt, events: [Event]) -> Bool {
  identical(events, promises.encounters(@history).filter(event => promises.concerns(prompt, event)))
}

pub spec fn Profile.bears_out(self, reason: Reason, prompt: Prompt) -> Bool {
  promises.is_true(reason, @catalog, prompt, @history, @now)
}

fn features_used(events: [Event]) -> Set<Name> {
  claim every feature: Name {
    result.has(feature) == any event in events { event.what == :used(feature) }
  }

  var features = Set<Name>()
  for event in events {
    if event.what is :used(feature) { features.add(feature) }
  }

  features
}

spec fn are_kinds_shown(kinds: Set<(Name, Kind)>, events: [Event]) -> Bool {
  every pair: (Name, Kind) {
    kinds.has(pair) == any event in events {
      event.what is :shown(showing) and showing.prompt == pair.0 and showing.kind == pair.1
    }
  }
}

fn kinds_shown(events: [Event]) -> Set<(Name, Kind)> {
  claim are_kinds_shown(result, events)

  var kinds = Set<(Name, Kind)>()
  for done, event in events {
    invariant are_kinds_shown(kinds, events[..done])

    if event.what is :shown(showing) and showing.kind is some(kind) {
      kinds.add((showing.prompt, kind))
    }
  }

  kinds
}

// `last` is the time of the latest event that's wanted, or none if there's no such event.
spec fn is_latest(last: Moment?, events: [Event], is_wanted: fn(Activity) -> Bool) -> Bool {
  (if last is some(at) {
    any event in events { is_wanted(event.what) and event.at == at }
  })
    and every event in events {
      if is_wanted(event.what) { last is some(at) and event.at <= at }
    }
}

pub fn latest(events: [Event], is_wanted: pure fn(Activity) -> Bool) -> Moment? {
  claim is_latest(result, events, is_wanted)

  events.filter_map(event => if is_wanted(event.what) { event.at } else { none }).max()
}
