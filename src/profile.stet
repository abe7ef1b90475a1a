// What a history says about the user at one moment. It's rebuilt for each decision and never saved,
// and nothing in it depends on the order in which events were recorded or merged.
import ./budget { Charge }
import ./catalog { Catalog, Prompt }
import ./history { Activity, Event, History, Name, Scope }
import ./lemmas
import ./promises

// What counts toward earning a prompt. Unlike the rest of a Profile, it leaves out events that are
// dated after now, so that a wrong clock can't bring a prompt forward.
pub data Usage {
  sessions: Size = 0,
  first_session: Moment? = none,
  uses: Map<Name, Size> = Map(),
  // When each version first arrived in any browser.
  versions: Map<Name, Moment> = Map(),
}

fn Usage.of(events: [Event], now: Moment) -> Usage {
  var usage = Usage {}
  for event in events {
    if event.at > now { continue }
    match event.what {
      :session => {
        usage.sessions += 1
        usage.first_session = min(event.at, usage.first_session else event.at)
      }
      :used(feature) => usage.uses.get_or_insert(feature, 0) += 1
      :updated(version) => {
        edit arrival = usage.versions.get_or_insert(version, event.at)
        arrival = min(arrival, event.at)
      }
      :error | :shown(_) | :accepted(_) | :snoozed(_) | :dismissed(_) | :opted_out(_) => {}
    }
  }

  usage
}

// A version that reaches a second browser isn't new again.
pub fn Usage.last_new_version(self) -> Moment? { @versions.values().max() }

pub type Profile {
  // What it was built from, so that the rules' claims can speak of the raw events.
  pub readonly history: ProofOnly<History>,
  pub readonly now: Moment,
  pub readonly usage: Usage,
  pub readonly discovered: Set<Name>,
  pub readonly opt_outs: List<Scope>,
  pub readonly last_error: Moment?,
  pub readonly last_update: Moment?,
  pub readonly last_showing: Moment?,
  // Every showing of a prompt, and every answer to one.
  encounters: List<Event>,
  pub readonly charges: List<Charge>,
  pub readonly tolerance: Int,
}
  claim identical(
    @encounters,
    @history.events.keys().filter(event => event.what.prompt() is not none),
  )

pub fn Profile.of(catalog: Catalog, history: History, now: Moment) -> Profile {
  events = history.events.keys()
  charges = catalog.budget.charges(events, now)
  Profile {
    history: proof_only(history),
    now,
    usage: Usage.of(events, now),
    discovered: features_used(events),
    opt_outs: events.filter_map(event => event.what.opt_out()),
    last_error: latest(events, what => what is :error),
    last_update: latest(events, what => what is :updated(_)),
    last_showing: latest(events, what => what is :shown(_)),
    encounters: events.filter(event => event.what.prompt() is not none),
    tolerance: catalog.budget.tolerance(charges),
    charges,
  }
}

// Returns the showings of one prompt and the answers to it, under any of its ids.
pub fn Profile.encounters_with(self, prompt: Prompt) -> List<Event> {
  claim @are_encounters(prompt, result)

  proof lemmas.filter_twice(
    @history.events.keys(),
    event => event.what.prompt() is not none,
    event => event.what.prompt() is some(id) and prompt.is_named(id),
    event => promises.concerns(prompt, event),
  )
  @encounters.filter(event => event.what.prompt() is some(id) and prompt.is_named(id))
}

pub spec fn Profile.are_encounters(self, prompt: Prompt, events: [Event]) -> Bool {
  identical(events, @history.events.keys().filter(event => promises.concerns(prompt, event)))
}

fn features_used(events: [Event]) -> Set<Name> {
  claim every event in events {
    if event.what is :used(feature) { result.has(feature) }
  }

  var features = Set<Name>()
  for event in events {
    if event.what is :used(feature) { features.add(feature) }
  }

  features
}

pub fn latest(events: [Event], is_wanted: pure fn(Activity) -> Bool) -> Moment? {
  events.filter_map(event => if is_wanted(event.what) { event.at } else { none }).max()
}
