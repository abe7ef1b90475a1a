// What a history says about the user at one moment. It's rebuilt for each decision and never saved,
// and nothing in it depends on the order in which events were recorded or merged.
import ./budget { Charge }
import ./catalog { Catalog, Prompt }
import ./history { Activity, Event, History, Scope }

pub data Profile {
  now: Moment,
  opt_outs: List<Scope>,
  last_error: Moment?,
  last_showing: Moment?,
  // Every showing of a prompt, and every answer to one.
  encounters: List<Event>,
  charges: List<Charge>,
  tolerance: Int,
}

pub fn Profile.of(catalog: Catalog, history: History, now: Moment) -> Profile {
  events = history.events.keys()
  charges = catalog.budget.charges(events, now)
  Profile {
    now,
    opt_outs: events.filter_map(event => event.what.opt_out()),
    last_error: latest(events, what => what is :error),
    last_showing: latest(events, what => what is :shown(_)),
    encounters: events.filter(event => event.what.prompt() is not none),
    tolerance: catalog.budget.tolerance(charges),
    charges,
  }
}

// Returns the showings of one prompt and the answers to it, under any of its ids.
pub fn Profile.encounters_with(self, prompt: Prompt) -> List<Event> {
  @encounters.filter(event => event.what.prompt() is some(id) and prompt.is_named(id))
}

pub fn latest(events: [Event], is_wanted: pure fn(Activity) -> Bool) -> Moment? {
  events.filter_map(event => if is_wanted(event.what) { event.at } else { none }).max()
}
