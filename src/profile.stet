// What a history says about the user at one moment. It's rebuilt for each decision and never saved,
// and nothing in it depends on the order in which events were recorded or merged.
import ./budget { Charge }
import ./catalog { Catalog }
import ./history { Activity, Event, History, Scope }

pub data Profile {
  now: Moment,
  opt_outs: List<Scope>,
  last_error: Moment?,
  charges: List<Charge>,
  tolerance: Int,
}

pub fn Profile.of(catalog: Catalog, history: History, now: Moment) -> Profile {
  events = history.events.keys()
  charges = catalog.budget.charges(events, now)
  Profile {
    now,
    opt_outs: events.filter_map(event => if event.what is :opted_out(scope) {
      scope
    } else {
      none
    }),
    last_error: latest(events, what => what is :error),
    tolerance: catalog.budget.tolerance(charges),
    charges,
  }
}

fn latest(events: [Event], is_wanted: pure fn(Activity) -> Bool) -> Moment? {
  events.filter_map(event => if is_wanted(event.what) { event.at } else { none }).max()
}
