// The annoyance budget. Showings and dismissals spend points, which come back one window later.
import ./history { Activity, Event, Points }
import ./promises
import ./span { Span }

pub data Budget {
  points: Points,
  window: Span,
  // What a dismissal costs on top of the showing.
  dismissal_cost: Points = 0,
} where window.length > 0s, "the window can't be 0s"

pub data Charge { at: Moment, cost: Points }

// Returns the points that haven't come back yet, newest first.
pub fn Budget.charges(self, events: [Event], now: Moment) -> List<Charge> {
  claim result.sum(charge => Int(charge.cost))
    == events.sum(event => promises.owed(self, event, now))

  var charges = List<Charge>()
  for event in events {
    cost = @cost_of(event.what)
    if cost > 0 and @window.is_running(event.at, now) {
      charges.push(Charge { at: event.at, cost })
    }
  }

  charges.sort_by(charge => -charge.at.micros())
  charges
}

fn Budget.cost_of(self, what: Activity) -> Points {
  match what {
    :shown(showing) => showing.cost
    :dismissed(_) => @dismissal_cost
    :session | :used(_) | :error | :updated(_) | :accepted(_) | :snoozed(_) | :opted_out(_) => 0
  }
}

// Returns the points that are left. That's negative if the budget is overdrawn, as it can be after
// a dismissal, or a merge of browsers that each spent it.
pub fn Budget.tolerance(self, charges: [Charge]) -> Int {
  @points - charges.sum(charge => Int(charge.cost))
}

// Returns when enough points will have come back to pay a cost, or none if there are enough now.
pub fn Budget.recovery(self, charges: [Charge], cost: Points) -> Moment? {
  require cost <= @points
  claim (result is none) == (charges.sum(charge => Int(charge.cost)) + cost <= @points)

  // The newest charges last longest, so the wait is for the first one that doesn't fit beside them.
  var total = Int(cost)
  for charge in charges {
    total += charge.cost
    if total > @points { return charge.at + @window.length }
  }

  none
}
