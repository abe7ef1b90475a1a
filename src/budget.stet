// The annoyance budget. Showings and dismissals spend points, which come back one window later.
import ./history { Activity, Event, Points }
import ./promises
import ./span { Span }

pub data Budget {
  points: Points,
  window: Span,
  // What a dismissal costs on top of the showing.
  dismissal_cost: Points = 0,
} where window.length > 0s, "the window can't be 0s"

pub data Charge { at: Moment, cost: Points }

// What's still to come back of a charge at some time.
spec fn Budget.unpaid(self, charge: Charge, at: Moment) -> Int {
  if at.micros() < charge.at.micros() + @window.length.micros() { charge.cost } else { 0 }
}

spec fn is_newest_first(charges: [Charge]) -> Bool {
  every i in 0..charges.size {
    every j in i..charges.size { charges[i].at >= charges[j].at }
  }
}

// The charges account for all that the events owe, now and at any later time.
pub spec fn Budget.are_charges(self, charges: [Charge], events: [Event], now: Moment) -> Bool {
  is_newest_first(charges)
    and (every charge in charges { now.micros() < charge.at.micros() + @window.length.micros() })
    and every later: Moment {
      if later >= now {
        charges.sum(charge => @unpaid(charge, later))
          == events.sum(event => promises.owed(self, event, later))
      }
    }
}

// Returns the points that haven't come back yet, newest first.
pub fn Budget.charges(self, events: [Event], now: Moment) -> List<Charge> {
  claim result.sum(charge => Int(charge.cost))
    == events.sum(event => promises.owed(self, event, now))
  claim @are_charges(result, events, now)

  var charges = List<Charge>()
  for done, event in events {
    invariant every later: Moment {
      if later >= now {
        charges.sum(charge => @unpaid(charge, later))
          == events[..done].sum(each => promises.owed(self, each, later))
      }
    }

    cost = @cost_of(event.what)
    if cost > 0 and @window.is_running(event.at, now) {
      charges.push(Charge { at: event.at, cost })
    }
  }

  charges.sort_by(charge => -charge.at.micros())
  charges
}

fn Budget.cost_of(self, what: Activity) -> Points {
  match what {
    :shown(showing) => showing.cost
    :dismissed(_) => @dismissal_cost
    :session | :used(_) | :error | :updated(_) | :accepted(_) | :snoozed(_) | :opted_out(_) => 0
  }
}

// Returns the points that are left. That's negative if the budget is overdrawn, as it can be after
// a dismissal, or a merge of browsers that each spent it.
pub fn Budget.tolerance(self, charges: [Charge]) -> Int {
  @points - charges.sum(charge => Int(charge.cost))
}

// Returns the points that will be left at a later time, if nothing more is spent.
pub fn Budget.tolerance_at(self, charges: [Charge], at: Moment) -> Int {
  claim result == @points - charges.sum(charge => @unpaid(charge, at))

  @points
    - charges.sum(charge => if @window.is_running(charge.at, at) { Int(charge.cost) } else { 0 })
}

// Returns when enough points will have come back to pay a cost, or none if there are enough now.
pub fn Budget.recovery(self, charges: [Charge], cost: Points) -> Moment? {
  require cost <= @points
  claim (result is none) == (charges.sum(charge => Int(charge.cost)) + cost <= @points)
  claim if result is some(until) {
    any charge in charges { until == charge.at + @window.length }
  }

  claim if is_newest_first(charges) and result is some(until) {
    every at: Moment {
      if at.micros() < promises.last_micros {
        (charges.sum(charge => @unpaid(charge, at)) + cost > @points) == (at < until)
      }
    }
  }

  // The newest charges last longest, so the wait is for the first one that doesn't fit beside them.
  var total = Int(cost)
  for i, charge in charges {
    invariant total == cost + charges[..i].sum(each => Int(each.cost)) and total <= @points

    total += charge.cost
    if total > @points {
      prove every at: Moment {
        if is_newest_first(charges) {
          if at.micros() < charge.at.micros() + @window.length.micros() {
            charges.sum(each => @unpaid(each, at)) + cost > @points
          } else {
            charges.sum(each => @unpaid(each, at)) + cost <= @points
          }
        }
      } by {
        unpaid_around(self, charges, i, at)
      }

      return charge.at + @window.length
    }
  }

  none
}

// While one charge is unpaid, so is every newer one. Once it has come back, so has every older one.
proof fn unpaid_around(budget: Budget, charges: [Charge], i: Int, at: Moment) {
  require 0 <= i < charges.size, is_newest_first(charges)
  claim if at.micros() < charges[i].at.micros() + budget.window.length.micros() {
    charges.sum(each => budget.unpaid(each, at)) >= charges[..i + 1].sum(each => Int(each.cost))
  } else {
    charges.sum(each => budget.unpaid(each, at)) <= charges[..i].sum(each => Int(each.cost))
  }
}
