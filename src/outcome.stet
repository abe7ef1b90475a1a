// A decision with what's left of the budget, which is what the command and the module both give.
import ./catalog { Catalog }
import ./decision { Decision }
import ./history { History, Name, Points }

pub data Outcome { decision: Decision, tolerance: Int, budget: Points }

pub fn decide(catalog: Catalog, history: History, now: Moment, only: Set<Name>?) -> Outcome {
  with_budget(decision.decide(catalog, history, now, only), catalog, history, now)
}

// The tolerance is what's left once the showing has been paid for.
pub fn ask(
  catalog: Catalog,
  edit history: History,
  browser: Name,
  now: Moment,
  only: Set<Name>?,
) -> Outcome {
  asked = decision.ask(catalog, edit history, browser, now, only)
  with_budget(asked, catalog, history, now)
}

fn with_budget(take decided: Decision, catalog: Catalog, history: History, now: Moment) -> Outcome {
  Outcome {
    decision: decided,
    tolerance: decision.tolerance(catalog, history, now),
    budget: catalog.budget.points,
  }
}
