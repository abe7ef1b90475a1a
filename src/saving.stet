// A prompt that's saving up holds back each later one that would put it off.
import ./catalog { Catalog, Prompt }
import ./history { Name }
import ./profile { Profile }
import ./reason { Reason }
import ./rules

// A prompt that's saving up.
pub type Goal {
  prompt: Name,
  due: Moment,
  // The points that will be left once it's paid for, if nothing is spent meanwhile.
  spare: Int,
}

// Returns all of a prompt's reasons, given the goals of the prompts before it, and adds its own
// goal if it has one.
pub fn reasons(
  catalog: Catalog,
  prompt: Prompt,
  profile: Profile,
  edit goals: List<Goal>,
) -> List<Reason> {
  proved require prompt.cost <= catalog.budget.points
  proved require identical(profile.catalog, catalog)

  own = rules.obstacles(catalog, prompt, profile)
  if own is [only] and only.is_retirement() { return own }

  holds = goals
    .filter(goal => goal.is_put_off_by(prompt, catalog, profile.now))
    .map(goal => Reason.saving_up(goal.prompt, goal.due))
  if prompt.save_up and due_date(own) is some(due) {
    spare = catalog.budget.tolerance_at(profile.charges, due) - prompt.cost
    goals.push(Goal { prompt: prompt.id, due, spare })
  }

  own + holds
}

// Returns when the last of the reasons ends, or none if there are none or one has no date.
fn due_date(reasons: [Reason]) -> Moment? {
  if reasons.any(reason => reason.until() is none) { return none }
  reasons.filter_map(reason => reason.until()).max()
}

// Supposes the worst, which is that the prompt is dismissed as soon as it's shown.
fn Goal.is_put_off_by(self, prompt: Prompt, catalog: Catalog, now: Moment) -> Bool {
  budget = catalog.budget
  taken = if budget.window.is_running(now, @due) {
    Int(prompt.cost) + budget.dismissal_cost
  } else {
    0
  }

  catalog.gap.is_running(now, @due) or taken > @spare
}
