// A prompt that's saving up holds back each later one that would put it off. Once it's free, it
// keeps its points from them until it's shown.
import ./catalog { Catalog, Prompt }
import ./history { History, Name }
import ./profile { Profile }
import ./promises
import ./reason { Reason }
import ./rules

// A prompt that's saving up, or keeping its points.
pub type Goal {
  prompt: Name,
  // It's none if the prompt is already free.
  due: Moment?,
  // The points that will be left once it's paid for, if nothing is spent meanwhile.
  spare: Int,
}

spec fn Goal.is_of(self, prompt: Prompt, profile: Profile) -> Bool {
  budget = profile.catalog.budget
  spent = promises.spent(budget, profile.history, @due else profile.now)
  @prompt == prompt.id
    and @spare == budget.points - spent - prompt.cost
    and if @due is some(due) {
      promises.is_due(due, profile.catalog, prompt, profile.history, profile.now)
    }
}

// The goals are just those of the prompts before this position.
pub spec fn are_goals(goals: [Goal], position: Int, profile: Profile) -> Bool {
  prompts = profile.catalog.prompts
  0 <= position <= prompts.size
    and (every goal in goals {
      any i in 0..position {
        goal.is_of(prompts[i], profile)
          and (goal.due is not none
            or promises.is_keeping(profile.catalog, i, profile.history, profile.now))
      }
    })
    and (every i in 0..position {
      every due: Moment {
        if promises.is_due(due, profile.catalog, prompts[i], profile.history, profile.now) {
          any goal in goals { goal.due == due and goal.is_of(prompts[i], profile) }
        }
      }
    })
    and every i in 0..position {
      if promises.is_keeping(profile.catalog, i, profile.history, profile.now) {
        any goal in goals { goal.due is none and goal.is_of(prompts[i], profile) }
      }
    }
}

// Returns all the reasons of the prompt at this position, given the goals of those before it, and
// adds its own goal if it has one.
pub fn reasons(
  catalog: Catalog,
  position: Size,
  profile: Profile,
  edit goals: List<Goal>,
) -> List<Reason> {
  proved require position < catalog.prompts.size
  proved require identical(profile.catalog, catalog), are_goals(goals, position, profile)
  claim are_goals(goals, position + 1, profile)
  claim result.is_empty() == promises.is_free(catalog, position, profile.history, profile.now)
  claim result.all(reason => reason is :keeping_points(_))
    == promises.is_free_but_for_kept_points(catalog, position, profile.history, profile.now)
  claim promises.are_reasons(result, catalog, position, profile.history, profile.now)
  claim promises.is_retired(catalog.prompts[position], profile.history, profile.now)
    or promises.lists_keepers(result, catalog, position, profile.history, profile.now)

  prompt = catalog.prompts[position]
  own = rules.obstacles(catalog, prompt, profile)
  if own is [only] and only.is_retirement() { return own }

  all = own + holds(catalog, position, profile, goals)

  // It keeps its own points even while an earlier prompt's kept points hold it back.
  is_free_but_for_kept_points = all.all(reason => reason is :keeping_points(_))
  prove is_free_but_for_kept_points
    == promises.is_free_but_for_kept_points(catalog, position, profile.history, profile.now)
  goal = if prompt.save_up and is_free_but_for_kept_points {
    Goal { prompt: prompt.id, due: none, spare: profile.tolerance - prompt.cost }
  } else {
    goal_of(catalog, prompt, own, profile)
  }

  if goal is some(found) { goals.push(found) }
  proof one_more_goal(old goals, goals, goal, position, profile)
  all
}

proof fn one_more_goal(
  before: [Goal],
  after: [Goal],
  goal: Goal?,
  position: Size,
  profile: Profile,
) {
  spec catalog = profile.catalog

  require position < catalog.prompts.size, are_goals(before, position, profile)
  require after == if goal is some(found) { before + [found] } else { before }
  require if goal is some(found) { found.is_of(catalog.prompts[position], profile) }
  require (goal is some(found) and found.due is none)
    == promises.is_keeping(catalog, position, profile.history, profile.now)
  require every due: Moment {
    if promises.is_due(due, catalog, catalog.prompts[position], profile.history, profile.now) {
      goal is some(found) and found.due == due
    }
  }

  claim are_goals(after, position + 1, profile)
}

fn holds(catalog: Catalog, position: Size, profile: Profile, goals: [Goal]) -> List<Reason> {
  proved require position < catalog.prompts.size
  proved require identical(profile.catalog, catalog), are_goals(goals, position, profile)
  spec prompts = catalog.prompts
  claim every reason in result {
    promises.is_hold(reason, catalog, position, profile.history, profile.now)
  }

  claim every i in 0..position {
    every due: Moment {
      if promises.holds(prompts[i], due, prompts[position], catalog, profile.history, profile.now) {
        result.has(:saving_up(prompts[i].id, due))
      }
    }
  }

  claim promises.lists_keepers(result, catalog, position, profile.history, profile.now)

  goals
    .filter(goal => goal.is_put_off_by(catalog.prompts[position], catalog, profile.now))
    .map(goal => goal.reason())
}

fn Goal.reason(self) -> Reason {
  if @due is some(due) { :saving_up(@prompt, due) } else { :keeping_points(@prompt) }
}

// Returns the goal of a prompt that's saving up. `own` is what the other rules say of it.
fn goal_of(catalog: Catalog, prompt: Prompt, own: [Reason], profile: Profile) -> Goal? {
  proved require identical(profile.catalog, catalog)
  proved require every reason in own { profile.bears_out(reason, prompt) }
  proved require promises.is_complete(own, catalog, prompt, profile.history, profile.now)
  claim if result is some(goal) { goal.due is not none and goal.is_of(prompt, profile) }
  claim every due: Moment {
    if promises.is_due(due, catalog, prompt, profile.history, profile.now) {
      result is some(goal) and goal.due == due
    }
  }

  if not prompt.save_up { return none }
  due = try due_date(own)
  proof last_date_ends_the_wait(own, due, catalog, prompt, profile.history, profile.now)
  spare = catalog.budget.tolerance_at(profile.charges, due) - prompt.cost
  Goal { prompt: prompt.id, due, spare }
}

proof fn last_date_ends_the_wait(
  own: [Reason],
  due: Moment,
  catalog: Catalog,
  prompt: Prompt,
  history: History,
  now: Moment,
) {
  require every reason in own { promises.is_true(reason, catalog, prompt, history, now) }
  require promises.is_complete(own, catalog, prompt, history, now)
  require any reason in own { reason.until() == due }
  require every reason in own { reason.until() is some(until) and until <= due }
  claim promises.needs_only_time(prompt, history, now)
  claim promises.ends_at(due, now, at => promises.must_wait(catalog, prompt, history, at))

  prove not promises.is_retired(prompt, history, now)
  prove promises.needs_only_time(prompt, history, now)
  prove now <= due and promises.must_wait(catalog, prompt, history, now)
  prove every later: Moment {
    if now <= later < due { promises.must_wait(catalog, prompt, history, later) }
  }

  prove every later: Moment {
    if due <= later and later.micros() < promises.last_micros {
      not promises.must_wait(catalog, prompt, history, later)
    }
  } by {
    prove promises.spent(catalog.budget, history, later)
      <= promises.spent(catalog.budget, history, now)
    prove not promises.is_over_budget(catalog.budget, prompt.cost, history, later)
    prove not promises.is_snoozed(prompt, history, later)
    prove not promises.is_backing_off(prompt, history, later)
    prove not promises.is_too_soon(catalog, history, later)
    prove not promises.is_quiet_period(catalog, history, later)
    prove not promises.is_quiet_after_update(catalog, history, later)
  }
}

// Returns when the last of the reasons ends, or none if there are none or one has no date.
fn due_date(reasons: [Reason]) -> Moment? {
  claim (result is not none)
    == (not reasons.is_empty() and every reason in reasons { reason.until() is not none })
  claim if result is some(due) {
    (any reason in reasons { reason.until() == due })
      and every reason in reasons { reason.until() is some(until) and until <= due }
  }

  if reasons.any(reason => reason.until() is none) { return none }
  reasons.filter_map(reason => reason.until()).max()
}

// Supposes the worst, which is that the prompt is dismissed as soon as it's shown.
fn Goal.is_put_off_by(self, prompt: Prompt, catalog: Catalog, now: Moment) -> Bool {
  budget = catalog.budget
  cost = Int(prompt.cost) + budget.dismissal_cost
  due = @due else return cost > @spare

  taken = if budget.window.is_running(now, due) { cost } else { 0 }
  catalog.gap.is_running(now, due) or taken > @spare
}
