// A prompt that only has to wait can save up, and then holds back each later one that would put it
// off.
import ./catalog { Catalog, Prompt }
import ./history { History, Name }
import ./profile { Profile }
import ./promises
import ./reason { Reason }

// A prompt that's saving up.
pub type Saver {
  prompt: Name,
  pub readonly due: Moment,
  // The points that will be left once it's paid for, if nothing is spent meanwhile.
  spare: Int,
}

pub spec fn Saver.is_of(self, prompt: Prompt, profile: Profile) -> Bool {
  budget = profile.catalog.budget
  promises.is_due(@due, profile.catalog, prompt, profile.history, profile.now)
    and @prompt == prompt.id
    and @spare == budget.points - promises.spent(budget, profile.history, @due) - prompt.cost
}

// Returns none unless the prompt is saving up. `own` is what the rules say of it alone.
pub fn Saver.of(catalog: Catalog, prompt: Prompt, own: [Reason], profile: Profile) -> Saver? {
  proved require identical(profile.catalog, catalog)
  proved require every reason in own { profile.bears_out(reason, prompt) }
  proved require promises.is_complete(own, catalog, prompt, profile.history, profile.now)
  claim if result is some(saver) { saver.is_of(prompt, profile) }
  claim every due: Moment {
    if promises.is_due(due, catalog, prompt, profile.history, profile.now) {
      result is some(saver) and saver.due == due
    }
  }

  if not prompt.save_up { return none }
  due = try due_date(own)
  proof last_date_ends_the_wait(own, due, catalog, prompt, profile.history, profile.now)
  spare = catalog.budget.tolerance_at(profile.charges, due) - prompt.cost
  Saver { prompt: prompt.id, due, spare }
}

// Returns why a later prompt has to wait, or none if it would leave both the points and the gap.
pub fn Saver.hold_on(self, later: Prompt, catalog: Catalog, now: Moment) -> Reason? {
  is_back_in_time = not catalog.budget.window.is_running(now, @due)
  taken = if is_back_in_time { 0 } else { catalog.cost_if_dismissed(later) }
  if catalog.gap.is_running(now, @due) or taken > @spare { :saving_up(@prompt, @due) } else { none }
}

// Returns when the last of the reasons ends, or none if there are none or one has no date.
fn due_date(reasons: [Reason]) -> Moment? {
  claim (result is not none)
    == (not reasons.is_empty() and every reason in reasons { reason.until() is not none })
  claim if result is some(due) {
    (any reason in reasons { reason.until() == due })
      and every reason in reasons { reason.until() is some(until) and until <= due }
  }

  if reasons.any(reason => reason.until() is none) { return none }
  reasons.filter_map(reason => reason.until()).max()
}

proof fn last_date_ends_the_wait(
  own: [Reason],
  due: Moment,
  catalog: Catalog,
  prompt: Prompt,
  history: History,
  now: Moment,
) {
  require every reason in own { promises.is_true(reason, catalog, prompt, history, now) }
  require promises.is_complete(own, catalog, prompt, history, now)
  require any reason in own { reason.until() == due }
  require every reason in own { reason.until() is some(until) and until <= due }
  claim promises.needs_only_time(prompt, history, now)
  claim promises.ends_at(due, now, at => promises.must_wait(catalog, prompt, history, at))

  prove not promises.is_retired(prompt, history, now)
  prove promises.needs_only_time(prompt, history, now)
  prove now <= due and promises.must_wait(catalog, prompt, history, now)
  prove every later: Moment {
    if now <= later < due { promises.must_wait(catalog, prompt, history, later) }
  }

  prove every later: Moment {
    if due <= later and later.micros() < promises.last_micros {
      not promises.must_wait(catalog, prompt, history, later)
    }
  } by {
    prove promises.spent(catalog.budget, history, later)
      <= promises.spent(catalog.budget, history, now)
    prove not promises.is_over_budget(catalog.budget, prompt.cost, history, later)
    prove not promises.is_snoozed(prompt, history, later)
    prove not promises.is_backing_off(prompt, history, later)
    prove not promises.is_too_soon(catalog, history, later)
    prove not promises.is_quiet_period(catalog, history, later)
    prove not promises.is_quiet_after_update(catalog, history, later)
  }
}
