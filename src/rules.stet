// The rules that can hold a prompt back. Each returns its reason, or none if it has no objection.
import ./catalog { Catalog, Prompt }
import ./history { Event, Kind, Scope }
import ./lemmas
import ./profile { Profile, latest }
import ./promises
import ./reason { Reason }

// Returns all that stands in a prompt's way. If the prompt is retired, that's the only reason
// given.
pub fn obstacles(catalog: Catalog, prompt: Prompt, profile: Profile) -> List<Reason> {
  proved require prompt.cost <= catalog.budget.points
  proved require identical(profile.catalog, catalog)
  claim result.is_empty() == promises.is_free_alone(catalog, prompt, profile.history, profile.now)
  claim every reason in result { profile.bears_out(reason, prompt) }
  claim promises.is_complete(result, catalog, prompt, profile.history, profile.now)

  if (opt_out(prompt, profile) else discovery(prompt, profile)) is some(reason) { return [reason] }

  encounters = profile.encounters_with(prompt)
  if completion(prompt, encounters, profile) is some(reason) { return [reason] }

  unmet_needs(prompt, profile) + waits(catalog, prompt, encounters, profile)
}

fn waits(catalog: Catalog, prompt: Prompt, encounters: [Event], profile: Profile) -> List<Reason> {
  proved require prompt.cost <= catalog.budget.points
  proved require identical(profile.catalog, catalog), profile.are_encounters(prompt, encounters)
  claim every reason in result { profile.bears_out(reason, prompt) }
  claim promises.lists_waits(result, catalog, prompt, profile.history, profile.now)

  answers = [
    snooze(prompt, encounters, profile),
    backoff(prompt, encounters, profile),
    too_soon(catalog, profile),
    quiet_after_error(catalog, profile),
    quiet_after_update(catalog, profile),
    over_budget(catalog, prompt, profile),
  ]
  answers.filter_map(reason => reason)
}

// Returns the widest choice that covers the prompt. Its date doesn't matter.
fn opt_out(prompt: Prompt, profile: Profile) -> Reason? {
  claim (result is not none) == promises.is_refused(prompt, profile.history)
  claim if result is some(reason) { profile.bears_out(reason, prompt) }

  for scope in [Scope.everything, :kind(prompt.kind)] {
    if profile.opt_outs.has(scope) { return :opted_out(scope) }
  }

  for kind in Kind.all {
    if profile.was_shown_as(prompt, kind) and profile.opt_outs.has(:kind(kind)) {
      return :opted_out(:kind(kind))
    }
  }

  if profile.opt_outs.has(:prompt(prompt.id)) { return :opted_out(:prompt(prompt.id)) }
  :opted_out(:prompt(try prompt.formerly.first_where(id => profile.opt_outs.has(:prompt(id)))))
}

fn discovery(prompt: Prompt, profile: Profile) -> Reason? {
  claim (result is not none) == promises.is_discovered(prompt, profile.history)
  claim if result is some(reason) { profile.bears_out(reason, prompt) }

  feature = try prompt.teaches
  if profile.discovered.has(feature) { :discovered(feature) } else { none }
}

fn completion(prompt: Prompt, encounters: [Event], profile: Profile) -> Reason? {
  proved require profile.are_encounters(prompt, encounters)
  claim (result is not none) == promises.is_done(prompt, profile.history, profile.now)
  claim if result is some(reason) { profile.bears_out(reason, prompt) }

  fresh_start = if prompt.again_after_update { profile.last_new_version() } else { none }
  prove every event: Event {
    (fresh_start is some(start) and event.at < start)
      == promises.is_forgotten(prompt, event, profile.history, profile.now)
  }

  counted = encounters.filter(event => fresh_start is not some(start) or event.at >= start)
  proof lemmas.filter_twice(
    promises.encounters(profile.history),
    event => promises.concerns(prompt, event),
    event => fresh_start is not some(start) or event.at >= start,
    event => promises.concerns(prompt, event)
      and not promises.is_forgotten(prompt, event, profile.history, profile.now),
  )
  if counted.any(event => event.what is :accepted(_)) { return :accepted }

  showings = counted.count(event => event.what is :shown(_))
  proof lemmas.count_filtered(
    promises.encounters(profile.history),
    event => promises.concerns(prompt, event)
      and not promises.is_forgotten(prompt, event, profile.history, profile.now),
    event => event.what is :shown(_),
    event => promises.counts_as_showing(prompt, event, profile.history, profile.now),
  )
  prove showings == promises.showings(prompt, profile.history, profile.now)
  if showings >= prompt.max_showings { :shown_enough(showings) } else { none }
}

fn unmet_needs(prompt: Prompt, profile: Profile) -> List<Reason> {
  claim result.is_empty() == promises.is_earned(prompt.needs, profile.history, profile.now)
  claim every reason in result { profile.bears_out(reason, prompt) }
  claim promises.lists_needs(result, prompt.needs, profile.history, profile.now)

  needs = prompt.needs
  usage = profile.usage
  var unmet = List<Reason>()
  if usage.sessions < needs.sessions { unmet.push(:needs_sessions(usage.sessions, needs.sessions)) }

  if needs.age is some(age) {
    if usage.first_session is none { unmet.push(:needs_first_session) }
    if age.pending_end(usage.first_session, profile.now) is some(until) {
      unmet.push(:needs_age(until))
    }
  }

  spec before = unmet
  for feature, needed in needs.uses {
    invariant before.is_prefix_of(unmet)
    invariant every name, least in needs.uses {
      _rest.has(name)
        or promises.times(:used(name), profile.history, profile.now) >= least
        or unmet.any(r => r is :needs_uses(listed, _, _) and listed == name)
    }

    invariant every reason in unmet { profile.bears_out(reason, prompt) }
    invariant unmet.is_empty()
      == (before.is_empty() and every name, least in needs.uses {
        _rest.has(name) or promises.times(:used(name), profile.history, profile.now) >= least
      })

    prove (usage.uses.get(feature) else 0)
      == promises.times(:used(feature), profile.history, profile.now)
    count = usage.uses.get(feature) else 0
    if count < needed { unmet.push(:needs_uses(feature, count, needed)) }
  }

  if needs.update is some(version) and not usage.versions.has(version) {
    unmet.push(:needs_update(version))
  }

  unmet
}

// A showing that gets no answer counts as being put off.
fn snooze(prompt: Prompt, encounters: [Event], profile: Profile) -> Reason? {
  proved require profile.are_encounters(prompt, encounters)
  claim (result is not none) == promises.is_snoozed(prompt, profile.history, profile.now)
  claim if result is some(reason) { profile.bears_out(reason, prompt) }

  start = latest(encounters, what => what is :shown(_) | :snoozed(_))
  prove every at: Moment {
    promises.is_snoozed(prompt, profile.history, at)
      == (start is some(began) and at.micros() < began.micros() + prompt.snooze.length.micros())
  } by {
    lemmas.copies_snooze_alike(prompt, encounters, profile.history, at)
  }

  :snoozed(try prompt.snooze.pending_end(start, profile.now))
}

fn backoff(prompt: Prompt, encounters: [Event], profile: Profile) -> Reason? {
  proved require profile.are_encounters(prompt, encounters)
  claim (result is not none) == promises.is_backing_off(prompt, profile.history, profile.now)
  claim if result is some(reason) { profile.bears_out(reason, prompt) }

  dismissals = encounters.filter(event => event.what is :dismissed(_))
  proof lemmas.filter_twice(
    promises.encounters(profile.history),
    event => promises.concerns(prompt, event),
    event => event.what is :dismissed(_),
    event => promises.is_dismissal(prompt, event),
  )
  proof lemmas.dismissals_have_no_copies(prompt, profile.history.events.keys())
  prove identical(
    dismissals,
    profile.history.events.keys().filter(event => promises.is_dismissal(prompt, event)),
  )
  prove dismissals.size == promises.dismissals(prompt, profile.history)
  last = try dismissals.map(event => event.at).max()
  wait = prompt.first_backoff().doubled(dismissals.size - 1)
  prove wait.length.micros() == promises.backoff_micros(prompt, profile.history)
  prove any event in profile.history.events {
    promises.is_dismissal(prompt, event) and event.at == last
  }

  prove every event in profile.history.events {
    if promises.is_dismissal(prompt, event) { event.at <= last }
  }

  // Every dismissal has the same backoff, so the last one decides.
  prove every at: Moment {
    promises.is_backing_off(prompt, profile.history, at)
      == (at.micros() < last.micros() + wait.length.micros())
  }

  :backing_off(dismissals.size, try wait.pending_end(last, profile.now))
}

fn too_soon(catalog: Catalog, profile: Profile) -> Reason? {
  proved require identical(profile.catalog, catalog)
  claim (result is not none) == promises.is_too_soon(catalog, profile.history, profile.now)
  claim every prompt: Prompt {
    if result is some(reason) { profile.bears_out(reason, prompt) }
  }

  :too_soon(try catalog.gap.pending_end(profile.last_showing, profile.now))
}

fn quiet_after_error(catalog: Catalog, profile: Profile) -> Reason? {
  proved require identical(profile.catalog, catalog)
  claim (result is not none) == promises.is_quiet_period(catalog, profile.history, profile.now)
  claim every prompt: Prompt {
    if result is some(reason) { profile.bears_out(reason, prompt) }
  }

  :quiet_after_error(try catalog.quiet_after_error.pending_end(profile.last_error, profile.now))
}

fn quiet_after_update(catalog: Catalog, profile: Profile) -> Reason? {
  proved require identical(profile.catalog, catalog)
  claim (result is not none)
    == promises.is_quiet_after_update(catalog, profile.history, profile.now)
  claim every prompt: Prompt {
    if result is some(reason) { profile.bears_out(reason, prompt) }
  }

  :quiet_after_update(try catalog.quiet_after_update.pending_end(profile.last_update, profile.now))
}

fn over_budget(catalog: Catalog, prompt: Prompt, profile: Profile) -> Reason? {
  proved require prompt.cost <= catalog.budget.points
  proved require identical(profile.catalog, catalog)
  claim (result is not none)
    == promises.is_over_budget(catalog.budget, prompt.cost, profile.history, profile.now)
  claim if result is some(reason) { profile.bears_out(reason, prompt) }

  until = try catalog.budget.recovery(profile.charges, prompt.cost)
  :over_budget(prompt.cost, profile.tolerance, until)
}
