// The terms in which the claims are written. They speak of the raw events, and call none of the
// code that they judge, so that a slip there can't change both.
import ./budget { Budget }
import ./catalog { Catalog, Needs, Prompt }
import ./history { Event, Activity, History, Kind, Name, Points, Scope, Showing }
import ./reason { Reason }
import ./span { Span }

// Now is before the end of a span that begins with the event. A span of 0s is no wait at all.
spec fn is_within(span: Span, event: Event, now: Moment) -> Bool {
  span.length > 0s and now.micros() < event.at.micros() + span.length.micros()
}

pub spec fn goes_by(prompt: Prompt, name: Name) -> Bool {
  prompt.id == name or prompt.formerly.has(name)
}

// A prompt of this catalog is the one that another catalog showed. Either it still goes by that id,
// or the one that was shown was renamed from it, to an id that means nothing else here.
pub spec fn is_same_prompt(prompt: Prompt, catalog: Catalog, shown: Prompt) -> Bool {
  goes_by(prompt, shown.id) or (shown.formerly.has(prompt.id) and not is_known(shown.id, catalog))
}

pub spec fn is_known(name: Name, catalog: Catalog) -> Bool {
  any prompt in catalog.prompts { goes_by(prompt, name) }
}

pub spec fn covers(scope: Scope, prompt: Prompt) -> Bool {
  match scope {
    :everything => true
    :kind(kind) => prompt.kind == kind
    :prompt(name) => goes_by(prompt, name)
  }
}

pub spec fn was_shown_as(prompt: Prompt, kind: Kind, history: History) -> Bool {
  any event in history.events {
    event.what is :shown(showing) and showing.kind == kind and goes_by(prompt, showing.prompt)
  }
}

// The choice covers the prompt as it is now, or as it was in some showing.
pub spec fn applies(scope: Scope, prompt: Prompt, history: History) -> Bool {
  covers(scope, prompt) or (scope is :kind(kind) and was_shown_as(prompt, kind, history))
}

pub spec fn was_renamed(former: Name, name: Name, history: History) -> Bool {
  any event in history.events {
    event.what is :shown(showing) and showing.prompt == name and showing.formerly.has(former)
  }
}

// `linked` is the catalog's prompt, but also lists as former each id that's linked to it.
pub spec fn is_linked(linked: Prompt, prompt: Prompt, catalog: Catalog, history: History) -> Bool {
  identical(linked, Prompt { ..prompt, formerly: linked.formerly }) and every name: Name {
    linked.formerly.has(name)
      == (prompt.formerly.has(name)
        or (was_renamed(prompt.id, name, history) and not is_known(name, catalog)))
  }
}

// The cost is that of the dearest prompt that goes by the name, or 0 if none does.
pub spec fn is_cost_of(cost: Points, name: Name, prompts: [Prompt]) -> Bool {
  (cost == 0 or any prompt in prompts { goes_by(prompt, name) and prompt.cost == cost })
    and every prompt in prompts { not goes_by(prompt, name) or prompt.cost <= cost }
}

pub spec fn is_showing(event: Event, name: Name, browser: Name) -> Bool {
  event.what is :shown(showing) and showing.prompt == name and event.browser == browser
}

// The names are the same, or one prompt goes by both.
pub spec fn name_one_prompt(a: Name, b: Name, prompts: [Prompt]) -> Bool {
  a == b or any prompt in prompts { goes_by(prompt, a) and goes_by(prompt, b) }
}

// By the time of the answer, its browser had recorded a showing under this name, or under another
// of the same prompt.
pub spec fn follows_showing(
  answer: Event,
  name: Name,
  prompts: [Prompt],
  history: History,
) -> Bool {
  any other in history.events {
    other.what is :shown(showing)
      and other.browser == answer.browser
      and other.at <= answer.at
      and name_one_prompt(showing.prompt, name, prompts)
  }
}

// The answer has no showing of its own, and the event is the one that it stands for.
pub spec fn implies(answer: Event, event: Event, catalog: Catalog, history: History) -> Bool {
  :shown(showing) = event.what else return false
  answer.what is :accepted(name) | :snoozed(name) | :dismissed(name) | :opted_out(:prompt(name))
    and not follows_showing(answer, name, catalog.prompts, history)
    and event.at == answer.at
    and event.browser == answer.browser
    and showing.prompt == name
    and showing.kind is none
    and showing.formerly.is_empty()
    and is_cost_of(showing.cost, name, catalog.prompts)
}

pub spec fn is_refused(prompt: Prompt, history: History) -> Bool {
  any event in history.events {
    event.what is :opted_out(scope) and applies(scope, prompt, history)
  }
}

pub spec fn is_discovered(prompt: Prompt, history: History) -> Bool {
  any event in history.events { event.what is :used(feature) and prompt.teaches == feature }
}

pub spec fn is_quiet_period(catalog: Catalog, history: History, now: Moment) -> Bool {
  any event in history.events {
    event.what is :error and is_within(catalog.quiet_after_error, event, now)
  }
}

pub spec fn is_quiet_after_update(catalog: Catalog, history: History, now: Moment) -> Bool {
  any event in history.events {
    event.what is :updated(_) and is_within(catalog.quiet_after_update, event, now)
  }
}

pub spec fn is_too_soon(catalog: Catalog, history: History, now: Moment) -> Bool {
  any event in history.events {
    event.what is :shown(_) and is_within(catalog.gap, event, now)
  }
}

// What a showing or an answer is counted as. Showings with the same time, browser, id and cost are
// counted as the same one.
pub spec fn counted_as(event: Event) -> Event? {
  match event.what {
    :shown(showing) => Event {
      at: event.at,
      browser: event.browser,
      what: :shown(Showing { prompt: showing.prompt, cost: showing.cost }),
    }
    :accepted(_) | :snoozed(_) | :dismissed(_) => event
    else => none
  }
}

pub spec fn encounters_in(events: [Event]) -> [Event] {
  claim result.all_distinct(event => event)
  claim every once: Event {
    result.has(once) == any event in events { counted_as(event) == once }
  }

  last = events.last() else return []
  before = encounters_in(events[..events.size - 1])
  if counted_as(last) is some(once) and not before.has(once) { before + [once] } else { before }
}

// The showings and the answers, each once.
pub spec fn encounters(history: History) -> [Event] { encounters_in(history.events.keys()) }

pub spec fn owed(budget: Budget, event: Event, now: Moment) -> Int {
  if not is_within(budget.window, event, now) { return 0 }
  match event.what {
    :shown(showing) => showing.cost
    :dismissed(_) => budget.dismissal_cost
    else => 0
  }
}

pub spec fn spent(budget: Budget, history: History, now: Moment) -> Int {
  encounters(history).sum(event => owed(budget, event, now))
}

pub spec fn is_over_budget(budget: Budget, cost: Points, history: History, now: Moment) -> Bool {
  spent(budget, history, now) + cost > budget.points
}

// The prompt was shown, put off or dismissed less than a snooze ago, or dismissed less than a
// backoff ago.
pub spec fn is_resting(prompt: Prompt, history: History, now: Moment) -> Bool {
  any event in history.events {
    match event.what {
      :shown(showing) => goes_by(prompt, showing.prompt) and is_within(prompt.snooze, event, now)
      :snoozed(name) => goes_by(prompt, name) and is_within(prompt.snooze, event, now)
      :dismissed(name) => goes_by(prompt, name)
        and (is_within(prompt.snooze, event, now) or is_within(prompt.backoff, event, now))
      else => false
    }
  }
}

// The event is a showing of the prompt, or an answer to it.
pub spec fn concerns(prompt: Prompt, event: Event) -> Bool {
  match event.what {
    :shown(showing) => goes_by(prompt, showing.prompt)
    :accepted(name) | :snoozed(name) | :dismissed(name) => goes_by(prompt, name)
    else => false
  }
}

pub spec fn is_snoozed(prompt: Prompt, history: History, now: Moment) -> Bool {
  any event in history.events {
    event.what is :shown(_) | :snoozed(_)
      and concerns(prompt, event)
      and is_within(prompt.snooze, event, now)
  }
}

pub spec fn is_dismissal(prompt: Prompt, event: Event) -> Bool {
  event.what is :dismissed(name) and goes_by(prompt, name)
}

pub spec fn dismissals(prompt: Prompt, history: History) -> Int {
  history.events.keys().count(event => is_dismissal(prompt, event))
}

// The longest Duration, which is some 36,000 years.
pub const longest_micros = 1 << 60

// The longer of the prompt's backoff and snooze, doubled for each dismissal after the first.
pub spec fn backoff_micros(prompt: Prompt, history: History) -> Int {
  doublings = dismissals(prompt, history) - 1
  first = max(prompt.backoff.length.micros(), prompt.snooze.length.micros())
  min(first * Int(2).power(doublings), longest_micros)
}

pub spec fn is_backing_off(prompt: Prompt, history: History, now: Moment) -> Bool {
  any event in history.events {
    is_dismissal(prompt, event)
      and now.micros() < event.at.micros() + backoff_micros(prompt, history)
  }
}

// How often something has happened so far.
pub spec fn times(what: Activity, history: History, now: Moment) -> Int {
  history.events.keys().count(event => event.what == what and event.at <= now)
}

pub spec fn has_happened(what: Activity, history: History, now: Moment) -> Bool {
  any event in history.events { event.what == what and event.at <= now }
}

// There has been a session that's at least this old.
pub spec fn has_age(age: Span, history: History, now: Moment) -> Bool {
  any event in history.events {
    event.what is :session and event.at.micros() + age.length.micros() <= now.micros()
  }
}

pub spec fn is_earned(needs: Needs, history: History, now: Moment) -> Bool {
  times(:session, history, now) >= needs.sessions
    and (if needs.age is some(age) { has_age(age, history, now) })
    and (every feature, needed in needs.uses { times(:used(feature), history, now) >= needed })
    and (if needs.update is some(version) { has_happened(:updated(version), history, now) })
}

// The event is the first time that a version reached any browser.
pub spec fn is_new_version(event: Event, history: History) -> Bool {
  event.what is :updated(_)
    and every other in history.events { other.what != event.what or other.at >= event.at }
}

// The prompt starts afresh with each new version, and one has arrived since the event.
pub spec fn is_forgotten(prompt: Prompt, event: Event, history: History, now: Moment) -> Bool {
  prompt.again_after_update and any update in history.events {
    event.at < update.at <= now and is_new_version(update, history)
  }
}

pub spec fn is_accepted(prompt: Prompt, history: History, now: Moment) -> Bool {
  any event in history.events {
    event.what is :accepted(name)
      and goes_by(prompt, name)
      and not is_forgotten(prompt, event, history, now)
  }
}

pub spec fn counts_as_showing(prompt: Prompt, event: Event, history: History, now: Moment) -> Bool {
  event.what is :shown(showing)
    and goes_by(prompt, showing.prompt)
    and not is_forgotten(prompt, event, history, now)
}

pub spec fn showings(prompt: Prompt, history: History, now: Moment) -> Int {
  encounters(history).count(event => counts_as_showing(prompt, event, history, now))
}

pub spec fn is_done(prompt: Prompt, history: History, now: Moment) -> Bool {
  is_accepted(prompt, history, now) or showings(prompt, history, now) >= prompt.max_showings
}

pub spec fn is_retired(prompt: Prompt, history: History, now: Moment) -> Bool {
  is_refused(prompt, history) or is_discovered(prompt, history) or is_done(prompt, history, now)
}

// The last Moment, in the year 20237. A wait that would end after it is said to end then.
pub const last_micros = 1 << 59

// A wait is in force now and, if nothing more is recorded, right up to `until` and never after.
pub spec fn ends_at(until: Moment, now: Moment, is_waiting: fn(Moment) -> Bool) -> Bool {
  is_waiting(now) and now <= until and every later: Moment {
    if now <= later and later.micros() < last_micros { is_waiting(later) == (later < until) }
  }
}

// The reason applies to the prompt, and its counts and its date are right.
pub spec fn is_true(
  reason: Reason,
  catalog: Catalog,
  prompt: Prompt,
  history: History,
  now: Moment,
) -> Bool {
  needs = prompt.needs
  budget = catalog.budget
  match reason {
    :opted_out(scope) => applies(scope, prompt, history)
      and any event in history.events { event.what == :opted_out(scope) }
    :discovered(feature) => prompt.teaches == feature and is_discovered(prompt, history)
    :accepted => is_accepted(prompt, history, now)
    :shown_enough(count) => count == showings(prompt, history, now) and count >= prompt.max_showings
    :needs_sessions(count, needed) =>
      count == times(:session, history, now) and count < needed and needed == needs.sessions
    :needs_first_session => needs.age is not none and not has_happened(:session, history, now)
    :needs_age(until) => needs.age is some(age)
      and has_happened(:session, history, now)
      and ends_at(until, now, at => not has_age(age, history, at))
    :needs_uses(feature, count, needed) => count == times(:used(feature), history, now)
      and count < needed
      and needs.uses.get(feature) == needed
    :needs_update(version) =>
      needs.update == version and not has_happened(:updated(version), history, now)
    :snoozed(until) => ends_at(until, now, at => is_snoozed(prompt, history, at))
    :backing_off(count, until) => count == dismissals(prompt, history)
      and ends_at(until, now, at => is_backing_off(prompt, history, at))
    :too_soon(until) => ends_at(until, now, at => is_too_soon(catalog, history, at))
    :quiet_after_error(until) => ends_at(until, now, at => is_quiet_period(catalog, history, at))
    :quiet_after_update(until) =>
      ends_at(until, now, at => is_quiet_after_update(catalog, history, at))
    :over_budget(cost, tolerance, until) => cost == prompt.cost
      and tolerance == budget.points - spent(budget, history, now)
      and ends_at(until, now, at => is_over_budget(budget, cost, history, at))
    // These depend on the prompt's place in the catalog, which `are_reasons` knows.
    :saving_up(_, _) | :keeping_points(_) | :passed_over(_) => false
  }
}

// Each need that isn't met is among the reasons.
pub spec fn lists_needs(reasons: [Reason], needs: Needs, history: History, now: Moment) -> Bool {
  (times(:session, history, now) >= needs.sessions or reasons.any(r => r is :needs_sessions(_, _)))
    and (if needs.age is some(age) {
      has_age(age, history, now) or reasons.any(r => r is :needs_first_session | :needs_age(_))
    })
    and (every feature, needed in needs.uses {
      times(:used(feature), history, now) >= needed
        or reasons.any(r => r is :needs_uses(name, _, _) and name == feature)
    })
    and (if needs.update is some(version) {
      has_happened(:updated(version), history, now) or reasons.any(r => r is :needs_update(_))
    })
}

// Each wait that's in force is among the reasons, and no other is.
pub spec fn lists_waits(
  reasons: [Reason],
  catalog: Catalog,
  prompt: Prompt,
  history: History,
  now: Moment,
) -> Bool {
  is_snoozed(prompt, history, now) == reasons.any(r => r is :snoozed(_))
    and is_backing_off(prompt, history, now) == reasons.any(r => r is :backing_off(_, _))
    and is_too_soon(catalog, history, now) == reasons.any(r => r is :too_soon(_))
    and is_quiet_period(catalog, history, now) == reasons.any(r => r is :quiet_after_error(_))
    and is_quiet_after_update(catalog, history, now)
      == reasons.any(r => r is :quiet_after_update(_))
    and is_over_budget(catalog.budget, prompt.cost, history, now)
      == reasons.any(r => r is :over_budget(_, _, _))
}

// A retired prompt has one reason, which says why it's retired. Any other has all that apply.
pub spec fn is_complete(
  reasons: [Reason],
  catalog: Catalog,
  prompt: Prompt,
  history: History,
  now: Moment,
) -> Bool {
  if is_retired(prompt, history, now) {
    return reasons is [:opted_out(_) | :discovered(_) | :accepted | :shown_enough(_)]
  }

  lists_needs(reasons, prompt.needs, history, now)
    and lists_waits(reasons, catalog, prompt, history, now)
}

// The prompt isn't retired, and has had all the sessions, uses and updates that it needs.
pub spec fn needs_only_time(prompt: Prompt, history: History, now: Moment) -> Bool {
  needs = prompt.needs
  not is_retired(prompt, history, now)
    and times(:session, history, now) >= needs.sessions
    and (needs.age is none or has_happened(:session, history, now))
    and (every feature, needed in needs.uses { times(:used(feature), history, now) >= needed })
    and (if needs.update is some(version) { has_happened(:updated(version), history, now) })
}

// The prompt is held back by one of the rules whose reasons have a date.
pub spec fn must_wait(catalog: Catalog, prompt: Prompt, history: History, now: Moment) -> Bool {
  (prompt.needs.age is some(age) and not has_age(age, history, now))
    or is_snoozed(prompt, history, now)
    or is_backing_off(prompt, history, now)
    or is_too_soon(catalog, history, now)
    or is_quiet_period(catalog, history, now)
    or is_quiet_after_update(catalog, history, now)
    or is_over_budget(catalog.budget, prompt.cost, history, now)
}

// The prompt is saving up now, and the last of its waits ends at `due`.
pub spec fn is_due(
  due: Moment,
  catalog: Catalog,
  prompt: Prompt,
  history: History,
  now: Moment,
) -> Bool {
  prompt.save_up
    and needs_only_time(prompt, history, now)
    and ends_at(due, now, at => must_wait(catalog, prompt, history, at))
}

// The saver is due then, and showing and dismissing the other prompt now would put it off.
pub spec fn holds(
  saver: Prompt,
  due: Moment,
  other: Prompt,
  catalog: Catalog,
  history: History,
  now: Moment,
) -> Bool {
  budget = catalog.budget
  is_back = now.micros() + budget.window.length.micros() <= due.micros()
  taken = if is_back { 0 } else { Int(other.cost) + Int(budget.dismissal_cost) }
  is_due(due, catalog, saver, history, now)
    and (now.micros() + catalog.gap.length.micros() > due.micros()
      or budget.points - spent(budget, history, due) - taken < saver.cost)
}

pub spec fn is_keeping(catalog: Catalog, position: Int, history: History, now: Moment) -> Bool {
  is_free_but_for_kept_points(catalog, position, history, now) and catalog.prompts[position].save_up
}

// The prompt at this position keeps its points, and showing and dismissing the other one now would
// leave it too few.
pub spec fn keeps_from(
  catalog: Catalog,
  position: Int,
  other: Prompt,
  history: History,
  now: Moment,
) -> Bool {
  budget = catalog.budget
  is_keeping(catalog, position, history, now)
    and budget.points - spent(budget, history, now) - other.cost - budget.dismissal_cost
      < catalog.prompts[position].cost
}

// The next four terms each ask for more than the one before. In this first, the prompt's place in
// the catalog plays no part, so no other prompt can hold it back.
pub spec fn is_free_alone(catalog: Catalog, prompt: Prompt, history: History, now: Moment) -> Bool {
  not is_retired(prompt, history, now)
    and is_earned(prompt.needs, history, now)
    and not is_snoozed(prompt, history, now)
    and not is_backing_off(prompt, history, now)
    and not is_too_soon(catalog, history, now)
    and not is_quiet_period(catalog, history, now)
    and not is_quiet_after_update(catalog, history, now)
    and not is_over_budget(catalog.budget, prompt.cost, history, now)
}

// It's free alone, and no earlier prompt is saving up what it would take.
pub spec fn is_free_but_for_kept_points(
  catalog: Catalog,
  position: Int,
  history: History,
  now: Moment,
) -> Bool {
  0 <= position < catalog.prompts.size
    and is_free_alone(catalog, catalog.prompts[position], history, now)
    and every i in 0..position {
      every due: Moment {
        not holds(catalog.prompts[i], due, catalog.prompts[position], catalog, history, now)
      }
    }
}

// No earlier prompt keeps its points from it either, so nothing at all holds it back.
pub spec fn is_free(catalog: Catalog, position: Int, history: History, now: Moment) -> Bool {
  is_free_but_for_kept_points(catalog, position, history, now) and every i in 0..position {
    not keeps_from(catalog, i, catalog.prompts[position], history, now)
  }
}

// It's free, and it was asked for.
pub spec fn is_free_candidate(
  catalog: Catalog,
  position: Int,
  history: History,
  now: Moment,
  only: Set<Name>?,
) -> Bool {
  is_free(catalog, position, history, now) and is_candidate(catalog.prompts[position], only)
}

// The caller asked for the prompt by its own id, or else for any prompt.
pub spec fn is_candidate(prompt: Prompt, only: Set<Name>?) -> Bool {
  if only is some(ids) { ids.has(prompt.id) }
}

pub spec fn is_chosen(
  catalog: Catalog,
  position: Int,
  history: History,
  now: Moment,
  only: Set<Name>?,
) -> Bool {
  is_free_candidate(catalog, position, history, now, only)
    and every i in 0..position { not is_free_candidate(catalog, i, history, now, only) }
}

// The reason names an earlier prompt that does hold back the one at this position.
pub spec fn is_hold(
  reason: Reason,
  catalog: Catalog,
  position: Int,
  history: History,
  now: Moment,
) -> Bool {
  prompts = catalog.prompts
  0 <= position < prompts.size and any i in 0..position {
    match reason {
      :saving_up(id, due) =>
        prompts[i].id == id and holds(prompts[i], due, prompts[position], catalog, history, now)
      :keeping_points(id) =>
        prompts[i].id == id and keeps_from(catalog, i, prompts[position], history, now)
      else => false
    }
  }
}

// Each earlier prompt that keeps its points from the one at this position is among the reasons.
pub spec fn lists_keepers(
  reasons: [Reason],
  catalog: Catalog,
  position: Int,
  history: History,
  now: Moment,
) -> Bool {
  0 <= position < catalog.prompts.size and every i in 0..position {
    if keeps_from(catalog, i, catalog.prompts[position], history, now) {
      reasons.has(:keeping_points(catalog.prompts[i].id))
    }
  }
}

// Each reason of the prompt at this position is true, and none is missing but for kept points.
pub spec fn are_reasons(
  reasons: [Reason],
  catalog: Catalog,
  position: Int,
  history: History,
  now: Moment,
) -> Bool {
  if not 0 <= position < catalog.prompts.size { return false }
  prompt = catalog.prompts[position]
  (every reason in reasons {
    is_true(reason, catalog, prompt, history, now)
      or is_hold(reason, catalog, position, history, now)
  })
    and is_complete(reasons, catalog, prompt, history, now)
    and (is_retired(prompt, history, now) or every i in 0..position {
      every due: Moment {
        if holds(catalog.prompts[i], due, prompt, catalog, history, now) {
          reasons.has(:saving_up(catalog.prompts[i].id, due))
        }
      }
    })
}

// The chosen prompt has no reason, another that could be shown was passed over for it, and the rest
// have their own. Kept points play no part.
pub spec fn explains(
  reasons: [Reason],
  catalog: Catalog,
  position: Int,
  history: History,
  now: Moment,
) -> Bool {
  if is_chosen(catalog, position, history, now, none) { return reasons.is_empty() }
  if is_free_but_for_kept_points(catalog, position, history, now) {
    return reasons is [:passed_over(id)] and any i in 0..position {
      catalog.prompts[i].id == id and is_chosen(catalog, i, history, now, none)
    }
  }

  not reasons.is_empty()
    and are_reasons(reasons, catalog, position, history, now)
    and every reason in reasons { reason is not :keeping_points(_) }
}

pub spec fn cost_in_window(budget: Budget, event: Event, start: Moment) -> Int {
  :shown(showing) = event.what else return 0
  if 0 <= event.at.micros() - start.micros() < budget.window.length.micros() {
    showing.cost
  } else {
    0
  }
}

// The prompts that were shown in the window that begins at `start` cost no more than the budget.
pub spec fn window_fits(budget: Budget, history: History, start: Moment) -> Bool {
  encounters(history).sum(event => cost_in_window(budget, event, start)) <= budget.points
}
