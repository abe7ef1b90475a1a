// A slow model that counts in days, and shares no code with the rules, and then the tests that
// check the library against it.
import sim
import ./budget { Budget }
import ./builders { day, shown }
import ./catalog { Catalog, Needs, Prompt }
import ./decision { Decision, Waiting, ask, decide, tolerance }
import ./drawing {
  Length, any_answer, any_candidates, any_catalog, any_events, any_name, prompt_ids,
}
import ./history { Activity, Event, History, Kind, Name, Scope, Showing }
import ./plan { Offer, Plan, Response }
import ./reason { Reason }
import ./span { Span }

// Days are plain numbers here.
data Entry { day: Int, browser: Name, what: Activity }

fn days_in(span: Span) -> Int { span.length / 24h }

fn log_of(events: [Event]) -> List<Entry> {
  events.map(event => Entry {
    day: (event.at - day(0)) / 24h,
    browser: event.browser,
    what: event.what,
  })
}

fn days_of(log: [Entry], is_wanted: fn(Activity) -> Bool) -> List<Int> {
  log.filter(entry => is_wanted(entry.what)).map(entry => entry.day)
}

// Walks forward to the first day that no wait covers. It's none if that's today.
fn free_day(starts: [Int], length: Int, today: Int) -> Moment? {
  var free = today
  while length > 0 and starts.any(start => free < start + length) { free += 1 }
  if free > today { day(free) } else { none }
}

// Showings with the same day, browser, id and cost count once.
fn showings_in(log: [Entry]) -> List<(Int, Name, Name, u32)> {
  var showings = List<(Int, Name, Name, u32)>()
  for entry in log {
    :shown(showing) = entry.what else continue
    showings.push_unique((entry.day, entry.browser, showing.prompt, showing.cost))
  }

  showings
}

fn points_left(budget: Budget, log: [Entry], today: Int) -> Int {
  recent = log.filter(entry => today - entry.day < days_in(budget.window))
  Int(budget.points)
    - showings_in(recent).sum(((_, _, _, cost)) => Int(cost))
    - recent.count(entry => entry.what is :dismissed(_)) * budget.dismissal_cost
}

fn retirement(prompt: Prompt, log: [Entry], today: Int) -> Reason? {
  ids = [prompt.id] + prompt.formerly
  scopes: List<Scope> = [:everything, :kind(prompt.kind)]
  shown_as = Kind.all.filter(
    kind => log.any(
      entry => entry.what is :shown(showing) and ids.has(showing.prompt) and showing.kind == kind
    )
  )
  for scope in scopes + shown_as.map(kind => Scope.kind(kind)) + ids.map(id => Scope.prompt(id)) {
    if log.any(entry => entry.what == :opted_out(scope)) { return :opted_out(scope) }
  }

  if prompt.teaches is some(feature) and log.any(entry => entry.what == :used(feature)) {
    return :discovered(feature)
  }

  new_versions = log.filter(
    entry => entry.what is :updated(_)
      and entry.day <= today
      and not log.any(other => other.what == entry.what and other.day < entry.day)
  )
  remembered = log.filter(
    entry => not prompt.again_after_update or new_versions.all(update => update.day <= entry.day)
  )
  if remembered.any(entry => entry.what is :accepted(id) and ids.has(id)) { return :accepted }

  times = showings_in(remembered).count(((_, _, id, _)) => ids.has(id))
  if times >= prompt.max_showings { :shown_enough(times) } else { none }
}

fn unearned(needs: Needs, log: [Entry], today: Int) -> List<Reason> {
  var reasons = List<Reason>()
  past = log.filter(entry => entry.day <= today)
  sessions = days_of(past, what => what is :session).sorted()
  if sessions.size < needs.sessions { reasons.push(:needs_sessions(sessions.size, needs.sessions)) }
  if needs.age is some(age) {
    if sessions.is_empty() {
      reasons.push(:needs_first_session)
    } else if today - sessions[0] < days_in(age) {
      reasons.push(:needs_age(day(sessions[0] + days_in(age))))
    }
  }

  for feature, needed in needs.uses {
    count = past.count(entry => entry.what == :used(feature))
    if count < needed { reasons.push(:needs_uses(feature, count, needed)) }
  }

  if needs.update is some(version) and not past.any(entry => entry.what == :updated(version)) {
    reasons.push(:needs_update(version))
  }

  reasons
}

fn waits(catalog: Catalog, prompt: Prompt, log: [Entry], today: Int) -> List<Reason> {
  var reasons = List<Reason>()
  ids = [prompt.id] + prompt.formerly
  put_off = days_of(log, what => what is :snoozed(id) and ids.has(id))
    + days_of(log, what => what is :shown(showing) and ids.has(showing.prompt))
  if free_day(put_off, days_in(prompt.snooze), today) is some(until) {
    reasons.push(:snoozed(until))
  }

  dismissals = days_of(log, what => what is :dismissed(id) and ids.has(id))
  backoff = max(days_in(prompt.backoff), days_in(prompt.snooze)) * (1 << dismissals.size) / 2
  if dismissals.max() is some(last) and today < last + backoff {
    reasons.push(:backing_off(dismissals.size, day(last + backoff)))
  }

  showings = days_of(log, what => what is :shown(_))
  if free_day(showings, days_in(catalog.gap), today) is some(until) {
    reasons.push(:too_soon(until))
  }

  errors = days_of(log, what => what is :error)
  if free_day(errors, days_in(catalog.quiet_after_error), today) is some(until) {
    reasons.push(:quiet_after_error(until))
  }

  updates = days_of(log, what => what is :updated(_))
  if free_day(updates, days_in(catalog.quiet_after_update), today) is some(until) {
    reasons.push(:quiet_after_update(until))
  }

  var affordable = today
  while points_left(catalog.budget, log, affordable) < prompt.cost { affordable += 1 }
  if affordable > today {
    reasons.push(
      :over_budget(prompt.cost, points_left(catalog.budget, log, today), day(affordable))
    )
  }

  reasons
}

// An answer stands for a showing, unless its browser had recorded one under any id of that prompt.
fn with_showings(catalog: Catalog, log: [Entry]) -> List<Entry> {
  var whole = copy log
  for entry in log {
    id = match entry.what {
      :accepted(name) | :snoozed(name) | :dismissed(name) | :opted_out(:prompt(name)) => name
      else => continue
    }

    earlier = log.filter(other => other.browser == entry.browser and other.day <= entry.day)
    prompts = catalog.prompts.filter(prompt => prompt.id == id or prompt.formerly.has(id))
    ids = [id] + prompts.flat_map(prompt => [prompt.id] + prompt.formerly)
    if earlier.any(other => other.what is :shown(showing) and ids.has(showing.prompt)) { continue }
    whole.push_unique(Entry {
      ..entry,
      what: shown(id, prompts.map(prompt => prompt.cost).max() else 0),
    })
  }

  whole
}

// A prompt takes on each id that the catalog lacks, and that was shown as a new name for its own.
fn with_links(catalog: Catalog, log: [Entry]) -> Catalog {
  known = catalog.prompts.flat_map(prompt => [prompt.id] + prompt.formerly)
  var linked = copy catalog
  for edit prompt in linked.prompts {
    for id in prompt_ids {
      is_renamed = log.any(
        entry => entry.what is :shown(showing)
          and showing.prompt == id
          and showing.formerly.has(prompt.id)
      )
      if is_renamed and not known.has(id) { prompt.formerly.push(id) }
    }
  }

  linked
}

// Walks forward to the first day on which a prompt is free. It's none unless the prompt saves up.
fn due_day(catalog: Catalog, prompt: Prompt, log: [Entry], today: Int) -> Int? {
  if not prompt.save_up or retirement(prompt, log, today) is not none { return none }
  if unearned(prompt.needs, log, today).any(reason => reason is not :needs_age(_)) { return none }

  var due = today
  while not (unearned(prompt.needs, log, due) + waits(catalog, prompt, log, due)).is_empty() {
    due += 1
  }

  if due > today { due } else { none }
}

// Shows and dismisses the prompt in a new browser, and looks at what that leaves for each earlier
// one.
fn holds(
  catalog: Catalog,
  position: Int,
  log: [Entry],
  today: Int,
  keepers: [Name],
) -> List<Reason> {
  prompt = catalog.prompts[position]
  after = log + [shown(prompt.id, prompt.cost), :dismissed(prompt.id)].map(what => Entry {
    day: today,
    browser: "new",
    what,
  })

  var reasons = List<Reason>()
  for earlier in catalog.prompts[..position] {
    if keepers.has(earlier.id) and points_left(catalog.budget, after, today) < earlier.cost {
      reasons.push(:keeping_points(earlier.id))
    }

    due = due_day(catalog, earlier, log, today) else continue
    if today + days_in(catalog.gap) > due
        or points_left(catalog.budget, after, due) < earlier.cost {
      reasons.push(:saving_up(earlier.id, day(due)))
    }
  }

  reasons
}

// `keepers` has the ids of the prompts that keep their points.
fn all_reasons(catalog: Catalog, log: [Entry], today: Int, keepers: [Name] = []) -> List<Waiting> {
  linked = with_links(catalog, log)
  List.filled_by(linked.prompts.size, i => {
    prompt = linked.prompts[i]
    Waiting {
      prompt: prompt.id,
      reasons: if retirement(prompt, log, today) is some(reason) {
        [reason]
      } else {
        unearned(prompt.needs, log, today)
          + waits(catalog, prompt, log, today)
          + holds(linked, i, log, today, keepers)
      },
    }
  })
}

fn expected(catalog: Catalog, log: [Entry], today: Int, only: Set<Name>? = none) -> Decision {
  var all = all_reasons(catalog, log, today)
  if only is some(ids) {
    keepers = catalog.prompts.filter(
      prompt => prompt.save_up and all.has(Waiting { prompt: prompt.id, reasons: [] })
    )
    all = all_reasons(catalog, log, today, keepers.map(prompt => prompt.id))
    all.retain(waiting => ids.has(waiting.prompt))
  }

  free = all.first_where(waiting => waiting.reasons.is_empty()) else return :wait(all)
  :show(
    catalog.prompts.first_where(prompt => prompt.id == free.prompt) else panic("not in the catalog")
  )
}

test "every day's decision is the model's, in whichever order the events came" (length: Length) {
  catalog = any_catalog()
  events = any_events(length)
  log = log_of(events)
  history = History.of(events)
  backward = History.of(events.reversed() + events)
  whole = with_showings(with_links(catalog, log), log)
  for today in 0..24 {
    expect decide(catalog, history, day(today)) == expected(catalog, whole, today)
    only = any_candidates(catalog)
    expect decide(catalog, history, day(today), only) == expected(catalog, whole, today, only)
    expect decide(catalog, backward, day(today)) == decide(catalog, history, day(today))
    expect tolerance(catalog, history, day(today)) == points_left(catalog.budget, whole, today)
  }
}

test "a plan is what the model shows, day by day" (length: Length, response: Response?) {
  catalog = any_catalog()
  events = any_events(length)
  var log = log_of(events)
  (browser, start, days) = (any_name(), Sim.below(12), 1 + Sim.below(20))
  plan = Plan.of(catalog, History.of(events), browser, days, day(start), response)

  var showings = List<Offer>(), all = List<Waiting>()
  for today in start..start + days {
    log.push_unique(Entry { day: today, browser, what: :session })
    all = all_reasons(catalog, with_showings(with_links(catalog, log), log), today)
    prompt = catalog.prompts[all.find_where(waiting => waiting.reasons.is_empty()) else continue]
    showings.push(Offer { day: today - start + 1, at: day(today), prompt: prompt.id })

    id = prompt.id
    showing = Showing {
      prompt: id,
      cost: prompt.cost,
      kind: prompt.kind,
      formerly: prompt.formerly,
    }

    answers: List<Activity> = match response {
      none => []
      some(:accepted) => [:accepted(id)]
      some(:snoozed) => [:snoozed(id)]
      some(:dismissed) => [:dismissed(id)]
    }

    for what in [Activity.shown(showing)] + answers {
      log.push_unique(Entry { day: today, browser, what })
    }

    for edit waiting in all {
      if waiting.reasons.is_empty() { waiting.reasons = [:passed_over(id)] }
    }
  }

  expect plan.showings == showings
  expect plan.never_shown == all.filter(each => showings.all(offer => offer.prompt != each.prompt))
}

test "whatever is shown and dismissed, a prompt that's saving up is free when it's due" (
  length: Length,
) {
  catalog = any_catalog()
  var history = History.new()
  for today in 0..length {
    at = day(today)
    for what in [Activity.session, :used(any_name())] {
      history.record(Event { at, browser: "laptop", what })
    }

    log = log_of(history.events.keys())
    :show(prompt) = ask(catalog, edit history, "laptop", at, any_candidates(catalog)) else continue
    history.record(Event { at, browser: "laptop", what: :dismissed(prompt.id) })
    for earlier in catalog.prompts {
      if earlier == prompt { break }
      due = due_day(catalog, earlier, log, today) else continue
      expect decide(Catalog { ..catalog, prompts: [earlier] }, history, day(due)) == :show(earlier)
    }
  }
}

test "an answer costs no second showing, under whichever of the prompt's ids it's recorded" (
  length: Length,
) {
  catalog = any_catalog()
  events = any_events(length)
  log = log_of(events)
  history = History.of(events)
  prompts = with_links(catalog, log).prompts
  for entry in log {
    :shown(showing) = entry.what else continue
    for prompt in prompts {
      ids = [prompt.id] + prompt.formerly
      if not ids.has(showing.prompt) { continue }

      for id in ids {
        at = day(entry.day + Sim.below(3))
        answer = Event { at, browser: entry.browser, what: any_answer(id) }
        is_charged = answer.what is :dismissed(_) and not history.events.has(answer)
        var answered = copy history
        answered.record(answer)
        expect tolerance(catalog, history, at) - tolerance(catalog, answered, at)
          == if is_charged { Int(catalog.budget.dismissal_cost) } else { 0 }
      }
    }
  }
}
