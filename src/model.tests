// Compares whole decisions with a slow model that counts in days, and shares no code with the
// rules.
import sim
import ./budget { Budget }
import ./builders { day, shown }
import ./catalog { Catalog, Needs, Prompt }
import ./decision { Decision, Waiting, ask, decide, tolerance }
import ./history { Activity, Event, History, Kind, Name, Scope, Showing }
import ./plan { Offer, Plan, Response }
import ./reason { Reason }
import ./span { Span }

// Days are plain numbers here.
data Entry { day: Int, browser: Name, what: Activity }

fn days_in(span: Span) -> Int { span.length / 24h }

fn entry_of(event: Event) -> Entry {
  Entry { day: (event.at - day(0)) / 24h, browser: event.browser, what: event.what }
}

fn days_of(log: [Entry], is_wanted: fn(Activity) -> Bool) -> List<Int> {
  log.filter(entry => is_wanted(entry.what)).map(entry => entry.day)
}

// Walks forward to the first day that no wait covers. It's none if that's today.
fn free_day(starts: [Int], length: Int, today: Int) -> Moment? {
  var free = today
  while length > 0 and starts.any(start => free < start + length) { free += 1 }
  if free > today { day(free) } else { none }
}

// Showings with the same day, browser, id and cost count once.
fn showings_in(log: [Entry]) -> List<(Int, Name, Name, u32)> {
  var showings = List<(Int, Name, Name, u32)>()
  for entry in log {
    :shown(showing) = entry.what else continue
    showings.push_unique((entry.day, entry.browser, showing.prompt, showing.cost))
  }

  showings
}

fn points_left(budget: Budget, log: [Entry], today: Int) -> Int {
  recent = log.filter(entry => today - entry.day < days_in(budget.window))
  Int(budget.points)
    - showings_in(recent).sum(((_, _, _, cost)) => Int(cost))
    - recent.count(entry => entry.what is :dismissed(_)) * budget.dismissal_cost
}

fn retirement(prompt: Prompt, log: [Entry], today: Int) -> Reason? {
  ids = [prompt.id] + prompt.formerly
  scopes: List<Scope> = [:everything, :kind(prompt.kind)]
  shown_as = Kind.all.filter(
    kind => log.any(
      entry => entry.what is :shown(showing) and ids.has(showing.prompt) and showing.kind == kind
    )
  )
  for scope in scopes + shown_as.map(kind => Scope.kind(kind)) + ids.map(id => Scope.prompt(id)) {
    if log.any(entry => entry.what == :opted_out(scope)) { return :opted_out(scope) }
  }

  if prompt.teaches is some(feature) and log.any(entry => entry.what == :used(feature)) {
    return :discovered(feature)
  }

  new_versions = log.filter(
    entry => entry.what is :updated(_)
      and entry.day <= today
      and not log.any(other => other.what == entry.what and other.day < entry.day)
  )
  remembered = log.filter(
    entry => not prompt.again_after_update or new_versions.all(update => update.day <= entry.day)
  )
  if remembered.any(entry => entry.what is :accepted(id) and ids.has(id)) { return :accepted }

  times = showings_in(remembered).count(((_, _, id, _)) => ids.has(id))
  if times >= prompt.max_showings { :shown_enough(times) } else { none }
}

fn unearned(needs: Needs, log: [Entry], today: Int) -> List<Reason> {
  var reasons = List<Reason>()
  past = log.filter(entry => entry.day <= today)
  sessions = days_of(past, what => what is :session).sorted()
  if sessions.size < needs.sessions { reasons.push(:needs_sessions(sessions.size, needs.sessions)) }
  if needs.age is some(age) {
    if sessions.is_empty() {
      reasons.push(:needs_first_session)
    } else if today - sessions[0] < days_in(age) {
      reasons.push(:needs_age(day(sessions[0] + days_in(age))))
    }
  }

  for feature, needed in needs.uses {
    count = past.count(entry => entry.what == :used(feature))
    if count < needed { reasons.push(:needs_uses(feature, count, needed)) }
  }

  if needs.update is some(version) and not past.any(entry => entry.what == :updated(version)) {
    reasons.push(:needs_update(version))
  }

  reasons
}

fn waits(catalog: Catalog, prompt: Prompt, log: [Entry], today: Int) -> List<Reason> {
  var reasons = List<Reason>()
  ids = [prompt.id] + prompt.formerly
  put_off = days_of(log, what => what is :snoozed(id) and ids.has(id))
    + days_of(log, what => what is :shown(showing) and ids.has(showing.prompt))
  if free_day(put_off, days_in(prompt.snooze), today) is some(until) {
    reasons.push(:snoozed(until))
  }

  dismissals = days_of(log, what => what is :dismissed(id) and ids.has(id))
  backoff = max(days_in(prompt.backoff), days_in(prompt.snooze)) * (1 << dismissals.size) / 2
  if dismissals.max() is some(last) and today < last + backoff {
    reasons.push(:backing_off(dismissals.size, day(last + backoff)))
  }

  showings = days_of(log, what => what is :shown(_))
  if free_day(showings, days_in(catalog.gap), today) is some(until) {
    reasons.push(:too_soon(until))
  }

  errors = days_of(log, what => what is :error)
  if free_day(errors, days_in(catalog.quiet_after_error), today) is some(until) {
    reasons.push(:quiet_after_error(until))
  }

  updates = days_of(log, what => what is :updated(_))
  if free_day(updates, days_in(catalog.quiet_after_update), today) is some(until) {
    reasons.push(:quiet_after_update(until))
  }

  var affordable = today
  while points_left(catalog.budget, log, affordable) < prompt.cost { affordable += 1 }
  if affordable > today {
    reasons.push(
      :over_budget(prompt.cost, points_left(catalog.budget, log, today), day(affordable))
    )
  }

  reasons
}

// An answer stands for a showing, unless its browser had recorded one under any id of that prompt.
fn with_showings(catalog: Catalog, log: [Entry]) -> List<Entry> {
  var whole = copy log
  for entry in log {
    id = match entry.what {
      :accepted(name) | :snoozed(name) | :dismissed(name) | :opted_out(:prompt(name)) => name
      else => continue
    }

    earlier = log.filter(other => other.browser == entry.browser and other.day <= entry.day)
    prompts = catalog.prompts.filter(prompt => prompt.id == id or prompt.formerly.has(id))
    ids = [id] + prompts.flat_map(prompt => [prompt.id] + prompt.formerly)
    if earlier.any(other => other.what is :shown(showing) and ids.has(showing.prompt)) { continue }
    whole.push_unique(Entry {
      ..entry,
      what: shown(id, prompts.map(prompt => prompt.cost).max() else 0),
    })
  }

  whole
}

// A prompt takes on each id that the catalog lacks, and that was shown as a new name for its own.
fn with_links(catalog: Catalog, log: [Entry]) -> Catalog {
  known = catalog.prompts.flat_map(prompt => [prompt.id] + prompt.formerly)
  var linked = copy catalog
  for edit prompt in linked.prompts {
    for id in prompt_ids {
      is_renamed = log.any(
        entry => entry.what is :shown(showing)
          and showing.prompt == id
          and showing.formerly.has(prompt.id)
      )
      if is_renamed and not known.has(id) { prompt.formerly.push(id) }
    }
  }

  linked
}

// Walks forward to the first day on which a prompt is free. It's none unless the prompt saves up.
fn due_day(catalog: Catalog, prompt: Prompt, log: [Entry], today: Int) -> Int? {
  if not prompt.save_up or retirement(prompt, log, today) is not none { return none }
  if unearned(prompt.needs, log, today).any(reason => reason is not :needs_age(_)) { return none }

  var due = today
  while not (unearned(prompt.needs, log, due) + waits(catalog, prompt, log, due)).is_empty() {
    due += 1
  }

  if due > today { due } else { none }
}

// Shows and dismisses the prompt in a new browser, and looks at what that leaves for each earlier
// one.
fn holds(
  catalog: Catalog,
  position: Int,
  log: [Entry],
  today: Int,
  keepers: [Name],
) -> List<Reason> {
  prompt = catalog.prompts[position]
  after = log + [shown(prompt.id, prompt.cost), :dismissed(prompt.id)].map(what => Entry {
    day: today,
    browser: "new",
    what,
  })

  var reasons = List<Reason>()
  for earlier in catalog.prompts[..position] {
    if keepers.has(earlier.id) and points_left(catalog.budget, after, today) < earlier.cost {
      reasons.push(:keeping_points(earlier.id))
    }

    due = due_day(catalog, earlier, log, today) else continue
    if today + days_in(catalog.gap) > due
        or points_left(catalog.budget, after, due) < earlier.cost {
      reasons.push(:saving_up(earlier.id, day(due)))
    }
  }

  reasons
}

// `keepers` has the ids of the prompts that keep their points.
fn all_reasons(catalog: Catalog, log: [Entry], today: Int, keepers: [Name] = []) -> List<Waiting> {
  linked = with_links(catalog, log)
  List.filled_by(linked.prompts.size, i => {
    prompt = linked.prompts[i]
    Waiting {
      prompt: prompt.id,
      reasons: if retirement(prompt, log, today) is some(reason) {
        [reason]
      } else {
        unearned(prompt.needs, log, today)
          + waits(catalog, prompt, log, today)
          + holds(linked, i, log, today, keepers)
      },
    }
  })
}

fn expected(catalog: Catalog, log: [Entry], today: Int, only: Set<Name>? = none) -> Decision {
  var all = all_reasons(catalog, log, today)
  if only is some(ids) {
    keepers = catalog.prompts.filter(
      prompt => prompt.save_up and all.has(Waiting { prompt: prompt.id, reasons: [] })
    )
    all = all_reasons(catalog, log, today, keepers.map(prompt => prompt.id))
    all.retain(waiting => ids.has(waiting.prompt))
  }

  free = all.first_where(waiting => waiting.reasons.is_empty()) else return :wait(all)
  :show(
    catalog.prompts.first_where(prompt => prompt.id == free.prompt) else panic("not in the catalog")
  )
}

// Prompts, features and versions share a few names, so that events often concern each other.
fn any_name() -> Name { ["a", "b", "c"][Sim.below(3)] }

// In alphabetical order. No catalog has "d" or "e", and only some have "c".
const prompt_ids: List<Name> = ["a", "b", "c", "d", "e", "f"]

fn any_id() -> Name { prompt_ids[Sim.below(prompt_ids.size)] }

fn any_showing() -> Showing {
  Showing {
    prompt: any_id(),
    cost: u32(Sim.below(5)),
    kind: if Sim.below(3) > 0 { any_kind() } else { none },
    formerly: List.filled_by(Sim.below(3), _ => any_id()),
  }
}

fn any_kind() -> Kind { Kind.all[Sim.below(3)] }

fn any_activity() -> Activity {
  match Sim.below(24) {
    0..=3 => :session
    4..=6 => :used(any_name())
    7..=8 => :error
    9..=12 => :updated(any_name())
    13..=16 => :shown(any_showing())
    17 => :accepted(any_id())
    18..=19 => :snoozed(any_id())
    20..=22 => :dismissed(any_id())
    else => :opted_out([Scope.everything, :kind(any_kind()), :prompt(any_id())][Sim.below(3)])
  }
}

fn any_prompt(id: Name) -> Prompt {
  kind = any_kind()
  Prompt {
    id,
    formerly: if Sim.below(3) == 0 { ["c"] } else { [] },
    kind,
    teaches: if kind is :tip { any_name() } else { none },
    cost: u32(Sim.below(5)),
    needs: Needs {
      sessions: Sim.below(3),
      age: if Sim.below(3) == 0 { Span.of_days(Sim.below(5)) } else { none },
      uses: Map.of_pairs([(any_name(), Sim.below(3))]),
      update: if Sim.below(4) == 0 { any_name() } else { none },
    },
    snooze: Span.of_days(1 + Sim.below(4)),
    backoff: Span.of_days(1 + Sim.below(3)),
    max_showings: 1 + Sim.below(3),
    again_after_update: Sim.below(2) == 0,
    save_up: Sim.below(2) == 0,
  }
}

fn any_catalog() -> Catalog {
  Catalog {
    budget: Budget {
      points: u32(4 + Sim.below(4)),
      window: Span.of_days(1 + Sim.below(9)),
      dismissal_cost: u32(Sim.below(3)),
    },
    quiet_after_error: Span.of_days(Sim.below(3)),
    quiet_after_update: Span.of_days(Sim.below(2)),
    gap: Span.of_days(Sim.below(3)),
    prompts: [any_prompt("a"), any_prompt("b"), any_prompt("f")],
  }
}

fn any_candidates(catalog: Catalog) -> Set<Name>? {
  if Sim.below(2) == 0 { return none }
  Set.of(
    List.filled_by(1 + Sim.below(3), _ => copy catalog.prompts[Sim.below(catalog.prompts.size)].id)
  )
}

type Length = Int where 0 <= it <= 30

fn any_log(length: Length) -> List<Entry> {
  var log = List<Entry>()
  for _ in 0..length {
    entry = Entry { day: Sim.below(12), browser: any_name(), what: any_activity() }
    log.push_unique(entry)
    if entry.what is :shown(showing) and Sim.below(3) == 0 {
      again = Showing { ..any_showing(), prompt: showing.prompt, cost: showing.cost }
      log.push_unique(Entry { ..entry, what: :shown(again) })
    }
  }

  log
}

fn events_of(log: [Entry]) -> List<Event> {
  log.map(entry => Event { at: day(entry.day), browser: entry.browser, what: entry.what })
}

test "every day's decision is the model's, in whichever order the events came" (length: Length) {
  catalog = any_catalog()
  log = any_log(length)
  events = events_of(log)
  history = History.of(events)
  backward = History.of(events.reversed() + events)
  whole = with_showings(with_links(catalog, log), log)
  for today in 0..24 {
    expect decide(catalog, history, day(today)) == expected(catalog, whole, today)
    only = any_candidates(catalog)
    expect decide(catalog, history, day(today), only) == expected(catalog, whole, today, only)
    expect decide(catalog, backward, day(today)) == decide(catalog, history, day(today))
    expect tolerance(catalog, history, day(today)) == points_left(catalog.budget, whole, today)
  }
}

test "a plan is what the model shows, day by day" (length: Length, response: Response?) {
  catalog = any_catalog()
  var log = any_log(length)
  (browser, start, days) = (any_name(), Sim.below(12), 1 + Sim.below(20))
  plan = Plan.of(catalog, History.of(events_of(log)), browser, days, day(start), response)

  var showings = List<Offer>(), all = List<Waiting>()
  for today in start..start + days {
    log.push_unique(Entry { day: today, browser, what: :session })
    all = all_reasons(catalog, with_showings(with_links(catalog, log), log), today)
    prompt = catalog.prompts[all.find_where(waiting => waiting.reasons.is_empty()) else continue]
    showings.push(Offer { day: today - start + 1, at: day(today), prompt: prompt.id })

    id = prompt.id
    showing = Showing {
      prompt: id,
      cost: prompt.cost,
      kind: prompt.kind,
      formerly: prompt.formerly,
    }

    answers: List<Activity> = match response {
      none => []
      some(:accepted) => [:accepted(id)]
      some(:snoozed) => [:snoozed(id)]
      some(:dismissed) => [:dismissed(id)]
    }

    for what in [Activity.shown(showing)] + answers {
      log.push_unique(Entry { day: today, browser, what })
    }

    for edit waiting in all {
      if waiting.reasons.is_empty() { waiting.reasons = [:passed_over(id)] }
    }
  }

  expect plan.showings == showings
  expect plan.never_shown == all.filter(each => showings.all(offer => offer.prompt != each.prompt))
}

fn any_answer(id: Name) -> Activity {
  match Sim.below(8) {
    0 => :accepted(id)
    1 => :opted_out(:prompt(id))
    2..=4 => :snoozed(id)
    else => :dismissed(id)
  }
}

test "a user who answers every prompt is treated the same, whether or not showings are recorded" (
  length: Length,
) {
  catalog = any_catalog()
  var with_showings = History.new(), without = History.new()
  for today in 0..length {
    at = day(today)
    browser = any_name()
    var happened: List<Activity> = [:session]
    if Sim.below(2) == 0 {
      happened.push(if Sim.below(2) == 0 { :used("a") } else { :updated(any_name()) })
    }

    expect tolerance(catalog, without, at) == tolerance(catalog, with_showings, at)
    decision = ask(catalog, edit with_showings, browser, at)
    expect decide(catalog, without, at) == decision
    if decision is :show(prompt) { happened.push(any_answer(prompt.id)) }

    for what in happened {
      with_showings.record(Event { at, browser, what })
      without.record(Event { at, browser, what })
    }
  }
}

test "whatever is shown and dismissed, a prompt that's saving up is free when it's due" (
  length: Length,
) {
  catalog = any_catalog()
  var history = History.new()
  for today in 0..length {
    at = day(today)
    for what in [Activity.session, :used(any_name())] {
      history.record(Event { at, browser: "laptop", what })
    }

    log = history.events.keys().map(event => entry_of(event))
    :show(prompt) = ask(catalog, edit history, "laptop", at, any_candidates(catalog)) else continue
    history.record(Event { at, browser: "laptop", what: :dismissed(prompt.id) })
    for earlier in catalog.prompts {
      if earlier == prompt { break }
      due = due_day(catalog, earlier, log, today) else continue
      expect decide(Catalog { ..catalog, prompts: [earlier] }, history, day(due)) == :show(earlier)
    }
  }
}

test "whichever place asks first, it leaves the points of an earlier prompt that has saved up" (
  length: Length,
) {
  // Two drawn prompts are seldom free at once, unless they need nothing.
  drawn = any_catalog()
  eager = drawn.prompts.map(prompt => Prompt { ..prompt, needs: Needs {}, save_up: true })
  catalog = each(drawn, Catalog { ..drawn, prompts: eager })
  var history = History.new()
  for today in 0..length {
    at = day(today)
    for what in [Activity.session, :used(any_name())] {
      history.record(Event { at, browser: "laptop", what })
    }

    before = copy history
    :show(prompt) = ask(catalog, edit history, "laptop", at, any_candidates(catalog)) else continue
    history.record(Event { at, browser: "laptop", what: :dismissed(prompt.id) })
    for earlier in catalog.prompts {
      if earlier == prompt { break }
      if earlier.save_up and decide(catalog, before, at, Set.of([earlier.id])) is :show(_) {
        expect tolerance(catalog, history, at) >= earlier.cost
      }
    }
  }
}

fn renamed(prompt: Prompt) -> Prompt {
  Prompt { ..prompt, id: "new-{prompt.id}", formerly: [prompt.id] + prompt.formerly }
}

// Returns the position of the prompt that's offered, and each prompt's reasons if there's none.
fn without_ids(catalog: Catalog, decision: Decision) -> (Int?, List<List<Reason>>) {
  match decision {
    :show(prompt) => (catalog.prompts.find(prompt), [])
    :wait(all) =>
      (none, all.map(waiting => waiting.reasons.map(each => by_position(catalog, each))))
  }
}

fn by_position(catalog: Catalog, reason: Reason) -> Reason {
  :saving_up(id, until) = reason else return reason
  position = catalog.prompts.find_where(prompt => prompt.id == id) else panic("not in the catalog")
  :saving_up("prompt {position}", until)
}

test "a browser with the old ids treats the user just as the one with the new ids does" (
  length: Length,
) {
  older = any_catalog()
  newer = Catalog { ..older, prompts: older.prompts.map(prompt => renamed(prompt)) }
  var history = History.new()
  for today in 0..length {
    at = day(today)
    history.record(Event { at, browser: "laptop", what: :session })
    history.record(Event { at, browser: "laptop", what: :updated(any_name()) })

    // The answer may come from another browser, where it stands for a showing.
    if ask(newer, edit history, "laptop", at) is :show(prompt) and Sim.below(4) > 0 {
      browser: Name = if Sim.below(3) == 0 { "tablet" } else { "laptop" }
      history.record(Event { at, browser, what: any_answer(prompt.id) })
    }

    saved = History.from_json(history.to_json())
    expect without_ids(older, decide(older, saved, at))
      == without_ids(newer, decide(newer, history, at))
    expect tolerance(older, saved, at) == tolerance(newer, history, at)
  }
}

test "an answer costs no second showing, under whichever of the prompt's ids it's recorded" (
  length: Length,
) {
  catalog = any_catalog()
  log = any_log(length)
  history = History.of(events_of(log))
  prompts = with_links(catalog, log).prompts
  for entry in log {
    :shown(showing) = entry.what else continue
    for prompt in prompts {
      ids = [prompt.id] + prompt.formerly
      if not ids.has(showing.prompt) { continue }

      for id in ids {
        at = day(entry.day + Sim.below(3))
        answer = Event { at, browser: entry.browser, what: any_answer(id) }
        is_charged = answer.what is :dismissed(_) and not history.events.has(answer)
        var answered = copy history
        answered.record(answer)
        expect tolerance(catalog, history, at) - tolerance(catalog, answered, at)
          == if is_charged { Int(catalog.budget.dismissal_cost) } else { 0 }
      }
    }
  }
}

// Returns copies of a showing that each have only a part of what it says, and all of it between
// them.
fn in_parts(showing: Showing) -> List<Showing> {
  bare = Showing { prompt: showing.prompt, cost: showing.cost }
  [bare, Showing { ..bare, kind: showing.kind }]
    + showing.formerly.map(former => Showing { ..bare, formerly: [former] })
}

test "a showing counts the same when it's told in parts, however they arrive" (length: Length) {
  catalog = any_catalog()
  events = events_of(any_log(length))
  var parts = List<Event>()
  for event in events {
    activities = if event.what is :shown(showing) {
      in_parts(showing).map(part => Activity.shown(part))
    } else {
      [event.what]
    }

    for what in activities {
      parts.insert(Sim.below(parts.size + 1), Event { ..event, what })
    }
  }

  var told = History.new()
  for part in parts {
    if Sim.below(2) == 0 { told.record(part) } else { told.merge(History.of([part])) }
  }

  once = History.of(events)
  for history in [told, History.from_json(History.of(parts + events).to_json())] {
    for today in 0..24 by 3 {
      expect decide(catalog, history, day(today)) == decide(catalog, once, day(today))
      expect tolerance(catalog, history, day(today)) == tolerance(catalog, once, day(today))
    }
  }
}

test "a prompt that was shown and refused stays refused, whatever another catalog makes of it" (
  length: Length,
) {
  first = any_catalog()
  versions = [first.prompts, first.prompts.map(prompt => renamed(prompt))]
  catalog = Catalog { ..first, prompts: versions[Sim.below(2)] }
  var history = History.new()
  for today in 0..length {
    at = day(today)
    history.record(Event { at, browser: "laptop", what: :session })
    :show(prompt) = ask(catalog, edit history, "laptop", at) else continue
    position = catalog.prompts.find(prompt) else panic("not in the catalog")

    scope = [Scope.everything, :kind(prompt.kind), :prompt(prompt.id)][Sim.below(3)]
    var phone = History.of([Event { at, browser: "phone", what: :opted_out(scope) }])
    phone.merge(History.from_json(history.to_json()))

    same = versions[Sim.below(2)][position]
    changed = Prompt { ..any_prompt(same.id), formerly: same.formerly }
    expect decide(Catalog { ..any_catalog(), prompts: [changed] }, phone, day(Sim.below(99)))
      == :wait([Waiting { prompt: same.id, reasons: [:opted_out(scope)] }])
  }
}
