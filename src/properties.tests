// Rules that are tried on drawn inputs, by comparing the library's own answers with each other.
import sim
import ./builders { day }
import ./catalog { Catalog, Needs, Prompt }
import ./decision { Decision, Waiting, ask, decide, tolerance }
import ./drawing {
  Length, any_answer, any_candidates, any_catalog, any_events, any_name, any_prompt,
}
import ./history { Activity, Event, History, Name, Scope, Showing }
import ./reason { Reason }

test "a user who answers every prompt is treated the same, whether or not showings are recorded" (
  length: Length,
) {
  catalog = any_catalog()
  var with_showings = History.new(), without = History.new()
  for today in 0..length {
    at = day(today)
    browser = any_name()
    var happened: List<Activity> = [:session]
    if Sim.below(2) == 0 {
      happened.push(if Sim.below(2) == 0 { :used("a") } else { :updated(any_name()) })
    }

    expect tolerance(catalog, without, at) == tolerance(catalog, with_showings, at)
    decision = ask(catalog, edit with_showings, browser, at)
    expect decide(catalog, without, at) == decision
    if decision is :show(prompt) { happened.push(any_answer(prompt.id)) }

    for what in happened {
      with_showings.record(Event { at, browser, what })
      without.record(Event { at, browser, what })
    }
  }
}

test "whichever place asks first, it leaves the points of an earlier prompt that has saved up" (
  length: Length,
) {
  // Two drawn prompts are seldom free at once, unless they need nothing.
  drawn = any_catalog()
  eager = drawn.prompts.map(prompt => Prompt { ..prompt, needs: Needs {}, save_up: true })
  catalog = each(drawn, Catalog { ..drawn, prompts: eager })
  var history = History.new()
  for today in 0..length {
    at = day(today)
    for what in [Activity.session, :used(any_name())] {
      history.record(Event { at, browser: "laptop", what })
    }

    before = copy history
    :show(prompt) = ask(catalog, edit history, "laptop", at, any_candidates(catalog)) else continue
    history.record(Event { at, browser: "laptop", what: :dismissed(prompt.id) })
    for earlier in catalog.prompts {
      if earlier == prompt { break }
      if earlier.save_up and decide(catalog, before, at, Set.of([earlier.id])) is :show(_) {
        expect tolerance(catalog, history, at) >= earlier.cost
      }
    }
  }
}

fn renamed(prompt: Prompt) -> Prompt {
  Prompt { ..prompt, id: "new-{prompt.id}", formerly: [prompt.id] + prompt.formerly }
}

// Returns the position of the prompt that's offered, and each prompt's reasons if there's none.
fn without_ids(catalog: Catalog, decision: Decision) -> (Int?, List<List<Reason>>) {
  match decision {
    :show(prompt) => (catalog.prompts.find(prompt), [])
    :wait(all) =>
      (none, all.map(waiting => waiting.reasons.map(each => by_position(catalog, each))))
  }
}

fn by_position(catalog: Catalog, reason: Reason) -> Reason {
  :saving_up(id, until) = reason else return reason
  position = catalog.prompts.find_where(prompt => prompt.id == id) else panic("not in the catalog")
  :saving_up("prompt {position}", until)
}

test "a browser with the old ids treats the user just as the one with the new ids does" (
  length: Length,
) {
  older = any_catalog()
  newer = Catalog { ..older, prompts: older.prompts.map(prompt => renamed(prompt)) }
  var history = History.new()
  for today in 0..length {
    at = day(today)
    history.record(Event { at, browser: "laptop", what: :session })
    history.record(Event { at, browser: "laptop", what: :updated(any_name()) })

    // The answer may come from another browser, where it stands for a showing.
    if ask(newer, edit history, "laptop", at) is :show(prompt) and Sim.below(4) > 0 {
      browser: Name = if Sim.below(3) == 0 { "tablet" } else { "laptop" }
      history.record(Event { at, browser, what: any_answer(prompt.id) })
    }

    saved = History.from_json(history.to_json())
    expect without_ids(older, decide(older, saved, at))
      == without_ids(newer, decide(newer, history, at))
    expect tolerance(older, saved, at) == tolerance(newer, history, at)
  }
}

// Returns copies of a showing that each have only a part of what it says, and all of it between
// them.
fn in_parts(showing: Showing) -> List<Showing> {
  bare = Showing { prompt: showing.prompt, cost: showing.cost }
  [bare, Showing { ..bare, kind: showing.kind }]
    + showing.formerly.map(former => Showing { ..bare, formerly: [former] })
}

test "a showing counts the same when it's told in parts, however they arrive" (length: Length) {
  catalog = any_catalog()
  events = any_events(length)
  var parts = List<Event>()
  for event in events {
    activities = if event.what is :shown(showing) {
      in_parts(showing).map(part => Activity.shown(part))
    } else {
      [event.what]
    }

    for what in activities {
      parts.insert(Sim.below(parts.size + 1), Event { ..event, what })
    }
  }

  var told = History.new()
  for part in parts {
    if Sim.below(2) == 0 { told.record(part) } else { told.merge(History.of([part])) }
  }

  once = History.of(events)
  for history in [told, History.from_json(History.of(parts + events).to_json())] {
    for today in 0..24 by 3 {
      expect decide(catalog, history, day(today)) == decide(catalog, once, day(today))
      expect tolerance(catalog, history, day(today)) == tolerance(catalog, once, day(today))
    }
  }
}

test "a prompt that was shown and refused stays refused, whatever another catalog makes of it" (
  length: Length,
) {
  first = any_catalog()
  versions = [first.prompts, first.prompts.map(prompt => renamed(prompt))]
  catalog = Catalog { ..first, prompts: versions[Sim.below(2)] }
  var history = History.new()
  for today in 0..length {
    at = day(today)
    history.record(Event { at, browser: "laptop", what: :session })
    :show(prompt) = ask(catalog, edit history, "laptop", at) else continue
    position = catalog.prompts.find(prompt) else panic("not in the catalog")

    scope = [Scope.everything, :kind(prompt.kind), :prompt(prompt.id)][Sim.below(3)]
    var phone = History.of([Event { at, browser: "phone", what: :opted_out(scope) }])
    phone.merge(History.from_json(history.to_json()))

    same = versions[Sim.below(2)][position]
    changed = Prompt { ..any_prompt(same.id), formerly: same.formerly }
    expect decide(Catalog { ..any_catalog(), prompts: [changed] }, phone, day(Sim.below(99)))
      == :wait([Waiting { prompt: same.id, reasons: [:opted_out(scope)] }])
  }
}
