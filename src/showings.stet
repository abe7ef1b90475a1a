// A history may hold answers without their showings. A prompt that was answered was shown, though,
// so this puts those showings back before any rule looks at it. They're never saved.
import ./catalog { Catalog, Prompt }
import ./history { Event, History, Name, Points, Showing }
import ./promises

// Adds a showing for each answer that has none of its prompt before it in its browser.
pub fn with_showings(catalog: Catalog, history: History) -> History {
  claim every event: Event {
    result.events.has(event)
      == (history.events.has(event)
        or any answer in history.events { promises.implies(answer, event, catalog, history) })
  }

  claim every now: Moment {
    promises.spent(catalog.budget, result, now) >= promises.spent(catalog.budget, history, now)
  }

  claim every prompt: Prompt {
    promises.dismissals(prompt, result) == promises.dismissals(prompt, history)
  }

  first_shown = first_showings(history)
  var whole = history
  for answer in history.events {
    invariant every now: Moment {
      promises.spent(catalog.budget, whole, now) >= promises.spent(catalog.budget, history, now)
    }

    invariant every prompt: Prompt {
      promises.dismissals(prompt, whole) == promises.dismissals(prompt, history)
    }

    invariant every event: Event {
      whole.events.has(event)
        == (history.events.has(event) or any done in history.events {
          not _rest.has(done) and promises.implies(done, event, catalog, history)
        })
    }

    id = answer.what.answered() else continue
    if follows_showing(answer, id, catalog.prompts, first_shown) { continue }

    cost = cost_of(id, catalog.prompts)
    showing = Event { ..answer, what: :shown(Showing { prompt: id, cost }) }
    prove every event: Event {
      promises.implies(answer, event, catalog, history) == (event == showing)
    }

    // This has no copy, or the answer would follow it, so there's nothing for `record` to search
    // for.
    whole.add(showing)
  }

  whole
}

// The showing may have any id of a prompt that has this one.
fn follows_showing(answer: Event, id: Name, prompts: [Prompt], first_shown: FirstShowings) -> Bool {
  claim every history: History {
    if are_first_showings(first_shown, history.events.keys()) {
      result == promises.follows_showing(answer, id, prompts, history)
    }
  }

  was_shown_before(answer, id, first_shown)
    or prompts.any(
      prompt => prompt.is_named(id)
        and (was_shown_before(answer, prompt.id, first_shown)
          or prompt.formerly.any(former => was_shown_before(answer, former, first_shown)))
    )
}

fn was_shown_before(answer: Event, id: Name, first_shown: FirstShowings) -> Bool {
  first_shown.get((answer.browser, id)) is some(at) and at <= answer.at
}

// When each browser first showed each id.
type FirstShowings = Map<(Name, Name), Moment>

spec fn are_first_showings(first: FirstShowings, events: [Event]) -> Bool {
  every key: (Name, Name) { is_first_showing(first.get(key), key.0, key.1, events) }
}

// `first` is when the browser first showed the prompt, or none if it hasn't.
spec fn is_first_showing(first: Moment?, browser: Name, id: Name, events: [Event]) -> Bool {
  (if first is some(at) {
    any event in events { promises.is_showing(event, id, browser) and event.at == at }
  })
    and every event in events {
      if promises.is_showing(event, id, browser) { first is some(at) and at <= event.at }
    }
}

fn first_showings(history: History) -> FirstShowings {
  claim are_first_showings(result, history.events.keys())

  var first = Map<(Name, Name), Moment>()
  for done, event in history.events {
    invariant are_first_showings(first, history.events.keys()[..done])

    :shown(showing) = event.what else continue
    edit at = first.get_or_insert((event.browser, showing.prompt), event.at)
    at = min(at, event.at)
  }

  first
}

// Several prompts can share a former id, and none has it if the prompt has left the catalog.
fn cost_of(id: Name, prompts: [Prompt]) -> Points {
  claim promises.is_cost_of(result, id, prompts)

  var cost: Points = 0
  for prompt in prompts {
    if prompt.is_named(id) { cost = max(cost, prompt.cost) }
  }

  cost
}
