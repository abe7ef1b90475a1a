// The library's front door: names one prompt to show, or says why each has to wait.
import ./catalog { Catalog, Prompt }
import ./history { Event, History, Name, Showing }
import ./holds { Holder }
import ./lemmas
import ./links { with_links }
import ./profile { Profile }
import ./promises
import ./reason { Reason }
import ./showings { with_showings }

pub data Waiting { prompt: Name, reasons: List<Reason> }
pub type Decision = show(Prompt) | wait(List<Waiting>)

// Chooses the first candidate in the catalog that nothing holds back. The candidates are the
// prompts whose own ids are in `only`, or all of them if that's none.
pub fn decide(
  catalog: Catalog,
  history: History,
  now: Moment,
  only: Set<Name>? = none,
) -> Decision {
  // Only the total of the charges could overflow, and that takes over two billion of them.
  claim never panics except [prelude.Slice.sum]
  claim terminates

  claim if result is :show(prompt) { catalog.prompts.has(prompt) }
  claim if result is :show(prompt) and only is some(ids) { ids.has(prompt.id) }
  claim if result is :show(prompt) { not promises.is_refused(prompt, history) }
  claim if result is :show(_) { not promises.is_quiet_period(catalog, history, now) }
  claim if result is :show(prompt) {
    promises.spent(catalog.budget, history, now) + prompt.cost <= catalog.budget.points
  }

  claim if result is :show(prompt) { not promises.is_resting(prompt, history, now) }
  claim if result is :show(prompt) { not promises.is_backing_off(prompt, history, now) }
  claim if result is :show(prompt) { not promises.is_discovered(prompt, history) }

  // The rest are about the catalog with the ids that are linked to its prompts, and the history
  // with the showings that its answers stand for.
  spec full = with_links(catalog, history)
  spec whole = with_showings(full, history)
  claim if result is :show(prompt) {
    promises.spent(catalog.budget, whole, now) + prompt.cost <= catalog.budget.points
  }

  claim if result is :show(prompt) { promises.is_earned(prompt.needs, whole, now) }
  claim if result is :show(prompt) { not promises.is_done(prompt, whole, now) }

  // The prompt that's named is the first candidate that nothing holds back, and the answer is to
  // wait only if there's none.
  claim match result {
    :show(prompt) => any i in 0..catalog.prompts.size {
      identical(prompt, catalog.prompts[i]) and promises.is_chosen(full, i, whole, now, only)
    }
    :wait(_) => every i in 0..catalog.prompts.size {
      not promises.is_free_candidate(full, i, whole, now, only)
    }
  }

  // Kept points change no answer if every prompt is asked for.
  claim if only is none {
    match result {
      :show(prompt) => any i in 0..catalog.prompts.size {
        identical(prompt, catalog.prompts[i])
          and promises.is_free_but_for_kept_points(full, i, whole, now)
          and every j in 0..i {
            not promises.is_free_but_for_kept_points(full, j, whole, now)
          }
      }
      :wait(_) => every i in 0..catalog.prompts.size {
        not promises.is_free_but_for_kept_points(full, i, whole, now)
      }
    }
  }

  claim if result is :wait(all) { lists_candidates(all, catalog.prompts, only) }
  claim if result is :wait(all) {
    every waiting in all { has_its_reasons(waiting, full, whole, now) }
  }

  linked = with_links(catalog, history)
  profile = Profile.of(linked, with_showings(linked, history), now)
  var all = List<Waiting>(), holders = List<Holder>()
  for i, prompt in linked.prompts {
    invariant holds.are_holders(holders, i, profile, true)
    invariant lists_candidates(all, catalog.prompts[..i], only)
    invariant every waiting in all { has_its_reasons(waiting, full, whole, now) }
    invariant every j in 0..i { not promises.is_free_candidate(full, j, whole, now, only) }
    invariant if only is none {
      every j in 0..i {
        not promises.is_free_but_for_kept_points(full, j, whole, now)
      }
    }

    prove promises.is_linked(prompt, catalog.prompts[i], catalog, history)

    // This comes first, since a prompt that's left out still saves up, or keeps its points.
    reasons = holds.reasons(linked, i, profile, with_keepers: true, holders: edit holders)
    if only is some(ids) and not ids.has(prompt.id) { continue }

    if reasons.is_empty() {
      proof lemmas.free_by_its_own_ids(catalog.prompts[i], prompt, linked, history, whole, now)
      return :show(catalog.prompts[i])
    }

    all.push(Waiting { prompt: prompt.id, reasons })
  }

  :wait(all)
}

// Just the candidates are listed, in the catalog's order.
spec fn lists_candidates(all: [Waiting], prompts: [Prompt], only: Set<Name>?) -> Bool {
  all.map(waiting => waiting.prompt)
    == prompts.filter(prompt => promises.is_candidate(prompt, only)).map(prompt => prompt.id)
}

spec fn has_its_reasons(waiting: Waiting, catalog: Catalog, history: History, now: Moment) -> Bool {
  not waiting.reasons.is_empty() and any i in 0..catalog.prompts.size {
    catalog.prompts[i].id == waiting.prompt
      and promises.are_reasons(waiting.reasons, catalog, i, history, now)
      and (promises.is_retired(catalog.prompts[i], history, now)
        or promises.lists_keepers(waiting.reasons, catalog, i, history, now))
  }
}

// Decides, and records the showing of the prompt that it names. Use this to show a prompt, and
// `decide` only to look, since a showing that's neither recorded nor answered costs nothing.
pub fn ask(
  catalog: Catalog,
  edit history: History,
  browser: Name,
  now: Moment,
  only: Set<Name>? = none,
) -> Decision {
  claim identical(result, decide(catalog, old history, now, only))
  claim match result {
    :show(prompt) => history.events.keys()
      == (old history).events.keys() + [
        Event {
          at: now,
          browser,
          what: :shown(Showing {
            prompt: prompt.id,
            cost: prompt.cost,
            kind: prompt.kind,
            formerly: prompt.formerly,
          }),
        },
      ]
    :wait(_) => identical(history, old history)
  }

  decision = decide(catalog, history, now, only)
  if decision is :show(prompt) {
    history.add(Event { at: now, browser, what: :shown(prompt.showing()) })
  }

  decision
}

// Lists every prompt with its reasons, even if there's one to show. Only that one has none.
pub fn explain(catalog: Catalog, history: History, now: Moment) -> List<Waiting> {
  spec full = with_links(catalog, history)
  spec whole = with_showings(full, history)
  claim result.size == catalog.prompts.size and every i, waiting in result {
    waiting.prompt == catalog.prompts[i].id
      and promises.explains(waiting.reasons, full, i, whole, now)
  }

  linked = with_links(catalog, history)
  profile = Profile.of(linked, with_showings(linked, history), now)
  var all = List<Waiting>(), holders = List<Holder>(), chosen: Name? = none
  for i, prompt in linked.prompts {
    invariant holds.are_holders(holders, i, profile, false)
    invariant all.size == i and every j, waiting in all {
      waiting.prompt == catalog.prompts[j].id
        and promises.explains(waiting.reasons, full, j, whole, now)
    }

    invariant match chosen {
      some(id) => any j in 0..i {
        full.prompts[j].id == id and promises.is_chosen(full, j, whole, now, none)
      }
      none => every j in 0..i {
        not promises.is_free_but_for_kept_points(full, j, whole, now)
      }
    }

    // Every prompt is asked for, so one that keeps its points is shown before any that it holds.
    var reasons = holds.reasons(linked, i, profile, with_keepers: false, holders: edit holders)
    prove reasons.is_empty() == promises.is_free_but_for_kept_points(full, i, whole, now)
    if reasons.is_empty() {
      if chosen is some(id) { reasons.push(:passed_over(id)) } else { chosen = prompt.id }
    }

    prove promises.explains(reasons, full, i, whole, now)
    all.push(Waiting { prompt: prompt.id, reasons })
  }

  all
}

// Returns the points that are left of the annoyance budget, which are negative if it's overdrawn.
pub fn tolerance(catalog: Catalog, history: History, now: Moment) -> Int {
  claim result
    == catalog.budget.points
      - promises.spent(catalog.budget, with_showings(with_links(catalog, history), history), now)

  linked = with_links(catalog, history)
  Profile.of(linked, with_showings(linked, history), now).tolerance
}
