// The library's front door: names one prompt to show, or says why each has to wait.
import ./catalog { Catalog, Prompt }
import ./facts { Facts }
import ./history { Event, History, Name, Showing }
import ./holds { Holder }
import ./lemmas
import ./profile { Profile }
import ./promises
import ./reason { Reason }

pub data Waiting { prompt: Name, reasons: List<Reason> }
pub type Decision = show(Prompt) | wait(List<Waiting>)

// Chooses the first candidate in the catalog that nothing holds back. The candidates are the
// prompts whose own ids are in `only`, or all of them if that's none.
pub fn decide(
  catalog: Catalog,
  history: History,
  now: Moment,
  only: Set<Name>? = none,
) -> Decision {
  // Only the total of the charges could overflow, and that takes over two billion of them.
  claim never panics except [prelude.Slice.sum]
  claim terminates

  claim if result is :show(prompt) { catalog.prompts.has(prompt) }
  claim if result is :show(prompt) and only is some(ids) { ids.has(prompt.id) }
  claim if result is :show(prompt) { not promises.is_refused(prompt, history) }
  claim if result is :show(_) { not promises.is_quiet_period(catalog, history, now) }
  claim if result is :show(prompt) {
    promises.spent(catalog.budget, history, now) + prompt.cost <= catalog.budget.points
  }

  claim if result is :show(prompt) { not promises.is_resting(prompt, history, now) }
  claim if result is :show(prompt) { not promises.is_backing_off(prompt, history, now) }
  claim if result is :show(prompt) { not promises.is_discovered(prompt, history) }

  // The rest take in linked ids, and the showings that answers stand for.
  spec facts = Facts.of(catalog, history)
  claim if result is :show(prompt) {
    promises.spent(catalog.budget, facts.history, now) + prompt.cost <= catalog.budget.points
  }

  claim if result is :show(prompt) { promises.is_earned(prompt.needs, facts.history, now) }
  claim if result is :show(prompt) { not promises.is_done(prompt, facts.history, now) }

  // The prompt that's named is the first candidate that nothing holds back, and the answer is to
  // wait only if there's none.
  claim match result {
    :show(prompt) => any i in 0..catalog.prompts.size {
      identical(prompt, catalog.prompts[i])
        and promises.is_chosen(facts.catalog, i, facts.history, now, only)
    }
    :wait(_) => every i in 0..catalog.prompts.size {
      not promises.is_free_candidate(facts.catalog, i, facts.history, now, only)
    }
  }

  // Kept points change no answer if every prompt is asked for.
  claim if only is none {
    match result {
      :show(prompt) => any i in 0..catalog.prompts.size {
        identical(prompt, catalog.prompts[i])
          and promises.is_free_but_for_kept_points(facts.catalog, i, facts.history, now)
          and every j in 0..i {
            not promises.is_free_but_for_kept_points(facts.catalog, j, facts.history, now)
          }
      }
      :wait(_) => every i in 0..catalog.prompts.size {
        not promises.is_free_but_for_kept_points(facts.catalog, i, facts.history, now)
      }
    }
  }

  claim if result is :wait(all) { lists_candidates(all, catalog.prompts, only) }
  claim if result is :wait(all) {
    every waiting in all { has_its_reasons(waiting, facts.catalog, facts.history, now) }
  }

  found = walk(Facts.of(catalog, history), now, only, :to_the_choice)
  position = found.chosen else return :wait(found.candidates)
  proof lemmas.free_by_its_own_ids(facts, position, now)
  :show(catalog.prompts[position])
}

// Decides, and records the showing of the prompt that it names. Use this to show a prompt, and
// `decide` only to look, since a showing that's neither recorded nor answered costs nothing.
pub fn ask(
  catalog: Catalog,
  edit history: History,
  browser: Name,
  now: Moment,
  only: Set<Name>? = none,
) -> Decision {
  claim identical(result, decide(catalog, old history, now, only))
  claim match result {
    :show(prompt) => history.events.keys()
      == (old history).events.keys() + [
        Event {
          at: now,
          browser,
          what: :shown(Showing {
            prompt: prompt.id,
            cost: prompt.cost,
            kind: prompt.kind,
            formerly: prompt.formerly,
          }),
        },
      ]
    :wait(_) => identical(history, old history)
  }

  decision = decide(catalog, history, now, only)
  if decision is :show(prompt) {
    history.record(Event { at: now, browser, what: :shown(prompt.showing()) })
  }

  decision
}

// Lists every prompt with its reasons, even if there's one to show. Only that one has none.
pub fn explain(catalog: Catalog, history: History, now: Moment) -> List<Waiting> {
  spec facts = Facts.of(catalog, history)
  claim result.size == catalog.prompts.size and every i, waiting in result {
    waiting.prompt == catalog.prompts[i].id
      and promises.explains(waiting.reasons, facts.catalog, i, facts.history, now)
  }

  walk(Facts.of(catalog, history), now, none, :to_the_end).candidates
}

// Returns the points that are left of the annoyance budget, which are negative if it's overdrawn.
pub fn tolerance(catalog: Catalog, history: History, now: Moment) -> Int {
  claim result
    == catalog.budget.points
      - promises.spent(catalog.budget, Facts.of(catalog, history).history, now)

  Profile.of(Facts.of(catalog, history), now).tolerance
}

// How far to go through the catalog.
type Reach = to_the_choice | to_the_end

data Walk {
  // The position of the first candidate that's free.
  chosen: Size?,
  // Each candidate that was reached, with its reasons. Only the chosen one has none.
  candidates: List<Waiting>,
}

// Goes through the prompts in order, since each can hold back those that follow it.
fn walk(facts: Facts, now: Moment, only: Set<Name>?, reach: Reach) -> Walk {
  spec size = facts.catalog.prompts.size
  claim is_choice(result.chosen, size, facts, now, only)
  claim if result.chosen is none {
    lists_candidates(result.candidates, facts.given_catalog.prompts, only)
      and every waiting in result.candidates {
        has_its_reasons(waiting, facts.catalog, facts.history, now)
      }
  }

  claim if only is none and reach is :to_the_end {
    explains_each(result.candidates, size, facts, now)
  }

  // Kept points only matter if a prompt is left out. Otherwise the first that's free is chosen.
  with_keepers = only is not none
  catalog = facts.catalog
  profile = Profile.of(facts, now)
  var chosen: Size? = none, candidates = List<Waiting>(), holders = List<Holder>()
  for i, prompt in catalog.prompts {
    // Every earlier prompt that can hold this one is known, whether or not it was asked for.
    invariant holds.are_holders(holders, i, profile, with_keepers)
    invariant is_choice(chosen, i, facts, now, only)
    invariant if chosen is none {
      lists_candidates(candidates, facts.given_catalog.prompts[..i], only)
        and every waiting in candidates { has_its_reasons(waiting, catalog, facts.history, now) }
    }

    // This comes first, since a prompt that's left out still saves up, or keeps its points.
    var reasons = holds.reasons(catalog, i, profile, with_keepers, edit holders)
    prove prompt.id == facts.given_catalog.prompts[i].id
    if only is some(ids) and not ids.has(prompt.id) { continue }

    if reasons.is_empty() {
      if chosen is some(first) {
        reasons.push(:passed_over(catalog.prompts[first].id))
      } else {
        chosen = i
      }
    }

    prove if only is none { promises.explains(reasons, catalog, i, facts.history, now) }
    candidates.push(Waiting { prompt: prompt.id, reasons })
    if chosen is not none and reach is :to_the_choice { break }
  }

  Walk { chosen, candidates }
}

// `chosen` is the first free candidate among the prompts before `end`. If every prompt is asked
// for, kept points play no part in that.
spec fn is_choice(chosen: Size?, end: Int, facts: Facts, now: Moment, only: Set<Name>?) -> Bool {
  (if chosen is some(i) {
    i < end and promises.is_free_candidate(facts.catalog, i, facts.history, now, only)
  })
    and every i in 0..(if chosen is some(first) { Int(first) } else { end }) {
      not promises.is_free_candidate(facts.catalog, i, facts.history, now, only)
        and if only is none {
          not promises.is_free_but_for_kept_points(facts.catalog, i, facts.history, now)
        }
    }
}

spec fn explains_each(all: [Waiting], end: Int, facts: Facts, now: Moment) -> Bool {
  all.size == end and end <= facts.catalog.prompts.size and every i, waiting in all {
    waiting.prompt == facts.catalog.prompts[i].id
      and promises.explains(waiting.reasons, facts.catalog, i, facts.history, now)
  }
}

// Just the candidates are listed, in the catalog's order.
spec fn lists_candidates(all: [Waiting], prompts: [Prompt], only: Set<Name>?) -> Bool {
  all.map(waiting => waiting.prompt)
    == prompts.filter(prompt => promises.is_candidate(prompt, only)).map(prompt => prompt.id)
}

spec fn has_its_reasons(waiting: Waiting, catalog: Catalog, history: History, now: Moment) -> Bool {
  not waiting.reasons.is_empty() and any i in 0..catalog.prompts.size {
    catalog.prompts[i].id == waiting.prompt
      and promises.are_reasons(waiting.reasons, catalog, i, history, now)
      and (promises.is_retired(catalog.prompts[i], history, now)
        or promises.lists_keepers(waiting.reasons, catalog, i, history, now))
  }
}
