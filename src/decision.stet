// The library's front door: names one prompt to show, or says why each has to wait.
import ./catalog { Catalog, Prompt }
import ./history { Event, History, Name, Showing }
import ./links { with_links }
import ./profile { Profile }
import ./promises
import ./reason { Reason }
import ./rules
import ./showings { with_showings }

pub data Waiting { prompt: Name, reasons: List<Reason> }
pub type Decision = show(Prompt) | wait(List<Waiting>)

// Chooses the first prompt in the catalog that nothing holds back.
pub fn decide(catalog: Catalog, history: History, now: Moment) -> Decision {
  // Only the total of the charges could overflow, and that takes over two billion of them.
  claim never panics except [prelude.Slice.sum]
  claim terminates

  claim if result is :show(prompt) { catalog.prompts.has(prompt) }
  claim if result is :show(prompt) { not promises.is_refused(prompt, history) }
  claim if result is :show(_) { not promises.is_quiet_period(catalog, history, now) }
  claim if result is :show(prompt) {
    promises.spent(catalog.budget, history, now) + prompt.cost <= catalog.budget.points
  }

  claim if result is :show(prompt) { not promises.is_resting(prompt, history, now) }
  claim if result is :show(prompt) { not promises.is_backing_off(prompt, history, now) }
  claim if result is :show(prompt) { not promises.is_discovered(prompt, history) }

  // The rest are about the history with the showings that its answers stand for.
  spec whole = with_showings(catalog, history)
  claim if result is :show(prompt) {
    promises.spent(catalog.budget, whole, now) + prompt.cost <= catalog.budget.points
  }

  claim if result is :show(prompt) { promises.is_earned(prompt.needs, whole, now) }
  claim if result is :show(prompt) { not promises.is_done(prompt, whole, now) }

  // The prompt that's named is the first free one, and the answer is to wait only if there's none.
  claim match result {
    :show(prompt) =>
      catalog.prompts.first_where(each => promises.is_free(catalog, each, whole, now)) == prompt
    :wait(_) => every prompt in catalog.prompts {
      not promises.is_free(catalog, prompt, whole, now)
    }
  }

  claim if result is :wait(all) {
    all.size == catalog.prompts.size and every i, waiting in all {
      waiting.prompt == catalog.prompts[i].id and not waiting.reasons.is_empty()
    }
  }

  claim if result is :wait(all) {
    every i, waiting in all {
      every reason in waiting.reasons {
        promises.is_true(reason, catalog, catalog.prompts[i], whole, now)
      }
    }
  }

  claim if result is :wait(all) {
    every i, waiting in all {
      promises.is_complete(waiting.reasons, catalog, catalog.prompts[i], whole, now)
    }
  }

  linked = with_links(catalog, history)
  profile = Profile.of(linked, with_showings(linked, history), now)
  var all = List<Waiting>()
  for i, prompt in linked.prompts {
    reasons = rules.obstacles(linked, prompt, profile)
    if reasons.is_empty() { return :show(catalog.prompts[i]) }
    all.push(Waiting { prompt: prompt.id, reasons })
  }

  :wait(all)
}

// Decides, and records the showing of the prompt that it names. Use this to show a prompt, and
// `decide` only to look, since a showing that's neither recorded nor answered costs nothing.
pub fn ask(catalog: Catalog, edit history: History, browser: Name, now: Moment) -> Decision {
  claim result == decide(catalog, old history, now)
  claim match result {
    :show(prompt) => history.events.keys()
      == (old history).events.keys() + [
        Event {
          at: now,
          browser,
          what: :shown(Showing {
            prompt: prompt.id,
            cost: prompt.cost,
            kind: prompt.kind,
            formerly: prompt.formerly,
          }),
        },
      ]
    :wait(_) => identical(history, old history)
  }

  decision = decide(catalog, history, now)
  if decision is :show(prompt) {
    history.add(Event { at: now, browser, what: :shown(prompt.showing()) })
  }

  decision
}

// Returns the points that are left of the annoyance budget, which are negative if it's overdrawn.
pub fn tolerance(catalog: Catalog, history: History, now: Moment) -> Int {
  claim result
    == catalog.budget.points - promises.spent(catalog.budget, with_showings(catalog, history), now)

  linked = with_links(catalog, history)
  Profile.of(linked, with_showings(linked, history), now).tolerance
}
