// What the rules look at. A catalog and a history each say something about the other, so this works
// that in before any rule sees either. Nothing here is saved.
import ./catalog { Catalog }
import ./history { Event, History }
import ./links { with_links }
import ./promises
import ./showings { with_showings }

pub type Facts {
  // Each prompt's former ids include those that the history links to it.
  pub readonly catalog: Catalog,
  // It includes the showings that its answers stand for.
  pub readonly history: History,
  // What those two were worked out from, for the claims to speak of.
  pub readonly given_catalog: ProofOnly<Catalog>,
  pub readonly given_history: ProofOnly<History>,
}
  claim identical(@catalog, Catalog { ..@given_catalog, prompts: @catalog.prompts })
  claim @catalog.prompts.size == @given_catalog.prompts.size
    and every i, prompt in @given_catalog.prompts {
      promises.is_linked(@catalog.prompts[i], prompt, @given_catalog, @given_history)
    }
  claim every event: Event {
    @history.events.has(event)
      == (@given_history.events.has(event) or any answer in @given_history.events {
        promises.implies(answer, event, @catalog, @given_history)
      })
  }

pub fn Facts.of(catalog: Catalog, history: History) -> Facts {
  claim identical(result.given_catalog, catalog) and identical(result.given_history, history)

  // The links come first, since they decide which showing an answer goes with.
  linked = with_links(catalog, history)
  Facts {
    history: with_showings(linked, history),
    catalog: linked,
    given_catalog: proof_only(catalog),
    given_history: proof_only(history),
  }
}
