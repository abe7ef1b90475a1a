// A merged history may come from a browser whose catalog has renamed a prompt. Its showings say
// what the prompt used to be called, so this gives the prompt its new id too, before any rule looks
// at it.
import ./catalog { Catalog, Prompt }
import ./history { History, Name }
import ./promises

data Rename { former: Name, id: Name }

// Adds to each prompt's former ids those that saved showings link to it.
pub fn with_links(catalog: Catalog, history: History) -> Catalog {
  claim identical(result, Catalog { ..catalog, prompts: result.prompts })
  claim result.prompts.size == catalog.prompts.size and every i, prompt in catalog.prompts {
    promises.is_linked(result.prompts[i], prompt, catalog, history)
  }

  unknown =
    renames(history).filter(rename => not catalog.prompts.any(prompt => prompt.is_named(rename.id)))
  var prompts = List<Prompt>()
  for done, prompt in catalog.prompts {
    invariant prompts.size == done and every i, linked in prompts {
      promises.is_linked(linked, catalog.prompts[i], catalog, history)
    }

    prompts.push(Prompt { ..prompt, formerly: prompt.formerly + later_ids(prompt.id, unknown) })
  }

  Catalog { ..catalog, prompts }
}

fn renames(history: History) -> List<Rename> {
  claim every rename: Rename {
    result.has(rename) == promises.was_renamed(rename.former, rename.id, history)
  }

  var found = Set<Rename>()
  for event in history.events {
    :shown(showing) = event.what else continue
    for former in showing.formerly { found.add(Rename { former, id: showing.prompt }) }
  }

  found.keys()
}

// They're sorted, so that which one a reason names doesn't depend on the order of merging.
fn later_ids(former: Name, renames: [Rename]) -> List<Name> {
  claim every id: Name { result.has(id) == renames.has(Rename { former, id }) }

  renames.filter(rename => rename.former == former).map(rename => copy rename.id).sorted()
}
