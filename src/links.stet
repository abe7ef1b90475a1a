// A merged history may come from a browser whose catalog has renamed a prompt. Its showings say
// what the prompt used to be called, so this gives the prompt its new id too, before any rule looks
// at it.
import ./catalog { Catalog, Prompt }
import ./history { History, Name }

data Rename { former: Name, id: Name }

// Adds to each prompt's former ids those that saved showings link to it.
pub fn with_links(catalog: Catalog, history: History) -> Catalog {
  unknown =
    renames(history).filter(rename => not catalog.prompts.any(prompt => prompt.is_named(rename.id)))
  Catalog {
    ..catalog,
    prompts: catalog.prompts.map(prompt => Prompt {
      ..prompt,
      formerly: prompt.formerly + later_ids(prompt.id, unknown),
    }),
  }
}

fn renames(history: History) -> List<Rename> {
  var found = Set<Rename>()
  for event in history.events {
    :shown(showing) = event.what else continue
    for former in showing.formerly { found.add(Rename { former, id: showing.prompt }) }
  }

  found.keys()
}

// They're sorted, so that which one a reason names doesn't depend on the order of merging.
fn later_ids(former: Name, renames: [Rename]) -> List<Name> {
  renames.filter(rename => rename.former == former).map(rename => copy rename.id).sorted()
}
