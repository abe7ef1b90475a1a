// How the earlier prompts in a catalog hold back a later one, by saving up or by keeping points.
import ./catalog { Catalog, Prompt }
import ./keeping { Keeper }
import ./profile { Profile }
import ./promises
import ./reason { Reason }
import ./rules
import ./saving { Saver }

// Both sorts go in one list, since their reasons are given in the catalog's order.
pub type Holder = saving(Saver) | keeping(Keeper)

fn Holder.hold_on(self, later: Prompt, catalog: Catalog, now: Moment) -> Reason? {
  match self {
    :saving(saver) => saver.hold_on(later, catalog, now)
    :keeping(keeper) => keeper.hold_on(later, catalog)
  }
}

// Returns all the reasons of the prompt at this position, given the holders before it, and adds it
// to them if it's one too. Without `with_keepers`, no prompt keeps its points.
pub fn reasons(
  catalog: Catalog,
  position: Size,
  profile: Profile,
  with_keepers: Bool,
  edit holders: List<Holder>,
) -> List<Reason> {
  proved require position < catalog.prompts.size, identical(profile.catalog, catalog)
  proved require are_holders(holders, position, profile, with_keepers)
  claim are_holders(holders, position + 1, profile, with_keepers)
  claim promises.are_reasons(result, catalog, position, profile.history, profile.now)
  claim if with_keepers {
    result.is_empty() == promises.is_free(catalog, position, profile.history, profile.now)
      and (promises.is_retired(catalog.prompts[position], profile.history, profile.now)
        or promises.lists_keepers(result, catalog, position, profile.history, profile.now))
  } else {
    result.is_empty()
        == promises.is_free_but_for_kept_points(catalog, position, profile.history, profile.now)
      and every reason in result { reason is not :keeping_points(_) }
  }

  prompt = catalog.prompts[position]
  own = rules.obstacles(catalog, prompt, profile)
  if own is [only] and only.is_retirement() { return own }

  all = own + holds_on(catalog, position, profile, with_keepers, holders)
  prove all.all(reason => reason is :keeping_points(_))
    == promises.is_free_but_for_kept_points(catalog, position, profile.history, profile.now)

  saver = Saver.of(catalog, prompt, own, profile)
  if saver is some(found) { holders.push(:saving(found)) }

  keeper = if with_keepers { Keeper.of(prompt, all, profile) } else { none }
  if keeper is some(found) { holders.push(:keeping(found)) }

  proof one_more_prompt(old holders, holders, saver, keeper, position, profile, with_keepers)
  all
}

fn holds_on(
  catalog: Catalog,
  position: Size,
  profile: Profile,
  with_keepers: Bool,
  holders: [Holder],
) -> List<Reason> {
  proved require position < catalog.prompts.size, identical(profile.catalog, catalog)
  proved require are_holders(holders, position, profile, with_keepers)
  spec prompts = catalog.prompts
  claim every reason in result {
    promises.is_hold(reason, catalog, position, profile.history, profile.now)
  }

  claim every i in 0..position {
    every due: Moment {
      if promises.holds(prompts[i], due, prompts[position], catalog, profile.history, profile.now) {
        result.has(:saving_up(prompts[i].id, due))
      }
    }
  }

  claim if with_keepers {
    promises.lists_keepers(result, catalog, position, profile.history, profile.now)
  } else {
    every reason in result { reason is not :keeping_points(_) }
  }

  holders.filter_map(holder => holder.hold_on(catalog.prompts[position], catalog, profile.now))
}

// The holders are just those among the prompts before this position.
pub spec fn are_holders(
  holders: [Holder],
  position: Int,
  profile: Profile,
  with_keepers: Bool,
) -> Bool {
  prompts = profile.catalog.prompts
  0 <= position <= prompts.size
    and (every holder in holders {
      any i in 0..position {
        match holder {
          :saving(saver) => saver.is_of(prompts[i], profile)
          :keeping(keeper) => with_keepers and keeper.is_of(i, profile)
        }
      }
    })
    and (every i in 0..position {
      every due: Moment {
        if promises.is_due(due, profile.catalog, prompts[i], profile.history, profile.now) {
          any holder in holders {
            holder is :saving(saver) and saver.due == due and saver.is_of(prompts[i], profile)
          }
        }
      }
    })
    and every i in 0..position {
      if with_keepers and promises.is_keeping(profile.catalog, i, profile.history, profile.now) {
        any holder in holders { holder is :keeping(keeper) and keeper.is_of(i, profile) }
      }
    }
}

proof fn one_more_prompt(
  before: [Holder],
  after: [Holder],
  saver: Saver?,
  keeper: Keeper?,
  position: Size,
  profile: Profile,
  with_keepers: Bool,
) {
  spec catalog = profile.catalog

  require position < catalog.prompts.size, are_holders(before, position, profile, with_keepers)
  require after
    == before
      + (if saver is some(found) { [Holder.saving(found)] } else { [] })
      + if keeper is some(found) { [Holder.keeping(found)] } else { [] }
  require if saver is some(found) { found.is_of(catalog.prompts[position], profile) }
  require every due: Moment {
    if promises.is_due(due, catalog, catalog.prompts[position], profile.history, profile.now) {
      saver is some(found) and found.due == due
    }
  }

  require if keeper is some(found) { found.is_of(position, profile) }
  require (keeper is not none)
    == (with_keepers and promises.is_keeping(catalog, position, profile.history, profile.now))

  claim are_holders(after, position + 1, profile, with_keepers)
}
