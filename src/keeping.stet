// Once a prompt with `save_up` is free, it keeps its points from later ones until it's shown.
import ./catalog { Catalog, Prompt }
import ./history { Name }
import ./profile { Profile }
import ./promises
import ./reason { Reason }

// A prompt that's keeping its points.
pub type Keeper {
  prompt: Name,
  // The points that would be left if it were paid for now.
  spare: Int,
}

pub spec fn Keeper.is_of(self, position: Int, profile: Profile) -> Bool {
  promises.is_keeping(profile.catalog, position, profile.history, profile.now)
    and @prompt == profile.catalog.prompts[position].id
    and @spare == profile.tolerance - profile.catalog.prompts[position].cost
}

// Returns none unless the prompt keeps its points, given all of its reasons. It does so even while
// an earlier prompt's kept points hold it back.
pub fn Keeper.of(prompt: Prompt, reasons: [Reason], profile: Profile) -> Keeper? {
  if not prompt.save_up or reasons.any(reason => reason is not :keeping_points(_)) { return none }
  Keeper { prompt: prompt.id, spare: profile.tolerance - prompt.cost }
}

// Returns why a later prompt has to wait, or none if it would leave the points.
pub fn Keeper.hold_on(self, later: Prompt, catalog: Catalog) -> Reason? {
  if catalog.cost_if_dismissed(later) > @spare { :keeping_points(@prompt) } else { none }
}
