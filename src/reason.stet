// Why a prompt can't be shown.
import ./history { Name, Points, Scope }

pub type Reason =
  | opted_out(Scope)
  | discovered(feature: Name)
  | accepted
  | shown_enough(times: Size)
  | needs_sessions(count: Size, needed: Size)
  | needs_first_session
  | needs_age(until: Moment)
  | needs_uses(feature: Name, count: Size, needed: Size)
  | needs_update(version: Name)
  | snoozed(until: Moment)
  | backing_off(dismissals: Size, until: Moment)
  | too_soon(until: Moment)
  | quiet_after_error(until: Moment)
  | quiet_after_update(until: Moment)
  | over_budget(cost: Points, tolerance: Int, until: Moment)
  | saving_up(prompt: Name, until: Moment)
  | keeping_points(prompt: Name)
  // Nothing holds it back, but an earlier prompt is shown. A decision to wait never has this.
  | passed_over(chosen: Name)

// Returns when the wait ends, or none if time alone won't end it.
pub fn Reason.until(self) -> Moment? {
  match self {
    :needs_age(until)
      | :snoozed(until)
      | :backing_off(_, until)
      | :too_soon(until)
      | :quiet_after_error(until)
      | :quiet_after_update(until)
      | :over_budget(_, _, until)
      | :saving_up(_, until) => until
    :opted_out(_)
      | :discovered(_)
      | :accepted
      | :shown_enough(_)
      | :needs_sessions(_, _)
      | :needs_first_session
      | :needs_uses(_, _, _)
      | :needs_update(_)
      | :keeping_points(_)
      | :passed_over(_) => none
  }
}

pub fn Reason.is_retirement(self) -> Bool {
  self is :opted_out(_) | :discovered(_) | :accepted | :shown_enough(_)
}

pub Reason is Shown {
  fn text(self) -> Text {
    match self {
      :opted_out(:everything) => "the user chose never to be asked anything"
      :opted_out(:kind(kind)) => "the user chose never to see a {kind.name} prompt"
      :opted_out(:prompt(id)) => "the user chose never to see {id} again"
      :discovered(feature) => "the user has already discovered {feature}"
      :accepted => "the user has already accepted it"
      :shown_enough(times) => "it has already been shown {times.with_noun("time", "times")}"
      :needs_sessions(count, needed) => "not earned: {count} of {needed} sessions"
      :needs_first_session => "not earned: there has been no session yet"
      :needs_age(until) => "not earned: the user is too new until {until}"
      :needs_uses(feature, count, needed) => "not earned: {count} of {needed} uses of {feature}"
      :needs_update(version) => "not earned: there has been no update to {version}"
      :snoozed(until) => "snoozed until {until}"
      :backing_off(dismissals, until) =>
        "backing off until {until}, after {dismissals.with_noun("dismissal", "dismissals")}"
      :too_soon(until) => "too soon after the last prompt until {until}"
      :quiet_after_error(until) => "quiet after an error until {until}"
      :quiet_after_update(until) => "quiet after an update until {until}"
      :over_budget(cost, tolerance, until) =>
        "over budget until {until}: it costs {cost}, and the tolerance is {tolerance}"
      :saving_up(prompt, until) => "saving up for {prompt} until {until}"
      :keeping_points(prompt) => "keeping points for {prompt}"
      :passed_over(chosen) => "passed over for {chosen}"
    }
  }
}
