// Decisions and plans, as the command prints them.
import printf
import ./decision { Waiting }
import ./outcome { Outcome }
import ./plan { Days, Plan }

// The first line is "show ID" or "wait".
pub fn text(outcome: Outcome) -> Text {
  var lines = List<Text>()
  match outcome.decision {
    :show(prompt) => lines.push("show {prompt.id}")
    :wait(all) => lines += section("wait", all)
  }

  lines.push("tolerance: {outcome.tolerance} of {outcome.budget}")
  joined(lines)
}

pub fn plan_text(plan: Plan, days: Days) -> Text {
  var lines = plan.showings.map(offer => "day {offer.day}: {offer.prompt}")
  if not plan.never_shown.is_empty() { lines += section("never shown", plan.never_shown) }

  lines.push("{counted(plan.showings.size, "showing")} in {counted(days, "day")}")
  joined(lines)
}

// Unlike `with_noun`, this puts no comma in 3650.
fn counted(count: Int, noun: Str) -> Text {
  if count == 1 { "1 {noun}" } else { "{count} {noun}s" }
}

fn section(heading: Text, all: [Waiting]) -> List<Text> {
  var lines: List<Text> = [heading]
  for waiting in all {
    for reason in waiting.reasons { lines.push("  {waiting.prompt}: {reason}") }
  }

  lines
}

// No name can break a line, and so pass for another.
fn joined(lines: [Text]) -> Text {
  lines.map(line => printf.replace_control_chars(line) + "\n").join("")
}
