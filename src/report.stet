// A decision as the command prints it.
import printf
import ./decision { Decision }
import ./history { Points }

// The first line is "show ID" or "wait". No name can break a line, and so pass for another.
pub fn text(decision: Decision, tolerance: Int, budget: Points) -> Text {
  var lines = List<Text>()
  match decision {
    :show(prompt) => lines.push("show {prompt.id}")
    :wait(all) => {
      lines.push("wait")
      for waiting in all {
        for reason in waiting.reasons { lines.push("  {waiting.prompt}: {reason}") }
      }
    }
  }

  lines.push("tolerance: {tolerance} of {budget}")
  lines.map(line => printf.replace_control_chars(line) + "\n").join("")
}
