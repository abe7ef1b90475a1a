import ./examples { catalog_of, day, history_of, prompt_of, shown }
import ./history { Scope }

const poll = prompt_of("poll", :survey)
const rate = prompt_of("rate", :rating)

// Returns why a prompt that's alone in its catalog has to wait.
fn reasons(prompt: Prompt, history: History, now: Moment) -> List<Reason> {
  match decide(catalog_of([prompt]), history, now) {
    :show(_) => []
    :wait(all) => all[0].reasons
  }
}

test "the first prompt that's free is chosen" {
  catalog = catalog_of([poll, rate])
  expect decide(catalog, History.new(), day(0)) == :show(poll)
  expect decide(catalog, history_of([(0, :opted_out(:prompt("poll")))]), day(0)) == :show(rate)
  expect decide(catalog_of([]), History.new(), day(0)) == :wait([])
}

test "when none is free, each has its reason" {
  history = history_of([(0, :opted_out(:kind(:survey))), (1, :error)])
  expect decide(catalog_of([poll, rate]), history, day(1)) == :wait([
    Waiting { prompt: "poll", reasons: [:opted_out(:kind(:survey))] },
    Waiting { prompt: "rate", reasons: [:quiet_after_error(day(3))] },
  ])
}

test "never again outlasts an update, a rename and a merge, whatever its date" {
  scope: Scope = each(:everything, :kind(:rating), :prompt("rate"))
  var history = history_of([(5, :updated("2.0")), (6, :session)])
  history.merge(history_of([(each(0, 99_999), :opted_out(scope))], "phone"))
  renamed = Prompt { ..rate, id: "stars", formerly: ["rate"] }
  expect reasons(each(rate, renamed), history, day(9000)) == [:opted_out(scope)]
}

test "the quiet period runs from the latest error, in any order" {
  history = history_of([(4, :error), (9, :error), (1, :error)])
  expect reasons(rate, history, day(11) - 1us) == [:quiet_after_error(day(11))]
  expect reasons(rate, history, day(11)) == []
}

test "an error from a clock that's ahead is already in force" {
  expect reasons(rate, history_of([(30, :error)]), day(0)) == [:quiet_after_error(day(32))]
}

test "showings and dismissals spend tolerance, even for a prompt that has left the catalog" {
  history = history_of([(0, shown("gone", 5)), (1, :dismissed("gone")), (2, :snoozed("gone"))])
  expect tolerance(catalog_of([]), history, day(30) - 1us) == 4
  expect tolerance(catalog_of([]), history, day(30)) == 9
  expect tolerance(catalog_of([]), history, day(31)) == 10
}

test "a prompt may spend the last point, and a cheaper one is chosen if it can't" {
  expect reasons(rate, history_of([(0, shown("gone", 6))]), day(9)) == []

  cheap = Prompt { ..poll, cost: 3 }
  history = history_of([(0, shown("gone", 7))])
  expect decide(catalog_of([rate, cheap]), history, day(9)) == :show(cheap)
}

test "an overdrawn budget says when enough will have come back" {
  var history = history_of([(5, shown("gone", 5)), (0, shown("gone", 2))])
  history.merge(history_of([(3, shown("gone", 5))], "phone"))
  expect reasons(rate, history, day(9)) == [:over_budget(4, -2, day(33))]
  expect reasons(rate, history, day(32)) == [:over_budget(4, 0, day(33))]
  expect reasons(rate, history, day(33)) == []
}
