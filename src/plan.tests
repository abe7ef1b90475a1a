import ./builders { catalog_of, day, history_of, prompt_of, shown }
import ./catalog { Needs, Prompt }
import ./span { Span }

const rate = Prompt { ..prompt_of("rate", :rating), cost: 6 }
const poll = prompt_of("poll", :survey)
const tags = Prompt { ..prompt_of("tags", :tip), cost: 1 }

fn days_shown(plan: Plan, id: Name) -> List<Int> {
  plan.showings.filter(offer => offer.prompt == id).map(offer => Int(offer.day))
}

test "each day's session counts before that day asks, and each day is 24 hours later" {
  catalog = catalog_of([Prompt { ..rate, needs: Needs { sessions: 3 } }])
  expect Plan.of(catalog, History.new(), "laptop", 9, day(5) + 1h, none)
    == Plan { showings: [Offer { day: 3, at: day(7) + 1h, prompt: "rate" }], never_shown: [] }
}

test "a session that the history already has counts once" {
  catalog = catalog_of([Prompt { ..rate, needs: Needs { sessions: 2 } }])
  (browser, first): (Name, Int) = each(("laptop", 2), ("phone", 1))
  plan = Plan.of(catalog, history_of([(0, :session)]), browser, 2, day(0), none)
  expect days_shown(plan, "rate") == [first]
}

test "the answer decides when a prompt comes back" {
  (response, days): (Response?, List<Int>) =
    each((none, [1, 8, 15]), (:snoozed, [1, 8, 15]), (:dismissed, [1, 15, 43]), (:accepted, [1]))

  plan = Plan.of(catalog_of([tags]), History.new(), "laptop", 99, day(0), response)
  expect days_shown(plan, "tags") == days
}

test "the reasons are those from before the last day's showing, wherever the prompt is" {
  saver = Prompt { ..poll, cost: 10, save_up: true, needs: Needs { age: Span.of_days(5) } }
  free = Prompt { ..rate, id: "stars" }
  catalog = Catalog { ..catalog_of([rate, free, saver, tags]), gap: Span.of_days(1) }
  expect Plan.of(catalog, History.new(), "laptop", 1, day(0), :dismissed).never_shown == [
    Waiting { prompt: "stars", reasons: [:passed_over("rate")] },
    Waiting { prompt: "poll", reasons: [:needs_age(day(5))] },
    Waiting { prompt: "tags", reasons: [:saving_up("poll", day(5))] },
  ]
}

test "a plan gives no reason of kept points" {
  catalog = catalog_of([
    Prompt { ..rate, save_up: true },
    poll,
    Prompt { ..poll, id: "quiz", needs: Needs { sessions: 2 } },
  ])
  expect Plan.of(catalog, History.new(), "laptop", 1, day(0), none).never_shown == [
    Waiting { prompt: "poll", reasons: [:passed_over("rate")] },
    Waiting { prompt: "quiz", reasons: [:needs_sessions(1, 2)] },
  ]
}

test "a prompt that only the history has shown is listed as never shown" {
  history = history_of([(0, shown("rate")), (0, :accepted("rate"))])
  expect Plan.of(catalog_of([rate]), history, "laptop", 3, day(9), none)
    == Plan { showings: [], never_shown: [Waiting { prompt: "rate", reasons: [:accepted] }] }
}

test "behind twelve cheap tips, a rating request is on time only if it saves up" {
  // Five tips fill each 30 days. Day 185 is in the seventh round, when only two tips are left.
  (save_up, expected) = each((false, 185), (true, 15))
  first = Prompt { ..rate, save_up, needs: Needs { age: Span.of_days(14) } }
  tips = List.filled_by(12, i => Prompt { ..prompt_of("tip{i}", :tip), cost: 2 })
  catalog = Catalog { ..catalog_of([first] + tips), gap: Span.of_days(1) }
  first_day = days_shown(Plan.of(catalog, History.new(), "laptop", 365, day(0), none), "rate")[0]
  expect first_day == expected
}
