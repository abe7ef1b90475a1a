import ./builders { catalog_of, day, history_of, prompt_of, reasons, shown }
import ./catalog { Needs }
import ./history { Activity, Scope }
import ./span { Span }

const tags = prompt_of("tags", :tip)
const poll = prompt_of("poll", :survey)
const rate = prompt_of("rate", :rating)

test "the first prompt that's free is chosen" {
  catalog = catalog_of([poll, rate])
  expect decide(catalog, History.new(), day(0)) == :show(poll)
  expect decide(catalog, history_of([(0, :opted_out(:prompt("poll")))]), day(0)) == :show(rate)
  expect decide(catalog_of([]), History.new(), day(0)) == :wait([])
}

test "when none is free, each has its reason" {
  history = history_of([(0, :opted_out(:kind(:survey))), (1, :error)])
  expect decide(catalog_of([poll, rate]), history, day(1)) == :wait([
    Waiting { prompt: "poll", reasons: [:opted_out(:kind(:survey))] },
    Waiting { prompt: "rate", reasons: [:quiet_after_error(day(3))] },
  ])
}

test "the quiet period runs from the latest error, in any order" {
  history = history_of([(4, :error), (9, :error), (1, :error)])
  expect reasons(rate, history, day(11) - 1us) == [:quiet_after_error(day(11))]
  expect reasons(rate, history, day(11)) == []
}

test "an error from a clock that's ahead is already in force" {
  expect reasons(rate, history_of([(30, :error)]), day(0)) == [:quiet_after_error(day(32))]
}

test "showings and dismissals spend tolerance, even for a prompt that has left the catalog" {
  history = history_of([(0, shown("gone", 5)), (1, :dismissed("gone")), (2, :snoozed("gone"))])
  expect tolerance(catalog_of([]), history, day(30) - 1us) == 4
  expect tolerance(catalog_of([]), history, day(30)) == 9
  expect tolerance(catalog_of([]), history, day(31)) == 10
}

test "an answer whose showing wasn't recorded spends the prompt's cost, and starts the gap" {
  (answer, left): (Activity, Int) = each(
    (:accepted("poll"), 3),
    (:snoozed("poll"), 3),
    (:dismissed("poll"), 2),
    (:opted_out(:prompt("poll")), 3),
  )

  catalog = Catalog { ..catalog_of([rate, Prompt { ..poll, cost: 7 }]), gap: Span.of_days(3) }
  history = history_of([(0, answer)])
  expect tolerance(catalog, history, day(1)) == left
  expect decide(catalog, history, day(1)) is :wait(all)
    and all[0].reasons == [:too_soon(day(3)), :over_budget(4, left, day(30))]
}

test "a recorded showing is paid for once, however late or often it's answered" {
  answers: List<(Int, Activity)> = [(0, :snoozed("rate")), (20, :accepted("rate"))]
  var history = history_of(answers)
  expect tolerance(catalog_of([rate]), history, day(21)) == 2

  history.merge(history_of([(0, shown("rate", 3))]))
  expect tolerance(catalog_of([rate]), history, day(21)) == 7

  history.merge(history_of([(5, :snoozed("rate"))], "phone"))
  expect tolerance(catalog_of([rate]), history, day(21)) == 3
}

test "a prompt may spend the last point, and a cheaper one is chosen if it can't" {
  expect reasons(rate, history_of([(0, shown("gone", 6))]), day(9)) == []

  cheap = Prompt { ..poll, cost: 3 }
  history = history_of([(0, shown("gone", 7))])
  expect decide(catalog_of([rate, cheap]), history, day(9)) == :show(cheap)
}

test "an overdrawn budget says when enough will have come back" {
  var history = history_of([(5, shown("gone", 5)), (0, shown("gone", 2))])
  history.merge(history_of([(3, shown("gone", 5))], "phone"))
  expect reasons(rate, history, day(9)) == [:over_budget(4, -2, day(33))]
  expect reasons(rate, history, day(32)) == [:over_budget(4, 0, day(33))]
  expect reasons(rate, history, day(33)) == []
}

test "a snooze runs from the showing, or from the answer if that's later" {
  expect reasons(rate, history_of([(0, shown("rate"))]), day(6)) == [:snoozed(day(7))]

  history = history_of([(0, shown("rate")), (1, :snoozed("rate"))])
  expect reasons(rate, history, day(8) - 1us) == [:snoozed(day(8))]
  expect reasons(rate, history, day(8)) == []
  expect reasons(poll, history, day(2)) == []
}

test "each dismissal doubles the wait, across browsers and renames" {
  var history = history_of([(0, :dismissed("rate"))])
  expect reasons(rate, history, day(13)) == [:backing_off(1, day(14))]
  expect reasons(rate, history, day(14)) == []

  history.merge(history_of([(100, :dismissed("stars")), (20, :dismissed("rate"))], "phone"))
  renamed = Prompt { ..rate, id: "stars", formerly: ["rate"], max_showings: 4 }
  expect reasons(renamed, history, day(156) - 1us) == [:backing_off(3, day(156))]
  expect reasons(renamed, history, day(156)) == []
}

test "a hundred dismissals don't wrap around to a short wait" {
  history = history_of(List.filled_by(100, i => (i, :dismissed("rate"))))
  expect reasons(Prompt { ..rate, max_showings: 101 }, history, day(3_000_000))
    is [:backing_off(100, _)]
}

test "a backoff starts at the snooze, if that's longer" {
  prompt = Prompt { ..rate, snooze: Span.of_days(30), max_showings: 9 }
  var history = history_of([(0, shown("rate")), (20, :dismissed("rate"))])
  expect reasons(prompt, history, day(50) - 1us) == [:backing_off(1, day(50))]
  expect reasons(prompt, history, day(50)) == []

  history.merge(history_of([(50, shown("rate")), (50, :dismissed("rate"))]))
  expect reasons(prompt, history, day(110) - 1us) == [:backing_off(2, day(110))]
  expect reasons(prompt, history, day(110)) == []
}

test "a wait that outlasts the calendar is still in force on its last day" {
  end = Moment.checked_from_micros(1 << 59) else panic("the last Moment")
  history = History.of([Event { at: end - 1h, browser: "laptop", what: :error }])
  expect reasons(rate, history, each(day(0), end)) == [:quiet_after_error(end)]
}

test "no prompt follows another within the gap" {
  catalog = Catalog { ..catalog_of([rate]), gap: Span.of_days(3) }
  history = history_of([(0, shown("poll"))])
  expect decide(catalog, history, day(2))
    == :wait([Waiting { prompt: "rate", reasons: [:too_soon(day(3))] }])
  expect decide(catalog, history, day(3)) == :show(rate)
}

test "a tip is retired once its feature is used, in any browser and at any date" {
  var history = history_of([(0, :used("search"))])
  expect reasons(tags, history, day(5)) == []

  history.merge(history_of([(each(1, 99), :used("tags"))], "phone"))
  expect reasons(tags, history, day(5)) == [:discovered("tags")]
}

test "a prompt is earned by what has happened so far, in all browsers" {
  needs = Needs {
    sessions: 2,
    age: Span.of_days(10),
    uses: Map.of_pairs([("search", 2)]),
    update: "2.0",
  }

  prompt = Prompt { ..rate, needs }
  var history =
    history_of([(3, :session), (3, :used("search")), (4, :used("tags")), (4, :updated("1.9"))])
  history.merge(history_of([(1, :session), (9, :used("search")), (9, :updated("2.0"))], "phone"))

  expect reasons(prompt, history, day(0)) == [
    :needs_sessions(0, 2),
    :needs_first_session,
    :needs_uses("search", 0, 2),
    :needs_update("2.0"),
  ]
  expect reasons(prompt, history, day(8))
    == [:needs_age(day(11)), :needs_uses("search", 1, 2), :needs_update("2.0")]
  expect reasons(prompt, history, day(11) - 1us) == [:needs_age(day(11))]
  expect reasons(prompt, history, day(11)) == []
}

test "a prompt is done once it's accepted or shown enough, even after an update" {
  expect reasons(rate, history_of([(0, :accepted("rate")), (9, :updated("2.0"))]), day(99))
    == [:accepted]

  var history = history_of([(0, shown("rate")), (10, shown("rate")), (30, :updated("2.0"))])
  expect reasons(rate, history, day(99)) == []
  history.merge(history_of([(20, shown("rate"))], "phone"))
  expect reasons(rate, history, day(99)) == [:shown_enough(3)]
}

const release_poll = Prompt { ..poll, again_after_update: true }

test "a prompt for each release comes back once for a version, and not once for each browser" {
  var history = history_of([(0, :accepted("poll")), (10, :updated("2.0"))])
  expect reasons(release_poll, history, day(9)) == [:accepted]
  expect reasons(release_poll, history, day(10)) == []

  history.merge(history_of([(11, :accepted("poll")), (20, :updated("2.0"))], "phone"))
  expect reasons(release_poll, history, day(21)) == [:accepted]
}

test "an answer at the very moment of an update is remembered, in either order" {
  events: List<(Int, Activity)> = [(10, :accepted("poll")), (10, :updated("2.0"))]
  expect reasons(release_poll, history_of(each(events, events.reversed())), day(11)) == [:accepted]
}

test "an update doesn't undo a dismissal, a snooze or never again" {
  (answer, expected): (Activity, List<Reason>) = each(
    (:dismissed("poll"), [:snoozed(day(7)), :backing_off(1, day(14))]),
    (:snoozed("poll"), [:snoozed(day(7))]),
    (:opted_out(:prompt("poll")), [:opted_out(:prompt("poll"))]),
  )

  expect reasons(release_poll, history_of([(0, answer), (1, :updated("2.0"))]), day(2)) == expected
}

test "there can be a quiet period after an update" {
  catalog = Catalog { ..catalog_of([rate]), quiet_after_update: Span.of_days(1) }
  history = history_of([(5, :updated("2.0"))])
  expect decide(catalog, history, day(5))
    == :wait([Waiting { prompt: "rate", reasons: [:quiet_after_update(day(6))] }])
  expect decide(catalog, history, day(6)) == :show(rate)
}

test "asking again and again at one moment shows each prompt once, until the budget is spent" {
  catalog = catalog_of([tags, poll, rate])
  var history = History.new()
  expect ask(catalog, edit history, "laptop", day(0)) == :show(tags)
  expect ask(catalog, edit history, "laptop", day(0)) == :show(poll)
  expect ask(catalog, edit history, "laptop", day(0)) is :wait(_)
  expect history == history_of([(0, shown("tags", 4, :tip)), (0, shown("poll", 4, :survey))])
}

test "the first candidate in the catalog is shown, though an earlier prompt is free" {
  catalog = catalog_of([tags, poll, rate])
  only = Set.of<Name>(["rate", "poll"])
  var history = History.new()
  expect ask(catalog, edit history, "laptop", day(0), only) == :show(poll)
  expect history == history_of([(0, shown("poll", 4, :survey))])
}

test "if no candidate is free, just their reasons are given, and nothing is recorded" {
  before = history_of([(0, :used("tags")), (0, :snoozed("rate"))])
  var history = copy before
  only = Set.of<Name>(["rate", "tags"])
  expect ask(catalog_of([tags, poll, rate]), edit history, "laptop", day(1), only) == :wait([
    Waiting { prompt: "tags", reasons: [:discovered("tags")] },
    Waiting { prompt: "rate", reasons: [:snoozed(day(7))] },
  ])
  expect history == before
}

test "showings that differ in their time, browser, id or cost each count" {
  (other, left): (Event, Int) = each(
    (Event { at: day(0) + 1us, browser: "laptop", what: shown("rate", 2) }, 6),
    (Event { at: day(0), browser: "phone", what: shown("rate", 2) }, 6),
    (Event { at: day(0), browser: "laptop", what: shown("thumbs", 2) }, 6),
    (Event { at: day(0), browser: "laptop", what: shown("rate", 3) }, 5),
  )

  prompt = Prompt { ..rate, formerly: ["thumbs"], max_showings: 2 }
  var history = history_of([(0, shown("rate", 2, :rating))])
  history.merge(History.of([other]))
  expect reasons(prompt, history, day(9)) == [:shown_enough(2)]
  expect tolerance(catalog_of([prompt]), history, day(9)) == left
}
