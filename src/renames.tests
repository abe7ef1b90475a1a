// Decisions about a prompt whose id or kind differs from one catalog to another.
import ./builders { catalog_of, day, history_of, prompt_of, reasons, shown }
import ./catalog { Prompt }
import ./decision { Waiting, ask, decide, tolerance }
import ./history { Activity, Event, History, Name, Scope, Showing }
import ./reason { Reason }

const poll = prompt_of("poll", :survey)
const rate = prompt_of("rate", :rating)

fn shown_renamed(id: Name, former: Name) -> Activity {
  :shown(Showing { prompt: id, cost: 2, kind: :rating, formerly: [former] })
}

// Former ids, which the catalog gives.

test "never again outlasts an update, a rename and a merge, whatever its date" {
  scope: Scope = each(:everything, :kind(:rating), :prompt("rate"))
  var history = history_of([(5, :updated("2.0")), (6, :session)])
  history.merge(history_of([(each(0, 99_999), :opted_out(scope))], "phone"))
  renamed = Prompt { ..rate, id: "stars", formerly: ["rate"] }
  expect reasons(each(rate, renamed), history, day(9000)) == [:opted_out(scope)]
}

test "only a prompt's own id makes it a candidate" {
  stars = Prompt { ..rate, id: "stars", formerly: ["rate"] }
  expect decide(catalog_of([stars, rate]), History.new(), day(0), Set.of<Name>(["rate"]))
    == :show(rate)

  ids: List<Name> = each([], ["rate"], ["nope"])
  expect decide(catalog_of([stars]), History.new(), day(0), Set.of(ids)) == :wait([])
}

// Later ids, which showings link to a prompt.

test "a prompt is snoozed, backed off and worn out by its showings under a later id" {
  stars = shown_renamed("stars", "rate")
  expect reasons(rate, history_of([(0, stars), (1, :dismissed("stars"))]), day(4))
    == [:snoozed(day(7)), :backing_off(1, day(15))]
  expect reasons(
    rate,
    history_of([(0, shown("stars")), (1, shown("rate")), (99_999, stars)]),
    day(99),
  ) == [:shown_enough(3)]
}

test "an id that the catalog has is never linked" {
  history = history_of([(0, shown_renamed("stars", "rate")), (0, :opted_out(:prompt("stars")))])
  other = each(
    Prompt { ..poll, id: "stars", formerly: ["rate"] },
    Prompt { ..poll, id: "stars" },
    Prompt { ..poll, formerly: ["stars"] },
  )

  expect decide(catalog_of([other, rate]), history, day(4)) == :show(rate)
}

test "only a showing that lists the prompt's own id links to it" {
  showings: List<(Int, Activity)> = each(
    [],
    [(0, shown("love"))],
    [(0, shown_renamed("love", "thumbs"))],
    [(0, shown_renamed("stars", "rate")), (1, shown_renamed("love", "stars"))],
  )

  history = history_of(showings + [(2, :opted_out(:prompt("love")))])
  expect reasons(Prompt { ..rate, formerly: ["thumbs"] }, history, day(99)) == []
}

test "of two later ids that were refused, the same one is named in either order" {
  events: List<(Int, Activity)> = [
    (0, shown_renamed("stars", "rate")),
    (0, :opted_out(:prompt("stars"))),
    (1, shown_renamed("love", "rate")),
    (1, :opted_out(:prompt("love"))),
  ]
  expect reasons(rate, history_of(each(events, events.reversed())), day(99))
    == [:opted_out(:prompt("love"))]
}

test "ask saves the former ids that the catalog gives, and none that were linked" {
  prompt = Prompt { ..rate, formerly: ["thumbs"] }
  var history = history_of([(0, shown_renamed("stars", "rate"))])
  expect ask(catalog_of([prompt]), edit history, "laptop", day(99)) == :show(prompt)
  expect history.events.keys()[1].what is :shown(showing) and showing.formerly == ["thumbs"]
}

test "a prompt that's left out still gives an answer its cost, and keeps its id from being linked" {
  catalog = catalog_of([Prompt { ..poll, id: "stars", cost: 7 }, rate])
  only = Set.of<Name>(["rate"])
  expect decide(catalog, history_of([(0, :snoozed("stars"))]), day(1), only)
    == :wait([Waiting { prompt: "rate", reasons: [:over_budget(4, 3, day(30))] }])

  history = history_of([(0, shown_renamed("stars", "rate")), (0, :opted_out(:prompt("stars")))])
  expect decide(catalog, history, day(1), only) == :show(rate)
}

// A change of kind.

test "an opt-out by kind covers a prompt that was shown as that kind, under any id and at any date" {
  showing =
    each(shown("poll", 2, :rating), shown("quiz", 2, :rating), shown_renamed("stars", "poll"))
  history = history_of([(each(0, 9, 99_999), showing), (5, :opted_out(:kind(:rating)))])
  expect reasons(Prompt { ..poll, formerly: ["quiz"], again_after_update: true }, history, day(99))
    == [:opted_out(:kind(:rating))]
}

test "an opt-out by kind doesn't spread to a prompt with no showing of that kind" {
  other = each(shown("rate", 2, :rating), shown("poll"), shown("poll", 2, :tip), :snoozed("poll"))
  expect reasons(poll, history_of([(0, other), (1, :opted_out(:kind(:rating)))]), day(99)) == []
}

test "the widest choice is named, and of two kinds the prompt's own, in either order" {
  (choices, named): (List<Scope>, Scope) = each(
    ([:prompt("poll"), :kind(:rating)], :kind(:rating)),
    ([:kind(:rating), :kind(:tip)], :kind(:tip)),
    ([:kind(:tip), :kind(:survey)], :kind(:survey)),
    ([:kind(:tip), :everything], :everything),
  )

  events = [(0, shown("poll", 2, :rating)), (1, shown("poll", 2, :tip))]
    + choices.map(scope => (2, Activity.opted_out(scope)))
  expect reasons(poll, history_of(each(events, events.reversed())), day(99)) == [:opted_out(named)]
}

// An answer under another id than was shown.

test "an answer after a rename isn't a second showing, unless it's from another browser" {
  stars = Prompt { ..rate, id: "stars", formerly: ["rate"], max_showings: 2 }
  (browser, expected, left): (Name, List<Reason>, Int) =
    each(("laptop", [], 6), ("phone", [:shown_enough(2)], 2))

  var history = History.new()
  expect ask(catalog_of([rate]), edit history, "laptop", day(0)) == :show(rate)
  history.record(Event { at: day(0) + 1m, browser, what: :snoozed("stars") })
  expect reasons(stars, history, day(8)) == expected
  expect tolerance(catalog_of([stars]), history, day(8)) == left
}

test "an answer goes with an earlier showing under any id of its prompt, and of no other" {
  catalog = catalog_of([
    Prompt { ..rate, formerly: ["thumbs", "old"] },
    Prompt { ..poll, formerly: ["old"] },
  ])
  (showing, answered, left): ((Int, Activity), Name, Int) = each(
    ((0, shown("rate", 2)), "thumbs", 8),
    ((1, shown("old", 2)), "thumbs", 8),
    ((0, shown_renamed("stars", "rate")), "thumbs", 8),
    ((0, shown("poll", 2)), "old", 8),
    ((0, shown("poll", 2)), "rate", 4),
    ((2, shown("thumbs", 2)), "rate", 4),
  )

  expect tolerance(catalog, history_of([showing, (1, :snoozed(answered))]), day(3)) == left
}

test "never again holds under another id than was shown, though it stands for no showing" {
  stars = Prompt { ..rate, id: "stars", formerly: ["rate"] }
  history = history_of([(0, shown("rate", 4, :rating)), (1, :opted_out(:prompt("stars")))])
  expect reasons(stars, history, day(99)) == [:opted_out(:prompt("stars"))]
  expect tolerance(catalog_of([stars]), history, day(2)) == 6
}

// Copies of a showing, which different catalogs saved.

test "the kinds and former ids of every copy of a showing apply, in either order of merging" {
  (prompt, scope): (Prompt, Scope) = each(
    (Prompt { ..poll, id: "stars" }, :kind(:rating)),
    (Prompt { ..poll, id: "stars" }, :kind(:tip)),
    (Prompt { ..poll, id: "thumbs" }, :kind(:rating)),
    (rate, :prompt("stars")),
    (Prompt { ..rate, id: "thumbs" }, :prompt("stars")),
  )

  copies: List<Activity> = [
    shown("stars", 2),
    shown_renamed("stars", "rate"),
    :shown(Showing { prompt: "stars", cost: 2, kind: :tip, formerly: ["thumbs"] }),
  ]
  var history = history_of([(1, :opted_out(scope))])
  for what in each(copies, copies.reversed()) { history.merge(history_of([(0, what)])) }
  expect reasons(prompt, history, day(9)) == [:opted_out(scope)]
  expect tolerance(catalog_of([prompt]), history, day(9)) == 8
}
