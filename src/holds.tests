// Decisions in which an earlier prompt holds a later one, by saving up or by keeping points.
import ./builders { catalog_of, day, history_of, prompt_of, shown }
import ./catalog { Needs }
import ./decision { Decision, Waiting, ask, decide, tolerance }
import ./history { Activity, Event, History, Name, Showing }
import ./span { Span }

const rate = Prompt { ..prompt_of("rate", :rating), cost: 6, save_up: true }
const poll = Prompt { ..prompt_of("poll", :survey), cost: 7, save_up: true }
const tags = Prompt { ..prompt_of("tags", :tip), cost: 2 }
const sync = Prompt { ..prompt_of("sync", :tip), cost: 1 }

fn after_days(prompt: Prompt, days: Size) -> Prompt {
  Prompt { ..prompt, needs: Needs { age: Span.of_days(days) } }
}

fn with_gap(prompts: List<Prompt>) -> Catalog {
  Catalog { ..catalog_of(prompts), gap: Span.of_days(1) }
}

// Returns the reasons of the last prompt in the catalog, which are none if it's offered.
fn last_reasons(catalog: Catalog, history: History, now: Moment) -> List<Reason> {
  last = catalog.prompts.size - 1
  match decide(catalog, history, now) {
    :show(prompt) => {
      expect prompt == catalog.prompts[last]
      []
    }
    :wait(all) => all[last].reasons
  }
}

test "a tip may take only the points that the prompt that's due can spare" {
  catalog = with_gap([rate, tags, sync])
  var history = history_of([(0, shown("welcome", 3)), (9, shown("news", 2))])
  expect ask(catalog, edit history, "laptop", day(19)) == :show(sync)
  expect tolerance(catalog, history, day(19)) == 4
  expect decide(catalog, history, day(21)) == :wait([
    Waiting { prompt: "rate", reasons: [:over_budget(6, 4, day(30))] },
    Waiting { prompt: "tags", reasons: [:saving_up("rate", day(30))] },
    Waiting { prompt: "sync", reasons: [:snoozed(day(26)), :saving_up("rate", day(30))] },
  ])
  expect decide(catalog, history, day(30)) == :show(rate)
}

test "nothing is saved up unless the catalog asks, and never from an earlier prompt" {
  prompts: List<Prompt> = each([Prompt { ..rate, save_up: false }, tags], [tags, rate])
  history = history_of([(0, shown("welcome", 3)), (9, shown("news", 2))])
  expect decide(with_gap(prompts), history, day(19)) == :show(tags)
}

test "each prompt that holds another is named in order, and a retired one isn't held" {
  catalog = with_gap([
    after_days(Prompt { ..rate, cost: 2 }, 14),
    after_days(poll, 21),
    Prompt { ..tags, cost: 3 },
    Prompt { ..sync, cost: 3 },
  ])
  history = history_of([(0, :session), (1, :used("sync"))])
  expect decide(catalog, history, day(13) + 1s) == :wait([
    Waiting { prompt: "rate", reasons: [:needs_age(day(14))] },
    Waiting { prompt: "poll", reasons: [:needs_age(day(21)), :saving_up("rate", day(14))] },
    Waiting { prompt: "tags", reasons: [:saving_up("rate", day(14)), :saving_up("poll", day(21))] },
    Waiting { prompt: "sync", reasons: [:discovered("sync")] },
  ])
}

test "a gap may end, and points may come back, at the very moment that a prompt is due" {
  (cost, last_day): (u32, Int) = each((0, 39), (10, 10))
  catalog = with_gap([after_days(Prompt { ..rate, cost }, 40), tags])
  history = history_of([(0, :session)])
  expect last_reasons(catalog, history, day(last_day)) == []
  expect last_reasons(catalog, history, day(last_day) + 1us) == [:saving_up("rate", day(40))]
}

test "a prompt is due at the latest of its dates" {
  catalog = catalog_of([after_days(Prompt { ..rate, cost: 9 }, 5), tags])
  history = history_of([(0, :session), (1, shown("rate", 2)), (1, :dismissed("rate")), (2, :error)])
  expect last_reasons(catalog, history, day(4)) == [:saving_up("rate", day(31))]
}

test "a prompt that's retired, or that needs more than time, saves nothing" {
  age = Span.of_days(9)
  (needs, events): (Needs, List<(Int, Activity)>) = each(
    (Needs { age }, []),
    (Needs { age, sessions: 2 }, [(0, :session), (5, :session)]),
    (Needs { age, uses: Map.of_pairs([("search", 1)]) }, [(0, :session)]),
    (Needs { age, update: "2.0" }, [(0, :session)]),
    (Needs { age }, [(0, :session), (0, :opted_out(:kind(:rating)))]),
    (Needs { age }, [(0, :session), (0, shown("rate")), (0, :accepted("rate"))]),
  )

  catalog = catalog_of([Prompt { ..rate, cost: 10, needs }, tags])
  expect last_reasons(catalog, history_of(events), day(1)) == []
}

test "another prompt's saving up neither starts a prompt's own, nor moves its date" {
  first = after_days(rate, 20)
  history = history_of([(0, :session)])
  dear = Prompt { ..poll, cost: 10 }
  expect last_reasons(catalog_of([first, dear, tags]), history, day(1)) == []
  expect last_reasons(catalog_of([first, after_days(dear, 5), tags]), history, day(1))
    == [:saving_up("poll", day(5))]
}

test "saving up sees former ids, linked ids and answers that stand for showings" {
  linked: Activity = :shown(Showing { prompt: "stars", cost: 8, formerly: ["rate"] })
  what: Activity = each(shown("thumbs", 8), linked, :snoozed("rate"), :snoozed("thumbs"))
  saver = Prompt { ..rate, cost: 8, formerly: ["thumbs"], snooze: Span.of_days(35) }
  expect last_reasons(catalog_of([saver, tags]), history_of([(0, what)]), day(9))
    == [:saving_up("rate", day(35))]
}

test "a prompt that's due at the end of the calendar holds nothing back today" {
  saver = Prompt { ..rate, cost: 10, max_showings: 101 }
  history = history_of(List.filled_by(100, i => (i, :dismissed("rate"))))
  expect last_reasons(with_gap([saver, tags]), history, day(200)) == []
}

test "a prompt isn't held back just for having an id that the one that's due used to have" {
  saver = after_days(Prompt { ..rate, formerly: ["tags"] }, 3)
  expect last_reasons(catalog_of([saver, tags]), history_of([(0, :session)]), day(1)) == []
}

test "a prompt that's left out still saves up, and then keeps its points" {
  catalog = with_gap([after_days(Prompt { ..rate, cost: 8 }, 14), tags])
  history = history_of([(0, :session)])
  only = Set.of<Name>(["tags"])
  expect decide(catalog, history, day(14) - 1us, only)
    == :wait([Waiting { prompt: "tags", reasons: [:saving_up("rate", day(14))] }])
  expect decide(catalog, history, each(day(14), day(9999)), only)
    == :wait([Waiting { prompt: "tags", reasons: [:keeping_points("rate")] }])
}

test "a tip may take the gap, and the points that a free prompt can spare" {
  saver = after_days(rate, 14)
  catalog = with_gap([saver, tags, sync])
  var history = history_of([(0, :session), (3, shown("welcome", 2))])
  expect ask(catalog, edit history, "laptop", day(14), Set.of([tags.id]))
    == :wait([Waiting { prompt: "tags", reasons: [:keeping_points("rate")] }])
  expect ask(catalog, edit history, "laptop", day(14), Set.of([tags.id, sync.id])) == :show(sync)
  expect tolerance(catalog, history, day(14)) == 7
  expect ask(catalog, edit history, "laptop", day(15), Set.of([saver.id])) == :show(saver)
  expect tolerance(catalog, history, day(15)) == 1
}

test "kept points are named among the saved ones, and hold no earlier or retired prompt" {
  news = Prompt { ..prompt_of("news", :tip), cost: 3, needs: Needs { sessions: 3 } }
  catalog = with_gap([
    news,
    after_days(rate, 14),
    after_days(Prompt { ..poll, cost: 5 }, 21),
    Prompt { ..tags, cost: 3, needs: Needs { sessions: 2 } },
    Prompt { ..sync, cost: 3 },
  ])
  history = history_of([(0, :session), (3, shown("welcome", 2)), (4, :used("sync"))])
  expect decide(catalog, history, day(14), Set.of([news.id, tags.id, sync.id])) == :wait([
    Waiting { prompt: "news", reasons: [:needs_sessions(1, 3)] },
    Waiting {
      prompt: "tags",
      reasons: [:needs_sessions(1, 2), :keeping_points("rate"), :saving_up("poll", day(21))],
    },
    Waiting { prompt: "sync", reasons: [:discovered("sync")] },
  ])
}

test "a prompt keeps its points while another keeps its own, but not while another saves up" {
  dear = Prompt { ..poll, cost: 10 }
  history = history_of([(0, :session)])
  only = Set.of([tags.id])
  expect decide(catalog_of([Prompt { ..rate, cost: 8 }, dear, tags]), history, day(1), only)
    == :wait([
      Waiting { prompt: "tags", reasons: [:keeping_points("rate"), :keeping_points("poll")] },
    ])
  expect decide(catalog_of([after_days(rate, 20), dear, tags]), history, day(1), only)
    == :show(tags)
}

test "a rating request that has saved up is on time, though the tips' place asks first each day" {
  first = after_days(rate, 14)
  tips = List.filled_by(12, i => Prompt { ..prompt_of("tip{i}", :tip), cost: 2 })
  catalog = each(catalog_of([first] + tips), with_gap([first] + tips))
  var history = History.new(), days_shown = List<Int>()
  for number in 1..=15 {
    history.record(Event { at: day(number), browser: "laptop", what: :session })
    _ = ask(catalog, edit history, "laptop", day(number), Set.of(tips.map(tip => tip.id)))
    if ask(catalog, edit history, "laptop", day(number) + 15m, Set.of([first.id])) is :show(_) {
      days_shown.push(number)
    }
  }

  expect days_shown == [15]
}
