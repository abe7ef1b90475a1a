import ./builders { day, history_of, shown }
import ./reason
import ./report

const prompts = `
  {
    "budget": { "points": 5, "window": "30d" },
    "quiet_after_error": "2d",
    "prompts": [
      { "id": "rate", "kind": "rating", "cost": 3 },
      { "id": "poll", "kind": "survey", "cost": 1, "needs": { "uses": { "a\tb": 1 } } }
    ]
  }
  `

// The module takes no time in 1970, so these tests start on the day that's 1 January 2027.
const jan_1 = 20_819

const last_ms = (1 << 59) / 1000

fn raw(source: Str) -> json.RawJson { json.RawJson.read_json(source) else panic("not JSON") }

test "decide only looks, and ask spends the budget" {
  var history = History.new()
  offer = Answer { show: "rate", waiting: [], tolerance: 5, budget: 5 }
  expect history.decide(prompts, day(jan_1)) == offer
  expect history.to_json() == `{"events":[]}`
  expect history.ask(prompts, "laptop", day(jan_1)) == Answer { ..offer, tolerance: 2 }
  expect history.log == history_of([(jan_1, shown("rate", 3, :rating))])
}

test "decide and ask choose from just the ids that they're given" {
  var history = History.from_json(history_of([(jan_1, :used("a\tb"))]).to_json())
  offer = Answer { show: "poll", waiting: [], tolerance: 5, budget: 5 }
  expect history.decide(prompts, day(jan_1 + 1), ["poll", "rate"])
    == Answer { ..offer, show: "rate" }
  expect history.decide(prompts, day(jan_1 + 1), ["poll"]) == offer
  expect history.ask(prompts, "laptop", day(jan_1 + 1), ["poll"])
    == Answer { ..offer, tolerance: 4 }

  snoozed = Reason { words: "snoozed until 2027-01-09T00:00:00.000Z", until: day(jan_1 + 8) }
  expect history.ask(prompts, "laptop", day(jan_1 + 2), ["poll", "poll"]) == Answer {
    show: none,
    waiting: [Waiting { prompt: "poll", reasons: [snoozed] }],
    tolerance: 4,
    budget: 5,
  }

  expect history.log == history_of([(jan_1, :used("a\tb")), (jan_1 + 1, shown("poll", 1, :survey))])
}

test "a plan is data, and leaves the history as it was" {
  history = History.from_json(history_of([(jan_1, :used("a\tb"))]).to_json())
  first = Offer { day: 1, at: day(jan_1 + 1), prompt: "rate" }
  passed_over = Reason { words: "passed over for rate", until: none }
  expect history.plan(prompts, "laptop", 1, day(jan_1 + 1)) == Preview {
    showings: [first],
    never_shown: [Waiting { prompt: "poll", reasons: [passed_over] }],
  }

  expect history.plan(prompts, "laptop", 99, day(jan_1 + 1), :accepted) == Preview {
    showings: [first, Offer { day: 2, at: day(jan_1 + 2), prompt: "poll" }],
    never_shown: [],
  }

  expect history.log == history_of([(jan_1, :used("a\tb"))])
}

test "each reason has the command's words, and its date" {
  var history = History.new()
  history.record(raw(`{"used":"search"}`), "laptop", day(jan_1))
  history.merge(history_of([(jan_1 + 1, :error)], "phone").to_json())
  expect history.log.events.size == 2

  quiet = Reason {
    words: "quiet after an error until 2027-01-04T00:00:00.000Z",
    until: day(jan_1 + 3),
  }

  unearned = Reason { words: "not earned: 0 of 1 uses of a\u{FFFD}b", until: none }
  expect History.from_json(history.to_json()).decide(prompts, day(jan_1 + 2)) == Answer {
    show: none,
    waiting: [
      Waiting { prompt: "rate", reasons: [quiet] },
      Waiting { prompt: "poll", reasons: [unearned, quiet] },
    ],
    tolerance: 5,
    budget: 5,
  }
}

test "any reason is worded as the command prints it, and dated as its words are" (
  why: reason.Reason,
) {
  waiting = decision.Waiting { prompt: "rate", reasons: [why] }
  [given] = in_words(waiting).reasons else panic("not one reason")
  expect report.text(Outcome { decision: :wait([waiting]), tolerance: 0, budget: 0 })
    == "wait\n  rate: {given.words}\ntolerance: 0 of 0\n"

  // These are the reasons that quote a name, which could hold any words.
  if why is :opted_out(_)
      | :discovered(_)
      | :needs_uses(_, _, _)
      | :needs_update(_)
      | :keeping_points(_)
      | :passed_over(_) {
    expect given.until is none
  } else {
    expect (why.until() is some(at) and given.words.contains("until {at}"))
      == given.words.contains("until")
    expect given.until
      == why.until().map(at => Moment.from_ms(min(at.micros().ceil_div(1000), last_ms)))
  }
}

test "a wait that outlasts the calendar is dated at its last whole millisecond" {
  history = History.from_json(history_of([(jan_1, :error)]).to_json())
  answer = history.decide(prompts.replace(`"2d"`, `"30000y"`), day(jan_1 + 1))
  expect answer.waiting[0].reasons[0].until == Moment.from_ms(last_ms)
}

test "what's refused says what's wrong, and changes nothing" {
  var history = History.from_json(history_of([(jan_1, :session)]).to_json())
  before = history.to_json()
  expect History.from_json("\{") fails Invalid.history("must be JSON, but ends too soon")
  expect history.merge("\{") fails Invalid.history(_)
  expect history.decide("\{", day(jan_1)) fails Invalid.catalog(_)
  expect history.decide("\{", day(jan_1), ["rate"]) fails Invalid.catalog(_)
  expect history.plan("\{", "laptop", 1, day(jan_1)) fails Invalid.catalog(_)
  expect history.ask(
    prompts.replace(`"cost": 3`, `"cost": 6`),
    "laptop",
    day(jan_1),
  ) fails Invalid.catalog("a prompt costs more than the whole budget")
  expect history.record(raw(`{"used":""}`), "laptop", day(jan_1)) fails Invalid.activity(
    `"used": can't be empty`
  )
  expect history.to_json() == before
}

test "a showing that's told again with less of what ask saved is paid for once" {
  catalog = `
    {
      "budget": { "points": 10, "window": "30d" },
      "quiet_after_error": "3d",
      "prompts": [
        { "id": "stars", "formerly": ["rate"], "kind": "rating", "cost": 4, "max_showings": 2 }
      ]
    }
    `

  var history = History.new()
  expect history.ask(catalog, "laptop", day(jan_1)).show == "stars"
  if each(false, true) {
    history.merge(history_of([(jan_1, shown("stars", 4))]).to_json())
  } else {
    history.record(
      raw(`{"shown":{"prompt":"stars","cost":4,"kind":"rating"}}`),
      "laptop",
      day(jan_1),
    )
  }

  expect history.decide(catalog, day(jan_1 + 8))
    == Answer { show: "stars", waiting: [], tolerance: 6, budget: 10 }
}
