// These tests run the real main on a simulated machine.
import tasks
import server/scenarios {
  CommandResult, check_all_or_nothing, check_concurrent, read_file, run_command, write_file,
}
import ./builders { day, history_of, shown }

const prompts = `
  {
    "budget": { "points": 5, "window": "30d" },
    "quiet_after_error": "2d",
    "prompts": [{ "id": "rate", "kind": "rating", "cost": 3 }]
  }
  `

const renamed = `
  {
    "budget": { "points": 5, "window": "30d" },
    "quiet_after_error": "2d",
    "prompts": [{ "id": "stars", "formerly": ["rate"], "kind": "rating", "cost": 3 }]
  }
  `

const saving: [u8] = embed "../examples/saving.json"

const places = `
  {
    "budget": { "points": 10, "window": "30d" },
    "quiet_after_error": "3d",
    "gap": "1d",
    "prompts": [
      { "id": "rate", "kind": "rating", "cost": 6, "formerly": ["stars"] },
      { "id": "tags", "kind": "tip", "teaches": "tags", "cost": 2 },
      { "id": "sync", "kind": "tip", "teaches": "sync", "cost": 2 },
      { "id": "poll", "kind": "survey", "cost": 4, "needs": { "sessions": 5 } }
    ]
  }
  `

const laptop = history_of([(0, :session), (1, :used("search"))])
const phone = history_of([(2, :opted_out(:kind(:rating)))], "phone")
const tablet = history_of([(1, shown("rate", 3)), (3, :error)], "tablet")

fn with_tool(scene: fn()) {
  surveys = prompts.replace("rating", "survey")
  laptop_json = laptop.to_json()
  phone_json = phone.to_json()
  tablet_json = tablet.to_json()
  scenarios.run(
    main,
    autostart: false,
    files: [
      ("prompts", prompts),
      ("renamed", renamed),
      ("surveys", surveys),
      ("saving", saving),
      ("places", places),
      ("empty", `{"events": []}`),
      ("laptop", laptop_json),
      ("phone", phone_json),
      ("tablet", tablet_json),
      ("torn", `{"events":[`),
      ("seconds", `{"events":[{"at":1798761600,"browser":"laptop","what":"error"}]}`),
    ],
    scene,
  )
}

fn saved(name: Str) -> History {
  History.from_json(read_file(name) else panic("no such file"))
}

fn failure(message: Str) -> CommandResult {
  CommandResult { exit_code: 1, stderr: "when-to-ask: {message}\n" }
}

fn printing(lines: [Str]) -> CommandResult { CommandResult { stdout: lines.join("\n") + "\n" } }

// Returns a history in JSON. Takes the time, the browser and the JSON of each event.
fn json_of(events: [(Str, Str, Str)]) -> Text {
  written = events.map(
    ((at, browser, what)) => "\{\"at\": \"{at}\", \"browser\": \"{browser}\", \"what\": {what}}"
  )
  `{"events": [` + written.join(", ") + "]}"
}

test "record starts a history, and a retry counts once" with scenarios {
  (words, what): (Str, Activity) = each(
    ("session", :session),
    ("error", :error),
    ("used search", :used("search")),
    ("updated 2.0", :updated("2.0")),
    ("shown --prompt rate --cost 5", shown("rate", 5)),
    ("accepted rate", :accepted("rate")),
    ("snoozed rate", :snoozed("rate")),
    ("dismissed rate", :dismissed("rate")),
    ("opted-out everything", :opted_out(:everything)),
    ("opted-out kind survey", :opted_out(:kind(:survey))),
    ("opted-out prompt rate", :opted_out(:prompt("rate"))),
  )

  with_tool(
    () => for _ in 0..2 {
      expect run_command("record new --browser laptop --at 1970-01-02T00:00:00Z {words}")
        == CommandResult {}
      expect saved("new") == history_of([(1, what)])
    }
  )
}

test "merge takes in the others, and a second merge changes nothing" with scenarios {
  with_tool(() => {
    expect run_command("merge laptop phone") == CommandResult {}
    expect saved("laptop").events == laptop.events.union(phone.events)
    expect saved("phone") == phone

    once = read_file("laptop")
    expect run_command("merge laptop phone laptop phone") == CommandResult {}
    expect read_file("laptop") == once
  })
}

test "merge keeps what each of several histories brings, wherever the opt-out is" with scenarios {
  (target, others): (Str, Str) = each(
    ("laptop", "phone tablet"),
    ("laptop", "tablet phone"),
    ("phone", "laptop tablet"),
    ("new", "phone laptop tablet"),
    ("new", "laptop phone tablet"),
    ("new", "laptop tablet phone"),
  )

  with_tool(() => {
    expect run_command("merge {target} {others}") == CommandResult {}
    expect saved(target).events == laptop.events.union(phone.events).union(tablet.events)
    expect run_command("ask prompts {target} --browser laptop").stdout
      == "wait\n  rate: the user chose never to see a rating prompt\ntolerance: 5 of 5\n"
  })
}

test "an answer under a new id holds in a browser that has the older catalog" with scenarios {
  (answer, reason): (Str, Str) = each(
    ("opted-out prompt stars", "the user chose never to see stars again"),
    ("accepted stars", "the user has already accepted it"),
    ("dismissed stars", "backing off until 1970-03-02T00:00:00.000Z, after 1 dismissal"),
  )

  with_tool(() => {
    expect run_command("ask renamed laptop --browser laptop --at 1970-01-05T00:00:00Z").stdout
      == "show stars\ntolerance: 2 of 5\n"
    expect run_command("record laptop --browser laptop --at 1970-02-16T00:00:00Z {answer}")
      == CommandResult {}
    expect run_command("merge tablet laptop") == CommandResult {}
    expect run_command("decide prompts tablet --at 1970-03-01T00:00:00Z").stdout
      == "wait\n  rate: {reason}\ntolerance: 5 of 5\n"
  })
}

test "an opt-out by kind holds for a prompt that was shown as that kind" with scenarios {
  catalog = each("prompts", "renamed")
  with_tool(() => {
    expect run_command("ask {catalog} laptop --browser laptop").stdout.starts_with("show")
    expect run_command("record laptop --browser laptop opted-out kind rating") == CommandResult {}
    expect tasks.sleep(24h * 60) is :woke
    expect run_command("decide surveys laptop").stdout
      == "wait\n  rate: the user chose never to see a rating prompt\ntolerance: 5 of 5\n"
  })
}

test "ask saves the kind and any former ids, and a merge keeps them" with scenarios {
  (catalog, written): (Str, Str) = each(
    ("prompts", `{"shown":{"prompt":"rate","cost":3,"kind":"rating"}}`),
    ("renamed", `{"shown":{"prompt":"stars","cost":3,"kind":"rating","formerly":["rate"]}}`),
  )

  with_tool(() => {
    expect run_command("ask {catalog} laptop --browser laptop").exit_code == 0
    expect run_command("merge phone laptop") == CommandResult {}
    expect read_file("phone") is some(text) and text.contains(written)
  })
}

test "recording the showing that ask saved doesn't count it again" with scenarios {
  (words, added): (Str, Int) = each(
    ("--browser laptop --at 1970-01-05T00:00:00Z shown --prompt stars --cost 3", 0),
    ("--browser tablet --at 1970-01-05T00:00:00Z shown --prompt stars --cost 3", 1),
    ("--browser laptop --at 1970-01-05T00:00:01Z shown --prompt stars --cost 3", 1),
    ("--browser laptop --at 1970-01-05T00:00:00Z shown --prompt rate --cost 3", 1),
    ("--browser laptop --at 1970-01-05T00:00:00Z shown --prompt stars --cost 2", 1),
  )

  with_tool(() => {
    expect run_command("ask renamed laptop --browser laptop --at 1970-01-05T00:00:00Z").exit_code
      == 0
    asked = saved("laptop")
    expect run_command("record laptop {words}") == CommandResult {}
    expect saved("laptop").events.has_all(asked.events)
    expect saved("laptop").events.size == asked.events.size + added
  })
}

test "merged copies of showings count once, and a copy's kind still refuses the prompt"
    with scenarios {
  catalog = `
    {
      "budget": { "points": 10, "window": "30d" },
      "quiet_after_error": "3d",
      "prompts": [
        { "id": "rate", "kind": "survey", "cost": 4 },
        { "id": "poll", "formerly": ["quiz"], "kind": "survey", "cost": 2, "max_showings": 2 }
      ]
    }
    `

  poll = history.Showing { prompt: "poll", cost: 2, kind: :survey, formerly: ["quiz"] }
  first = history_of([(0, shown("rate", 4)), (0, :opted_out(:kind(:rating))), (2, :shown(poll))])
  second = history_of([(0, shown("rate", 4, :rating)), (2, shown("poll", 2, :survey))])
  (target, other): (Str, Str) = each(("first", "second"), ("second", "first"))
  with_tool(() => {
    write_file("catalog", catalog)
    write_file("first", first.to_json())
    write_file("second", second.to_json())
    expect run_command("merge {target} {other}") == CommandResult {}
    expect run_command("decide catalog {target} --at {day(4)}").stdout.lines() == [
      "wait",
      "  rate: the user chose never to see a rating prompt",
      "  poll: snoozed until 1970-01-10T00:00:00.000Z",
      "tolerance: 4 of 10",
    ]
  })
}

test "a history that can't be read is reported, and nothing is saved" with scenarios {
  with_tool(() => {
    torn = failure("torn: must be JSON, but ends too soon")
    expect run_command("record torn --browser laptop session") == torn
    expect run_command("merge laptop phone torn") == torn
    expect run_command("merge laptop phone gone") == failure(`"gone": no such file or folder`)
    expect read_file("torn") == `{"events":[`
    expect saved("laptop") == laptop
  })
}

test "decide only looks, and ask spends the budget" with scenarios {
  at = "--at 1970-01-05T00:00:00Z"
  with_tool(() => {
    expect run_command("decide prompts laptop {at}")
      == CommandResult { stdout: "show rate\ntolerance: 5 of 5\n" }
    expect saved("laptop") == laptop
    expect run_command("ask prompts laptop --browser laptop {at}")
      == CommandResult { stdout: "show rate\ntolerance: 2 of 5\n" }
    expect run_command("ask prompts laptop --browser laptop {at}").stdout.lines() == [
      "wait",
      "  rate: snoozed until 1970-01-12T00:00:00.000Z",
      "  rate: over budget until 1970-02-04T00:00:00.000Z: it costs 3, and the tolerance is 2",
      "tolerance: 2 of 5",
    ]
  })
}

test "merged browsers add up their dismissals, and can overdraw the budget" with scenarios {
  catalog = `
    {
      "budget": { "points": 10, "window": "30d", "dismissal_cost": 1 },
      "quiet_after_error": "3d",
      "prompts": [
        { "id": "rate", "kind": "rating", "cost": 6 },
        { "id": "tags", "kind": "tip", "teaches": "tags", "cost": 0 }
      ]
    }
    `

  showing = `{"shown": {"prompt": "rate", "cost": 6}}`
  with_tool(() => {
    write_file("catalog", catalog)
    write_file("laptop", json_of([
      ("2027-01-01T09:00:00Z", "laptop", showing),
      ("2027-01-01T09:01:00Z", "laptop", `{"dismissed": "rate"}`),
    ]))
    write_file("phone", json_of([
      ("2027-01-03T09:00:00Z", "phone", showing),
      ("2027-01-03T09:01:00Z", "phone", `{"dismissed": "rate"}`),
      ("2027-01-11T12:00:00Z", "phone", `"error"`),
    ]))
    expect run_command("merge laptop phone phone") == CommandResult {}
    expect run_command("decide catalog laptop --at 2027-01-12T09:00:00Z") == printing([
      "wait",
      "  rate: backing off until 2027-01-31T09:01:00.000Z, after 2 dismissals",
      "  rate: quiet after an error until 2027-01-14T12:00:00.000Z",
      "  rate: over budget until 2027-02-02T09:00:00.000Z: it costs 6, and the tolerance is -4",
      "  tags: quiet after an error until 2027-01-14T12:00:00.000Z",
      "  tags: over budget until 2027-01-31T09:00:00.000Z: it costs 0, and the tolerance is -4",
      "tolerance: -4 of 10",
    ])
    expect run_command("ask catalog lapotp --browser laptop --at 2027-03-01T09:00:00Z")
      == failure(`"lapotp": no such file or folder`)
  })
}

test "events that are dated after now earn nothing yet" with scenarios {
  catalog = `
    {
      "budget": { "points": 10, "window": "30d" },
      "quiet_after_error": "3d",
      "quiet_after_update": "90m",
      "prompts": [{
        "id": "news", "kind": "tip", "teaches": "news", "cost": 2,
        "needs": { "age": "1d", "uses": { "search": 2 }, "update": "2.0" }
      }]
    }
    `

  with_tool(() => {
    write_file("catalog", catalog)
    write_file("history", json_of([
      ("2027-01-01T09:00:00Z", "laptop", `{"used": "search"}`),
      ("2027-01-05T08:00:00Z", "laptop", `{"updated": "1.9"}`),
      ("2027-01-06T09:00:00Z", "phone", `"session"`),
      ("2027-01-06T09:05:00Z", "phone", `{"used": "search"}`),
    ]))
    expect run_command("decide catalog history --at 2027-01-05T09:00:00Z") == printing([
      "wait",
      "  news: not earned: there has been no session yet",
      "  news: not earned: 1 of 2 uses of search",
      "  news: not earned: there has been no update to 2.0",
      "  news: quiet after an update until 2027-01-05T09:30:00.000Z",
      "tolerance: 10 of 10",
    ])
  })
}

const releases = `
  {
    "budget": { "points": 10, "window": "30d" },
    "quiet_after_error": "3d",
    "prompts": [
      { "id": "rate", "kind": "rating", "cost": 6 },
      { "id": "poll", "kind": "survey", "cost": 4, "max_showings": 1, "again_after_update": true }
    ]
  }
  `

test "a plan brings a survey back once for a version that reaches two browsers" with scenarios {
  with_tool(() => {
    write_file("catalog", releases)
    write_file("history", json_of([
      ("2026-10-01T09:00:00Z", "laptop", `{"accepted": "rate"}`),
      ("2026-11-01T09:00:00Z", "laptop", `{"accepted": "poll"}`),
      ("2027-01-04T08:00:00Z", "laptop", `{"updated": "2.0"}`),
      ("2027-01-20T08:00:00Z", "phone", `{"updated": "2.0"}`),
    ]))
    expect run_command("plan catalog history --browser laptop --days 40 --at 2027-01-02T09:00:00Z")
      == printing([
        "day 3: poll",
        "never shown",
        "  rate: the user has already accepted it",
        "1 showing in 40 days",
      ])
  })
}

test "the widest choice is named, even if it's dated a year ahead" with scenarios {
  with_tool(() => {
    write_file("catalog", releases)
    write_file("history", json_of([
      ("2027-01-01T09:00:00Z", "laptop", `{"opted_out": {"kind": "rating"}}`),
      ("2027-01-02T09:00:00Z", "laptop", `{"updated": "2.0"}`),
      ("2028-01-01T09:00:00Z", "phone", `{"opted_out": "everything"}`),
    ]))
    expect run_command("ask catalog history --browser laptop --at 2027-01-05T09:00:00Z")
      == printing([
        "wait",
        "  rate: the user chose never to be asked anything",
        "  poll: the user chose never to be asked anything",
        "tolerance: 10 of 10",
      ])
  })
}

test "--only names the first of those prompts that's free, or gives just their reasons"
    with scenarios {
  at = "--at 2027-01-02T09:00:00Z"
  with_tool(() => {
    expect run_command("decide places laptop {at}")
      == CommandResult { stdout: "show rate\ntolerance: 10 of 10\n" }
    expect run_command("decide places laptop --only sync {at}")
      == CommandResult { stdout: "show sync\ntolerance: 10 of 10\n" }
    expect run_command(
      "ask places laptop --browser laptop --only sync --only poll --only tags {at}"
    ) == CommandResult { stdout: "show tags\ntolerance: 8 of 10\n" }
    expect saved("laptop").events.difference(laptop.events).map(event => event.what)
      == [shown("tags", 2, :tip)]

    expect run_command(
      "decide places laptop --only poll --only tags --at 2027-01-02T10:00:00Z"
    ).stdout.lines()
      == [
        "wait",
        "  tags: snoozed until 2027-01-09T09:00:00.000Z",
        "  tags: too soon after the last prompt until 2027-01-03T09:00:00.000Z",
        "  poll: not earned: 1 of 5 sessions",
        "  poll: too soon after the last prompt until 2027-01-03T09:00:00.000Z",
        "tolerance: 8 of 10",
      ]
    expect run_command("ask places laptop --browser laptop --at 2027-01-03T09:00:00Z")
      == CommandResult { stdout: "show rate\ntolerance: 2 of 10\n" }
  })
}

test "an id that's given twice counts once, and no other prompt stands in for it" with scenarios {
  with_tool(() => {
    expect run_command("record laptop --browser laptop used tags") == CommandResult {}
    before = read_file("laptop")
    expect run_command("ask places laptop --browser laptop --only tags --only tags")
      == CommandResult {
        stdout: "wait\n  tags: the user has already discovered tags\ntolerance: 10 of 10\n",
      }

    expect read_file("laptop") == before
  })
}

test "an id that isn't a prompt's own is a wrong command line, whatever the history"
    with scenarios {
  command = each("decide", "ask --browser laptop")
  file = each("empty", "torn", "gone")
  (options, id): (Str, Str) = each(
    ("--only sync --only nope", "nope"),
    ("--only stars", "stars"),
    ("--only Tags --only nope", "Tags"),
  )

  with_tool(() => {
    before = read_file(file)
    expect run_command("{command} places {file} {options}") == CommandResult {
      exit_code: 2,
      stderr: "when-to-ask: --only: no prompt in the catalog has the id {id} (see --help)\n",
    }

    expect read_file(file) == before
  })
}

test "without --at, the clock gives the time" with scenarios {
  with_tool(() => {
    expect run_command("record laptop --browser laptop error") == CommandResult {}
    expect run_command("decide prompts laptop").stdout.contains("quiet after an error")
    expect tasks.sleep(49h) is :woke
    expect run_command("ask prompts laptop --browser laptop").stdout.starts_with("show rate\n")
  })
}

test "an event is saved with its browser and the clock's own time" with scenarios {
  (arguments, what): (Str, Activity) = each(
    ("record laptop --browser work error", :error),
    ("ask prompts laptop --browser work", shown("rate", 3, :rating)),
  )

  with_tool(() => {
    before = Clock.now()
    expect run_command(arguments).exit_code == 0
    after = Clock.now()

    [event] = saved("laptop").events.difference(laptop.events).keys() else panic("not one event")
    expect event.browser == "work" and event.what == what
    expect before <= event.at <= after
    expect saved("laptop").events.has_all(laptop.events)
  })
}

test "by the clock, the quiet after an error ends neither early nor late" with scenarios {
  command = each("decide prompts laptop", "ask prompts laptop --browser laptop")
  with_tool(() => {
    expect run_command("record laptop --browser laptop error") == CommandResult {}
    expect tasks.sleep(48h - 10s) is :woke
    expect run_command(command).stdout.starts_with("wait\n  rate: quiet after an error")
    expect tasks.sleep(10s) is :woke
    expect run_command(command).stdout.starts_with("show rate\n")
  })
}

test "nothing is offered from a missing or damaged file" with scenarios {
  command = each("decide", "ask --browser laptop", "plan --browser laptop --days 1")
  with_tool(() => {
    expect run_command("{command} prompts gone") == failure(`"gone": no such file or folder`)
    expect run_command("{command} prompts torn") == failure("torn: must be JSON, but ends too soon")
    expect run_command("{command} torn laptop").exit_code == 1
    expect read_file("gone") is none
  })
}

test "a misspelled field in a catalog is reported" with scenarios {
  with_tool(() => {
    write_file("catalog", prompts.replace(`"cost": 3`, `"cost": 3, "snoze": "30d"`))
    expect run_command("decide catalog empty --at 2027-01-01T09:00:00Z")
      == failure(`catalog: "prompts[0]": line 4: snoze isn't allowed here. Did you mean snooze?`)
  })
}

test "an error that's dated in seconds is reported, and not taken as long past" with scenarios {
  arguments = each(
    "decide prompts seconds --at 2027-01-01T01:00:00Z",
    "ask prompts seconds --browser laptop --at 2027-01-01T01:00:00Z",
    "plan prompts seconds --browser laptop --days 1 --at 2027-01-01T01:00:00Z",
    "merge laptop seconds",
  )

  problem = "is before March 1973, since a number counts milliseconds and not seconds"
  with_tool(() => {
    expect run_command(arguments) == failure(`seconds: "events[0].at": ` + problem)
    expect saved("laptop") == laptop
  })
}

test "each command's help gives its options" with scenarios {
  browser = "  --browser NAME  the browser that this happens in (required)"
  (command, options): (Str, List<Text>) = each(
    (
      "decide",
      [
        "  --at TIME  the time, if it isn't now",
        "  --only ID  a prompt to choose from, if not all of them fit (can be repeated)",
      ],
    ),
    (
      "ask",
      [
        browser,
        "  --at TIME       the time, if it isn't now",
        "  --only ID       a prompt to choose from, if not all of them fit (can be repeated)",
      ],
    ),
    (
      "plan",
      [
        "  --browser NAME  the browser that has a session each day (required)",
        "  --days N        how many days to play (1 to 3650) (required)",
        "  --at TIME       the time of the first day, if it isn't now",
        "  --answer NAME   what the user says to every prompt, if it isn't ignored"
          + " (one of accepted, snoozed, dismissed)",
      ],
    ),
    (
      "record",
      [
        "  --browser NAME    the browser that this happens in (required)",
        "  --at TIME         the time, if it isn't now",
      ],
    ),
    ("merge", []),
  )

  with_tool(() => {
    help = run_command("{command} --help").stdout
    expect help.lines().filter(line => line.starts_with("  --")).join("\n") == options.join("\n")
  })
}

test "a wrong command line exits with 2" with scenarios {
  arguments = each(
    "",
    "merge laptop",
    "record laptop session",
    "record laptop --browser= session",
    "record laptop --browser a --at soon error",
    "record laptop --browser a shown --prompt stars --cost 2 --formerly rate",
    "record laptop --browser a shown --prompt stars --cost 2 --kind rating",
    "record laptop --browser a --only rate session",
    "decide prompts laptop --only",
    "decide prompts laptop --only=",
    "plan prompts laptop --browser a --days 1 --only rate",
    "plan prompts laptop --days 1",
    "plan prompts laptop --browser a",
    "plan prompts laptop --browser a --days 1 --answer ignored",
  )
  with_tool(() => { expect run_command(arguments).exit_code == 2 })
}

test "a plan is from 1 to 3650 days long" with scenarios {
  days = each("0", "-1", "3651", "1.5", "many")
  with_tool(() => {
    refusal = run_command("plan prompts laptop --browser laptop --days {days}")
    expect refusal.exit_code == 2 and refusal.stdout == "" and refusal.stderr.contains("--days")
  })
}

test "plan lists the showings and what's never shown, and saves nothing" with scenarios {
  command = "plan saving empty --browser laptop --at 2027-01-01T09:00:00Z"
  with_tool(() => {
    expect run_command("{command} --days 15").stdout.lines() == [
      "day 2: tags",
      "day 15: rate",
      "never shown",
      "  poll: not earned: 15 of 20 sessions",
      "  sync: passed over for rate",
      "2 showings in 15 days",
    ]
    expect run_command("{command} --days 50 --answer dismissed").stdout.lines() == [
      "day 2: tags",
      "day 15: rate",
      "day 32: tags",
      "day 45: rate",
      "never shown",
      "  poll: over budget until 2027-03-16T09:00:00.000Z: it costs 4, and the tolerance is 0",
      "  poll: saving up for rate until 2027-03-16T09:00:00.000Z",
      "  sync: over budget until 2027-03-03T09:00:00.000Z: it costs 2, and the tolerance is 0",
      "4 showings in 50 days",
    ]
    expect read_file("empty") == `{"events": []}`
  })
}

test "without --at, a plan starts now" with scenarios {
  with_tool(() => {
    expect run_command("record laptop --browser laptop error") == CommandResult {}
    expect run_command("plan prompts laptop --browser phone --days 40 --answer accepted")
      == CommandResult { stdout: "day 3: rate\n1 showing in 40 days\n" }
  })
}

test "a plan shows what record and ask then do" with scenarios {
  answer = each("", "accepted", "snoozed", "dismissed")
  option = if answer == "" { "" } else { " --answer {answer}" }
  with_tool(() => {
    plan = run_command("plan saving tablet --browser phone --days 45 --at {day(2)}{option}").stdout
    var showings = List<Text>()
    for number in 1..=45 {
      source = "tablet --browser phone --at {day(1 + number)}"
      expect run_command("record {source} session") == CommandResult {}
      asked = run_command("ask saving {source}").stdout
      id = asked.lines()[0].strip_prefix("show ") else continue
      showings.push("day {number}: {id}")
      if answer != "" {
        expect run_command("record {source} {answer} {id}") == CommandResult {}
      }
    }

    expect showings.size > 1
    expect plan.lines().filter(line => line.starts_with("day ")).join("\n") == showings.join("\n")
  })
}

table Change | arguments: Str {
  error      | "record laptop --browser laptop --at 1970-01-05T00:00:00Z error"
  opt_out    | "record laptop --browser laptop --at 1970-01-05T00:00:00Z opted-out everything"
  ask        | "ask prompts laptop --browser laptop --at 1970-01-05T00:00:00Z"
  ask_tags   | "ask places laptop --browser laptop --at 1970-01-05T00:00:00Z --only tags"
  ask_sync   | "ask places laptop --browser laptop --at 1970-01-05T00:00:00Z --only sync"
  merge      | "merge laptop phone"
  merge_two  | "merge laptop tablet phone"
}

test "two commands at once act as if one ran after the other" (first: Change, second: Change)
    with scenarios {
  with_tool(() => check_concurrent(first.arguments, second.arguments))
}

test "whatever fails, the history is the old one or the new one" with scenarios {
  change = each(Change.all)
  with_tool(() => check_all_or_nothing(change.arguments))
}
