const valid = `
  {
    "budget": { "points": 10, "window": "30d" },
    "quiet_after_error": "2d",
    "prompts": [
      { "id": "poll", "kind": "survey", "cost": 4, "needs": { "age": "1w", "uses": { "tags": 3 } } },
      { "id": "rate", "formerly": ["stars"], "kind": "rating", "cost": 6 }
    ]
  }
  `

// Returns why the valid catalog is refused after one edit.
fn refusal(from: Str, to: Str) -> Text {
  _ = Catalog.from_json(valid.replace(from, to)) catch e { return "{e}" }
  "accepted"
}

test "a catalog is read from JSON" {
  catalog = Catalog.from_json(valid)
  expect catalog.quiet_after_error.length == 48h
  expect catalog.prompts.map(prompt => prompt.id) == ["poll", "rate"]
  expect catalog.prompts[0].needs
    == Needs { age: Span.of_days(7), uses: Map.of_pairs([("tags", 3)]) }
  expect catalog.prompts[1].is_named(each("rate", "stars"))
  expect not catalog.prompts[1].is_named("poll")
}

test "a mistake in a catalog is refused, with its place" {
  expect refusal(`"2d"`, `"-2d"`)
    == `"quiet_after_error": must be a length of time, such as 90m, 36h or 14d`
  expect refusal(`"poll"`, `"rate"`) == "two prompts have the same id"
  expect refusal(`"cost": 6`, `"cost": 11`) == "a prompt costs more than the whole budget"
  expect refusal(`"30d"`, `"0s"`) == `"budget": the window can't be 0s`
  expect refusal(`"cost": 6`, `"cost": 6, "snooze": "0s"`) == `"prompts[1]": snooze can't be 0s`
  expect refusal(`"cost": 6`, `"cost": 6, "backoff": "0s"`) == `"prompts[1]": backoff can't be 0s`
  expect refusal(`"survey"`, each(`"tip"`, `"survey", "teaches": "tags"`))
    == `"prompts[0]": a tip has to say what it teaches, and only a tip can`
  expect refusal(`"poll"`, `""`) == `"prompts[0].id": can't be empty`
  expect refusal(`"formerly"`, `"formely"`)
    .ends_with("formely isn't allowed here. Did you mean formerly?")
}

test "an id that can't be printed as it is, is refused" {
  id = each(`"po\tll"`, `"poll\n"`, `"\u200fpoll"`)
  expect refusal(`"poll"`, id)
    == `"prompts[0]": an id can't have a control character or a direction mark`
}

test "every field of a catalog is read" {
  catalog = Catalog.from_json(`
    {
      "budget": { "points": 10, "window": "2w", "dismissal_cost": 2 },
      "quiet_after_error": "36h",
      "quiet_after_update": "90m",
      "gap": "45s",
      "prompts": [{
        "id": "tip", "formerly": ["hint"], "kind": "tip", "teaches": "tags", "cost": 10,
        "needs": { "sessions": 4, "age": "1d", "uses": { "search": 5 }, "update": "2.0" },
        "snooze": "2d", "backoff": "3d", "max_showings": 6, "again_after_update": true,
        "save_up": true
      }]
    }
    `)

  expect catalog == Catalog {
    budget: Budget { points: 10, window: Span { length: 336h }, dismissal_cost: 2 },
    quiet_after_error: Span { length: 36h },
    quiet_after_update: Span { length: 90m },
    gap: Span { length: 45s },
    prompts: [
      Prompt {
        id: "tip",
        formerly: ["hint"],
        kind: :tip,
        teaches: "tags",
        cost: 10,
        needs: Needs {
          sessions: 4,
          age: Span { length: 24h },
          uses: Map.of_pairs([("search", 5)]),
          update: "2.0",
        },
        snooze: Span { length: 48h },
        backoff: Span { length: 72h },
        max_showings: 6,
        again_after_update: true,
        save_up: true,
      },
    ],
  }
}

test "a field that's left out has the default that README.md gives" {
  expect Catalog.from_json(`
    {
      "budget": { "points": 10, "window": "30d" },
      "quiet_after_error": "2d",
      "prompts": [{ "id": "rate", "kind": "rating", "cost": 6 }]
    }
    `)
    == Catalog.from_json(`
      {
        "budget": { "points": 10, "window": "30d", "dismissal_cost": 0 },
        "quiet_after_error": "2d", "quiet_after_update": "0s", "gap": "0s",
        "prompts": [{
          "id": "rate", "formerly": [], "kind": "rating", "cost": 6,
          "needs": { "sessions": 0, "age": null, "uses": {}, "update": null },
          "snooze": "7d", "backoff": "14d", "max_showings": 3, "again_after_update": false,
          "save_up": false
        }]
      }
      `)
}

test "a quiet period can't be left out, or given without its unit" {
  expect refusal(`"quiet_after_error": "2d",`, "") == `"quiet_after_error": is needed`
  expect refusal(`"2d"`, "2") == `"quiet_after_error": must be a string`
  expect refusal(`"2d"`, `"2"`)
    == `"quiet_after_error": must be a length of time, such as 90m, 36h or 14d`
}
