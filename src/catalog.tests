const valid = `
  {
    "budget": { "points": 10, "window": "30d" },
    "quiet_after_error": "2d",
    "prompts": [
      { "id": "poll", "kind": "survey", "cost": 4, "needs": { "age": "1w", "uses": { "tags": 3 } } },
      { "id": "rate", "formerly": ["stars"], "kind": "rating", "cost": 6 }
    ]
  }
  `

// Returns why the valid catalog is refused after one edit.
fn refusal(from: Str, to: Str) -> Text {
  _ = Catalog.from_json(valid.replace(from, to)) catch e { return "{e}" }
  "accepted"
}

test "a catalog is read from JSON" {
  catalog = Catalog.from_json(valid)
  expect catalog.quiet_after_error.length == 48h
  expect catalog.prompts.map(prompt => prompt.id) == ["poll", "rate"]
  expect catalog.prompts[0].needs
    == Needs { age: Span.of_days(7), uses: Map.of_pairs([("tags", 3)]) }
  expect catalog.prompts[1].is_named(each("rate", "stars"))
  expect not catalog.prompts[1].is_named("poll")
}

test "a mistake in a catalog is refused, with its place" {
  expect refusal(`"2d"`, `"-2d"`)
    == `"quiet_after_error": must be a length of time, such as 90m, 36h or 14d`
  expect refusal(`"poll"`, `"rate"`) == "two prompts have the same id"
  expect refusal(`"cost": 6`, `"cost": 11`) == "a prompt costs more than the whole budget"
  expect refusal(`"30d"`, `"0s"`) == `"budget": the window can't be 0s`
  expect refusal(`"cost": 6`, `"cost": 6, "snooze": "0s"`) == `"prompts[1]": snooze can't be 0s`
  expect refusal(`"cost": 6`, `"cost": 6, "backoff": "0s"`) == `"prompts[1]": backoff can't be 0s`
  expect refusal(`"survey"`, each(`"tip"`, `"survey", "teaches": "tags"`))
    == `"prompts[0]": a tip has to say what it teaches, and only a tip can`
  expect refusal(`"poll"`, `""`) == `"prompts[0].id": can't be empty`
  expect refusal(`"formerly"`, `"formely"`)
    .ends_with("formely isn't allowed here. Did you mean formerly?")
}
