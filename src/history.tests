import json

fn event(browser: Name, second: u8, what: Activity) -> Event {
  Event { at: Moment.from_seconds(second), browser, what }
}

fn merged(take first: History, second: History) -> History {
  first.merge(second)
  first
}

test "the same activity counts again in another browser or at another time" {
  var history = History.new()
  history.record(event("laptop", 1, :session))
  history.record(event("laptop", 1, :session))
  expect history.events.size == 1

  history.record(event("phone", 1, :session))
  history.record(event("laptop", 2, :session))
  expect history.events.size == 3
}

test "record leaves out only a bare copy of a showing, and merge leaves out none" {
  bare = Showing { prompt: "stars", cost: 2 }
  saved = event("laptop", 1, :shown(Showing { ..bare, kind: :rating, formerly: ["rate"] }))
  (showing, is_recorded): (Showing, Bool) = each(
    (bare, false),
    (Showing { ..bare, kind: :rating }, true),
    (Showing { ..bare, formerly: ["rate"] }, true),
  )

  again = event("laptop", 1, :shown(showing))
  var recorded = History.of([saved])
  recorded.record(again)
  expect recorded.events.has(again) == is_recorded

  both = merged(History.of([saved]), History.of([again]))
  expect both.events.keys() == [saved, again]
  expect both.encounters() == [event("laptop", 1, :shown(bare))]
  expect recorded.encounters() == both.encounters()
}

test "merges can be repeated, and made in any order" (
  common: List<Event>,
  a: List<Event>,
  b: List<Event>,
) {
  laptop = History.of(common + a)
  phone = History.of(b + common)
  both = merged(laptop, phone)
  expect both.events == Set.of(common + a + b)
  expect merged(phone, laptop) == both
  expect merged(both, phone).to_json() == both.to_json()
  expect merged(both, both).to_json() == both.to_json()
}

test "a history reads back as it was written" (events: List<Event>) {
  history = History.of(events)
  expect History.from_json(history.to_json()) == history
}

fn with_activity(what: Str) -> Text {
  `{"events":[{"at":"1970-01-01T00:00:01Z","browser":"laptop","what":` + what + "}]}"
}

test "each activity is read from JSON" {
  (written, what): (Str, Activity) = each(
    (`"session"`, :session),
    (`{"used":"search"}`, :used("search")),
    (`"error"`, :error),
    (`{"updated":"2.0"}`, :updated("2.0")),
    (`{"shown":{"prompt":"rate","cost":5}}`, :shown(Showing { prompt: "rate", cost: 5 })),
    (`{"accepted":"rate"}`, :accepted("rate")),
    (`{"snoozed":"rate"}`, :snoozed("rate")),
    (`{"dismissed":"rate"}`, :dismissed("rate")),
    (`{"opted_out":"everything"}`, :opted_out(:everything)),
    (`{"opted_out":{"kind":"survey"}}`, :opted_out(:kind(:survey))),
    (`{"opted_out":{"prompt":"rate"}}`, :opted_out(:prompt("rate"))),
  )

  expect History.from_json(with_activity(written)) == History.of([event("laptop", 1, what)])
}

test "a showing is saved with only what it has" {
  written = each(
    `{"shown":{"prompt":"stars","cost":2}}`,
    `{"shown":{"prompt":"stars","cost":2,"kind":"tip"}}`,
    `{"shown":{"prompt":"stars","cost":2,"formerly":["rate"]}}`,
  )

  expect History.from_json(with_activity(written)).to_json().contains(written)
}

test "what isn't understood is refused, and not skipped" {
  source = each(
    with_activity(`"muted"`),
    with_activity(`{"opted_out":{"kind":"poll"}}`),
    with_activity(`{"used":""}`),
    with_activity(`{"shown":{"prompt":"rate","cost":-1}}`),
    with_activity(`{"shown":{"prompt":"rate","cost":1,"formerly":[""]}}`),
    with_activity(`{"shown":{"prompt":"rate","cost":1,"kind":"poll"}}`),
    `{"events":[],"muted":true}`,
    `{}`,
    "",
  )

  expect History.from_json(source) fails json.Error { .. }
}

// Returns a history in JSON, with an error at each of these times.
fn errors_at(times: [Str]) -> Text {
  events = times.map(time => `{"at":` + time + `,"browser":"laptop","what":"error"}`)
  `{"events":[` + events.join(",") + "]}"
}

test "a time is text with a zone, or a number of milliseconds" {
  (written, seconds): (Str, Int) = each(
    (`"2027-01-01T00:00:00Z"`, 1_798_761_600),
    (`"2027-01-01T02:00:00+02:00"`, 1_798_761_600),
    (`"1970-01-01T00:00:00Z"`, 0),
    ("1798761600000", 1_798_761_600),
    ("100000000000", 100_000_000),
  )

  expect History.from_json(errors_at([written]))
    == History.of([Event { at: Moment.from_seconds(seconds), browser: "laptop", what: :error }])
}

test "a time in seconds is refused, and not read as 1970" {
  seconds = each("1798761600", "1798761600.5", "99999999999", "0", "-1")
  other = each("1798761600000", `"2027-01-01T00:00:00Z"`)
  expect History.from_json(errors_at([seconds])) fails json.Error { path: "events[0].at", .. }
  expect History.from_json(errors_at([other, seconds])) fails json.Error {
    path: "events[1].at",
    ..,
  }
}

test "an early time that's text doesn't make a number of milliseconds wrong" {
  history = History.from_json(errors_at([`"1970-01-01T00:00:00Z"`, "1798761600000"]))
  expect history.events.map(event => event.at.seconds()) == [0, 1_798_761_600]
}

type Written = early_text | recent_text | milliseconds | seconds

test "each time is judged by how it's written, whatever the others are" (
  times: List<(Written, u16)>,
) {
  moments = times.map(
    ((form, n)) => Moment.from_seconds(
      if form is :early_text { Int(n) } else { 1_798_761_600 + Int(n) }
    )
  )
  written = List.filled_by(times.size, i => match times[i].0 {
    :early_text | :recent_text => "\"{moments[i]}\""
    :milliseconds => "{moments[i].ms()}"
    :seconds => "{moments[i].seconds()}"
  })

  source = errors_at(written.map(time => time[..]))
  if times.find_where(time => time.0 is :seconds) is some(i) {
    path = "events[{i}].at"
    _ = History.from_json(source) catch e {
      expect e.path == path
      return
    }

    panic("a time in seconds was accepted")
  }

  expect History.from_json(source)
    == History.of(moments.map(at => Event { at, browser: "laptop", what: :error }))
}

test "a time in microseconds, in quoted digits or with no zone is refused" {
  written = each("1798761600000000", `"1798761600"`, `"2027-01-01"`, `"2027-01-01T00:00:00"`)
  expect History.from_json(errors_at([written])) fails json.Error { path: "events[0].at", .. }
}
