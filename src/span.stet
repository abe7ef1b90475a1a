// Lengths of time, as a catalog writes them: "90m", "36h" or "2w".
import time

pub data Span { length: Duration } where length >= 0s

pub Span is Shown, FromText {
  misfit = "must be a length of time, such as 90m, 36h or 14d"

  fn text(self) -> Text { time.format_duration(@length) }

  fn read(text: Str) -> Span? {
    length = try time.parse_duration(text)
    if length >= 0s { Span { length } } else { none }
  }
}

pub const no_time = Span { length: 0s }

pub fn Span.of_days(days: Size) -> Span { Span { length: 24h * days } }

// Stops growing at the longest Duration, which is tens of thousands of years.
pub fn Span.doubled(self, times: Size) -> Span {
  claim result.length >= @length
  claim result.length.micros() == min(@length.micros() * Int(2).power(times), 1 << 60)

  var length = @length
  for done in 0..times {
    invariant length.micros() == min(@length.micros() * Int(2).power(done), 1 << 60)

    length += length
  }

  Span { length }
}

// Returns true until this long after the start. That includes any time before the start, so a wait
// that was begun by a browser whose clock is ahead is already in force. A span of no time
// means that there's no wait, so it never runs.
pub fn Span.is_running(self, start: Moment, now: Moment) -> Bool {
  @length > 0s and now - start < @length
}

// Returns when a wait ends, or none if it's over or never began.
pub fn Span.pending_end(self, start: Moment?, now: Moment) -> Moment? {
  began = try start
  if @is_running(began, now) { began + @length } else { none }
}

expect Span.read("1w2d") == Span { length: 216h }
expect Span.read("-1h") is none
expect Span.read("soon") is none
expect Span.of_days(3).doubled(2) == Span.of_days(12)
expect Span.of_days(3).doubled(1000).length > Span.of_days(10_000_000).length

test "a wait is in force before its start, and is over at its end" {
  start = Moment.epoch()
  hour = Span { length: 1h }
  expect hour.pending_end(start, start + each(-5h, 0s, 1h - 1us)) == start + 1h
  expect hour.pending_end(start, start + 1h) is none
  expect hour.pending_end(none, start) is none
  expect no_time.pending_end(start, start - 5h) is none
}
