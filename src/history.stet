// What a user has done, in any number of browsers. A history only ever grows.
import cli
import json { Json }
import ./promises

// Names a prompt, a feature, a version or a browser. Names are compared exactly.
pub type Name = Text where not it.is_empty(), "can't be empty"

// An amount of annoyance.
pub type Points = u32

pub type Kind = tip | survey | rating

// What a choice never to be asked again covers.
pub type Scope = everything | kind(Kind) | prompt(id: Name)

// The cost is kept with the showing, so that an update that removes a prompt or makes it cheaper
// doesn't refund the annoyance that it has caused.
pub data Showing {
  prompt: Name,
  cost: Points,
  // What the catalog said of the prompt then, since another catalog may say otherwise.
  kind: Kind? = none,
  formerly: List<Name> = [],
}

Showing is Json { omits_defaults = true }

// Only `ask` has a catalog to take those from.
Showing is cli.Cli {
  skip kind
  skip formerly
}

pub type Activity =
  | session
  | used(feature: Name)
  | error
  | updated(version: Name)
  | shown(Showing)
  | accepted(prompt: Name)
  | snoozed(prompt: Name)
  | dismissed(prompt: Name)
  | opted_out(Scope)

pub Activity is Json

// Returns the id of the prompt that was shown, accepted, snoozed or dismissed.
pub fn Activity.prompt(self) -> read Name? {
  match self {
    :shown(showing) => showing.prompt
    :accepted(id) | :snoozed(id) | :dismissed(id) => id
    :session | :used(_) | :error | :updated(_) | :opted_out(_) => none
  }
}

// Returns the id of the prompt that was accepted, snoozed, dismissed or refused for good.
pub fn Activity.answered(self) -> read Name? {
  match self {
    :accepted(id) | :snoozed(id) | :dismissed(id) | :opted_out(:prompt(id)) => id
    :session | :used(_) | :error | :updated(_) | :shown(_) | :opted_out(_) => none
  }
}

pub fn Activity.opt_out(self) -> Scope? {
  if self is :opted_out(scope) { scope } else { none }
}

// An event has no id besides its fields, so two histories can't disagree about one.
pub data Event { at: Moment, browser: Name, what: Activity }

// Leaves out a showing's kind and former ids, which are all that its copies can differ in.
fn Event.bare(self) -> Event {
  :shown(showing) = @what else return self
  Event { ..self, what: :shown(Showing { prompt: showing.prompt, cost: showing.cost }) }
}

// One showing can be told more than once, with more or less of its kind and former ids. Such copies
// may lie side by side here, since each can say something that the others lack. `encounters` is the
// one place that makes them count once.
pub type History { pub readonly events: Set<Event> = Set() }

pub fn History.new() -> History { History {} }

pub fn History.of(events: [Event]) -> History {
  claim every event: Event { result.events.has(event) == events.has(event) }

  History { events: Set.of(events) }
}

// Keeps the event as it is, unless that very event is here. `record` and `merge` both end here.
internal fn History.add(edit self, event: Event) {
  claim every other: Event {
    @events.has(other) == (other == event or (old @events).has(other))
  }

  @events.add(event)
}

// Adds an event that has just happened. A caller may report the showing that `ask` has saved, with
// only its id and cost. Leaving that out keeps the saved history short, and no count relies on it.
pub fn History.record(edit self, event: Event) {
  claim @events.has(event) or event.what is :shown(_)
  claim every other: Event {
    @events.has(other)
      == ((old @events).has(other)
        or (other == event and not (old @events).any(saved => promises.counted_as(saved) == event)))
  }

  if not @is_bare_copy(event) { @add(event) }
}

// The event is a showing that's already here, told with neither a kind nor a former id.
fn History.is_bare_copy(self, event: Event) -> Bool {
  event.what is :shown(showing)
    and showing.kind is none
    and showing.formerly.is_empty()
    and @events.any(
      saved => saved.what is :shown(_) and saved.at == event.at and saved.bare() == event
    )
}

// Adds the events of another history that this one lacks. That includes bare copies, so that two
// browsers end up with the same events, whichever merges first.
pub fn History.merge(edit self, other: History) {
  claim every event: Event {
    @events.has(event) == ((old @events).has(event) or other.events.has(event))
  }

  claim if (old @events).has_all(other.events) { identical(self, old self) }

  for event in other.events {
    if not @events.has(event) { @add(event) }
  }
}

// Returns every showing of a prompt, and every answer to one. Count these and not the events, since
// each showing is here once, however many copies it has.
pub fn History.encounters(self) -> List<Event> {
  claim result == promises.encounters(self)

  var found = Set<Event>()
  for done, event in @events {
    invariant found.keys() == promises.encounters_in(@events.keys()[..done])

    if event.what.prompt() is not none { found.add(event.bare()) }
  }

  found.keys()
}

// A list and not a Set, so that an event that's written twice is read, and counts once.
data SavedHistory { events: List<Event> }

SavedHistory is Json { is_saved = true }

pub fn History.to_json(self) -> Text { json.encode(SavedHistory { events: @events.keys() }) }

// The earliest time that's taken as a count of milliseconds, whether it's a number in a history or
// a Date that's given to the module. One that was meant as seconds falls before this, in March
// 1973, for any year up to 5138.
pub const earliest_time_in_ms = Moment.from_ms(100_000_000_000)

fn refuse_seconds(source: [u8], events: [Event]) {
  document = json.parse(source)
  for index, event in events {
    if event.at >= earliest_time_in_ms { continue }
    written = document.at("events").item(index).at("at")
    if written.value() is :number(_) {
      fail written.error("is before March 1973, since a number counts milliseconds and not seconds")
    }
  }
}

// Refuses anything that it doesn't know. A newer version may have written it, and skipping it could
// lose a choice not to be asked. It also refuses times in seconds, which would end waits early.
pub fn History.from_json(source: [u8]) -> History {
  events = json.decode_saved<SavedHistory>(source).events
  if events.any(event => event.at < earliest_time_in_ms) {
    // The strict reader takes no number for a time, so what it accepts needs no closer look.
    _ = json.decode_strict<SavedHistory>(source) catch _ { refuse_seconds(source, events) }
  }

  History.of(events)
}

pub proof fn saving_loses_nothing(history: History, event: Event) {
  claim History.from_json(history.to_json()).events.has(event) == history.events.has(event)
}
