import json
import ./builders { day }
import ./catalog { Catalog }
import ./history { Event, History, Name }
import ./outcome { decide }
import ./plan { Offer }
import ./reason { Reason }

test "each reason is put in words" {
  until = "until 1970-01-02T00:00:00.000Z"
  (reason, words): (Reason, Text) = each(
    (:opted_out(:everything), "the user chose never to be asked anything"),
    (:opted_out(:kind(:survey)), "the user chose never to see a survey prompt"),
    (:opted_out(:prompt("stars")), "the user chose never to see stars again"),
    (:discovered("tags"), "the user has already discovered tags"),
    (:accepted, "the user has already accepted it"),
    (:shown_enough(3), "it has already been shown 3 times"),
    (:needs_sessions(1, 5), "not earned: 1 of 5 sessions"),
    (:needs_first_session, "not earned: there has been no session yet"),
    (:needs_age(day(1)), "not earned: the user is too new {until}"),
    (:needs_uses("tags", 1, 2), "not earned: 1 of 2 uses of tags"),
    (:needs_update("2.0"), "not earned: there has been no update to 2.0"),
    (:snoozed(day(1)), "snoozed {until}"),
    (:backing_off(1, day(1)), "backing off {until}, after 1 dismissal"),
    (:too_soon(day(1)), "too soon after the last prompt {until}"),
    (:quiet_after_error(day(1)), "quiet after an error {until}"),
    (:quiet_after_update(day(1)), "quiet after an update {until}"),
    (:over_budget(4, -2, day(1)), "over budget {until}: it costs 4, and the tolerance is -2"),
    (:saving_up("poll", day(1)), "saving up for poll {until}"),
    (:keeping_points("poll"), "keeping points for poll"),
    (:passed_over("poll"), "passed over for poll"),
  )

  waiting = Waiting { prompt: "rate", reasons: [reason] }
  expect text(Outcome { decision: :wait([waiting]), tolerance: -2, budget: 10 })
    == "wait\n  rate: {words}\ntolerance: -2 of 10\n"
}

test "a name can't add a line" {
  waiting = Waiting { prompt: "tip", reasons: [:discovered("a\nshow b")] }
  expect text(Outcome { decision: :wait([waiting]), tolerance: 1, budget: 1 }).lines().size == 3
  expect plan_text(Plan { showings: [], never_shown: [waiting] }, 1).lines().size == 3
}

test "a plan ends with its counts, in plain digits" {
  (count, days, words): (Size, Days, Str) = each(
    (0, 2, "0 showings in 2 days"),
    (1, 1, "1 showing in 1 day"),
    (1000, 3650, "1000 showings in 3650 days"),
  )

  showings = List.filled(count, Offer { day: 1, at: day(0), prompt: "tags" })
  expect plan_text(Plan { showings, never_shown: [] }, days)
    == "day 1: tags\n".repeat(count) + "{words}\n"
}

test "never again holds for the id that was printed, whatever the catalog calls the prompt" (
  id: Name,
) {
  source = `{"budget":{"points":1,"window":"1d"},"quiet_after_error":"1d","prompts":[`
    + `{"kind":"rating","cost":1,"id":`
    + json.quote(id)
    + "}]}"
  catalog = Catalog.from_json(source) catch _ {
    expect id.chars.any(c => c.is_unsafe_to_print())
    return
  }

  line = text(decide(catalog, History.new(), day(0), none)).lines()[0]
  printed = line.strip_prefix("show ") else panic("nothing was offered")
  history =
    History.of([Event { at: day(0), browser: "laptop", what: :opted_out(:prompt(printed)) }])
  expect decide(catalog, history, day(99), none).decision is :wait(_)
}
