# Notes

## What must always hold
1. Once I've said "never ask again", I'm never asked again, whatever is updated or merged. If `ask`
   showed me the prompt, that includes a change of its kind, and a merge into an older catalog. It
   stops where links do: they aren't chained, and never reach an id that the catalog uses for another
   prompt.
2. I'm not asked anything during the quiet period after an error, in whichever browser it happened.
3. I'm never offered a prompt that costs more than is left of my annoyance budget.
4. Merging loses nothing, and merging the same history twice changes no count. A recorded showing is
   paid for and counted once, however often it's recorded or merged, and under whichever of its ids
   that browser answers it.
5. When I put a prompt off or dismiss it, it stays away, and its own wait doubles each time that I
   dismiss it.
6. I'm never given a tip about a feature that I've already used.
7. I'm never offered a prompt that would take the points or the gap that an earlier one is saving up
   for, or the points that it's keeping, whichever place asks first. Neither holds back any other
   prompt.
8. As a developer, I get one of the prompts that I asked for, or a reason why each of them has to
   wait. No showing of any other prompt is recorded.
9. The module and the command give the same answer for the same catalog, history, time and ids,
   unless the module refuses that time as one in seconds.
10. A plan shows exactly what recording those sessions, asking and answering would have shown, and
    leaves my history as it was.

## Other rules

### Events
- Two events with the same time, browser and activity are one event. Names are compared exactly.
- Nothing is ever dropped from a history. A choice never to be asked can't be taken back, and
  dismissals are never forgotten.
- Recording a showing that `ask` has saved, with only its id and cost, adds nothing. Any other copy of
  a showing is saved beside the first.
- The module's `record` takes a showing's `kind` and `formerly`, as a history does. The command's has
  no options for them.
- If several prompts share an id, a showing of any of them is enough for an answer under that id to
  stand for none. A showing of one doesn't do that for an answer under an id that only another has.
- For `again_after_update`, a version is new only the first time that it reaches any browser.
  The quiet after an update follows every update, in every browser.

### Time
- A wait is over at the very moment that its reason names.
- An event that's dated after now holds prompts back at once, and its wait runs from its own date.
  It earns a prompt only when that date has come. An error from a clock that's behind ends its quiet
  that much early.
- A backoff runs beside the gap and the budget. So with the default backoff, a prompt that takes most
  of a `30d` budget is back 30 days after both its first and its second dismissal.
- Seconds are told from milliseconds by their date: in a history, a time before
  1973-03-03T09:46:40Z has to be text. The command's `--at` takes such a time as text too.
- The library's last time is +020237-04-25T10:45:03.423488Z, which can't be rounded up. A wait that's
  dated then has an `until` of 10:45:03.423Z in the module.

### Points
- A recorded showing costs what the prompt cost then, even if it has since left the catalog. One that
  an answer stands for costs what the dearest prompt with that id or former id costs now, or nothing
  if there's none.
- The tolerance is negative if a dismissal or a merge has overdrawn the budget. Even a prompt that
  costs nothing then waits.
- Each prompt saves up by itself: two that are due together don't add up their costs. One that only
  waits because another is saving up saves nothing, and keeps nothing. One that only waits because
  another keeps its points keeps its own too, and those don't add up either.
- Saving up is worked out afresh for each decision. So it can begin at any time before the due date,
  and start again if the prompt is shown and then snoozed.
- Saving up doesn't hold back a later prompt just for having an id that the saving one lists under
  `formerly`, though showing it snoozes the saving one, and so can put it off.

### Reasons and plans
- A prompt has one `saving up` or `keeping points` reason for each prompt that holds it. They come
  after its other reasons, in the catalog's order. A plan never gives `keeping points`.
- If several choices cover a prompt, the reason names the widest. Among kinds, that's its own, and
  then tip, survey and rating. Among ids, it's its own, then those under `formerly` in their order,
  and then the linked ones in byte order.
- A plan keeps the history's events that are dated after its first day, and they count as they would
  for `ask`. A prompt is under `never shown` if the plan didn't show it, whatever the history did.

### What's refused
- A catalog is refused if it has an unknown field, two prompts with one id, an id with a control
  character or a direction mark, a prompt that costs more than the whole budget, or a window, a
  snooze or a backoff of `0s`. Any id can be listed under `formerly`.
- A history that's refused is left as it is.
- For `decide`, `ask` and `plan`, a missing history is an error. `merge` creates the one that it
  writes to.
- The ids of `--only` are checked after the catalog is read, and before the history is. So a catalog
  that's refused is reported first. Of several wrong ids, the command names the first.
