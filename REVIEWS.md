# Reviews

## 2027-01-07, at c47c62f
One small bug, which holds a prompt back too soon, and six things for the owner to decide.

**Tried**, on the built command and on the module in Node:
- Histories and catalogs that are cut short, doubled or swapped, or have repeated fields, nulls, odd
  names, and times and lengths in many forms. Wrong ids for `--only`, and wrong arguments for the module.
- A history behind a link, merged into itself, piped in, replaced during a save, and changed by 90 runs
  at once. Twenty kills during a save.
- Nearly 3,000 random catalogs and histories, with and without `--only`. The command and the module
  answered and saved the same, and each plan matched `record` and `ask`.
- Up to 320,000 events of one sort, such as ties or dismissals, and plans of 3650 days.
- Each gap that README.md and NOTES.md name for refusals, showings, clocks and saving up.

### Bug: a showing that's recorded again with its kind alone counts twice
```js
const catalog = `{"budget": {"points": 10, "window": "30d"}, "quiet_after_error": "3d", "prompts": [
  {"id": "stars", "formerly": ["rate"], "kind": "rating", "cost": 4, "max_showings": 2}]}`;
const now = new Date("2027-01-20T09:00:00Z"), history = new History();
history.ask(catalog, "laptop", now);
history.record({ shown: { prompt: "stars", cost: 4, kind: "rating" } }, "laptop", now);
history.decide(catalog, new Date("2027-01-28T09:00:00Z"));
```
- **Right:** `stars` is shown, with a tolerance of 6. It was shown once, and NOTES.md says that recording
  a showing that `ask` has saved adds nothing. That's the answer if the record has both the kind and the
  former ids, or neither. So the same caller is fine until the catalog renames the prompt.
- **Got:** `it has already been shown 2 times`, with a tolerance of 2. It's the same with `formerly` alone.
- Merging a history that has this showing with only its id and cost also counts it twice. NOTES.md's rule
  speaks only of recording.

### For the owner to decide
These follow the tickets or the notes, but could hurt. The worst is first.

1. **With `--only`, saving up can make a prompt later than not saving up.** This is NOTES.md's open
   question. Take a budget of 10 points in `30d`, and `rate` (cost 6, `"age": "2w"`) before twelve tips
   (cost 2). Each day has a session, and the user ignores every prompt. `rate` is first shown on:

   | Each day | `save_up` | No `save_up` |
   |-|-|-|
   | One `ask` | day 15 | day 185 |
   | `ask --only` the tips, and 15 minutes later `ask --only rate` | **day 361** | day 185 |

   A tip takes the points each time that `rate` comes due, until the tips run out. `plan` has no
   `--only`, so it can't warn of this. Should a prompt that's free keep its points from later ones?
2. **"Never again" on a settings page can be lost**, though SPEC.md says that it holds through every
   update and merge. `ask` shows `rate`, an update renames it `stars`, and the user opts out of `stars`
   before it's shown again. With the older catalog, that history gives `show rate` once the snooze is over.
   Likewise, an opt-out of ratings is lost if a rating that was never shown becomes a survey.
3. **After one `ask`, answers no longer count as showings.** If that browser goes on with `decide` and
   records only `snoozed`, a prompt with `max_showings` of 3 is shown 53 times in a year, and only the first
   is paid for. And a prompt that three `snoozed` answers have retired comes back if the first one's showing is
   recorded later, as the tolerance goes from -2 to 6. Nothing warns of either.
4. **One event from a wrong clock can't be undone.** An error that's dated ten years ahead silences every
   prompt for those years, in each browser that merges it.
5. **An older version counts as new.** The user accepts a survey with `again_after_update` under 2.0. The
   phone then updates to 1.9, and the survey is offered again.
6. **A long plan on a long history is slow.** On 50,000 events, 365 days take 3 s (12 s in Node), and 3650
   take 35 s.
