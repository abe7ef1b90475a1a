# Reviews

## 2027-01-07, at c47c62f
One small bug, which holds a prompt back too soon, and six things for the owner to decide.

**Tried**, on the built command and on the module in Node:
- Histories and catalogs that are cut short, doubled or swapped, or have repeated fields, nulls, odd
  names, and times and lengths in many forms. Wrong ids for `--only`, and wrong arguments for the module.
- A history behind a link, merged into itself, piped in, replaced during a save, and changed by 90 runs
  at once. Twenty kills during a save.
- Nearly 3,000 random catalogs and histories, with and without `--only`. The command and the module
  answered and saved the same, and each plan matched `record` and `ask`.
- Up to 320,000 events of one sort, such as ties or dismissals, and plans of 3650 days.
- Each gap that README.md and NOTES.md name for refusals, showings, clocks and saving up.

### Bug: a showing that's recorded again with its kind alone counts twice
```js
const catalog = `{"budget": {"points": 10, "window": "30d"}, "quiet_after_error": "3d", "prompts": [
  {"id": "stars", "formerly": ["rate"], "kind": "rating", "cost": 4, "max_showings": 2}]}`;
const now = new Date("2027-01-20T09:00:00Z"), history = new History();
history.ask(catalog, "laptop", now);
history.record({ shown: { prompt: "stars", cost: 4, kind: "rating" } }, "laptop", now);
history.decide(catalog, new Date("2027-01-28T09:00:00Z"));
```
- **Right:** `stars` is shown, with a tolerance of 6. It was shown once, and NOTES.md says that recording
  a showing that `ask` has saved adds nothing. That's the answer if the record has both the kind and the
  former ids, or neither. So the same caller is fine until the catalog renames the prompt.
- **Got:** `it has already been shown 2 times`, with a tolerance of 2. It's the same with `formerly` alone.
- Merging a history that has this showing with only its id and cost also counts it twice. NOTES.md's rule
  speaks only of recording.

### For the owner to decide
These follow the tickets or the notes, but could hurt. The worst is first.

1. **With `--only`, saving up can make a prompt later than not saving up.** This is NOTES.md's open
   question. Take a budget of 10 points in `30d`, and `rate` (cost 6, `"age": "2w"`) before twelve tips
   (cost 2). Each day has a session, and the user ignores every prompt. `rate` is first shown on:

   | Each day | `save_up` | No `save_up` |
   |-|-|-|
   | One `ask` | day 15 | day 185 |
   | `ask --only` the tips, and 15 minutes later `ask --only rate` | **day 361** | day 185 |

   A tip takes the points each time that `rate` comes due, until the tips run out. `plan` has no
   `--only`, so it can't warn of this. Should a prompt that's free keep its points from later ones?
2. **"Never again" on a settings page can be lost**, though SPEC.md says that it holds through every
   update and merge. `ask` shows `rate`, an update renames it `stars`, and the user opts out of `stars`
   before it's shown again. With the older catalog, that history gives `show rate` once the snooze is over.
   Likewise, an opt-out of ratings is lost if a rating that was never shown becomes a survey.
3. **After one `ask`, answers no longer count as showings.** If that browser goes on with `decide` and
   records only `snoozed`, a prompt with `max_showings` of 3 is shown 53 times in a year, and only the first
   is paid for. And a prompt that three `snoozed` answers have retired comes back if the first one's showing is
   recorded later, as the tolerance goes from -2 to 6. Nothing warns of either.
4. **One event from a wrong clock can't be undone.** An error that's dated ten years ahead silences every
   prompt for those years, in each browser that merges it.
5. **An older version counts as new.** The user accepts a survey with `again_after_update` under 2.0. The
   phone then updates to 1.9, and the survey is offered again.
6. **A long plan on a long history is slow.** On 50,000 events, 365 days take 3 s (12 s in Node), and 3650
   take 35 s.

## 2027-01-07, a second look, at 5153789
No new bug, and seven more things for the owner to decide. The code is as it was for the review above,
so its findings are still open.

**Tried**, where that review didn't look:
- The released module with none of Node's own globals, and no `eval` or Wasm. It gave Node's answers, plans
  and JSON for 500 random cases with accents, emoji and long ids. Without Node's `Buffer`, half a million
  events still take about a second to read. There was no real browser to try.
- The module with extreme dates, fractions of a millisecond, byte-order marks, half a surrogate pair, names
  such as `__proto__`, circular and deep activities, and arguments and answers that are changed afterward.
- Ids that look like options or lists, arguments that aren't UTF-8, time zones, and a plan past the last date.
- A history that's a folder, a device, private or hard-linked, a full disk for the output, and two histories
  that merge each other while both are recorded to.
- Refusals between three versions of a catalog, in both directions. Prompts that split, or list each other
  as former. No prompts, no points, the largest costs, and 70 dismissals.
- Catalogs of 1,000 prompts that all save up, or have 5,000 former or linked ids. None took 2 s.

### For the owner to decide
The worst is first. Unless it says otherwise, the budget is 10 points in `30d`, the quiet after an error is
`3d`, and `rate` is a rating that costs 4.

1. **A mistyped "never again" succeeds, and does nothing.** After `ask` shows `rate`,
   `record … opted-out prompt Rate` exits with 0, and `rate` is offered a week later. So does the right id
   with a mistyped file name, which starts a new history. NOTES.md allows both. Should either warn?
2. **`6m` is six minutes, though a developer may mean months.** With a `window` of `1m`, a `snooze` of `3m`
   and a `backoff` of `6m`, `plan --answer dismissed` shows `rate` on days 1, 2 and 3. `6M`, `6mo` and
   `6 months` are refused with "such as 90m, 36h or 14d", which invites `6m`. Neither that message nor
   README.md spells out the unit.
3. **The module takes a time in seconds, and then keeps no quiet.** After
   `record("error", "laptop", new Date(1798761600))`, `decide` at 2027-01-01T00:01:00Z shows `rate`, a minute
   after the error that was meant. JSON and `--at` refuse that number, but this is saved as text in 1970, so
   no later read catches it. One such session, or one at `new Date(null)`, also meets an `age` for good.
4. **One dismissal that's reported twice counts twice, for good.** After a single `ask`, run
   `record … dismissed rate` three times without `--at`, as a retry would. The backoff is 56 days and not
   14. It's the same in the module for times a millisecond apart, and each pays the `dismissal_cost`.
   Should a showing have at most one dismissal?
5. **An answer can be charged as a showing that never happened.** Each of these follows README.md's rule:
   - `ask` shows `rate`, an update renames it `stars`, and the answer is recorded as `snoozed stars`. With
     `max_showings` of 2, it's retired as `shown 2 times`, and the tolerance is 2 and not 6.
   - With no recorded showings, one dialog records `dismissed`, and `opted-out prompt` a millisecond later.
     At a cost of 6, the tolerance is -2 and not 4.
   - Turning off six unseen tips of cost 2 on a settings page silences every other prompt for 30 days.
6. **A browser that hasn't updated can use up the survey on a new release.** Take a survey with
   `again_after_update` and `max_showings` of 1, which the user accepted under 1.0. The laptop updates to
   2.0. The phone merges that, and `ask` shows the survey there, still under 1.0. After a merge back, the
   laptop says `it has already been shown 1 time`.
7. **The module's `until` can be up to a millisecond early.** The command's clock records microseconds. For
   an error at `08:00:00.123456Z`, `until` reads `08:00:00.123Z`, with the rest in a `micros` property that
   the types don't give. `decide` at `until` shows `rate`, but at `new Date(until.getTime())` it still waits.
   So a caller that stores the time for an alarm, and asks with that time, gets no prompt.
