# When to Ask Users

A browser extension that shows too many tips, surveys and rating requests drives its users away. This
library decides whether one of those *prompts* may be shown now. You give it two things:

- a *catalog*, which lists your prompts, what earns each one, and how many *points* of annoyance it costs
- a *history*, which lists what one user has done, in any number of browsers.

It names one prompt to show, or says why each has to wait. It backs off after a dismissal, keeps quiet
after an error, and remembers a choice never to be asked again. It's written in Stet. An extension
imports it as a JavaScript module, and a small command does the same jobs on JSON files.

## Try it

Build the command at the top of this project, and make a copy of an example history:

    stet build -o tmp/when-to-ask
    PATH=$PWD/tmp:$PATH
    cp examples/laptop.json tmp/history.json

`decide` says what to do at a given time. The *tolerance* is how many points are left of the user's
budget. This user saw a tip that cost 2 points, and put it off. Twelve days later, it may be shown again:

    $ when-to-ask decide examples/prompts.json tmp/history.json --at 2027-01-16T09:00:00Z
    show tags-tip
    tolerance: 8 of 10

`merge` adds what the same user did on a phone. Now each prompt has a reason to wait:

    $ when-to-ask merge tmp/history.json examples/phone.json
    $ when-to-ask decide examples/prompts.json tmp/history.json --at 2027-01-16T09:00:00Z
    wait
      tags-tip: the user has already discovered tags
      rate-us: quiet after an error until 2027-01-18T18:30:00.000Z
      release-survey: the user chose never to see a survey prompt
    tolerance: 8 of 10

`ask` decides in the same way, and also saves the showing in the history, which spends its points:

    $ when-to-ask ask examples/prompts.json tmp/history.json --browser laptop --at 2027-01-20T09:00:00Z
    show rate-us
    tolerance: 2 of 10

`record` saves anything else that happens. Here the user dismisses the request, so it stays away:

    $ when-to-ask record tmp/history.json --browser laptop --at 2027-01-20T09:01:00Z dismissed rate-us
    $ when-to-ask decide examples/prompts.json tmp/history.json --at 2027-02-10T09:00:00Z
    wait
      tags-tip: the user has already discovered tags
      rate-us: backing off until 2027-02-19T09:01:00.000Z, after 1 dismissal
      rate-us: over budget until 2027-02-19T09:00:00.000Z: it costs 6, and the tolerance is 2
      release-survey: the user chose never to see a survey prompt
    tolerance: 2 of 10

**Use `ask` to show a prompt, and `decide` only to look,** so that a prompt spends its points even if
the user ignores it. Without `--at`, the time is now. The exit code is 0 for either answer, 1 for a file
that can't be read or saved, and 2 for a wrong command line.

## The catalog

A catalog is a JSON file, such as [examples/prompts.json](examples/prompts.json). It has the limits that
all of the prompts share, and then the prompts. A prompt is *free* when no rule holds it back. It's
*retired* once the user has opted out of it, accepted it, seen it often enough, or used the feature
that it teaches. Write lengths of time as `90m`, `36h`, `14d` or `2w`.

| Field | Meaning | Default |
|-|-|-|
| `budget.points`, `budget.window` | A showing spends points, which come back one window later. What's left is the tolerance. | required |
| `budget.dismissal_cost` | What a dismissal spends on top of that | 0 |
| `quiet_after_error` | How long nothing is shown after an error | required |
| `quiet_after_update` | The same, after an update | `0s`, which is off |
| `gap` | The least time between any two prompts | `0s` |
| `prompts` | The prompts, with the most important first. The first one that's free is chosen. | required |

| A prompt's field | Meaning | Default |
|-|-|-|
| `id`, `kind`, `cost` | Its name; `tip`, `survey` or `rating`; and the points that it spends | required |
| `formerly` | Its ids in earlier versions, whose answers still apply (see [Renaming a prompt](#renaming-a-prompt)) | none |
| `teaches` | A tip's feature. One use of that retires the tip. | required for a tip |
| `needs` | What earns it: a number of `sessions`, an `age` since the first one, `uses` of each feature, and an `update` to a version | nothing |
| `snooze` | How long it stays away after it's shown or put off | `7d` |
| `backoff` | How long it stays away after a dismissal, unless `snooze` is longer. Each further one doubles that. | `14d` |
| `max_showings` | It's retired after this many showings, or once it's accepted. | 3 |
| `again_after_update` | A new version forgets those showings and that it was accepted. | `false` |
| `save_up` | It holds back later prompts that would put it off (see [Saving up](#saving-up)). | `false` |

## The history

A history is a JSON file too, such as [examples/laptop.json](examples/laptop.json). It's a list of
events. Each has a time, the name of its browser, and one of the activities below. Give each browser
its own name.

| For `record` | `what`, in JSON |
|-|-|
| `session`, `error` | `"session"`, `"error"` |
| `used FEATURE`, `updated VERSION` | `{"used": "tags"}`, `{"updated": "2.0"}` |
| `shown --prompt ID --cost N` | `{"shown": {"prompt": "rate-us", "cost": 6}}` |
| `accepted ID`, `snoozed ID`, `dismissed ID` | `{"accepted": "rate-us"}`, and so on |
| `opted-out everything` | `{"opted_out": "everything"}` |
| `opted-out kind KIND`, `opted-out prompt ID` | `{"opted_out": {"kind": "survey"}}`, `{"opted_out": {"prompt": "rate-us"}}` |

To *snooze* a prompt is to put it off, and to *opt out* is to choose never to be asked again.

A time is text with a zone, such as `"2027-01-01T00:00:00Z"`. In JSON it can also be a number of
milliseconds since 1970, as `Date.now()` gives, which is saved back as text. A number of seconds is
refused, since it would be read as a day in 1970.

A history doesn't have to have showings. An answer to a prompt (`accepted`, `snoozed`, `dismissed` or
`opted-out prompt`) then counts as a showing too, at the cost that the catalog gives. That stops once
the same browser has recorded a showing of that id, or of another id of the same prompt. So from then
on, record every showing, as `ask` does.

Showings with the same time, browser, id and cost count once in every rule, whether they were
recorded, merged or already saved.

**Update each browser before it merges a newer history.** An older build of this library refuses a
history that has anything it doesn't know.

## Limits to know about

- In a length of time, `m` is minutes, and there's no unit for months. Write six months as `180d`.
- `record` checks no id against a catalog, and it creates a history file that's missing. So a "never
  again" with a mistyped id or file name succeeds, and doesn't stop the prompt.
- If you retry a `record`, give it the same time. With another time it's another event, so a
  dismissal counts again.
- Turning off unseen prompts one by one, as on a settings page, spends their points, since each of
  those answers counts as a showing. Opting out of a kind, or of everything, costs nothing.
- With `again_after_update`, any version that's new to the history counts, even an older one. And a
  browser that hasn't updated can use up the showing that was meant for the new version.
- An event from a wrong clock can't be undone. An error that's dated a year ahead silences every
  prompt for that year, in each browser that merges it.

[NOTES.md](NOTES.md) has the rules that must always hold, and the finer ones that this page leaves out.

## Renaming a prompt

If you give a prompt a new id, list all of its earlier ids under `formerly`, and never give an id to a
different prompt. What the user said under those ids then still applies.

A browser that hasn't updated still has the older catalog. So `ask` saves the prompt's kind with each
showing, and its former ids if the catalog gives any:
`{"shown": {"prompt": "stars", "cost": 2, "kind": "rating", "formerly": ["rate"]}}`. Both fields are
optional. They carry the user's answers to other catalogs, in two ways:

- A showing's id is *linked* to a prompt if the showing lists that prompt's own id as former, and the
  catalog in use doesn't have the showing's id, even under `formerly`. Every rule then treats it as
  one of the prompt's former ids. Links aren't chained.
- An opt-out by kind covers the prompts of that kind, and any prompt that has a showing of that kind,
  under any of its ids and at any date.

If a history has several copies of a showing, each kind and former id on any of them applies.

**Without such a showing, nothing links the ids or the kinds.** So a choice that was made on a
settings page, or after a showing that was saved without those fields, only covers a prompt by the
ids and the kind in the catalog that's in use.

## Saving up

Cheap tips spend each point as it comes back, so a costly prompt can wait for months, even if it's first
in the catalog. Give it `"save_up": true`, as [examples/saving.json](examples/saving.json) does:

    $ when-to-ask decide examples/saving.json examples/laptop.json --at 2027-01-10T09:00:00Z
    wait
      rate: not earned: the user is too new until 2027-01-15T09:00:00.000Z
      poll: not earned: 2 of 20 sessions
      poll: saving up for rate until 2027-01-15T09:00:00.000Z
      tags: saving up for rate until 2027-01-15T09:00:00.000Z
      sync: not earned: 2 of 3 sessions
      sync: saving up for rate until 2027-01-15T09:00:00.000Z
    tolerance: 8 of 10

Such a prompt is *saving up* while the other rules hold it back and each of their reasons has a date.
It's *due* at the latest of those dates. So one that's retired, or that still needs sessions, uses or
an update, saves nothing.

It holds back each later prompt that, if shown and dismissed now, would start a gap that ends after
the due date, or leave too few points on that date. Above, `tags` and its dismissal would take 3 of
the 8 points, and `rate` needs 6. Earlier prompts are never held, and saving up spends nothing.

## Asking for certain prompts

Not every prompt fits every place in an extension. Keep one catalog, and give `decide` or `ask` the
option `--only ID` for each prompt that the place can show. The first of them in the catalog that's
free is named, even if one that's left out comes earlier, as `tags-tip` does here:

    $ when-to-ask decide examples/prompts.json examples/laptop.json --only release-survey --only rate-us --at 2027-01-16T09:00:00Z
    show rate-us
    tolerance: 8 of 10

If none is free, the answer has the reasons of just those prompts, and `ask` records nothing:

    $ when-to-ask decide examples/saving.json examples/laptop.json --only tags --only sync --at 2027-01-10T09:00:00Z
    wait
      tags: saving up for rate until 2027-01-15T09:00:00.000Z
      sync: not earned: 2 of 3 sessions
      sync: saving up for rate until 2027-01-15T09:00:00.000Z
    tolerance: 8 of 10

The rest of the catalog still counts, so `rate` saves up though it's left out. Once it's free, it
*keeps its points* until its own place asks:

    $ when-to-ask decide examples/saving.json examples/laptop.json --only tags --at 2027-01-15T09:00:00Z
    wait
      tags: keeping points for rate
    tolerance: 8 of 10

It holds back each later prompt that, if shown and dismissed now, would leave the tolerance below its
cost. It doesn't hold the gap, or any earlier prompt. **Those points stay unspent if that prompt's
place never asks.**

The order of the ids doesn't matter, and one that's given twice counts once. Each has to be a prompt's
own id in the catalog. Any other, even a former id, is a wrong command line, and no file is changed.

## Previewing a catalog

`plan` lists what a catalog would show to a user who comes back every day:

    when-to-ask plan CATALOG HISTORY --browser NAME --days N [--at TIME] [--answer ANSWER]

It plays from 1 to 3650 days on a copy of the history, and writes no file. Day 1 is at TIME, or now,
and each further day is 24 hours later. On each it records a session, asks once, and answers any
prompt that's shown with `accepted`, `snoozed` or `dismissed`. Without `--answer`, they're all ignored.

    $ when-to-ask plan examples/saving.json examples/new-user.json --browser laptop --days 15 --at 2027-01-01T09:00:00Z
    day 2: tags
    day 15: rate
    never shown
      poll: not earned: 15 of 20 sessions
      sync: passed over for rate
    2 showings in 15 days

A prompt that's never shown has the reasons that it had when the last day asked. If it had none, it was
passed over for that day's prompt. A plan records no uses and no updates, so put those that your
prompts need in the history.

Each day takes one decision. Timed by hand, 3650 days of a new user take 0.3 s with three prompts,
and 10 s with 200. On a history of half a million events, each day takes 0.15 s.

## In an extension

This command builds one ES module with TypeScript types and no dependencies. The module reads no
clock and no file.

    stet build src/extension.stet --lib js -o tmp/js

To ship it, write `release` in place of `build`, and copy tmp/js/index.js into the extension. To try
it, save this as example.mjs, and run `node example.mjs`:

```js
import { History, Invalid } from "./tmp/js/index.js";

const catalog = `{
  "budget": { "points": 10, "window": "30d" },
  "quiet_after_error": "3d",
  "prompts": [{ "id": "rate-us", "kind": "rating", "cost": 4 }]
}`;
const now = new Date("2027-01-20T09:00:00Z");

const laptop = new History(); // Or History.fromJson(saved).
laptop.record("session", "laptop", now);
const answer = laptop.ask(catalog, "laptop", now, ["rate-us"]); // Without the list, any prompt.
console.log(answer.show, answer.tolerance); // Save laptop.toJson() before you show the prompt.
laptop.record({ snoozed: answer.show }, "laptop", now);

const phone = new History();
phone.merge(laptop.toJson());
for (const { prompt, reasons } of phone.decide(catalog, now).waiting) {
  for (const { words, until } of reasons) console.log(`${prompt}: ${words}`, until - now);
}

const { showings } = phone.plan(catalog, "phone", 60, now, "dismissed");
for (const { day, at, prompt } of showings) console.log(day, at.toISOString(), prompt);

try {
  phone.merge(`{"events": [`);
} catch (error) {
  if (!(error instanceof Invalid)) throw error;
  console.log(error.message);
}
```

It prints:

```text
rate-us 6
rate-us: snoozed until 2027-01-27T09:00:00.000Z 604800000
8 2027-01-27T09:00:00.000Z rate-us
31 2027-02-19T09:00:00.000Z rate-us
history: must be JSON, but ends too soon
```

- Catalogs and histories are JSON text, as the command reads it, and a time is a `Date`. `record`
  takes a value from the table of `what`, in [The history](#the-history).
- `decide(catalog, now, only)` and `ask(catalog, browser, now, only)` take the ids of `--only` as a
  list, which can be left out.
- They return `{ show, waiting, tolerance, budget }`. `show` is the prompt's id, or null if `waiting`
  has the reasons of each that was asked for. A reason's `until` is a `Date`, or null if it has none.
  It's rounded up to a whole millisecond, so you can store it for an alarm. The words keep the
  exact time.
- `plan(catalog, browser, days, start, answer)` returns `{ showings, neverShown }`, and `answer` can
  be left out. `neverShown` has the form of `waiting`, and being passed over is a reason in it.
- A catalog, a history or an activity that's refused throws `Invalid`. An empty browser name, a
  plan's wrong days or answer, an empty list of ids, an id that the command would refuse, or an
  argument of the wrong type throws `InvalidArgument`. Neither changes the history.
- A time before 1973-03-03T09:46:40Z throws `InvalidArgument` too, since that's where a `Date` falls
  if it's made from seconds and not milliseconds.
- The module can't lock your storage, as the command locks its file. So have one script, such as the
  background worker, own the history. Two copies that each `ask` can each spend the budget.

## In Stet

The library reads no clock and no file. A program in src/ uses it like this:

```stet
import ./catalog { Catalog }
import ./decision
import ./history { Event, History }

const prompts: [u8] = embed "../examples/prompts.json"

fn main() {
  now = Clock.now()
  var history = History.new()  // Or History.from_json(saved). To save it, call history.to_json().
  history.record(Event { at: now - 1h, browser: "laptop", what: :used("bookmark") })
  history.record(Event { at: now, browser: "laptop", what: :used("bookmark") })

  match decision.ask(Catalog.from_json(prompts), edit history, "laptop", now) {
    :show(prompt) => Console.print("show {prompt.id}")
    :wait(all) => for waiting in all { Console.print("{waiting.prompt}: {waiting.reasons[0]}") }
  }
}
```

There are also `decision.decide`, `decision.tolerance`, `History.merge` and `Plan.of`. `ask` and
`decide` take an optional Set of ids last. There, an id that isn't a prompt's own just matches
nothing, and `Catalog.first_unknown` finds one.

## What's proved, and what's tested

Stet's compiler proves the rules below of the library, for every catalog, history, time and choice of
prompts. What's only tested is listed after them. The terms of the proofs are defined on the raw
events in [src/promises.stet](src/promises.stet).

The rules go by the history and the catalog that they're given (see [The history](#the-history) and
[Renaming a prompt](#renaming-a-prompt)):
- A showing counts only if it's recorded, or an answer stands for it. An answer does that only if its
  browser has no recorded showing by then of that id, or of another id of the same prompt. So adding
  an old showing can lower the count.
- Showings with the same time, browser, id and cost count as one, with all their kinds and former ids.
- A prompt's ids are its own, its former ones, and those that are linked to it. What the user said
  under any other id doesn't count.

**What's never offered**
- If certain prompts are asked for, no other is offered, and `ask` records no showing of another.
- After a choice never to be asked, no prompt that it covers is offered, whatever is later recorded,
  merged or asked. It covers a prompt by its ids, by its kind, and by the kinds of its saved showings.
- If `ask` shows a prompt and the user refuses that id or that kind, no browser that has merged the
  history offers it, whatever kind its catalog gives it. There, the id that was shown has to be one
  of the prompt's ids: its own, a former one or a linked one.
- No prompt is offered in the quiet after any error or update in the history, or within the gap
  after any showing.
- The tolerance is exactly the budget less what has been spent since one window ago, and no prompt
  is offered that costs more.
- `ask` records each showing, with the catalog's kind and former ids, and never takes the recorded
  showings of any window over the budget. A dismissal can still overdraw it, and browsers that
  haven't merged can each spend it.
- No prompt is offered within its snooze of being shown, put off or dismissed, or within its backoff
  of any dismissal. Each further dismissal exactly doubles the longer of the two, up to some 36,000
  years. A wait for the gap or the budget can hide that (see NOTES.md).
- No prompt is offered before it's earned, or after it has been accepted or shown `max_showings`
  times. With `again_after_update`, those last two count from the latest new version.
- No tip is offered for a feature that has been used.
- No prompt is offered that would take the points or the gap that an earlier one is saving up for,
  whether or not that one was asked for. Even if it's dismissed at once, the earlier one has its
  points on its due date, and no gap is running, as long as nothing more is recorded.
- No prompt is offered that would take the points that an earlier one is keeping. Even if it's
  dismissed at once, enough are left for that one. That doesn't promise that it's shown: a later
  prompt can still start a gap, and an earlier one can spend the points.

**What's answered**
- Of the prompts that were asked for, the first in the catalog that's free is named. Without a choice
  of prompts, all are asked for, and kept points don't change which is named. Only the rules above
  hold a prompt back.
- If none is free, the answer is to wait, and lists just those prompts, in the catalog's order. A
  retired one has one reason, which says why, and any other has every reason that applies.
- Each reason is true, and so are its counts. Its date is exactly when that wait ends, if nothing
  more is recorded, or for saving up, when the earlier prompt is due. A wait that would end after
  the year 20237 is dated then.
- When the module puts a reason in words, its `until` is that date rounded up to a whole millisecond,
  unless that's past the library's last time (see NOTES.md).
- `decide` always ends. It can't panic unless the points spent overflow, which takes over two
  billion showings and dismissals. The other proofs are about calls that return.

**Plans**
- A plan has at most one showing a day, in order and at that day's time, and none of a prompt that
  the history refuses by its own ids or kinds.
- Each prompt in the catalog is either shown, or listed as never shown with a reason, and not both.
- A plan can't change the history, which the compiler only lets it read.

**Histories**
- A merge keeps exactly the events of both histories, and a second one changes nothing at all.
- Another copy of a showing changes neither the tolerance nor any prompt's count of showings, unless it
  lists a former id that the first lacks, which can add a link.
- Once a browser has recorded a showing, its answer from then on adds no other, under whichever of the
  prompt's ids each was recorded.
- The order of merging doesn't change what's offered. Two browsers that have merged each other's
  events offer the same prompt or both wait, given the same catalog, time and choice of prompts.
- Writing a history as JSON and reading it back keeps exactly its events.
- A call of the module that fails with `Invalid` leaves its history as it was.

**What's only tested**

The proofs stop at the library's values, so these jobs are only tested:
- Reading a catalog, with its defaults, and reading a history that something else wrote, including
  its times. What NOTES.md says is refused is checked at run time, as each file is read.
- The order of a prompt's reasons, that none is repeated, and which one is given for a prompt that's
  retired in several ways or covered by several choices. Whole decisions are compared with a slow
  model, in two orders of their events.
- That a plan shows just what recording, asking and answering would have, and that its reasons are
  the last day's. It makes those very calls on its copy. Whole plans are compared with the slow
  model, and their showings with runs of `record` and `ask`.
- That the command and the module pass on the ids that they're given, and refuse the wrong ones.
- The words that a reason or a plan is put in, and that each of the module's calls gives its reasons
  with the rounded dates.
- The command: that it passes on the right browser, time and files, merges every history that it's
  given, prints the id as it is, and saves the result. It's also tried with runs at the same time,
  kills, power cuts, a failing disk, and half a million events, which take about half a second.
- The module: that it gives the command's answers, saves the same JSON and refuses the same input,
  and also a time in seconds. The generated JavaScript is tested in Node, and hasn't been run in a
  browser. Timed by hand, half a million events take about a second to read, and another to decide.
  That's if few of them are showings or answers. Deciding on 300,000 answers takes about 12 s.

## Working on the code

`stet test --scripts` runs the tests and the scripts in test/, and `stet prove` checks the proofs. The
commands after a `$` on this page, and its JavaScript, are among those tests. In src/, start at
decision.stet:

| Files | What they hold |
|-|-|
| catalog, history, budget, span | The two inputs, and how they're read and saved |
| facts, links, showings | What the rules look at: the catalog with its links, and the history with the showings that its answers stand for |
| profile, rules, reason | What's known of the user at one moment, and the rules that hold back a prompt by itself |
| holds, saving, keeping | How an earlier prompt holds back a later one |
| decision, outcome, plan | The library's calls |
| main, report, extension | The command and the JavaScript module |
| promises, laws, lemmas | The terms of the claims, the laws that span several calls, and their helper proofs |

The definitions in promises.stet and the slow model in model.tests check the code, so they stay
separate from it, however alike they look.
