#!/usr/bin/env node
// Tries the times that go into the module, and those that come out.
import assert from "node:assert/strict";
import { History, InvalidArgument, read } from "./helpers/module.mjs";
import { below } from "./helpers/random.mjs";

const isEarly = (error) => error instanceof InvalidArgument && /milliseconds/.test(error.message);

// An error that's dated in seconds would be saved as 1970, and start no quiet.
const history = new History();
assert.throws(() => history.record("error", "laptop", new Date(1798761600)), isEarly);
assert.equal(history.toJson(), '{"events":[]}');

const catalog = JSON.stringify({
  budget: { points: 10, window: "30d" },
  quiet_after_error: "3d",
  prompts: [{ id: "rate", kind: "rating", cost: 4 }],
});

// These are all of the calls that take a time.
const calls = {
  decide: (history, at) => history.decide(catalog, at),
  ask: (history, at) => history.ask(catalog, "laptop", at),
  plan: (history, at) => history.plan(catalog, "laptop", 2, at),
  record: (history, at) => history.record("error", "laptop", at),
};
const declared = read("tmp/js/index.d.ts").matchAll(/(\w+)\([^\n]*: Date\b/g);
assert.deepEqual([...declared].map(([, name]) => name), Object.keys(calls));

// Each takes just the times that a history takes as a number. So any real time is taken in
// milliseconds, and refused in seconds.
const earliest = Date.parse("1973-03-03T09:46:40Z");
const real = Array.from({ length: 100 }, () => earliest + below(1e9) * below(9e4));
const wrong = [earliest - 1, 0, -1, -earliest, ...real.map((ms) => Math.floor(ms / 1000))];
const saved = (at) => JSON.stringify({ events: [{ at, browser: "phone", what: "session" }] });
for (const call of Object.values(calls)) {
  for (const ms of [earliest, ...real]) call(History.fromJson(saved(ms)), new Date(ms));

  for (const ms of wrong) {
    assert.throws(() => History.fromJson(saved(ms)), /milliseconds/);

    // As text, it's still taken inside a history.
    const history = History.fromJson(saved(new Date(ms)));
    const before = history.toJson();
    assert.throws(() => call(history, new Date(ms)), isEarly);
    assert.equal(history.toJson(), before);
  }
}

// The command's clock records microseconds, and an alarm keeps only milliseconds.
const error = { at: "2027-01-01T08:00:00.123456Z", browser: "laptop", what: "error" };
const quiet = History.fromJson(JSON.stringify({ events: [error] }));
const [reason] = quiet.decide(catalog, new Date("2027-01-02T00:00:00Z")).waiting[0].reasons;
assert.equal(reason.until.toISOString(), "2027-01-04T08:00:00.124Z");
assert.equal(reason.words, "quiet after an error until 2027-01-04T08:00:00.123456Z");
assert.equal(quiet.decide(catalog, new Date(reason.until.getTime())).show, "rate");

// Whatever a wait is for, and whichever call names it, it's over at the stored time and not before.
for (let round = 0; round < 100; round++) {
  const micros = String(round === 0 ? 0 : below(1e6)).padStart(6, "0");
  const event = (what) => ({ at: `2027-01-01T08:00:00.${micros}Z`, browser: "laptop", what });
  const shown = { shown: { prompt: "rate", cost: 7 } };
  const events = ["session", "error", { updated: "2" }, shown, { dismissed: "rate" }].map(event);
  const waits = JSON.stringify({
    ...JSON.parse(catalog),
    quiet_after_update: "2d",
    gap: "4d",
    prompts: [
      { id: "rate", kind: "rating", cost: 4, needs: { age: "5d" }, save_up: true },
      { id: "poll", kind: "survey", cost: 7 },
    ],
  });
  const history = History.fromJson(JSON.stringify({ events }));
  const reasonsIn = (waiting) => waiting.flatMap(({ reasons }) => reasons);
  const appliesAt = (words, ms) => reasonsIn(history.decide(waits, new Date(ms)).waiting)
    .some((other) => other.words === words);

  const now = new Date("2027-01-02T00:00:00Z");
  for (const waiting of [
    history.decide(waits, now).waiting,
    history.ask(waits, "laptop", now).waiting,
    history.plan(waits, "laptop", 1, now).neverShown,
  ]) {
    assert.equal(reasonsIn(waiting).length, 12);
    for (const { words, until } of reasonsIn(waiting)) {
      assert.equal(until.micros, undefined, words);
      assert.ok(appliesAt(words, until.getTime() - 1) && !appliesAt(words, until.getTime()), words);
    }
  }
}
