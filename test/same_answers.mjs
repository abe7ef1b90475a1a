#!/usr/bin/env node
// Gives the same calls to the built command and to the module, which have to print, save and refuse
// the same things.
import assert from "node:assert/strict";
import { spawnSync } from "node:child_process";
import fs from "node:fs";
import { History, Invalid, InvalidArgument, read, runModule } from "./helpers/module.mjs";
import { below } from "./helpers/random.mjs";

const histories = ["laptop", "phone"];
const write = (file, value) => fs.writeFileSync(file, JSON.stringify(value));

// Returns what both printed, or why the module refused.
function both(line) {
  const args = line.split(" ");
  const before = histories.map(read);
  const command = spawnSync(process.env.PROGRAM, args, { encoding: "utf8" });
  const saved = histories.map(read);
  histories.forEach((file, i) => fs.writeFileSync(file, before[i]));

  let output;
  try {
    output = runModule(args);
  } catch (error) {
    if (!(error instanceof Invalid || error instanceof InvalidArgument)) throw error;
    const isFile = error.tag === "catalog" || error.tag === "history";
    assert.equal(command.status, isFile ? 1 : 2, line);
    if (isFile) assert.equal(command.stderr, `when-to-ask: bad: ${error.value}\n`, line);
    assert.deepEqual(saved, before, line);
    return error;
  }

  assert.deepEqual([0, output, histories.map(read)], [command.status, command.stdout, saved], line);
  return output;
}

const shared = { budget: { points: 10, window: "30d" }, quiet_after_error: "3d" };
const rate = { id: "rate", kind: "rating", cost: 2 };
const stars = { ...rate, id: "stars", formerly: ["rate"] };
const survey = { ...rate, kind: "survey" };
const poll = { id: "poll", kind: "survey", cost: 2, needs: { sessions: 5 } };

// The laptop shows a prompt and gets an answer, and then the phone decides with another catalog.
for (const [asked, answer, prompts, day, expected] of [
  [stars, "opted-out prompt stars", [rate], "03-01", [
    "wait",
    "  rate: the user chose never to see stars again",
    "tolerance: 10 of 10",
  ]],
  [rate, "opted-out kind rating", [survey, poll], "03-01", [
    "wait",
    "  rate: the user chose never to see a rating prompt",
    "  poll: not earned: 0 of 5 sessions",
    "tolerance: 10 of 10",
  ]],
  [stars, "dismissed stars", [rate], "01-05", [
    "wait",
    "  rate: snoozed until 2027-01-08T09:01:00.000Z",
    "  rate: backing off until 2027-01-15T09:02:00.000Z, after 1 dismissal",
    "tolerance: 8 of 10",
  ]],
  [stars, "opted-out prompt stars", [stars, survey], "01-05", ["show rate", "tolerance: 8 of 10"]],
  [stars, "opted-out kind rating", [survey], "03-01", [
    "wait",
    "  rate: the user chose never to see a rating prompt",
    "tolerance: 10 of 10",
  ]],
]) {
  for (const file of histories) write(file, { events: [] });
  write("first", { ...shared, prompts: [asked] });
  write("second", { ...shared, prompts });
  const shown = both("ask first laptop --browser laptop --at 2027-01-01T09:01:00Z");
  assert.equal(shown, `show ${asked.id}\ntolerance: 8 of 10\n`);
  both(`record laptop --browser laptop --at 2027-01-01T09:02:00Z ${answer}`);
  both("merge phone laptop");
  assert.equal(both(`decide second phone --at 2027-${day}T09:00:00Z`), expected.join("\n") + "\n");
}

const at = "--at 2027-06-01T00:00:00Z";
const event = { at: "2027-01-01T00:00:00Z", browser: "a", what: "error" };
const withEvent = (change) => ({ events: [event, { ...event, ...change }] });
for (const [line, bad] of [
  [`ask bad laptop --browser a ${at}`, { ...shared, prompts: [rate, rate] }],
  [`ask bad laptop --browser a ${at}`, { ...shared, prompts: [{ ...rate, formely: [] }] }],
  [`decide bad laptop ${at}`, { ...shared, prompts: [{ ...rate, id: "a\tb" }] }],
  [`decide bad laptop --only nope ${at}`, { ...shared, prompts: [rate, rate] }],
  [`decide first bad ${at}`, {}],
  [`decide first laptop --only rate ${at}`, {}],
  [`ask first laptop --browser a --only stars --only nope ${at}`, {}],
  [`ask first laptop --browser a --only= ${at}`, {}],
  ["merge laptop bad", withEvent({ at: 1798761600 })],
  ["merge laptop bad", withEvent({ what: { shown: { prompt: "a", cost: 1, note: 1 } } })],
  [`ask first laptop --browser= ${at}`, {}],
  [`record laptop --browser a --at soon error`, {}],
  [`record laptop --browser a ${at} muted`, {}],
  [`record laptop --browser a ${at} opted-out kind poll`, {}],
  [`record laptop --browser a ${at} shown --prompt a --cost 4294967296`, {}],
  [`plan bad laptop --browser a --days 1 ${at}`, { ...shared, prompts: [{ ...rate, save_up: 1 }] }],
  [`plan first bad --browser a --days 1 ${at}`, {}],
  [`plan first laptop --browser a --days 0 ${at}`, {}],
  [`plan first laptop --browser a --days 3651 ${at}`, {}],
  [`plan first laptop --browser a --days 1.5 ${at}`, {}],
  [`plan first laptop --browser a --days 1 ${at} --answer ignored`, {}],
]) {
  write("bad", bad);
  assert.ok(both(line) instanceof Error, line);
}

// Wrong ids are an invalid argument, and leave the history as it was and still open.
const history = new History();
const now = new Date("2027-06-01T00:00:00Z");
for (const only of [[], ["rate"], ["stars", "nope"], [""], [1], "stars"]) {
  assert.throws(() => history.decide(read("first"), now, only), InvalidArgument);
  assert.throws(() => history.ask(read("first"), "a", now, only), InvalidArgument);
  assert.equal(history.toJson(), '{"events":[]}');
}

// Drawn users, whose browsers have different catalogs and clocks.
const oneOf = (...choices) => choices[below(choices.length)];
const anyId = () => oneOf("a", "b", "é", "～", "😀");
const anyKind = () => oneOf("tip", "survey", "rating");
const anySpan = () => oneOf("90m", "36h", "3d", "2w", "1500ms", "9000y");

function anyPrompt(id) {
  const kind = anyKind();
  return {
    id,
    formerly: Array.from({ length: below(3) }, anyId),
    kind,
    teaches: kind === "tip" ? oneOf("tags", "a\tb") : undefined,
    cost: oneOf(0, 2, 4),
    needs: oneOf({}, {}, { sessions: 2, age: "3d" }, { uses: { "a\tb": 2 }, update: "2.0" }),
    snooze: anySpan(),
    backoff: anySpan(),
    again_after_update: below(2) === 0,
    save_up: below(2) === 0,
  };
}

const anyActivity = () => oneOf(
  "session", "session", "error", `used ${oneOf("tags", "a\tb")}`, `updated ${oneOf("1.9", "2.0")}`,
  `shown --prompt ${anyId()} --cost ${oneOf(1, 1, 4294967295)}`,
  `${oneOf("accepted", "snoozed", "opted-out prompt")} ${anyId()}`, `dismissed ${anyId()}`,
  oneOf("session", "session", `opted-out kind ${anyKind()}`),
);

function anyOnly(file) {
  const ids = JSON.parse(read(`${file}-catalog`)).prompts.map(({ id }) => id);
  return Array.from({ length: 1 + below(3) }, () => `--only ${oneOf(...ids)}`).join(" ");
}

for (let user = 0; user < 25; user++) {
  for (const file of histories) {
    write(file, { events: [] });
    const prompts = [...new Set([anyId(), anyId(), anyId()])].map(anyPrompt);
    write(`${file}-catalog`, { ...shared, quiet_after_update: "1h", gap: "1d", prompts });
  }

  for (let step = 0; step < 42; step++) {
    const [file, other] = oneOf(histories, histories.toReversed());
    const time = new Date(Date.UTC(2027, 0, 2 * step) + below(5e8)).toISOString();
    const line = oneOf(
      `decide ${file}-catalog ${other} --at ${time}`,
      `ask ${file}-catalog ${file} --browser ${file} --at ${time}`,
      `decide ${file}-catalog ${other} --at ${time} ${anyOnly(file)}`,
      `ask ${file}-catalog ${file} --browser ${file} --at ${time} ${anyOnly(file)}`,
      `record ${file} --browser ${file} --at ${time} ${anyActivity()}`,
      `record ${file} --browser ${file} --at ${time} ${anyActivity()}`,
      `merge ${file} ${other}`,
    );
    assert.equal(typeof both(line), "string", line);
  }

  for (const answer of ["", " --answer accepted", " --answer snoozed", " --answer dismissed"]) {
    const days = oneOf(1, 2, 15, 90);
    const start = new Date(Date.UTC(2027, 0, below(90))).toISOString();
    const files = `phone-catalog ${oneOf(...histories)}`;
    const line = `plan ${files} --browser phone --days ${days} --at ${start}${answer}`;
    assert.equal(typeof both(line), "string", line);
  }
}
