// Builds the module as README.md says, and runs the command's arguments through it.
import assert from "node:assert/strict";
import { execSync } from "node:child_process";
import fs from "node:fs";
import { fileURLToPath, pathToFileURL } from "node:url";
import { parseArgs } from "node:util";

export const root = fileURLToPath(new URL("../..", import.meta.url));
export const read = (file) => fs.readFileSync(file, "utf8");
export const readme = read(`${root}/README.md`);

const [build] = readme.match(/stet build src\/extension\.stet .*/);
execSync(build.replace("src/", '"$ROOT"/src/'), { env: { ...process.env, ROOT: root } });
export const { History, Invalid, InvalidArgument } = await import(pathToFileURL("tmp/js/index.js"));

function reasonLines({ prompt, reasons }) {
  return reasons.map(({ words, until }) => {
    assert.equal(until?.toISOString(), words.match(/until (\S+Z)/)?.[1]);
    return `  ${prompt}: ${words}`;
  });
}

// Returns an answer as the command prints it.
function print({ show, waiting, tolerance, budget }) {
  const lines = [show === null ? "wait" : `show ${show}`, ...waiting.flatMap(reasonLines)];
  return [...lines, `tolerance: ${tolerance} of ${budget}`, ""].join("\n");
}

function printPlan({ showings, neverShown }, days, start) {
  const counted = (count, noun) => `${count} ${noun}${count === 1 ? "" : "s"}`;
  const lines = showings.map(({ day, at, prompt }) => {
    assert.equal(at - start, (day - 1) * 24 * 3600 * 1000);
    return `day ${day}: ${prompt}`;
  });
  if (neverShown.length > 0) lines.push("never shown", ...neverShown.flatMap(reasonLines));
  lines.push(`${counted(showings.length, "showing")} in ${counted(days, "day")}`, "");
  return lines.join("\n");
}

function activity([name, ...values], { prompt, cost }) {
  if (name === "shown") return { shown: { prompt, cost: Number(cost) } };
  if (values.length === 0) return name;
  return { [name.replace("-", "_")]: values.length === 1 ? values[0] : { [values[0]]: values[1] } };
}

// Returns what the command should print, and saves what it should save.
export function runModule(args) {
  const text = { type: "string" };
  const options = { browser: text, at: text, prompt: text, cost: text, days: text, answer: text };
  options.only = { ...text, multiple: true };
  const { values, positionals } = parseArgs({ args, options, allowPositionals: true });
  const command = positionals.shift();
  const catalog = ["decide", "ask", "plan"].includes(command) ? read(positionals.shift()) : null;
  const [file, ...rest] = positionals;
  const history = fs.existsSync(file) ? History.fromJson(read(file)) : new History();
  const at = new Date(values.at);
  if (command === "decide") return print(history.decide(catalog, at, values.only));

  if (command === "plan") {
    const [days, before] = [Number(values.days), history.toJson()];
    const plan = history.plan(catalog, values.browser, days, at, values.answer);
    assert.equal(history.toJson(), before);
    return printPlan(plan, days, at);
  }

  let output = "";
  if (command === "ask") output = print(history.ask(catalog, values.browser, at, values.only));
  if (command === "record") history.record(activity(rest, values), values.browser, at);
  if (command === "merge") for (const other of rest) history.merge(read(other));
  fs.writeFileSync(file, history.toJson());
  return output;
}
