#!/usr/bin/env node
// Runs README.md's example of the module, and then its walk-through, through the module.
import assert from "node:assert/strict";
import { execFileSync } from "node:child_process";
import fs from "node:fs";
import { readme, root, runModule } from "./helpers/module.mjs";

// An extension's scripts aren't allowed to make code from strings.
const [, example, printed] = readme.match(/```js\n(.*?)```.*?```text\n(.*?)```/s);
fs.writeFileSync("example.mjs", example);
const node = ["--disallow-code-generation-from-strings", "example.mjs"];
assert.equal(execFileSync(process.execPath, node, { encoding: "utf8" }), printed);

fs.cpSync(`${root}/examples`, "examples", { recursive: true });
fs.copyFileSync("examples/laptop.json", "tmp/history.json");
const steps = [...readme.matchAll(/^ {4}\$ when-to-ask (.*)\n((?: {4}[^$].*\n)*)/gm)];
assert.equal(steps.length, 10);
for (const [, line, output] of steps) {
  assert.equal(runModule(line.split(" ")), output.replace(/^ {4}/gm, ""), line);
}

// The last step prints nothing, so this shows that it was recorded.
const later = "decide examples/prompts.json tmp/history.json --at 2027-02-10T09:00:00Z";
assert.match(runModule(later.split(" ")), /rate-us: backing off until 2027-02-19T09:01:00.000Z/);
