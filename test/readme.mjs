#!/usr/bin/env node
// Runs README.md's example of the module, and then its command lines, through the built command and
// through the module. Each has to print what README.md shows.
import assert from "node:assert/strict";
import { execFileSync } from "node:child_process";
import fs from "node:fs";
import { readme, root, runModule } from "./helpers/module.mjs";

const run = (program, args) => execFileSync(program, args, { encoding: "utf8" });
const runCommand = (args) => run(process.env.PROGRAM, args);

// An extension's scripts aren't allowed to make code from strings.
const [, example, printed] = readme.match(/```js\n(.*?)```.*?```text\n(.*?)```/s);
fs.writeFileSync("example.mjs", example);
const node = ["--disallow-code-generation-from-strings", "example.mjs"];
assert.equal(run(process.execPath, node), printed);

const steps = [...readme.matchAll(/^ {4}\$ when-to-ask (.*)\n((?: {4}[^$].*\n)*)/gm)];
assert.equal(steps.length, 11);
for (const runStep of [runCommand, runModule]) {
  fs.cpSync(`${root}/examples`, "examples", { recursive: true });
  fs.copyFileSync("examples/laptop.json", "tmp/history.json");
  for (const [, line, output] of steps) {
    assert.equal(runStep(line.split(" ")), output.replace(/^ {4}/gm, ""), `${runStep.name}: ${line}`);
  }
}
