#!/usr/bin/env node
// Tries the times that go into the module.
import assert from "node:assert/strict";
import { History, InvalidArgument } from "./helpers/module.mjs";

const isEarly = (error) => error instanceof InvalidArgument && /milliseconds/.test(error.message);

// An error that's dated in seconds would be saved as 1970, and start no quiet.
const history = new History();
assert.throws(() => history.record("error", "laptop", new Date(1798761600)), isEarly);
assert.equal(history.toJson(), '{"events":[]}');
