#!/usr/bin/env node
// Starts the built server on data that was saved before separate papers counted. Ann ticked a
// statement, Cy has two letters of one kind, and a ruling has put Gus's list out of date.
import assert from "node:assert/strict";
import { mailed, signIn, start, stop, waitForLog } from "./old_data/server.mjs";

for (const { name, advice, lists } of await start("before_separate_papers")) {
  const customer = await signIn(name);
  const mine = await customer("inquiry/mine");
  assert(mine.checklist.every((item) => item.kind.counts_each === false && item.count === 1));
  assert.deepEqual(mine.advice, advice);
  assert.deepEqual(await customer("lists/mine"), lists);
}

assert.deepEqual(await mailed(), []);

// An old list that's still current is mailed about when it lapses, as a new one would be.
const admin = await signIn("admin");
const [{ id, kind }] = await admin("rulebook/entries");
await admin("rulebook/change", { id, kind: { was: kind, now: { ...kind, condition: "New" } } });
for (const name of ["ann", "cy"]) await waitForLog(`to "${name}@`);
assert.deepEqual(await mailed(), ["ann", "cy"]);
stop();
