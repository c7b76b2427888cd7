#!/usr/bin/env node
// Starts the built server on data that was saved before any kind was named as filling only one gap.
// Ola holds only a passport, and her list is current. Pat's was for a bank statement alone, and is
// out of date, since he has ticked a payslip.
import assert from "node:assert/strict";
import { mailed, signIn, start, stop } from "./old_data/server.mjs";

for (const { name, advice, lists } of await start("before_warnings")) {
  const customer = await signIn(name);
  const one_gap_only = name === "ola" ? ["Employment contract", "Tax notice"] : [];
  assert.deepEqual((await customer("inquiry/mine")).advice, { ...advice, one_gap_only });
  assert.deepEqual(await customer("lists/mine"), lists);
  assert.deepEqual([lists.letters[0].advice.one_gap_only, lists.is_out_of_date], [[], name === "pat"]);
}

// Any ruling has the server look again at every list.
const admin = await signIn("admin");
const { id, kind } = (await admin("rulebook/entries")).find((it) => it.kind.name === "Tax notice");
await admin("rulebook/change", { id, kind: { was: kind, now: { ...kind, counts_each: true } } });
const sent = await admin("desk/list", { tray: "sent", query: {} });
assert.deepEqual(sent.page.rows.map((row) => row.name), ["ola"]);
assert.deepEqual(await mailed(), []);
stop();
