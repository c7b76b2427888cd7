#!/usr/bin/env node
// Starts the built server on data that was saved before a type could prefer a document. Kim's list
// is complete, Lee's has a gap and names Basic account, and Mo's is for that. All three hold a
// passport and a permit. Ned's is out of date, since a ruling moved its gap from address to income.
import assert from "node:assert/strict";
import { mailed, signIn, start, stop } from "./old_data/server.mjs";

const customers = [];
for (const { name, advice, others, lists } of await start("before_preferences")) {
  const customer = await signIn(name);
  const mine = await customer("inquiry/mine");
  assert.deepEqual([mine.advice, mine.others], [advice, others]);
  assert.deepEqual(await customer("lists/mine"), lists);
  customers.push({ customer, lists });
}

const admin = await signIn("admin");
const types = await admin("offers/entries");
assert.deepEqual(types.map((entry) => entry.account_type.preferred_id), [undefined, undefined]);

// A preference changes Kim's answer, and leaves each old list as current as it was.
const kinds = await admin("rulebook/entries");
const permit = kinds.find((entry) => entry.kind.name === "Residence permit").id;
for (const { id, account_type: was } of types) {
  await admin("offers/change", { id, account_type: { was, now: { ...was, preferred_id: permit } } });
}

assert.equal((await customers[0].customer("inquiry/mine")).advice.identity.bring.kind_id, permit);
for (const { customer, lists } of customers) assert.deepEqual(await customer("lists/mine"), lists);
assert.deepEqual(await mailed(), []);
stop();
