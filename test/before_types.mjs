#!/usr/bin/env node
// Starts the built server on data that was saved before there were types of account. Gus holds a
// passport and a bill, Hal's list is complete, and Ivy holds only a passport. Their lists are
// current. Jo's isn't, since she has unticked a payslip.
import assert from "node:assert/strict";
import { mailed, signIn, start, stop, waitForLog } from "./old_data/server.mjs";

for (const { name, advice, lists } of await start("before_types")) {
  const customer = await signIn(name);
  const mine = await customer("inquiry/mine");
  const one_gap_only = name === "ivy" ? ["Employment contract", "Tax notice"] : [];
  assert.deepEqual([mine.advice, mine.others], [{ ...advice, one_gap_only }, []]);
  assert.deepEqual(await customer("lists/mine"), lists);
}

const admin = await signIn("admin");
const types = await admin("offers/entries");
assert.deepEqual(types.map((entry) => entry.account_type.name), ["Standard account"]);

async function inTray(tray) {
  const desk = await admin("desk/list", { tray, query: {} });
  return desk.page.rows.map((row) => row.name);
}

assert.deepEqual(await inTray("sent"), ["gus", "hal", "ivy"]);
assert.deepEqual(await mailed(), []);

const needs = { identity: true, address: true };
await admin("offers/add", { account_type: { name: "Starter account", needs } });
await waitForLog(`to "gus@`);
assert.deepEqual(await mailed(), ["gus"]);
assert.deepEqual([await inTray("to_send"), await inTray("sent")], [["gus", "jo"], ["hal", "ivy"]]);

// An old list is for Standard account as it started, and goes on saying so.
const [{ id, account_type: was }] = types;
await admin("offers/change", { id, account_type: { was, now: { ...was, name: "Full account" } } });
const { letters, is_out_of_date } = await (await signIn("hal"))("lists/mine");
assert.deepEqual([letters[0].advice.account.name, is_out_of_date], ["Standard account", true]);
stop();
