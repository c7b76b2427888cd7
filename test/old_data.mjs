#!/usr/bin/env node
// Starts the built server on data that was saved before separate papers counted. old_data/ has that
// store, and what that release told its three customers. Ann ticked a statement, Cy has two
// letters of one kind, and a ruling has put Gus's list out of date.
import assert from "node:assert/strict";
import { spawn } from "node:child_process";
import { cpSync, readFileSync } from "node:fs";
import { setTimeout as sleep } from "node:timers/promises";

cpSync(new URL("old_data/store", import.meta.url), "data", { recursive: true });
const server = spawn(process.env.PROGRAM, {
  env: { ...process.env, DATA: "data", DATA_THERE: "1", SMTP: "log" },
  timeout: 60_000,
});
process.on("exit", () => server.kill());

let log = "";
for (const output of [server.stdout, server.stderr]) output.on("data", (text) => (log += text));

async function waitForLog(text) {
  while (!log.includes(text)) {
    assert(server.exitCode === null && server.signalCode === null, log);
    await sleep(50);
  }
}

async function post(path, args, cookie = "") {
  const reply = await fetch(`${process.env.URL}/_calls/${path}`, {
    method: "POST",
    headers: { "content-type": "application/json", "idempotency-key": crypto.randomUUID(), cookie },
    body: JSON.stringify(args),
  });
  assert.equal(reply.status, 200, path);
  return reply;
}

async function signIn(name) {
  const email = `${name}@example.com`;
  const reply = await post("account/sign_in", { email, password: "a-password" });
  const cookie = reply.headers.getSetCookie().map((line) => line.split(";")[0]).join("; ");
  return async (path, args = {}) => (await post(path, args, cookie)).json();
}

// That release had no ordinals, since every paper was the first of its kind.
function withOrdinal(_key, value) {
  return value?.kind_id && "condition" in value ? { ...value, ordinal: 1 } : value;
}

await waitForLog(`ready ${process.env.PORT}`);
const replies = readFileSync(new URL("old_data/replies.jsonl", import.meta.url), "utf8");
for (const line of replies.trim().split("\n")) {
  const { name, advice, lists } = JSON.parse(line, withOrdinal);
  const customer = await signIn(name);
  const mine = await customer("inquiry/mine");
  assert(mine.checklist.every((item) => item.kind.counts_each === false && item.count === 1));
  assert.deepEqual(mine.advice, advice);
  assert.deepEqual(await customer("lists/mine"), lists);
}

const mailed = () => [...log.matchAll(/mail: not sent, to "(\w+)@/g)].map((to) => to[1]).sort();
await sleep(2000);
assert.deepEqual(mailed(), []);

// An old list that's still current is mailed about when it lapses, as a new one would be.
const admin = await signIn("admin");
const [{ id, kind }] = await admin("rulebook/entries");
await admin("rulebook/change", { id, kind: { was: kind, now: { ...kind, condition: "New" } } });
for (const name of ["ann", "cy"]) await waitForLog(`to "${name}@`);
assert.deepEqual(mailed(), ["ann", "cy"]);
server.kill();
