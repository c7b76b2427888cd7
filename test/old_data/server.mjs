// Runs the built server on a store that an earlier release saved. Each script test/before_*.mjs has
// a folder here with its name.
import assert from "node:assert/strict";
import { spawn } from "node:child_process";
import { cpSync, readFileSync } from "node:fs";
import { setTimeout as sleep } from "node:timers/promises";

let server;
let log = "";

// Returns what that release told each customer. `folder` has those replies, and the store.
export async function start(folder) {
  cpSync(new URL(`${folder}/store`, import.meta.url), "data", { recursive: true });
  server = spawn(process.env.PROGRAM, {
    env: { ...process.env, DATA: "data", DATA_THERE: "1", SMTP: "log" },
    timeout: 60_000,
  });
  process.on("exit", stop);
  for (const output of [server.stdout, server.stderr]) output.on("data", (text) => (log += text));
  await waitForLog(`ready ${process.env.PORT}`);
  const replies = readFileSync(new URL(`${folder}/replies.jsonl`, import.meta.url), "utf8");
  return replies.trim().split("\n").map((line) => JSON.parse(line, withNewFields));
}

export const stop = () => server.kill();

// Every paper was once the first of its kind. All advice was for Standard account alone, and named
// no kind as filling only one gap.
function withNewFields(key, value) {
  const account = { type_id: "first", name: "Standard account" };
  if (key === "advice") return { account, one_gap_only: [], ...value };
  if (key === "letters") return value.map((letter) => ({ others: [], ...letter }));
  return value?.kind_id && "condition" in value ? { ordinal: 1, ...value } : value;
}

export async function waitForLog(text) {
  while (!log.includes(text)) {
    assert(server.exitCode === null && server.signalCode === null, log);
    await sleep(50);
  }
}

async function post(path, args, cookie = "") {
  const reply = await fetch(`${process.env.URL}/_calls/${path}`, {
    method: "POST",
    headers: { "content-type": "application/json", "idempotency-key": crypto.randomUUID(), cookie },
    body: JSON.stringify(args),
  });
  assert.equal(reply.status, 200, path);
  return reply;
}

export async function signIn(name) {
  const email = `${name}@example.com`;
  const reply = await post("account/sign_in", { email, password: "a-password" });
  const cookie = reply.headers.getSetCookie().map((line) => line.split(";")[0]).join("; ");
  return async (path, args = {}) => (await post(path, args, cookie)).json();
}

// Who has been mailed, once any mail that's on its way has gone.
export async function mailed() {
  await sleep(2000);
  return [...log.matchAll(/mail: not sent, to "(\w+)@/g)].map((to) => to[1]).sort();
}
