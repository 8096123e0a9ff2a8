#!/usr/bin/env node
// Fills all 14 shifts of the built server with twelve keepers, two at each of locks 3 to 8, and
// fails unless each has a plan of two moves, and the strip and a shift come well within a second.
import assert from "node:assert";
import { spawn } from "node:child_process";
import { randomUUID } from "node:crypto";
import { setTimeout as sleep } from "node:timers/promises";

const { PROGRAM, URL: url } = process.env;
const password = "a-long-password";
const server = spawn(PROGRAM, {
  timeout: 120_000,
  env: {
    ...process.env,
    ADMIN_EMAIL: "admin@example.com",
    ADMIN_PASSWORD: password,
    SMTP: "log",
    MAIL_FROM: "app@example.com",
    SITE_URL: url,
  },
});
process.on("exit", () => server.kill());

let log = "";
for (const stream of [server.stdout, server.stderr]) stream.on("data", text => (log += text));

async function until(find) {
  for (let tries = 0; tries < 600; tries++) {
    const found = await find();
    if (found) return found;
    await sleep(50);
  }
  assert.fail(`gave up waiting:\n${log}`);
}

// Gives a function that makes calls with its own cookie.
function browser() {
  let cookie = "";
  return async (name, body = {}) => {
    const reply = await fetch(`${url}/_calls/${name}`, {
      method: "POST",
      headers: { "content-type": "application/json", "idempotency-key": randomUUID(), origin: url, cookie },
      body: JSON.stringify(body),
    });
    assert(reply.ok, `${name}: ${await reply.clone().text()}`);
    cookie = reply.headers.get("set-cookie")?.split(";")[0] ?? cookie;
    return reply.json();
  };
}

await until(() => fetch(`${url}/healthz`).catch(() => null));
const coordinator = browser();
await coordinator("account/sign_in", { email: "admin@example.com", password });

async function volunteer(name) {
  const [call, email, from] = [browser(), `${name}@example.com`, log.length];
  await coordinator("people/invite", { name, email, role: "volunteer" });
  const [, code] = await until(() => log.slice(from).match(/reset#([\w-]+)\W/));
  await call("reset/set_password", { code, password });
  await call("account/sign_in", { email, password });
  const { id } = (await coordinator("people/list")).find(person => person.email === email);
  await coordinator("qualifying/set", { id, qualification: "lead", is_held: true });
  return call;
}

const crew = [[await volunteer("lee"), "lead"]];
for (let i = 0; i < 12; i++) {
  const lock = 3 + Math.floor(i / 2);
  crew.push([await volunteer(`keeper${i}`), { keeper: { first: lock, last: lock } }]);
}

const days = (await coordinator("fortnight/outlooks")).map(outlook => outlook.day);
for (const day of days) {
  for (const [call, place] of crew) await call("places/sign_up", { day, place, seen: null });
}

const start = performance.now();
const outlooks = await coordinator("fortnight/outlooks");
const shift = await coordinator("roster/shift", { day: days.at(-1) });
const took = performance.now() - start;
console.log(`The strip and a shift took ${took.toFixed(1)} ms.`);

for (const { plan } of [shift, ...outlooks.filter(outlook => days.includes(outlook.day))]) {
  assert.deepEqual([plan.moves.length, plan.newcomers.length], [2, 0]);
}
assert(took < 500);
process.exit();
