#!/usr/bin/env node
// Fills all 14 shifts of the built server with twelve keepers, two at each of locks 3 to 8, and
// fails unless each has a plan of two moves, and the strip and a shift come well within a second.
import assert from "node:assert";
import { startServer } from "./support/built_server.mjs";

const { coordinator, volunteer } = await startServer();

const crew = [[await volunteer("lee"), "lead"]];
for (let i = 0; i < 12; i++) {
  const lock = 3 + Math.floor(i / 2);
  crew.push([await volunteer(`keeper${i}`), { keeper: { first: lock, last: lock } }]);
}

const days = (await coordinator("fortnight/outlooks")).map(outlook => outlook.day);
for (const day of days) {
  for (const [call, place] of crew) await call("places/sign_up", { day, place, seen: null });
}

const start = performance.now();
const outlooks = await coordinator("fortnight/outlooks");
const shift = await coordinator("roster/shift", { day: days.at(-1) });
const took = performance.now() - start;
console.log(`The strip and a shift took ${took.toFixed(1)} ms.`);

for (const { plan } of [shift, ...outlooks.filter(outlook => days.includes(outlook.day))]) {
  assert.deepEqual([plan.moves.length, plan.newcomers.length], [2, 0]);
}
assert(took < 500);
process.exit();
