#!/usr/bin/env node
// Changes an asker's number, and then clears it, while a mail relay keeps the built server waiting
// for its greeting. It fails if the old number is still sent.
import assert from "node:assert";
import { createServer } from "node:net";
import { createInterface } from "node:readline";
import { startServer, until } from "./support/built_server.mjs";

const mails = [];
let whileWaiting = null;

function decode(quotedPrintable) {
  const escaped = quotedPrintable.replaceAll("=\n", "").replaceAll("%", "%25");
  return decodeURIComponent(escaped.replace(/=([0-9A-F]{2})/g, "%$1"));
}

const relay = createServer(async socket => {
  socket.on("error", () => {});
  const interruption = whileWaiting;
  whileWaiting = null;
  await interruption?.();
  socket.write("220 ready\r\n");

  let message = null;
  const lines = createInterface({ input: socket, crlfDelay: Infinity }).on("error", () => {});
  lines.on("line", line => {
    if (message === null) {
      if (line === "DATA") message = "";
      socket.write(line === "DATA" ? "354 go on\r\n" : "250 ok\r\n");
    } else if (line === ".") {
      const body = message.slice(message.indexOf("\n\n") + 2);
      mails.push(message.includes("quoted-printable") ? decode(body) : body);
      message = null;
      socket.write("250 taken\r\n");
    } else {
      message += `${line}\n`;
    }
  });
});
const relayPort = Number(process.env.PORT) + 1;
relay.listen(relayPort, "127.0.0.1");

const { coordinator, volunteer } = await startServer(`127.0.0.1:${relayPort}`, () => mails.join(""));
const [lee, ed] = [await volunteer("lee"), await volunteer("ed")];
const days = (await coordinator("fortnight/outlooks")).map(outlook => outlook.day);

async function saveNumber(number) {
  await lee("phones/change", { phone: { was: await lee("phones/mine"), now: number } });
}

await saveNumber("07700 900123");
for (const [day, number, ending] of [
  [days[1], "07700 900456", "unless you accept. You can ring lee on 07700 900456.\n"],
  [days[2], "", "unless you accept.\n"],
]) {
  await lee("places/sign_up", { day, place: "lead", seen: null });
  await ed("places/sign_up", { day, place: { keeper: { first: 1, last: 1 } }, seen: null });
  const [{ plan }, count] = [await lee("roster/shift", { day }), mails.length];
  whileWaiting = () => saveNumber(number);
  await lee("asking/ask", { day, seen: plan });
  const mail = await until(() => mails[count]);
  assert(mail.includes(ending) && mail.includes(`day=${day}`), mail);
}
process.exit();
