// Starts the built server for a script, and signs people in to it.
import assert from "node:assert";
import { spawn } from "node:child_process";
import { randomUUID } from "node:crypto";
import { setTimeout as sleep } from "node:timers/promises";

const { PROGRAM, URL: url } = process.env;
const password = "a-long-password";
let log = "";

export async function until(find) {
  for (let tries = 0; tries < 600; tries++) {
    const found = await find();
    if (found) return found;
    await sleep(50);
  }
  assert.fail(`gave up waiting:\n${log}`);
}

// Gives a function that makes calls with its own cookie.
function browser() {
  let cookie = "";
  return async (name, body = {}) => {
    const reply = await fetch(`${url}/_calls/${name}`, {
      method: "POST",
      headers: { "content-type": "application/json", "idempotency-key": randomUUID(), origin: url, cookie },
      body: JSON.stringify(body),
    });
    assert(reply.ok, `${name}: ${await reply.clone().text()}`);
    cookie = reply.headers.get("set-cookie")?.split(";")[0] ?? cookie;
    return reply.json();
  };
}

// `sentMail` gives the text of all the mail that has reached `smtp`.
export async function startServer(smtp = "log", sentMail = () => log) {
  const server = spawn(PROGRAM, {
    timeout: 120_000,
    env: {
      ...process.env,
      ADMIN_EMAIL: "admin@example.com",
      ADMIN_PASSWORD: password,
      SMTP: smtp,
      MAIL_FROM: "app@example.com",
      SITE_URL: url,
    },
  });
  process.on("exit", () => server.kill());
  for (const stream of [server.stdout, server.stderr]) stream.on("data", text => (log += text));

  await until(() => fetch(`${url}/healthz`).catch(() => null));
  const coordinator = browser();
  await coordinator("account/sign_in", { email: "admin@example.com", password });

  async function volunteer(name) {
    const [call, email, from] = [browser(), `${name}@example.com`, sentMail().length];
    await coordinator("people/invite", { name, email, role: "volunteer" });
    const [, code] = await until(() => sentMail().slice(from).match(/reset#([\w-]+)\W/));
    await call("reset/set_password", { code, password });
    await call("account/sign_in", { email, password });
    const { id } = (await coordinator("people/list")).find(person => person.email === email);
    await coordinator("qualifying/set", { id, qualification: "lead", is_held: true });
    return call;
  }

  return { coordinator, volunteer };
}
