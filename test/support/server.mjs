// Runs the built server for a script, and calls it as its manager.
import assert from "node:assert/strict";
import { spawn } from "node:child_process";
import { once } from "node:events";
import { cpSync, mkdtempSync, rmSync } from "node:fs";
import { createServer } from "node:net";
import { tmpdir } from "node:os";
import { join } from "node:path";
import { setTimeout as sleep } from "node:timers/promises";

const manager = { email: "manager@example.com", password: "a-long-password" };
const port = await freePort();
let cookie = "";

async function freePort() {
  const probe = createServer().listen(0, "127.0.0.1");
  await once(probe, "listening");
  const { port } = probe.address();
  await once(probe.close(), "close");
  return port;
}

async function waitForServer() {
  for (let tries = 0; tries < 300; tries++) {
    if (await fetch(`http://127.0.0.1:${port}/healthz`).then((it) => it.ok, () => false)) return;
    await sleep(100);
  }
  assert.fail("the server didn't start");
}

export async function call(path, args = {}, headers = {}) {
  const reply = await fetch(`http://127.0.0.1:${port}/_calls/${path}`, {
    method: "POST",
    headers: { "content-type": "application/json", origin: `http://127.0.0.1:${port}`, cookie, ...headers },
    body: JSON.stringify(args),
  });
  cookie ||= reply.headers.getSetCookie().map((it) => it.split(";")[0]).join("; ");
  const text = await reply.text();
  assert(reply.ok, `${path}: ${reply.status} ${text}`);
  return JSON.parse(text);
}

// Starts the server on a copy of `savedData`, or else on an empty folder. `work` is given a function
// that kills it and starts it again.
export async function withServer(work, savedData) {
  const folder = mkdtempSync(join(tmpdir(), "gift-ledger-"));
  const settings = { PORT: port, DATA: join(folder, "data"), SMTP: "log" };
  if (savedData) cpSync(savedData, settings.DATA, { recursive: true });
  let server, exited;
  const start = () => {
    server = spawn(process.argv[2], {
      env: { ...process.env, ...settings, ADMIN_EMAIL: manager.email, ADMIN_PASSWORD: manager.password },
      stdio: "ignore",
      timeout: 300_000,
    });
    exited = once(server, "exit");
    return waitForServer();
  };
  try {
    await start();
    cookie = "";
    await call("account/sign_in", manager);
    await work(async () => {
      server.kill("SIGKILL");
      await exited;
      await start();
    });
  } finally {
    server.kill();
    await exited;
    rmSync(folder, { recursive: true });
  }
}
