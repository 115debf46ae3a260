#!/usr/bin/env node
// Reads the administrators' lists from the built server while it's being changed. Another core can
// save a change in the middle of a query, which a scene can't show.
import assert from "node:assert/strict"
import { spawn } from "node:child_process"
import { setTimeout as sleep } from "node:timers/promises"

const admin = { email: "admin@example.com", password: "a-password" }
const server = spawn(process.env.PROGRAM, {
  stdio: "ignore",
  timeout: 120_000,
  env: {
    ...process.env,
    ADMIN_EMAIL: admin.email,
    ADMIN_PASSWORD: admin.password,
    SMTP: `127.0.0.1:${Number(process.env.PORT) + 1}`, // Nothing listens there, so the mail waits.
    MAIL_FROM: "app@example.com",
    SITE_URL: process.env.URL,
  },
})
process.on("exit", () => server.kill("SIGKILL"))

let cookie = ""
async function call(name, body = {}) {
  const reply = await fetch(`${process.env.URL}/_calls/${name}`, {
    method: "POST",
    headers: { "content-type": "application/json", cookie },
    body: JSON.stringify(body),
  })
  cookie ||= reply.headers.getSetCookie().map(it => it.split(";")[0]).join("; ")
  assert.equal(reply.status, 200, `${name} got ${reply.status}`)
  return reply.json()
}

const invite = name => call("people/invite", { name, email: `${name}@example.com`, role: "employee" })

while (!(await fetch(`${process.env.URL}/healthz`).catch(() => null))) {
  assert.equal(server.exitCode ?? server.signalCode, null, "the server has stopped")
  await sleep(50)
}

await call("account/sign_in", admin)
for (let i = 0; i < 1000; i += 20) {
  await Promise.all(Array.from({ length: 20 }, (_, j) => invite(`person${i + j}`)))
}

let isChanging = true
async function change() {
  for (const { id } of (await call("people/list")).slice(-200).reverse()) {
    await call("people/withdraw", { id })
  }
  isChanging = false
}

async function read() {
  while (isChanging) await call("people/list")
}

await Promise.all([change(), ...Array.from({ length: 8 }, read)])
assert.equal((await call("people/list")).length, 801)
process.exit(0)
