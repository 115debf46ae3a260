#!/usr/bin/env node
// Reads the administrators' lists from the built server while it's being changed. Another core can
// save a change in the middle of a query, which a scene can't show.
import assert from "node:assert/strict"
import { spawn } from "node:child_process"
import { setTimeout as sleep } from "node:timers/promises"
import { edition } from "./edition.mjs"

const admin = { email: "admin@example.com", password: "a-password" }
const server = spawn(process.env.PROGRAM, {
  stdio: "ignore",
  timeout: 120_000,
  env: {
    ...process.env,
    ADMIN_EMAIL: admin.email,
    ADMIN_PASSWORD: admin.password,
    SMTP: `127.0.0.1:${Number(process.env.PORT) + 1}`, // Nothing listens there, so the mail waits.
    MAIL_FROM: "app@example.com",
    SITE_URL: process.env.URL,
  },
})
process.on("exit", () => server.kill("SIGKILL"))

let cookie = ""
async function call(name, body = {}) {
  const reply = await fetch(`${process.env.URL}/_calls/${name}`, {
    method: "POST",
    headers: { "content-type": "application/json", cookie },
    body: JSON.stringify(body),
  })
  cookie ||= reply.headers.getSetCookie().map(it => it.split(";")[0]).join("; ")
  assert.equal(reply.status, 200, `${name} got ${reply.status}`)
  return reply.json()
}

const invite = name => call("people/invite", { name, email: `${name}@example.com`, role: "employee" })

function open(lasts) {
  const terms = { limit: 10, needs_fresh_answers: false }
  const deadline = new Date(Date.now() + lasts).toISOString()
  return call("periods/open", { new: { name: "A period", note: "", terms, deadline, time_zone: "UTC" } })
}

while (!(await fetch(`${process.env.URL}/healthz`).catch(() => null))) {
  assert.equal(server.exitCode ?? server.signalCode, null, "the server has stopped")
  await sleep(50)
}

await call("account/sign_in", admin)
for (let i = 0; i < 1000; i += 20) {
  await Promise.all(Array.from({ length: 20 }, (_, j) => invite(`person${i + j}`)))
}

// Period 1 closes with one person in the plan, who is carried into each period 2.
await open(5000)
await call("answers/give", { seen: (await call("answers/current", edition)).question, answer: { contribute: 5 } })
while (await call("answers/current", edition)) await sleep(100)

const everyone = (await call("people/list")).map(it => it.id)
const [staying, leaving] = [everyone.slice(0, 801), everyone.slice(801)]
let isChanging = true

async function change() {
  for (const [i, id] of leaving.reverse().entries()) {
    await call("people/withdraw", { id })
    await invite(`newcomer${i}`)
    await open(3_600_000)
    const [{ number, name, terms, deadline }] = await call("overview/periods", edition)
    await call("amending/cancel", { seen: { number, name, terms, deadline } })
  }
  isChanging = false
}

async function read() {
  while (isChanging) {
    const people = await call("people/list")
    assert.deepEqual(people.slice(0, 801).map(it => it.id), staying)
    assert.ok(people.slice(1).every(it => it.email === `${it.name}@example.com`))
    assert.ok((await call("overview/periods", edition)).every(it => it.contributing === 1))
    assert.equal((await call("overview/period", { number: 1, ...edition })).participants[0].email, admin.email)
    assert.deepEqual((await call("periods/outlook", edition)).standings, [{ contributing: 5 }])
  }
}

await Promise.all([change(), ...Array.from({ length: 8 }, read)])
assert.equal((await call("people/list")).length, 1001)
process.exit(0)
