#!/usr/bin/env node
// Takes the largest roster through the built server, whose limits on a request's size, time and
// memory a scene doesn't show. The relay is down for the import, and the server is then killed.
import assert from "node:assert/strict"
import { spawn } from "node:child_process"
import { once } from "node:events"
import { createServer } from "node:net"
import { createInterface } from "node:readline"
import { setTimeout as sleep } from "node:timers/promises"
import { edition } from "./edition.mjs"

const [people, bytes] = [5000, 5_000_000]
const relayPort = Number(process.env.PORT) + 1
const mailed = []

async function takeMail(socket) {
  socket.on("error", ignoreHangUp)
  const say = code => socket.write(`${code} ok\r\n`)
  let to, isInData
  say(220)
  for await (const line of createInterface({ input: socket, crlfDelay: Infinity })) {
    if (isInData && line !== ".") continue
    if (isInData) mailed.push(to)
    isInData = line === "DATA"
    to = line.match(/^RCPT TO:<(.+)>/)?.[1] ?? to
    say(isInData ? 354 : line === "QUIT" ? 221 : 250)
  }
}

// The server hangs up after QUIT, without waiting for the reply.
const ignoreHangUp = error => assert.match(error.code, /ECONNRESET|EPIPE/)

let server
process.on("exit", () => server.kill("SIGKILL"))
async function start() {
  server = spawn(process.env.PROGRAM, {
    stdio: "ignore",
    timeout: 600_000,
    env: {
      ...process.env,
      ADMIN_EMAIL: "admin@example.com",
      ADMIN_PASSWORD: "a-password",
      SMTP: `127.0.0.1:${relayPort}`,
      MAIL_FROM: "app@example.com",
      SITE_URL: process.env.URL,
    },
  })
  await until("the server", () => fetch(`${process.env.URL}/healthz`).catch(() => null))
}

let cookie = ""
async function call(name, body = {}) {
  const reply = await fetch(`${process.env.URL}/_calls/${name}`, {
    method: "POST",
    headers: { "content-type": "application/json", cookie },
    body: JSON.stringify(body),
  })
  cookie ||= reply.headers.getSetCookie().map(it => it.split(";")[0]).join("; ")
  assert.equal(reply.status, 200, `${name} got ${reply.status}`)
  return reply.json()
}

async function until(what, isDone) {
  const limit = Date.now() + 180_000
  while (!(await isDone())) {
    assert.ok(Date.now() < limit, `timed out waiting for ${what}`)
    await sleep(100)
  }
}

const base64 = text => Buffer.from(text).toString("base64")
const filled = (top, filler) => top + filler.repeat((bytes - Buffer.byteLength(top)) / filler.length)
const preview = text => call("roster/preview", { file: base64(text) })

await start()
await call("account/sign_in", { email: "admin@example.com", password: "a-password" })

// Each of these fills the 5 MB with whatever costs the most of one thing.
const ann = "Name,Email\nAnn,ann@example.com"
for (const filler of [",", "\n", ",\n", ',""']) {
  assert.equal((await preview(filled(`${ann}\n`, filler))).ready.effect.newcomers.length, 1)
}
for (const filler of [",", ',""']) {
  assert.deepEqual((await preview(filled(ann, filler))).faulty.map(it => it.row), [2])
}
assert.equal((await preview(filled("Name,Email,Percent,Paused\n", ",x,x,x,x\n"))).faulty.length, 5 * people + 1)
assert.equal((await preview(filled(`${ann}\n"`, "x\n"))).faulty[0].row, 3)

// The names and addresses are as long as they can be.
const domain = `${"d".repeat(60)}.`.repeat(3) + "example"
const emails = Array.from({ length: people }, (_, i) => `${String(i).padStart(63, "p")}@${domain}`)
const rows = emails.map(email => `${"𠮷".repeat(100)},${email},10,${"9".repeat(330)}\n`)
const roster = filled(`Name,Email,Percent,Salary\n${rows.join("")}`, " ")
const { effect } = (await preview(roster)).ready
await call("roster/confirm", { file: base64(roster), shown: effect })

server.kill("SIGKILL")
await once(server, "exit")
createServer(socket => takeMail(socket).catch(ignoreHangUp)).listen(relayPort, "127.0.0.1")
await start()
await until("the invitations", () => mailed.length >= people)
assert.deepEqual((await preview(roster)).ready.effect, { newcomers: [], changes: [] })
assert.equal((await call("people/list")).filter(it => it.start.contributing === 10).length, people)

const terms = { limit: 6, needs_fresh_answers: false }
const deadline = new Date(Date.now() + 86_400_000).toISOString()
assert.deepEqual(mailed.toSorted(), emails.toSorted())

// A minimum that they're all under would stop every one of them.
const mistake = { name: "Mistake", terms: { minimum: 11, limit: 15, needs_fresh_answers: false }, deadline }
await call("periods/open", { new: { ...mistake, note: "", time_zone: "UTC" } })
assert.equal((await call("overview/period", { number: 1, ...edition })).summary.tally.stopping, people)
await call("amending/cancel", { seen: { ...mistake, number: 1 } })

await call("periods/open", { new: { name: "Spring", note: "", terms, deadline, time_zone: "UTC" } })
const { summary, participants } = await call("overview/period", { number: 1, ...edition })
assert.equal(summary.tally.dropping, people)

// Each of them now gets a reminder, and a second invitation.
assert.equal(await call("reminders/send", { number: 1, ids: participants.map(it => it.id) }), people)
await until("the reminders", () => mailed.length >= 3 * people)
assert.deepEqual(mailed.toSorted(), [...emails, ...emails, ...emails].toSorted())
process.exit(0)
