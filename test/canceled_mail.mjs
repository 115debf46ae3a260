#!/usr/bin/env node
// Cancels a period on the built server while its reminders are going out. This relay can do what a
// scene's can't: stop partway through a mail, or refuse one after it has had all of it.
import assert from "node:assert/strict"
import { spawn } from "node:child_process"
import { createServer } from "node:net"
import { createInterface } from "node:readline"
import { setTimeout as sleep } from "node:timers/promises"
import { edition } from "./edition.mjs"

const names = Array.from({ length: Number(process.env.PEOPLE ?? 100) }, (_, i) => `person${i}`)
const relayPort = Number(process.env.PORT) + 1

// Once `gate` is set, the next four mails are held at these points, and then get these answers.
const holds = [["end", 250], ["end", 550], ["end", 451], ["start", 250]]
let gate = null
const accepted = []

async function takeMail(socket) {
  socket.on("error", ignoreHangUp)
  const say = code => socket.write(`${code} ok\r\n`)
  let to, hold, lines
  say(220)
  for await (const line of createInterface({ input: socket, crlfDelay: Infinity })) {
    if (lines && line !== ".") lines.push(line)
    else if (lines) {
      if (hold?.[0] === "end") await gate
      const code = hold?.[1] ?? 250
      if (code === 250) accepted.push({ to, text: lines.join("\n").replaceAll("=\n", "") })
      lines = null
      say(code)
    } else if (line === "DATA") {
      hold = gate && holds.shift()
      if (hold?.[0] === "start") await gate
      lines = []
      say(354)
    } else {
      to = line.match(/^RCPT TO:<(\w+)@/)?.[1] ?? to
      say(line === "QUIT" ? 221 : 250)
    }
  }
}

// The server hangs up after QUIT, without waiting for the reply.
const ignoreHangUp = error => assert.match(error.code, /ECONNRESET|EPIPE/)
createServer(socket => takeMail(socket).catch(ignoreHangUp)).listen(relayPort, "127.0.0.1")

const server = spawn(process.env.PROGRAM, {
  stdio: "ignore",
  timeout: 600_000,
  env: {
    ...process.env,
    ADMIN_EMAIL: "admin@example.com",
    ADMIN_PASSWORD: "a-password",
    SMTP: `127.0.0.1:${relayPort}`,
    MAIL_FROM: "app@example.com",
    SITE_URL: process.env.URL,
  },
})
process.on("exit", () => server.kill("SIGKILL"))

const cookies = {}
async function call(who, name, body = {}) {
  const reply = await fetch(`${process.env.URL}/_calls/${name}`, {
    method: "POST",
    headers: { "content-type": "application/json", cookie: cookies[who] ?? "" },
    body: JSON.stringify(body),
  })
  cookies[who] ||= reply.headers.getSetCookie().map(it => it.split(";")[0]).join("; ")
  assert.equal(reply.status, 200, `${name} got ${reply.status}`)
  return reply.json()
}

async function until(what, isDone) {
  const limit = Date.now() + 120_000
  while (!(await isDone())) {
    assert.ok(Date.now() < limit, `timed out waiting for ${what}`)
    await sleep(50)
  }
}

async function forEveryone(step) {
  for (let i = 0; i < names.length; i += 4) await Promise.all(names.slice(i, i + 4).map(step))
}

const signIn = name => call(name, "account/sign_in", { email: `${name}@example.com`, password: "a-password" })
const sentTo = words => accepted.filter(it => it.text.includes(words)).map(it => it.to).sort()
const reminded = () => sentTo("drops from 10% to 6%")
const told = () => sentTo("was canceled")

function open(limit, lasts) {
  const terms = { limit, needs_fresh_answers: false }
  const deadline = new Date(Date.now() + lasts).toISOString()
  return call("admin", "periods/open", { new: { name: "Fall", note: "", terms, deadline, time_zone: "UTC" } })
}

await until("the server", () => fetch(`${process.env.URL}/healthz`).catch(() => null))
await signIn("admin")
await forEveryone(name => call("admin", "people/invite", { name, email: `${name}@example.com`, role: "employee" }))
await until("the invitations", () => accepted.length === names.length)
await forEveryone(async name => {
  const code = accepted.find(it => it.to === name).text.match(/reset#(\w+)/)[1]
  await call(name, "reset/set_password", { code, password: "a-password" })
  await signIn(name)
})

await open(15, 8000 + 10 * names.length)
await forEveryone(async name => {
  const seen = (await call(name, "answers/current", edition)).question
  await call(name, "answers/give", { seen, answer: { contribute: 10 } })
})
await until("the deadline", async () => !(await call("admin", "answers/current", edition)))

// Most people's reminders go, four are held by the relay, and the last four aren't reminded.
await open(6, 86_400_000)
const details = () => call("admin", "overview/period", { number: 2, ...edition })
const ids = (await details()).participants.map(it => it.id)
const most = ids.length - 8
await call("admin", "reminders/send", { number: 2, ids: ids.slice(0, most) })
await until("the reminders", () => reminded().length === most)
let release
gate = new Promise(resolve => (release = resolve))
await call("admin", "reminders/send", { number: 2, ids: ids.slice(most, most + 4) })
await until("three whole mails", async () => holds.length === 0 && (await details()).to_tell_if_canceled === most + 3)

const { number, name, terms, deadline } = (await details()).summary
await call("admin", "amending/cancel", { seen: { number, name, terms, deadline } })
await open(15, 86_400_000)
await until("the first notices", () => told().length >= most)
release()
await until("the last notice", () => told().length > most)
await sleep(5000) // Any notice that shouldn't go would have gone by now.

assert.equal(reminded().length, most + 1)
assert.deepEqual(told(), reminded())
process.exit(0)
