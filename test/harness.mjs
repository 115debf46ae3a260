// What the scripts share: the built server, a client for it, and a mail relay.
import assert from "node:assert/strict"
import { spawn } from "node:child_process"
import { once } from "node:events"
import { createServer } from "node:net"
import { createInterface } from "node:readline"
import { setTimeout as sleep } from "node:timers/promises"

export const password = "a-password"
const relayPort = Number(process.env.PORT) + 1

export async function until(what, isDone, seconds = 120) {
  const limit = Date.now() + 1000 * seconds
  while (!(await isDone())) {
    assert.ok(Date.now() < limit, `timed out waiting for ${what}`)
    await sleep(50)
  }
}

// Returns a function that kills it. Its mail waits until `startRelay` is called.
export async function startServer() {
  const server = spawn(process.env.PROGRAM, {
    stdio: "ignore",
    timeout: 600_000,
    env: {
      ...process.env,
      ADMIN_EMAIL: "admin@example.com",
      ADMIN_PASSWORD: password,
      SMTP: `127.0.0.1:${relayPort}`,
      MAIL_FROM: "app@example.com",
      SITE_URL: process.env.URL,
    },
  })
  process.on("exit", () => server.kill("SIGKILL"))
  await until("the server", () => {
    assert.equal(server.exitCode ?? server.signalCode, null, "the server has stopped")
    return fetch(`${process.env.URL}/healthz`).catch(() => null)
  })

  return async () => {
    server.kill("SIGKILL")
    await once(server, "exit")
  }
}

async function post(name, body, cookie = "") {
  const reply = await fetch(`${process.env.URL}/_calls/${name}`, {
    method: "POST",
    headers: { "content-type": "application/json", cookie },
    body: JSON.stringify(body),
  })
  assert.equal(reply.status, 200, `${name} got ${reply.status}`)
  return reply
}

// A client is a function that makes a call, such as "people/list", and expects it to succeed.
const clientWith = cookie => async (name, body = {}) => (await post(name, body, cookie)).json()

export const visitor = clientWith("")

// Returns a client for NAME@example.com.
export async function signedIn(name) {
  const reply = await post("account/sign_in", { email: `${name}@example.com`, password })
  return clientWith(reply.headers.getSetCookie().map(it => it.split(";")[0]).join("; "))
}

export const invite = (admin, name) => admin("people/invite", { name, email: `${name}@example.com`, role: "employee" })

// `lasts` is in milliseconds.
export function openPeriod(admin, name, { minimum, limit, lasts }) {
  const terms = { minimum, limit, needs_fresh_answers: false }
  const deadline = new Date(Date.now() + lasts).toISOString()
  return admin("periods/open", { new: { name, note: "", terms, deadline, time_zone: "UTC" } })
}

// Takes a period's summary, as overview/periods gives it.
export function cancelPeriod(admin, { number, name, terms, deadline }) {
  return admin("amending/cancel", { seen: { number, name, terms, deadline } })
}

// Returns the list of the mails that it has accepted, which grows as they come. `planFor` is called
// as each mail's text is about to begin. It may return promises to wait for at the `start` of the
// text and at its `end`, and a `code` to answer with in place of 250.
export function startRelay(planFor = () => ({})) {
  const accepted = []

  async function takeMail(socket) {
    socket.on("error", ignoreHangUp)
    const say = code => socket.write(`${code} ok\r\n`)
    let to, plan, lines
    say(220)
    for await (const line of createInterface({ input: socket, crlfDelay: Infinity })) {
      if (lines && line !== ".") lines.push(line)
      else if (lines) {
        await plan.end
        const code = plan.code ?? 250
        if (code === 250) accepted.push({ to, text: lines.join("\n").replaceAll("=\n", "") })
        lines = null
        say(code)
      } else if (line === "DATA") {
        plan = planFor()
        await plan.start
        lines = []
        say(354)
      } else {
        to = line.match(/^RCPT TO:<(.+)>/)?.[1] ?? to
        say(line === "QUIT" ? 221 : 250)
      }
    }
  }

  createServer(socket => takeMail(socket).catch(ignoreHangUp)).listen(relayPort, "127.0.0.1")
  return accepted
}

// The server hangs up after QUIT, without waiting for the reply.
const ignoreHangUp = error => assert.match(error.code, /ECONNRESET|EPIPE/)
