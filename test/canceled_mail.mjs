#!/usr/bin/env node
// Cancels a period on the built server while its reminders are going out. This relay can do what a
// scene's can't: stop partway through a mail, or refuse one after it has had all of it.
import assert from "node:assert/strict"
import { setTimeout as sleep } from "node:timers/promises"
import { edition } from "./edition.mjs"
import {
  cancelPeriod, invite, openPeriod, password, signedIn, startRelay, startServer, until, visitor,
} from "./harness.mjs"

const names = Array.from({ length: Number(process.env.PEOPLE ?? 100) }, (_, i) => `person${i}`)
const day = 86_400_000

const holds = [] // The relay follows these plans for the next mails, and accepts any others at once.
const accepted = startRelay(() => holds.shift() ?? {})
const sentTo = words => accepted.filter(it => it.text.includes(words)).map(it => it.to).sort()
const reminded = () => sentTo("drops from 10% to 6%")
const told = () => sentTo("was canceled")

async function forEveryone(step) {
  for (let i = 0; i < names.length; i += 4) await Promise.all(names.slice(i, i + 4).map(step))
}

// Everyone signs up, and ends Spring at 10%.
await startServer()
const admin = await signedIn("admin")
await forEveryone(name => invite(admin, name))
await until("the invitations", () => accepted.length === names.length)
const employees = {}
await forEveryone(async name => {
  const code = accepted.find(it => it.to === `${name}@example.com`).text.match(/reset#(\w+)/)[1]
  await visitor("reset/set_password", { code, password })
  employees[name] = await signedIn(name)
})

await openPeriod(admin, "Spring", { limit: 15, lasts: 8000 + 10 * names.length })
await forEveryone(async name => {
  const seen = (await employees[name]("answers/current", edition)).question
  await employees[name]("answers/give", { seen, answer: { contribute: 10 } })
})
await until("the deadline", async () => !(await admin("answers/current", edition)))

// Most people's reminders go, four are held by the relay, and the last four aren't reminded.
await openPeriod(admin, "Fall", { limit: 6, lasts: day })
const details = () => admin("overview/period", { number: 2, ...edition })
const ids = (await details()).participants.map(it => it.id)
const most = ids.length - 8
await admin("reminders/send", { number: 2, ids: ids.slice(0, most) })
await until("the reminders", () => reminded().length === most)
const { promise: gate, resolve: release } = Promise.withResolvers()
holds.push({ end: gate }, { end: gate, code: 550 }, { end: gate, code: 451 }, { start: gate })
await admin("reminders/send", { number: 2, ids: ids.slice(most, most + 4) })
await until("three whole mails", async () => holds.length === 0 && (await details()).to_tell_if_canceled === most + 3)

await cancelPeriod(admin, (await details()).summary)
await openPeriod(admin, "Fall", { limit: 15, lasts: day })
await until("the first notices", () => told().length >= most)
release()
await until("the last notice", () => told().length > most)
await sleep(5000) // Any notice that shouldn't go would have gone by now.

assert.equal(reminded().length, most + 1)
assert.deepEqual(told(), reminded())
process.exit(0)
