#!/usr/bin/env node
// Takes the largest roster through the built server, whose limits on a request's size, time and
// memory a scene doesn't show. The relay is down for the import, and the server is then killed.
import assert from "node:assert/strict"
import { edition } from "./edition.mjs"
import { cancelPeriod, openPeriod, signedIn, startRelay, startServer, until } from "./harness.mjs"

const [people, bytes] = [5000, 5_000_000]
const day = 86_400_000

const killServer = await startServer()
const admin = await signedIn("admin")

const base64 = text => Buffer.from(text).toString("base64")
const filled = (top, filler) => top + filler.repeat((bytes - Buffer.byteLength(top)) / filler.length)
const preview = text => admin("roster/preview", { file: base64(text) })

// Each of these fills the 5 MB with whatever costs the most of one thing.
const ann = "Name,Email\nAnn,ann@example.com"
for (const filler of [",", "\n", ",\n", ',""']) {
  assert.equal((await preview(filled(`${ann}\n`, filler))).ready.effect.newcomers.length, 1)
}
for (const filler of [",", ',""']) {
  assert.deepEqual((await preview(filled(ann, filler))).faulty.map(it => it.row), [2])
}
assert.equal((await preview(filled("Name,Email,Percent,Paused\n", ",x,x,x,x\n"))).faulty.length, 5 * people + 1)
assert.equal((await preview(filled(`${ann}\n"`, "x\n"))).faulty[0].row, 3)

// The names and addresses are as long as they can be.
const domain = `${"d".repeat(60)}.`.repeat(3) + "example"
const emails = Array.from({ length: people }, (_, i) => `${String(i).padStart(63, "p")}@${domain}`)
const rows = emails.map(email => `${"𠮷".repeat(100)},${email},10,${"9".repeat(330)}\n`)
const roster = filled(`Name,Email,Percent,Salary\n${rows.join("")}`, " ")
const { effect } = (await preview(roster)).ready
await admin("roster/confirm", { file: base64(roster), shown: effect })

await killServer()
const accepted = startRelay()
const mailed = () => accepted.map(it => it.to).sort()
await startServer()
await until("the invitations", () => accepted.length >= people, 180)
assert.deepEqual((await preview(roster)).ready.effect, { newcomers: [], changes: [] })
assert.equal((await admin("people/list")).filter(it => it.start.contributing === 10).length, people)
assert.deepEqual(mailed(), emails.toSorted())

// A minimum that they're all under would stop every one of them.
await openPeriod(admin, "Mistake", { minimum: 11, limit: 15, lasts: day })
const mistake = (await admin("overview/period", { number: 1, ...edition })).summary
assert.equal(mistake.tally.stopping, people)
await cancelPeriod(admin, mistake)

await openPeriod(admin, "Spring", { limit: 6, lasts: day })
const { summary, participants } = await admin("overview/period", { number: 1, ...edition })
assert.equal(summary.tally.dropping, people)

// Each of them now gets a reminder, and a second invitation.
assert.equal(await admin("reminders/send", { number: 1, ids: participants.map(it => it.id) }), people)
await until("the reminders", () => accepted.length >= 3 * people, 180)
assert.deepEqual(mailed(), [...emails, ...emails, ...emails].toSorted())
process.exit(0)
