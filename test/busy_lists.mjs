#!/usr/bin/env node
// Reads the administrators' lists from the built server while it's being changed. Another core can
// save a change in the middle of a query, which a scene can't show.
import assert from "node:assert/strict"
import { edition } from "./edition.mjs"
import { cancelPeriod, invite, openPeriod, signedIn, startServer, until } from "./harness.mjs"

await startServer()
const admin = await signedIn("admin")
for (let i = 0; i < 1000; i += 20) {
  await Promise.all(Array.from({ length: 20 }, (_, j) => invite(admin, `person${i + j}`)))
}

// Period 1 closes with one person in the plan, who is carried into each period 2.
await openPeriod(admin, "Spring", { limit: 10, lasts: 5000 })
await admin("answers/give", { seen: (await admin("answers/current", edition)).question, answer: { contribute: 5 } })
await until("the deadline", async () => !(await admin("answers/current", edition)))

const everyone = (await admin("people/list")).map(it => it.id)
const [staying, leaving] = [everyone.slice(0, 801), everyone.slice(801)]
let isChanging = true

async function change() {
  for (const [i, id] of leaving.reverse().entries()) {
    await admin("people/withdraw", { id })
    await invite(admin, `newcomer${i}`)
    await openPeriod(admin, "Fall", { limit: 10, lasts: 3_600_000 })
    await cancelPeriod(admin, (await admin("overview/periods", edition))[0])
  }
  isChanging = false
}

async function read() {
  while (isChanging) {
    const people = await admin("people/list")
    assert.deepEqual(people.slice(0, 801).map(it => it.id), staying)
    assert.ok(people.slice(1).every(it => it.email === `${it.name}@example.com`))
    assert.ok((await admin("overview/periods", edition)).every(it => it.contributing === 1))
    assert.equal((await admin("overview/period", { number: 1, ...edition })).participants[0].email, "admin@example.com")
    assert.deepEqual((await admin("periods/outlook", edition)).standings, [{ contributing: 5 }])
  }
}

await Promise.all([change(), ...Array.from({ length: 8 }, read)])
assert.equal((await admin("people/list")).length, 1001)
process.exit(0)
