#!/usr/bin/env node
// Runs the built server with the largest study that it allows: 20 sessions over five years, with a
// gap between every pair. It enrolls 500 people, and fails if a screen's query is wrong or slow. Then
// it changes the rules so that nobody can finish, which is the most work to find out. Two more studies
// have gaps that seldom fit their calendars.
import assert from "node:assert/strict"
import { spawn } from "node:child_process"
import { randomUUID } from "node:crypto"
import { setTimeout as sleep } from "node:timers/promises"

const { PROGRAM, URL: base } = process.env
const [email, password] = ["lead@example.com", "a-long-password"]
const [sessionCount, participantCount, slowestMs] = [20, 500, 3000]
let cookie = ""

async function call(name, args = {}) {
  const reply = await fetch(`${base}/_calls/${name}`, {
    method: "POST",
    headers: { "content-type": "application/json", "idempotency-key": randomUUID(), origin: base, cookie },
    body: JSON.stringify(args),
  })
  const text = await reply.text()
  assert(reply.ok, `${name}: ${reply.status} ${text}`)
  cookie = reply.headers.get("set-cookie")?.split(";")[0] ?? cookie
  return text ? JSON.parse(text) : null
}

async function timed(name, args) {
  const start = performance.now()
  const result = await call(name, args)
  const ms = Math.round(performance.now() - start)
  console.log(`${name}: ${ms} ms`)
  assert(ms < slowestMs, `${name} is too slow`)
  return result
}

const startedAt = Date.now()
const inDays = (count) => new Date(startedAt + count * 86_400_000).toISOString().slice(0, 10)

// Sessions are at least a day apart. From `firstTied` on, they're on consecutive days.
async function openLargestStudy(start, firstTied) {
  const id = await call("studies/create", { title: "Large", first_day: inDays(start), last_day: inDays(start + 1826), zone: "UTC" })
  for (let i = 2; i < sessionCount; i++) await call("protocols/add_session", { id, name: `Session ${i + 1}` })
  const seen = async () => (await call("studies/get", { id })).protocol
  for (let to = 1; to < sessionCount; to++) {
    for (let from = 0; from < to; from++) {
      await call("protocols/set_gap", { id, seen: await seen(), from, to, least: to - from, most: from >= firstTied ? to - from : null })
    }
  }
  await call("studies/open", { id, seen: await seen() })
  return id
}

// Changes a study's rules, and accepts any warning. Returns the IDs that it named.
async function amend(name, args) {
  const refusal = await timed(name, args).then(() => null, (error) => error.message)
  if (!refusal) return []
  assert.match(refusal, /needs_accepting/)
  const warning = JSON.parse(refusal.slice(refusal.indexOf("{"))).message
  await timed(name, { ...args, accepted_warning: warning })
  return warning.match(/P\d+/g)
}

// Closes the lab on Sundays, and asks for 20 days in a row. Returns the IDs that the warning names.
async function strandEveryone(id) {
  const { protocol: seen, calendar: was } = await call("studies/get", { id })
  const gap = { id, seen, from: 0, to: sessionCount - 1, least: 0 }
  await assert.rejects(call("protocols/set_gap", { ...gap, most: sessionCount - 2 }), /contradicts/)
  const change = { was, now: { ...was, weekdays: was.weekdays.slice(0, 6) } }
  await call("studies/set_calendar", { id, change })
  return amend("protocols/set_gap", { ...gap, most: sessionCount - 1 })
}

// `isClosed` is given each day's distance from today. Returns the IDs that the warning names.
async function closeDays(id, isClosed) {
  const { calendar: was } = await timed("studies/get", { id })
  const closed = [...Array(1827).keys()].filter(isClosed).map(inDays)
  return amend("studies/set_calendar", { id, change: { was, now: { ...was, closed } } })
}

// The consecutive sessions fit only at the start, then nowhere, and then only at the end. Those who have begun
// all came on different days, so no two have the same search.
async function checkTightStudy({ hasBegun }) {
  const next = hasBegun ? 1 : 0
  const study_id = await openLargestStudy(0, next)
  const dueElsewhere = (await call("desk/today")).due.length
  let id
  for (let i = 1; i <= participantCount; i++) {
    id = await call("participants/enroll", { study_id, contact: { code: `P${i}`, name: `Person ${i}`, email: "" } })
    if (hasBegun) await call("attendance/check_in", { id, session: 0, day: inDays(-i), note: "Came early" })
    await call("records/book", { id, session: next, day: inDays(5) })
  }

  for (const [isClosed, lastDay, hurtCount, dueCount] of [
    [(day) => day % 7 === 0 && day >= 35, inDays(15 + next), 0, participantCount],
    [(day) => day % 7 === 0, null, participantCount, 0],
    [(day) => day % 7 === 0 && day < 1790, inDays(1807 + next), 0, 0],
  ]) {
    assert.equal((await closeDays(study_id, isClosed)).length, hurtCount)
    const { rows } = await timed("roster/of_study", { study_id })
    assert(rows.every((row) => (row.last_day ?? null) === lastDay && row.offered_soon.length === (dueCount ? 14 : 0)))
    assert.equal((await timed("desk/today")).due.length, dueElsewhere + dueCount)
    await timed("studies/list")
    await timed("spreadsheet/of_study", { study_id })
    await timed("records/get", { id })
  }
}

async function waitForServer() {
  for (let tries = 0; tries < 300; tries++) {
    if (await fetch(`${base}/healthz`).then((reply) => reply.ok, () => false)) return
    await sleep(100)
  }
  assert.fail("the server didn't start")
}

const env = { ...process.env, ADMIN_EMAIL: email, ADMIN_PASSWORD: password }
const server = spawn(PROGRAM, { env, stdio: "ignore" })
try {
  await waitForServer()
  await call("account/sign_in", { email, password })
  const study_id = await openLargestStudy(-100, sessionCount)
  let id
  for (let i = 1; i <= participantCount; i++) {
    id = await call("participants/enroll", { study_id, contact: { code: `P${i}`, name: `Person ${i}`, email: "" } })
    if (i % 2) await call("attendance/check_in", { id, session: 0, day: inDays(-2 - (i % 97)), note: "" })
  }

  assert.equal((await timed("roster/of_study", { study_id })).rows.length, participantCount)
  assert.equal((await timed("desk/today")).due.length, participantCount)
  assert.equal((await timed("studies/list"))[0].tallies.length, 2)
  assert.equal((await timed("protocols/combined", { id: study_id })).length, 190)
  assert((await timed("records/get", { id })).outlook.sessions.every((session) => session.offered.length > 1700))

  assert.equal((await strandEveryone(study_id)).length, participantCount)

  assert.equal((await timed("desk/today")).due.length, 0)
  const { rows } = await timed("roster/of_study", { study_id })
  assert(rows.every((row) => row.status === "cannot_finish"))

  await checkTightStudy({ hasBegun: false })
  await checkTightStudy({ hasBegun: true })
} finally {
  server.kill()
}
