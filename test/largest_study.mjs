#!/usr/bin/env node
// Runs the built server with the largest study that it allows: 20 sessions over five years, with a
// gap between every pair. It enrolls 500 people, and fails if a screen's query is wrong or slow. Then
// it changes the rules so that nobody can finish, which is the most work to find out. Two more studies
// have gaps that seldom fit their calendars, and the last ones have weekly sessions and a limit.
import assert from "node:assert/strict"
import { spawn } from "node:child_process"
import { randomUUID } from "node:crypto"
import { setTimeout as sleep } from "node:timers/promises"

const { PROGRAM, URL: base } = process.env
const [email, password] = ["lead@example.com", "a-long-password"]
const [sessionCount, participantCount, slowestMs] = [20, 500, 3000]
const slowestWeeklyMs = 1000
let cookie = ""

async function call(name, args = {}) {
  const reply = await fetch(`${base}/_calls/${name}`, {
    method: "POST",
    headers: { "content-type": "application/json", "idempotency-key": randomUUID(), origin: base, cookie },
    body: JSON.stringify(args),
  })
  const text = await reply.text()
  assert(reply.ok, `${name}: ${reply.status} ${text}`)
  cookie = reply.headers.get("set-cookie")?.split(";")[0] ?? cookie
  return text ? JSON.parse(text) : null
}

async function timed(name, args, allowedMs = slowestMs) {
  const start = performance.now()
  const result = await call(name, args)
  const ms = Math.round(performance.now() - start)
  console.log(`${name}: ${ms} ms`)
  assert(ms < allowedMs, `${name} is too slow`)
  return result
}

const startedAt = Date.now()
const inDays = (count) => new Date(startedAt + count * 86_400_000).toISOString().slice(0, 10)

// Sessions are at least a day apart. From `firstTied` on, they're on consecutive days.
async function openLargestStudy(start, firstTied) {
  const id = await call("studies/create", { title: "Large", first_day: inDays(start), last_day: inDays(start + 1826), zone: "UTC" })
  for (let i = 2; i < sessionCount; i++) await call("protocols/add_session", { id, name: `Session ${i + 1}` })
  const seen = async () => (await call("studies/get", { id })).protocol
  for (let to = 1; to < sessionCount; to++) {
    for (let from = 0; from < to; from++) {
      await call("protocols/set_gap", { id, seen: await seen(), from, to, least: to - from, most: from >= firstTied ? to - from : null })
    }
  }
  await call("studies/open", { id, seen: await seen() })
  return id
}

// Changes a study's rules, and accepts any warning. Returns the IDs that it named.
async function amend(name, args, allowedMs) {
  const refusal = await timed(name, args, allowedMs).then(() => null, (error) => error.message)
  if (!refusal) return []
  assert.match(refusal, /needs_accepting/)
  const warning = JSON.parse(refusal.slice(refusal.indexOf("{"))).message
  await timed(name, { ...args, accepted_warning: warning }, allowedMs)
  return warning.match(/P\d+/g)
}

// What the calendar's form sends, from a lead who has set these weekdays or closed days.
function calendarChange({ closed: wasClosed, ...was }, { weekdays = was.weekdays, closed = wasClosed }) {
  const without = (days, others) => days.filter((day) => !others.includes(day))
  const days = { closed: without(closed, wasClosed), reopened: without(wasClosed, closed) }
  return { days, change: { was, now: { ...was, weekdays } } }
}

// Closes the lab on Sundays, and asks for 20 days in a row. Returns the IDs that the warning names.
async function strandEveryone(id) {
  const { protocol: seen, calendar: was } = await call("studies/get", { id })
  const gap = { id, seen, from: 0, to: sessionCount - 1, least: 0 }
  await assert.rejects(call("protocols/set_gap", { ...gap, most: sessionCount - 2 }), /contradicts/)
  await call("studies/set_calendar", { id, ...calendarChange(was, { weekdays: was.weekdays.slice(0, 6) }) })
  return amend("protocols/set_gap", { ...gap, most: sessionCount - 1 })
}

// Withdraws someone who has a booking, and reinstates them, which has to put all their days back.
async function checkReinstating(id, allowedMs) {
  const { revision, outlook } = await call("records/get", { id })
  assert(outlook.booked)
  await timed("participants/set_withdrawn", { id, seen: revision, is_withdrawn: true, note: "" }, allowedMs)
  await timed("participants/set_withdrawn", { id, seen: revision + 1, is_withdrawn: false, note: "" }, allowedMs)
  assert.deepEqual((await call("records/get", { id })).outlook, outlook)
}

// What the check-in form asks for, as it opens and for a visit that's entered late.
async function checkForm(id, allowedMs) {
  const { next: session } = (await call("records/get", { id })).outlook
  const today = await timed("attendance/lab_today", { id }, allowedMs)
  assert.notEqual((await timed("attendance/preview", { id, session, day: today }, allowedMs)).verdict, "impossible")
  await timed("attendance/preview", { id, session, day: inDays(-1) }, allowedMs)
}

// `isClosed` is given each day's distance from today. Returns the IDs that the warning names.
async function closeDays(id, isClosed) {
  const { calendar: was } = await timed("studies/get", { id })
  const closed = [...Array(1827).keys()].filter(isClosed).map(inDays)
  return amend("studies/set_calendar", { id, ...calendarChange(was, { closed }) })
}

// The consecutive sessions fit only at the start, then nowhere, and then only at the end. Those who have begun
// all came on different days, so no two have the same search.
async function checkTightStudy({ hasBegun }) {
  const next = hasBegun ? 1 : 0
  const study_id = await openLargestStudy(0, next)
  const dueElsewhere = (await call("desk/today")).due.length
  let id
  for (let i = 1; i <= participantCount; i++) {
    id = await call("participants/enroll", { study_id, contact: { code: `P${i}`, name: `Person ${i}`, email: "" } })
    if (hasBegun) await call("attendance/check_in", { id, session: 0, day: inDays(-i), note: "Came early", is_day_chosen: true })
    await call("records/book", { id, session: next, day: inDays(5) })
  }

  await checkReinstating(id)

  for (const [isClosed, lastDay, hurtCount, dueCount] of [
    [(day) => day % 7 === 0 && day >= 35, inDays(15 + next), 0, participantCount],
    [(day) => day % 7 === 0, null, participantCount, 0],
    [(day) => day % 7 === 0 && day < 1790, inDays(1807 + next), 0, 0],
  ]) {
    assert.equal((await closeDays(study_id, isClosed)).length, hurtCount)
    const { rows } = await timed("roster/of_study", { study_id })
    assert(rows.every((row) => (row.last_day ?? null) === lastDay && row.offered_soon.length === (dueCount ? 14 : 0)))
    assert.equal((await timed("desk/today")).due.length, dueElsewhere + dueCount)
    await timed("studies/list")
    await timed("spreadsheet/of_study", { study_id })
    await timed("records/get", { id })
    await checkForm(id)
  }
}

// Each session is a week after the one before, give or take `slack` days. Everyone who can books one of the
// first days that they're offered. Then the rules change so that they all have to be served afresh.
async function checkWeeklyStudy({ limit, slack }) {
  console.log(`weekly, with a limit of ${limit} and a slack of ${slack}`)
  const quick = (name, args) => timed(name, args, slowestWeeklyMs)
  const study_id = await call("studies/create", { title: "Weekly", first_day: inDays(-7), last_day: inDays(1819), zone: "UTC" })
  const study = () => call("studies/get", { id: study_id })
  const setLimit = async (now) =>
    amend("studies/set_limit", { id: study_id, change: { was: (await study()).limit ?? null, now } }, slowestWeeklyMs)
  for (let i = 2; i < sessionCount; i++) await call("protocols/add_session", { id: study_id, name: `Session ${i + 1}` })
  for (let to = 1; to < sessionCount; to++) {
    await call("protocols/set_gap", { id: study_id, seen: (await study()).protocol, from: to - 1, to, least: 7 - slack, most: 7 + slack })
  }
  await call("studies/open", { id: study_id, seen: (await study()).protocol })
  await setLimit(limit)

  const ids = []
  for (let i = 1; i <= participantCount; i++) {
    const id = await call("participants/enroll", { study_id, contact: { code: `P${i}`, name: `Person ${i}`, email: "" } })
    const send = i === participantCount ? quick : call
    if (i % 5 === 0) await send("attendance/check_in", { id, session: 0, day: inDays(-(i % 6)), note: "Came early", is_day_chosen: true })
    const { next, sessions } = (await send("records/get", { id })).outlook
    const { offered } = sessions[next]
    if (offered.length) await send("records/book", { id, session: next, day: offered[i % Math.min(offered.length, 30)] })
    ids.push(id)
  }

  async function checkScreens() {
    const { rows } = await quick("roster/of_study", { study_id })
    const counts = await quick("calendars/counts", { study_id })
    const ahead = counts.filter(({ day }) => day > inDays(1))
    assert(ahead.some(({ taken }) => taken === limit) && ahead.every(({ taken }) => taken <= limit))
    assert(rows.every((row) => !row.lacks_holds))
    assert.equal((await quick("calendars/takers", { study_id, day: ahead[0].day })).length, ahead[0].taken)
    await quick("desk/today")
    await quick("studies/list")
    await quick("spreadsheet/of_study", { study_id })
    await quick("records/get", { id: ids.at(-2) })
    await checkForm(ids.at(-2), slowestWeeklyMs)
  }

  await checkScreens()
  const { rows } = await call("roster/of_study", { study_id })
  await checkReinstating(rows.findLast((row) => row.booked).id, slowestWeeklyMs)
  const { calendar: was } = await study()
  const closed = [...Array(1819).keys()].filter((day) => day % 100 === 20).map(inDays)
  await amend("studies/set_calendar", { id: study_id, ...calendarChange(was, { closed }) }, slowestWeeklyMs)
  await setLimit(null)
  await setLimit(limit)
  await checkScreens()
}

async function waitForServer() {
  for (let tries = 0; tries < 300; tries++) {
    if (await fetch(`${base}/healthz`).then((reply) => reply.ok, () => false)) return
    await sleep(100)
  }
  assert.fail("the server didn't start")
}

const env = { ...process.env, ADMIN_EMAIL: email, ADMIN_PASSWORD: password }
const server = spawn(PROGRAM, { env, stdio: "ignore" })
try {
  await waitForServer()
  await call("account/sign_in", { email, password })
  const study_id = await openLargestStudy(-100, sessionCount)
  let id
  for (let i = 1; i <= participantCount; i++) {
    id = await call("participants/enroll", { study_id, contact: { code: `P${i}`, name: `Person ${i}`, email: "" } })
    if (i % 2) await call("attendance/check_in", { id, session: 0, day: inDays(-2 - (i % 97)), note: "", is_day_chosen: true })
  }

  assert.equal((await timed("roster/of_study", { study_id })).rows.length, participantCount)
  assert.equal((await timed("desk/today")).due.length, participantCount)
  assert.equal((await timed("studies/list"))[0].tallies.length, 2)
  assert.equal((await timed("protocols/combined", { id: study_id })).length, 190)
  assert((await timed("records/get", { id })).outlook.sessions.every((session) => session.offered.length > 1700))

  assert.equal((await strandEveryone(study_id)).length, participantCount)

  assert.equal((await timed("desk/today")).due.length, 0)
  const { rows } = await timed("roster/of_study", { study_id })
  assert(rows.every((row) => row.status === "cannot_finish"))

  await checkTightStudy({ hasBegun: false })
  await checkTightStudy({ hasBegun: true })
  await checkWeeklyStudy({ limit: 1, slack: 0 })
  await checkWeeklyStudy({ limit: 4, slack: 2 })
} finally {
  server.kill()
}
