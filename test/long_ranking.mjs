#!/usr/bin/env node
// However many steps show, nothing holds a board of 200 sites for a second.
import assert from "node:assert/strict"
import { opened_at, with_page } from "./support/chromium.mjs"

// Hub, and 199 assessed sites that each have a generator and a village.
function province() {
  const sites = Array.from({ length: 199 }, (_, at) => ({
    id: at + 2,
    name: `Site ${at + 1}`,
    stage: "assessed",
    power: { generator: { fuel: 600, read_at: opened_at, tank_hours: 24, trip_hours: 2 } },
    repair_hours: 4,
    links: [{ source: 1 }],
    villages: [at + 1001],
  }))

  return {
    sites: [{ id: 1, name: "Hub", stage: "repaired", is_gateway: true }, ...sites],
    villages: sites.map((_, at) => ({ id: at + 1001, name: `Village ${at + 1}`, people: 1000 })),
    teams: [{ id: 2001, name: "Agila", kind: "crew" }, { id: 2002, name: "Bowser", kind: "truck" }],
    next_id: 3000,
  }
}

// These run in the page. `press` takes the last button whose label begins with this.
function press(label) {
  const buttons = [...document.querySelectorAll("button")]
  buttons.findLast(it => (it.ariaLabel ?? it.textContent).startsWith(label)).click()
}

async function caught_up() {
  do await new Promise(wake => requestAnimationFrame(() => setTimeout(wake, 20)))
  while (/catching up/i.test(document.body.textContent))
}

const steps = () => [...document.querySelectorAll(".step")].map(step => step.innerText)
const has_more = () => document.querySelector(".ranking > button") !== null

// Does something in the page, and waits for all that follows from it.
async function quickly(page, what, act) {
  const held = await page.longest_hold(async () => {
    await act()
    await page.run(caught_up)
  })

  console.log(`${what}: ${held} ms`)
  assert(held < 1000, `${what} held the page for ${held} ms`)
}

const click = (page, label) => quickly(page, label, () => page.run(press, label))
const pass_minute = page => quickly(page, "A minute", () => page.run(() => skip_minute()))

function rank_all(page) {
  return quickly(page, "Rank more", async () => {
    while (await page.run(has_more)) {
      await page.run(press, "Rank more")
      await page.run(caught_up)
    }
  })
}

await with_page(province(), async page => {
  await page.run(caught_up)
  await rank_all(page)
  for (let minute = 0; minute < 3; minute++) await pass_minute(page)
  const before = await page.run(steps)
  assert.equal(before.length, 199)

  await click(page, "Mark refueled")
  assert.notDeepEqual(await page.run(steps), before)
  await click(page, "Undo")
  assert.deepEqual(await page.run(steps), before)
})

// A branching network with uneven work, in which the later steps count on earlier ones.
function drawn_province(seed, team_count) {
  const below = limit => (seed = (seed * 48271) % 2147483647) % limit
  const board = province()
  for (const [at, site] of board.sites.entries()) {
    if (site.is_gateway) continue
    site.links = [{ source: 1 + below(at), is_cut: below(10) === 0 }]
    site.stage = below(7) === 0 ? "repaired" : "assessed"
    site.repair_hours = 1 + below(8)
    site.power.generator.fuel = below(24 * 60)
    if (below(2) === 0) site.power = "grid"
  }

  for (const village of board.villages) village.people = 100 * below(50)
  board.teams = Array.from({ length: team_count }, (_, at) => (
    { id: at + 2001, name: `Team ${at + 1}`, kind: at % 2 ? "truck" : "crew" }
  ))
  return board
}

// The worker's script can't be loaded once the network is down.
for (const [seed, step_count, team_count, has_worker] of [[1, 108, 40, true], [2, 93, 0, false]]) {
  console.log(`\nSeed ${seed}, with ${team_count} teams and ${has_worker ? "a" : "no"} worker`)
  await with_page(drawn_province(seed, team_count), async page => {
    await page.run(caught_up)
    await rank_all(page)
    assert.equal((await page.run(steps)).length, step_count)
    await click(page, "Preview step")
    await pass_minute(page)
    for (const [tab, change] of [["Site cards", "Assign crew"], ["Schedule", "Undo"], ["Villages", "Redo"]]) {
      await click(page, tab)
      await click(page, change)
    }
  }, { has_worker })
}

// Hub feeds 76 relays and 23 short repairs. Site 1 has 2,300 people, and Site 23 has 100.
function relays_and_repairs() {
  const links = [{ source: 1 }]
  const relays = Array.from({ length: 76 }, (_, at) => (
    { id: at + 2, name: `Relay ${at + 1}`, stage: "repaired", links }
  ))
  const damaged = Array.from({ length: 23 }, (_, at) => (
    { id: at + 101, name: `Site ${at + 1}`, stage: "assessed", repair_hours: 2, links, villages: [at + 1001] }
  ))

  return {
    sites: [{ id: 1, name: "Hub", stage: "repaired", is_gateway: true }, ...relays, ...damaged],
    villages: damaged.map((_, at) => ({ id: at + 1001, name: `Village ${at + 1}`, people: 2300 - 100 * at })),
    teams: [{ id: 2001, name: "Agila", kind: "crew" }],
    next_id: 3000,
  }
}

console.log("\nThe ranking and the schedule both catch up with no worker")
await with_page(relays_and_repairs(), async page => {
  await click(page, "Schedule")
  await rank_all(page)
  assert.equal((await page.run(steps)).length, 23)
  assert.equal(await page.run(() => document.querySelectorAll(".slot").length), 23)
  assert.equal(
    await page.run(() => document.querySelector(".worth").textContent),
    "Adds 864,800 person-hours to doing nothing.",
  )
}, { has_worker: false })
