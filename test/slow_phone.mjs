#!/usr/bin/env node
// Two taps are told apart by when she made them, however slowly the page answers.
import assert from "node:assert/strict"
import { test } from "node:test"
import { open, tap } from "./support/chromium.mjs"
import { cell, germany, london } from "./support/plans.mjs"

const slowDown = (tab, rate) => tab.call("Emulation.setCPUThrottlingRate", { rate })

test("a double tap on Take all doesn't spend her expiring days too", async t => {
  const tab = await open(t, { plan: london, size: [390, 800], touch: true })
  await tab.touch(tap(0, await tab.middleOf("Next year")))
  const takeAll = await tab.middleOf("Take all")
  await slowDown(tab, 20)
  await tab.touch([...tap(0, takeAll), ...tap(200, takeAll)])
  assert.deepEqual(await tab.texts(".toast"), ["Took 4 bridges for 15 days.×"])
  assert.equal(await tab.figures(), "30 15 10 5")
})

test("a double tap on Take all is one press even if the second tap lands before the first one's click", async t => {
  const tab = await open(t, { plan: germany(), size: [390, 800], touch: true })
  const takeAll = await tab.middleOf("Take all")
  await tab.run(() => addEventListener("pointerdown", () => {
    for (const end = performance.now() + 600; performance.now() < end;);
  }, { capture: true, once: true }))

  // The page is busy with the first touch until both have reached it.
  await tab.touch([...tap(0, takeAll), ...tap(200, takeAll)])
  assert.deepEqual(await tab.texts(".toast"), ["Took 3 bridges for 9 days.×"])
  assert.equal(await tab.figures(), "30 9 0 21")
})

test("quick taps on two days, on Undo and on Next year each count", async t => {
  const tab = await open(t, { plan: germany(), size: [1024, 768], touch: true })
  await slowDown(tab, 6)
  async function tapBoth(first, second) {
    const points = [await tab.middleOf(first), await tab.middleOf(second)]
    await tab.touch([...tap(0, points[0]), ...tap(150, points[1])])
  }

  await tapBoth(cell("2027-08-02"), cell("2027-08-03"))
  assert.equal(await tab.figures(), "30 2 0 28")
  await tapBoth("Undo", "Undo")
  assert.equal(await tab.figures(), "30 0 0 30")
  await tapBoth("Next year", "Next year")
  assert.deepEqual(await tab.texts(".year-picker h2"), ["2029"])
})
