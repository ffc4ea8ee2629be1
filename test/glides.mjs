#!/usr/bin/env node
// A touch that lands while the page is gliding only stops it.
import assert from "node:assert/strict"
import { test } from "node:test"
import { open, tap } from "./support/chromium.mjs"
import { cell, germany } from "./support/plans.mjs"

const plan = germany(["2027-03-30", "2027-04-23"])
const phone = { plan, size: [390, 800], touch: true }

// The finger goes straight from one height to the other, and lets go at `ms` + 100.
function flick(ms, from, to) {
  const moves = [1, 2, 3, 4, 5, 6, 7, 8, 9, 10].map(i => [ms + 10 * i, "move", [150, from + (to - from) * i / 10]])
  return [[ms, "down", [150, from]], ...moves, [ms + 100, "up"]]
}

const scrolled = tab => tab.run(() => scrollY)

async function scrollTo(tab, top) {
  await tab.run(top => scrollTo(0, top), top)
  await tab.settle()
}

test("a touch stops a flick and leaves her plan alone, and a later tap erases a day", async t => {
  const tab = await open(t, phone)
  await tab.touch(flick(0, 700, 360))
  const wholeGlide = await scrolled(tab)
  for (const delay of [100, 200, 300, 450]) {
    await scrollTo(tab, 0)
    await tab.touch([...flick(0, 700, 360), ...tap(100 + delay, [150, 450])])
    assert.ok(await scrolled(tab) < wholeGlide, "the touch didn't stop the page")
    assert.deepEqual(await tab.savedPlan(), plan)
  }

  assert.equal(await tab.figures(), "30 19 0 11")
  await tab.touch(tap(0, await tab.middleOf(cell("2027-04-14"))))
  assert.equal(await tab.figures(), "30 18 0 12")
})
