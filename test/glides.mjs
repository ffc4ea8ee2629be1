#!/usr/bin/env node
// A touch that lands while the page is gliding only stops it.
import assert from "node:assert/strict"
import { test } from "node:test"
import { open, tap } from "./support/chromium.mjs"
import { cell, germany } from "./support/plans.mjs"

const plan = germany(["2027-03-30", "2027-04-23"])
const phone = { plan, size: [390, 800], touch: true }

// The finger goes straight from one height to the other, and lets go at `ms` + 100.
function flick(ms, from, to) {
  const moves = [1, 2, 3, 4, 5, 6, 7, 8, 9, 10].map(i => [ms + 10 * i, "move", [150, from + (to - from) * i / 10]])
  return [[ms, "down", [150, from]], ...moves, [ms + 100, "up"]]
}

const scrolled = tab => tab.run(() => scrollY)

async function scrollTo(tab, top) {
  await tab.run(top => scrollTo(0, top), top)
  await tab.settle()
}

test("a touch stops a flick and leaves her plan alone, and a later tap erases a day", async t => {
  const tab = await open(t, phone)
  await tab.touch(flick(0, 700, 360))
  const wholeGlide = await scrolled(tab)
  for (const delay of [100, 200, 300, 450]) {
    await scrollTo(tab, 0)
    await tab.touch([...flick(0, 700, 360), ...tap(100 + delay, [150, 450])])
    assert.ok(await scrolled(tab) < wholeGlide, "the touch didn't stop the page")
    assert.deepEqual(await tab.savedPlan(), plan)
  }

  assert.equal(await tab.figures(), "30 19 0 11")
  await tab.touch(tap(0, await tab.middleOf(cell("2027-04-14"))))
  assert.equal(await tab.figures(), "30 18 0 12")
})

// What she might do with the finger that has stopped the page.
const gestures = {
  "a tap": tap,
  "a long press": (ms, point) => [[ms, "down", point], [ms + 600, "up"]],
  "a sweep": (ms, [x, y]) => [[ms, "down", [x, y]], [ms + 200, "move", [x + 50, y]], [ms + 250, "move", [x + 100, y]], [ms + 400, "up"]],
}

// Each of these lets go at 0 ms, with the page at `top` to begin with.
const glides = {
  "down the page": { top: 300, steps: flick(-100, 700, 360) },
  "up the page": { top: 3000, steps: flick(-100, 300, 640) },
  "after the finger has rested": {
    top: 300,
    steps: [[-700, "down", [150, 740]], [-650, "move", [150, 720]], [-600, "move", [150, 700]], ...flick(-100, 700, 360).slice(1)],
  },
}

const from = (start, steps) => steps.map(([ms, ...rest]) => [ms - start, ...rest])

for (const slowdown of [1, 6]) {
  test(`no touch on a gliding page changes her plan, with the processor slowed ${slowdown} times`, async t => {
    const tab = await open(t, phone)
    await tab.call("Emulation.setCPUThrottlingRate", { rate: slowdown })
    for (const [direction, { top, steps }] of Object.entries(glides)) {
      for (const [name, gesture] of Object.entries(gestures)) {
        await scrollTo(tab, top)
        await tab.touch(from(steps[0][0], [...steps, ...gesture(150, [100, 450])]))
        assert.deepEqual(await tab.savedPlan(), plan, `${name} changed her plan in a glide ${direction}`)
      }
    }
  })
}

test("a flick that's over before the browser begins to scroll paints nothing", async t => {
  const tab = await open(t, phone)
  for (let i = 0; i < 4; i++) {
    await scrollTo(tab, 300)

    // These are all in the past, so they reach the browser at once, as they do if it has stalled.
    await tab.touch([...flick(-250, 700, 360), ...tap(0, [150, 450])])
    assert.deepEqual(await tab.savedPlan(), plan)
  }
})

test("once she has stopped the page, taps and sweeps paint", async t => {
  const tab = await open(t, phone)
  const figures = { "a tap": "30 20 0 10", "a long press": "30 19 0 11", "a sweep": "30 22 0 8" }
  for (const [name, gesture] of Object.entries(gestures)) {
    await scrollTo(tab, 0)
    await tab.touch([...flick(0, 700, 360), ...tap(250, [150, 450])])
    await tab.touch(gesture(0, await tab.middleOf(cell("2027-03-08"))))
    assert.equal(await tab.figures(), figures[name], name)
  }
})

test("a sweep that sets off sideways can turn down to a later week, on a slow phone too", async t => {
  const tab = await open(t, phone)
  const [x, y] = await tab.middleOf(cell("2027-03-08"))
  await tab.call("Emulation.setCPUThrottlingRate", { rate: 6 })
  await tab.touch([[0, "down", [x, y]], [20, "move", [x + 20, y]], [40, "move", [x + 20, y + 76]], [60, "up"]])
  assert.equal(await tab.figures(), "30 30 0 0")
})
