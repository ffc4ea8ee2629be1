#!/usr/bin/env node
// Prints the year to PDF with Chromium's default settings, and reads the sheet back.
import assert from "node:assert/strict"
import { test } from "node:test"
import { open, tap } from "./support/chromium.mjs"
import { readSheets } from "./support/pdf.mjs"
import { london } from "./support/plans.mjs"

const papers = { A4: [8.27, 11.69], Letter: [8.5, 11] }
const months = "Jan Feb Mar Apr May Jun Jul Aug Sep Oct Nov Dec".split(" ")
const archInk = "fill 0 117 109"

async function show(t, plan, yearsAhead = 0) {
  const tab = await open(t, { plan, size: [1280, 800], touch: true })
  for (let i = 0; i < yearsAhead; i++) await tab.touch(tap(0, await tab.middleOf("Next year")))
  return tab
}

async function print(tab, paper) {
  const [paperWidth, paperHeight] = papers[paper]
  const { data } = await tab.call("Page.printToPDF", { paperWidth, paperHeight })
  return readSheets(Buffer.from(data, "base64"))
}

// Each month's row, from the top, with the middle of each of its days.
function rows({ texts }) {
  const names = months.map(name => texts.find(({ text }) => text.trim() == name))
  return names.sort((a, b) => a.y - b.y).map(({ text, y }) => {
    const numbers = texts.filter(other => /^\d\d?$/.test(other.text) && Math.abs(other.y - y) < other.size / 2)
    const days = numbers.filter(number => number.size < names[0].size * 0.9)
    return { month: text.trim(), y, days: days.map(day => ({ day: day.text, x: day.x + 0.28 * day.size * day.text.length })) }
  })
}

// The days that each shape of this ink is on or over, as in "Nov 11–14".
function spans(sheet, ink) {
  const calendar = rows(sheet)
  const found = sheet.shapes.filter(shape => shape.ink == ink).flatMap(({ left, top, right }) => {
    const row = calendar.find(row => row.y > top)
    const days = row?.days.filter(({ x }) => left < x && x < right)
    return row ? [`${row.month} ${days[0]?.day}–${days.at(-1)?.day}`] : []
  })

  return [...new Set(found)]
}

for (const paper in papers) {
  test(`on ${paper}, the arches are over their breaks`, async t => {
    const example = spans((await print(await show(t), paper)).at(-1), archInk)
    assert.deepEqual(example.slice(-3), ["Nov 11–14", "Nov 25–28", "Dec 24–31"])
    const england = spans((await print(await show(t, london, 1), paper)).at(-1), archInk)
    assert.equal(england[0], "May 1–9")
  })
}
