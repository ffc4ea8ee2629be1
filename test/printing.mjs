#!/usr/bin/env node
// Prints the year to PDF with Chromium's default settings, and reads the sheet back.
import assert from "node:assert/strict"
import { test } from "node:test"
import { open, tap } from "./support/chromium.mjs"
import { readSheets } from "./support/pdf.mjs"
import { day, germany, london } from "./support/plans.mjs"

const papers = { A4: [8.27, 11.69], Letter: [8.5, 11] }
const months = "Jan Feb Mar Apr May Jun Jul Aug Sep Oct Nov Dec".split(" ")

// An arch has the same color as a suggested day's outline, but is much flatter.
const isTeal = ({ color }) => color == "0 117 109"
const isArch = shape => isTeal(shape) && shape.bottom - shape.top < (shape.right - shape.left) / 2

async function show(t, plan, yearsAhead = 0) {
  const tab = await open(t, { plan, size: [1280, 800], touch: true })
  for (let i = 0; i < yearsAhead; i++) await tab.touch(tap(0, await tab.middleOf("Next year")))
  return tab
}

// Checks that there's only one sheet, with the title, the year, and each month's row and its place
// in the chart.
async function print(tab, paper) {
  const [paperWidth, paperHeight] = papers[paper]
  const { data } = await tab.call("Page.printToPDF", { paperWidth, paperHeight })
  const sheets = readSheets(Buffer.from(data, "base64"))
  assert.equal(sheets.length, 1, `the sheets of ${paper}`)
  const texts = sheets[0].texts.map(({ text }) => text.trim())
  assert.deepEqual(texts.slice(0, 2), ["Year of Days Off", ...await tab.texts(".year-picker h2")])
  for (const month of months) assert.equal(texts.filter(text => text == month).length, 2, month)
  assert.equal(rows(sheets[0]).filter(row => row.days.length >= 28).length, 12)
  return sheets[0]
}

// Each month's row, from the top, with the middle of each of its days.
function rows({ texts }) {
  const names = months.map(name => texts.find(({ text }) => text.trim() == name))
  return names.sort((a, b) => a.y - b.y).map(({ text, y }) => {
    const numbers = texts.filter(other => /^\d\d?$/.test(other.text) && Math.abs(other.y - y) < other.size / 2)
    const days = numbers.filter(number => number.size < names[0].size * 0.9)
    return { month: text.trim(), y, days: days.map(day => ({ day: day.text, x: day.x + 0.28 * day.size * day.text.length })) }
  })
}

// The days that each of these shapes is on or over, as in "Nov 11–14".
function spans(sheet, isWanted) {
  const calendar = rows(sheet)
  const found = sheet.shapes.filter(isWanted).flatMap(({ left, top, right }) => {
    const row = calendar.find(row => row.y > top)
    const dayAt = x => row.days.toSorted((a, b) => Math.abs(a.x - x) - Math.abs(b.x - x))[0].day
    return row ? [`${row.month} ${dayAt(left + 1.5)}–${dayAt(right - 1.5)}`] : []
  })

  return [...new Set(found)]
}

test("the example and an April year each take one sheet, with the arches over their breaks", async t => {
  const example = await show(t), england = await show(t, london, 1)
  for (const paper in papers) {
    const first = await print(example, paper), second = await print(england, paper)
    assert.deepEqual([first.texts[1].text, second.texts[1].text], ["2027", "2027–28"])
    assert.deepEqual(spans(first, isArch).slice(-3), ["Nov 11–14", "Nov 25–28", "Dec 24–31"])
    assert.equal(spans(second, isArch)[0], "May 1–9")
  }
})

test("the year takes one sheet from a phone, while a message is on show", async t => {
  const tab = await open(t, { plan: germany(), size: [390, 800], touch: true })
  await tab.touch(tap(0, await tab.middleOf("Take all")))
  for (const paper in papers) await print(tab, paper)
})

// A plan that loses days on `count` nights in a row, which stacks up the chart's labels.
function withLosses(count) {
  const first = day("2027-06-01")
  const extras = Array.from({ length: count }, (_, i) => ({ name: "Lieu", amount: 1, from: first + i, use_by: first + i }))
  return { ...germany(["2027-08-02", "2027-08-13"]), extras }
}

function startingIn(first_month, region) {
  return { holidays: { region }, allowance: { ...london.allowance, years: { first_month } } }
}

// Each has the number of years ahead that it's shown at.
const plans = {
  "the example": [undefined, 0],
  "an April year": [london, 1],
  "a February year": [startingIn(2, "france"), 0],
  "a September year": [startingIn(9, "austria"), 1],
  "a few losses": [withLosses(4), 0],
  "a dozen losses": [withLosses(12), 0],
  "a month of losses": [withLosses(30), 0],
  "a damaged plan": ["damaged", 0],
}

const isLoss = ({ color }) => color == "180 83 10"

// What's drawn on or over the days, and how to know it on paper.
const marks = {
  ".arch": isArch,
  ".day.suggested": shape => isTeal(shape) && !isArch(shape),
  ".day.named": ({ color }) => color == "255 209 92",
  ".day.expiry": isLoss,
}

function spansOnScreen(selector) {
  return [...document.querySelectorAll(selector)].map(mark => {
    const { left, right } = mark.getBoundingClientRect()
    const month = mark.closest(".month")
    const days = [...month.querySelectorAll(".day")].filter(day => {
      const { x, width } = day.getBoundingClientRect()
      return left < x + width / 2 && x + width / 2 < right
    })

    return `${month.ariaLabel.slice(0, 3)} ${days[0].textContent}–${days.at(-1).textContent}`
  })
}

// How many days into the chart each loss is marked.
function lossesOnScreen() {
  const chart = document.querySelector(".chart").getBoundingClientRect()
  return [...document.querySelectorAll(".marker")].map(marker => {
    const { x, width } = marker.getBoundingClientRect()
    return Math.round(365 * (x + width / 2 - chart.x) / chart.width)
  })
}

function lossesOnPaper(sheet) {
  const chart = sheet.shapes.findLast(shape => shape.color == "92 207 191")
  return sheet.shapes
    .filter(shape => isLoss(shape) && shape.top > chart.top - 1)
    .map(({ left, right }) => Math.round(365 * ((left + right) / 2 - chart.left) / (chart.right - chart.left)))
}

for (const [name, [plan, yearsAhead]] of Object.entries(plans)) {
  test(`with ${name}, one sheet has everything on the same days as the screen`, async t => {
    const tab = await show(t, plan, yearsAhead)
    for (const paper in papers) {
      const sheet = await print(tab, paper)
      for (const [selector, isMark] of Object.entries(marks)) {
        assert.deepEqual(spans(sheet, isMark), await tab.run(spansOnScreen, selector), `${selector} on ${paper}`)
      }

      assert.deepEqual(lossesOnPaper(sheet), await tab.run(lossesOnScreen), `the losses on ${paper}`)
    }
  })
}
