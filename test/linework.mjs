#!/usr/bin/env node
// Times the page on a drawing's linework, which is one shape with very many corners and neighbors.
// It tries the first kind of linework, and slow/linework.sh has it try them all.
import assert from "node:assert/strict"
import { withPage } from "./lib/page.mjs"

const red = { name: "Red", red: 196, green: 58, blue: 42 }
const black = { name: "Black", red: 33, green: 35, blue: 42 }

// Lengths are in tenths of a millimeter, and rings run clockwise unless they're centers.
const box = (left, top, right, bottom) =>
  [[left, top], [right, top], [right, bottom], [left, bottom]].map(([x, y]) => ({ x, y }))

function spot(number, growth = 0) {
  return Array.from({ length: 80 }, (_, i) => {
    const [radius, angle] = [85 + 3 * (i % 2) + growth, (Math.PI * i) / 40]
    return {
      x: Math.round(295 + 190 * (number % 20) + radius * Math.cos(angle)),
      y: Math.round(165 + 190 * Math.floor(number / 20) + radius * Math.sin(angle)),
    }
  })
}

const numbers = [...Array(299).keys()]
const netted = [box(180, 50, 4020, 2940), ...numbers.map(number => spot(number).reverse())]

// One ring, which runs over the top of each row of spots in turn.
const combed = [[
  ...numbers.filter(number => number % 20 === 0).flatMap(first => {
    const row = numbers.slice(first, first + 20).map(number => spot(number))
    const [top, right] = [73 + 9.5 * first, row.at(-1)[0].x + 5]
    const over = row.flatMap(corners => corners.slice(41)).reverse()
    return [{ x: 190, y: top }, { x: right, y: top }, ...over, { x: 190, y: top + 90 }]
  }),
  { x: 180, y: 2940 },
  { x: 180, y: 50 },
]]

function drawing({ lines = netted, growth = 0, seam = 10, areOneShape = false }) {
  const spots = numbers.map(number => spot(number, growth))
  const shapes = (areOneShape ? [spots] : spots.map(ring => [ring]))
    .map((rings, i) => [`Spot ${i + 1}`, red, rings])
    .concat([["Lines", black, lines]])
    .map(([name, ink, rings], i) => ({ id: i + 1, name, ink, figure: { rings } }))
  return { limits: { seam }, shapes, next_id: 301 }
}

// Each has its number of stencils, and what's said of every spot while Lines is selected.
const kinds = [
  ["spots that fill the centers", {}, 3, "lies under, side by side"],
  ["spots that run under the lines", { growth: 5 }, 3, "lies under, side by side"],
  ["spots that stop short of the lines", { growth: -10 }, 2, "0.9 mm, a fragile strip"],
  ["the widest seam", { seam: 50 }, 3, "lies under, side by side"],
  ["lines that are one long ring", { lines: combed }, 3, "lies under, side by side"],
  ["spots that are all one shape", { areOneShape: true }, 2, "lies under, side by side"],
]

async function seconds(steps) {
  const start = performance.now()
  await steps()
  return (performance.now() - start) / 1000
}

// A busy machine only ever adds time, so a step that's too slow gets two more tries.
async function expectWithin(limit, what, measure) {
  let least = Infinity
  for (let tries = 0; tries < 3 && least > limit; tries++) least = Math.min(least, await measure())
  console.log(`${least > limit ? "TOO SLOW" : "ok"}: ${what}, ${least.toFixed(1)} s`)
  if (least > limit) process.exitCode = 1
}

await withPage(async page => {
  // How much longer the last of some clicks takes with Lines selected than with a spot.
  async function addedTo(...names) {
    const times = []
    for (const selected of ["Spot 1", "Lines"]) {
      for (const name of [selected, ...names.slice(0, -1)]) await page.click(name)
      times.push(await seconds(() => page.click(names.at(-1))))
    }

    return times[1] - times[0]
  }

  // The limits are for a computer on which a spot's switch takes under a second.
  await page.open(drawing({}))
  await page.click("Spot 1")
  const slowness = Math.max(1, await seconds(() => page.click("Second coat")))
  const [forAnEdit, forAnOffer] = [2 * slowness, 5 * slowness]

  const tried = process.argv.includes("all") ? kinds : kinds.slice(0, 1)
  for (const [kind, options, count, reason] of tried) {
    console.log(`With ${kind}:`)
    await expectWithin(forAnOffer, "the offer", async () => {
      await page.open(drawing(options))
      return seconds(async () => {
        await page.click("Use fewer stencils…")
        await page.waitFor("body", "No saving was found")
      })
    })

    assert.deepEqual(await page.texts(".stencil-row h2"), [`${count} stencils`])
    await expectWithin(forAnEdit, "selecting Lines", async () => {
      await page.click("Spot 1")
      return seconds(() => page.click("Lines"))
    })

    assert.deepEqual(
      await page.texts(".neighbors li"),
      drawing(options).shapes.slice(0, -1).reverse().map(shape => shape.name + reason),
    )

    await expectWithin(forAnEdit, "added to a change", () => addedTo("Second coat"))
    await expectWithin(forAnEdit, "added to coming back", () => addedTo("Printing order", "Layout"))
  }
})
