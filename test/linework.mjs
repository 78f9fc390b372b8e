#!/usr/bin/env node
// Times the page on a drawing's linework, which is one shape with very many corners and neighbors.
import assert from "node:assert/strict"
import { withPage } from "./lib/page.mjs"

const red = { name: "Red", red: 196, green: 58, blue: 42 }
const black = { name: "Black", red: 33, green: 35, blue: 42 }

// Lengths are in tenths of a millimeter, and rings run clockwise unless they're centers.
const box = (left, top, right, bottom) =>
  [[left, top], [right, top], [right, bottom], [left, bottom]].map(([x, y]) => ({ x, y }))

function spot(number) {
  return Array.from({ length: 80 }, (_, i) => {
    const [radius, angle] = [85 + 3 * (i % 2), (Math.PI * i) / 40]
    return {
      x: Math.round(295 + 190 * (number % 20) + radius * Math.cos(angle)),
      y: Math.round(165 + 190 * Math.floor(number / 20) + radius * Math.sin(angle)),
    }
  })
}

const numbers = [...Array(299).keys()]
const netted = [box(180, 50, 4020, 2940), ...numbers.map(number => spot(number).reverse())]

function drawing(lines) {
  const shapes = numbers
    .map(number => ({ name: `Spot ${number + 1}`, ink: red, figure: { rings: [spot(number)] } }))
    .concat({ name: "Lines", ink: black, figure: { rings: lines } })
    .map((shape, i) => ({ id: i + 1, ...shape }))
  return { shapes, next_id: 301 }
}

async function seconds(steps) {
  const start = performance.now()
  await steps()
  return (performance.now() - start) / 1000
}

// A busy machine only ever adds time, so a step that's too slow gets two more tries.
async function expectWithin(limit, what, measure) {
  let least = Infinity
  for (let tries = 0; tries < 3 && least > limit; tries++) least = Math.min(least, await measure())
  console.log(`${least > limit ? "TOO SLOW" : "ok"}: ${what}, ${least.toFixed(1)} s`)
  if (least > limit) process.exitCode = 1
}

await withPage(async page => {
  await page.open(drawing(netted))
  await expectWithin(2, "selecting Lines", async () => {
    await page.click("Spot 1")
    return seconds(() => page.click("Lines"))
  })

  assert.deepEqual(
    await page.texts(".neighbors li"),
    numbers.map(number => `Spot ${299 - number}lies under, side by side`),
  )

  await expectWithin(5, "the offer", async () => {
    await page.open(drawing(netted))
    return seconds(async () => {
      await page.click("Use fewer stencils…")
      await page.waitFor("body", "No saving was found")
    })
  })

  assert.deepEqual(await page.texts(".stencil-row h2"), ["3 stencils"])
})
