#!/usr/bin/env node
// Opens the built page with forced colors on, which a page test can't do.
import assert from "node:assert/strict"
import { openPage } from "./support/page.mjs"

// What's drawn of each match: its color and its size.
const looks = selector =>
  [...document.querySelectorAll(selector)].map(element => {
    const { width, height } = element.getBoundingClientRect()
    return { color: getComputedStyle(element).backgroundColor, width, height }
  })

await openPage({ year: 24 }, async page => {
  const swatches = ".timeline .bar i, .timeline .flavors i"
  const usual = await page.run(looks, swatches)
  assert.equal((await page.run(looks, ".bar:has(i)")).length, 23)
  assert.equal(new Set((await page.run(looks, ".flavors i")).map(look => look.color)).size, 9)

  for (const scheme of ["light", "dark"]) {
    await page.forceColors(scheme)
    assert.deepEqual(await page.run(looks, swatches), usual, `the takings change in ${scheme}`)
  }
})

// Each empty element that has a background color, which is all there is to see of it. A field
// shows its value, and so doesn't count.
const patches = () =>
  [...document.querySelectorAll("body :empty:not(input)")]
    .filter(element => element.checkVisibility())
    .map(element => [element.outerHTML, getComputedStyle(element).backgroundColor])
    .filter(([, color]) => !/^rgba\(.*, 0\)$/.test(color))

// Presses the button whose words begin like this, and waits for the page to be drawn.
const press = async words => {
  const buttons = [...document.querySelectorAll("button")]
  buttons.find(button => button.textContent.startsWith(words)).click()
  await new Promise(resolve => setTimeout(resolve, 700))
}

await openPage({ year: 24 }, async page => {
  const screens = [
    ["Family tree"], ["Tasting chart"], ["Valley"], ["Retrain"], ["Not now", "Take an apprentice"],
    ["Not now", "How to play"], ["Back to the stove", "New game"],
  ]
  for (const buttons of screens) {
    await page.forceColors(null)
    for (const words of buttons) await page.run(press, words)
    const usual = await page.run(patches)
    assert.ok(usual.length > 0)
    for (const scheme of ["light", "dark"]) {
      await page.forceColors(scheme)
      assert.deepEqual(await page.run(patches), usual, `a color is lost after ${buttons}`)
    }
  }
})
