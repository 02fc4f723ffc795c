#!/usr/bin/env node
// Opens the built page with forced colors on, which a page test can't do.
import assert from "node:assert/strict"
import { openPage } from "./support/page.mjs"

// What's drawn of each match: its color and its size.
const looks = selector =>
  [...document.querySelectorAll(selector)].map(element => {
    const { width, height } = element.getBoundingClientRect()
    return { color: getComputedStyle(element).backgroundColor, width, height }
  })

await openPage({ year: 24 }, async page => {
  const swatches = ".timeline .bar i, .timeline .flavors i"
  const usual = await page.run(looks, swatches)
  assert.equal((await page.run(looks, ".bar:has(i)")).length, 23)
  assert.equal(new Set((await page.run(looks, ".flavors i")).map(look => look.color)).size, 9)

  for (const scheme of ["light", "dark"]) {
    await page.forceColors(scheme)
    assert.deepEqual(await page.run(looks, swatches), usual, `the takings change in ${scheme}`)
  }
})
