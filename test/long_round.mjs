#!/usr/bin/env node
import assert from "node:assert/strict"
import { test } from "./support/chromium.mjs"
import { fillLocalStorage, isWarned, putt, saveTheOldWay, scoreboard } from "./support/player.mjs"

await test("a round that has filled local storage goes on being saved", async browser => {
  await saveTheOldWay(browser, 2199)
  await fillLocalStorage(browser)
  const tab = await browser.open()
  let shown = await scoreboard(tab)
  assert.deepEqual(shown, ["2199", "0", "−2198"])

  while (shown[0] != "2202") {
    await putt(tab)
    shown = await scoreboard(tab)
    assert(!(await isWarned(tab)), "a save was refused")
  }

  // All three are picked up for nine. The first is a par 3, and the others are plain.
  assert.deepEqual(shown, ["2202", "0", `−${2198 - 6 - 7 - 7}`])
  await tab.visit("/")
  assert.deepEqual(await scoreboard(tab), shown)

  // Each birdie began in the water, so he has taken every hole, five of them in this match.
  const textOf = selector => document.querySelector(selector).textContent
  assert.equal(await tab.run(textOf, ".standing"), "Match 245 5 down")
  await tab.run(() => document.querySelector(".tools button").click())
  assert.equal(await tab.run(textOf, ".record"), "Your record: 0 won, 244 lost and 0 halved.")

  // Here the scorecard has its widest hole numbers, and real scrollbars take up room.
  await tab.resize(1024, 768)
  await tab.run(() => { document.querySelector(".data-table").scrollTop = 1e6 })
  await tab.until(() => document.querySelector("dialog").innerText.includes("Hole 2201"))
  assert(await tab.run(() => {
    const parts = document.querySelectorAll("dialog, .data-table, td")
    return [...parts].every(it => it.scrollWidth <= it.clientWidth)
  }))
})
