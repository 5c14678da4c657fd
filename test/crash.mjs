#!/usr/bin/env node
import assert from "node:assert/strict"
import { setTimeout as sleep } from "node:timers/promises"
import { test } from "./support/chromium.mjs"
import { putt, scoreboard } from "./support/player.mjs"

async function loggedStrokes(tab) {
  for (const label of ["Scorecard", "Stroke log"]) {
    await tab.run(label => {
      [...document.querySelectorAll("button")].find(it => it.innerText == label).click()
    }, label)
  }

  return tab.run(() => document.querySelector("dialog [aria-rowcount]").ariaRowCount - 1)
}

await test("two finished holes are still there after a crash", async browser => {
  let tab = await browser.open()
  for (let i = 0; i < 16; i++) await putt(tab)
  assert.deepEqual(await scoreboard(tab), ["3", "0", "+13"])
  await sleep(2000)
  await browser.kill()

  tab = await browser.open()
  assert.deepEqual(await scoreboard(tab), ["3", "0", "+13"])
  assert.equal(await loggedStrokes(tab), 16)
})
