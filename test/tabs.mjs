#!/usr/bin/env node
// A page test's tabs take turns, and hear of each save at once. These don't.
import assert from "node:assert/strict"
import { setTimeout as sleep } from "node:timers/promises"
import { test } from "./support/chromium.mjs"
import { faults } from "./support/faults.mjs"
import { holdUpStorage, isWarned, putt, ready, scoreboard } from "./support/player.mjs"

await test("three tabs putt before any has saved, and every stroke counts", async browser => {
  const tabs = [await browser.open(), await browser.open(), await browser.open()]
  await Promise.all(tabs.map(ready))
  const release = await holdUpStorage(browser)
  await Promise.all(tabs.map((tab, i) => putt(tab, 0, i + 1)))
  await release()

  for (const tab of tabs) await tab.until(() => document.body.innerText.includes("Stroke 4."))
  assert.deepEqual(await scoreboard(await browser.open()), ["1", "3", "Even"])
})

await test("a tab that was refused doesn't save over another's finished hole", async browser => {
  const refused = await browser.open("/", faults["there's no room"])
  for (const [aim, power] of [[-12, 45], [62, 5], [62, 10], [180, 1]]) await putt(refused, aim, power)

  const other = await browser.open()
  await putt(other, 22, 80)
  await ready(other)
  await refused.run(() => window.mend())
  await putt(refused, 180, 1)
  await sleep(3000)

  assert.deepEqual(await scoreboard(refused), ["2", "2", "Even"])
  assert(await isWarned(refused))
  assert.deepEqual(await scoreboard(other), ["2", "0", "−2"])
  await refused.visit("/")
  assert.deepEqual(await scoreboard(refused), ["2", "0", "−2"])
})
