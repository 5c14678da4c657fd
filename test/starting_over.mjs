#!/usr/bin/env node
// What "Start a new round" leaves behind it.
import assert from "node:assert/strict"
import { setTimeout as sleep } from "node:timers/promises"
import { test, within } from "./support/chromium.mjs"
import { cardOf, damages, playToHole3 } from "./support/disk.mjs"
import { isWarned, offer, putt, scoreboard, startNewRound } from "./support/player.mjs"

await test("a new round that's started in one window is shared by another", async browser => {
  const { card } = await playToHole3(browser)
  await browser.quit()
  damages["cut short"](card)

  const tabs = [await browser.open(), await browser.open()]
  await Promise.all(tabs.map(offer))
  await startNewRound(tabs[0])
  await sleep(5000)
  for (const tab of tabs) {
    assert(await tab.run(() => !!document.querySelector("#putt")), "a window is still waiting")
    assert.deepEqual(await scoreboard(tab), ["1", "0", "Even"])
  }

  await putt(tabs[0])
  for (const tab of tabs) {
    await tab.until(() => document.body.innerText.includes("Stroke 2."))
    assert(!(await isWarned(tab)))
  }
})

// Both rounds' first strokes are from the same tee, so the old one's would fit the new round.
await test("the last stroke of a round that's given up isn't played again", async browser => {
  let tab = await browser.open()
  await putt(tab)
  await tab.until(() => localStorage.has_cards)
  const card = await cardOf(browser, 1)
  await browser.quit()
  damages["cut short"](card)

  tab = await browser.open()
  await startNewRound(tab)
  assert(await within(10, () => tab.run(() => !localStorage.last_stroke)), "it's still noted")
  await tab.visit("/")
  assert.deepEqual(await scoreboard(tab), ["1", "0", "Even"])
})
