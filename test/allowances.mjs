#!/usr/bin/env node
// Damage to the small file costs nothing, since the cards say the same.
import assert from "node:assert/strict"
import { setTimeout as sleep } from "node:timers/promises"
import { test, within } from "./support/chromium.mjs"
import { damages, playToHole3 } from "./support/disk.mjs"
import { contest, putt, scoreboard } from "./support/player.mjs"

const twoUp = ["Your hole", "Habit broken", "2 up"]
const opens = tab => within(15, () => tab.run(() => !!document.querySelector("#putt")))

await test("a round whose allowances are cut short opens, and goes on being saved", async browser => {
  const { allowances } = await playToHole3(browser)
  await browser.quit()
  damages["cut short"](allowances)

  const tab = await browser.open()
  assert(await opens(tab), "the round didn't open")
  assert.deepEqual(await scoreboard(tab), ["3", "1", "Even"])
  assert.deepEqual(await contest(tab), twoUp)
  await putt(tab)
  await sleep(2000)
  await browser.kill()
  assert.deepEqual(await scoreboard(await browser.open()), ["3", "2", "Even"])
})
