#!/usr/bin/env node
// No damage to the save keeps the player from playing.
import assert from "node:assert/strict"
import { test } from "./support/chromium.mjs"
import { damages, playToHole3 } from "./support/disk.mjs"
import { scoreboard, startNewRound } from "./support/player.mjs"

await test("with a card cut short, a new round can be started", async browser => {
  const { card } = await playToHole3(browser)
  await browser.quit()
  damages["cut short"](card)
  const tab = await browser.open()
  await startNewRound(tab)
  assert.deepEqual(await scoreboard(tab), ["1", "0", "Even"])
})
