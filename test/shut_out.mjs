#!/usr/bin/env node
// No damage to the save keeps the player from playing. These mostly wait, so they run side by side.
import assert from "node:assert/strict"
import { setTimeout as sleep } from "node:timers/promises"
import { testEach } from "./support/chromium.mjs"
import { cardOf, damages, storedKeys } from "./support/disk.mjs"
import { isWarned, offer, openOnCards, opens, putt, scoreboard, startNewRound } from "./support/player.mjs"

await testEach("a new round is offered and saved, with a card", damages, async (browser, damage) => {
  await openOnCards(browser, 120)
  const card = await cardOf(browser, 51)
  await browser.quit()
  damage(card)

  let tab = await browser.open()
  assert(await offer(tab) >= 15, "it was offered too soon")
  assert.deepEqual(await storedKeys(tab), ["round/0", "round/1", "round/2"])
  await startNewRound(tab)
  assert.deepEqual(await scoreboard(tab), ["1", "0", "Even"])
  await putt(tab)
  assert(!(await isWarned(tab)))
  await sleep(2000)
  await browser.kill()

  tab = await browser.open()
  assert(await opens(tab), "the new round didn't open")
  assert.deepEqual(await scoreboard(tab), ["1", "1", "Even"])
  assert(!(await isWarned(tab)))
  assert.deepEqual(await storedKeys(tab), ["round.unread/0", "round.unread/2", "round/0"])
})
