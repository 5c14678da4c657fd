#!/usr/bin/env node
// Within ten seconds of a stroke, either it's saved or the page says that it isn't.
import assert from "node:assert/strict"
import { setTimeout as sleep } from "node:timers/promises"
import { test } from "./support/chromium.mjs"
import { damages, playToHole3 } from "./support/disk.mjs"
import { isWarned, putt } from "./support/player.mjs"

await test("a card that's emptied during play brings the warning", async browser => {
  const { tab, card } = await playToHole3(browser)
  damages.emptied(card)
  await putt(tab)
  await sleep(10_000)
  assert(await isWarned(tab))
})
