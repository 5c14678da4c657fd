#!/usr/bin/env node
// Damage to the small file costs nothing, since the cards say the same.
import assert from "node:assert/strict"
import { setTimeout as sleep } from "node:timers/promises"
import { test } from "./support/chromium.mjs"
import { allowancesOf, damages, playToHole3 } from "./support/disk.mjs"
import { contest, isWarned, opens, putt, scoreboard } from "./support/player.mjs"

const twoUp = ["Your hole", "Habit broken", "2 up"]

await test("however and whenever the allowances are damaged, every stroke is saved", async browser => {
  let { tab } = await playToHole3(browser)
  let strokes = 1
  for (const when of ["with the browser closed", "during play"]) {
    for (const [name, damage] of Object.entries(damages)) {
      console.log(`  ${name} ${when}`)

      // Each stroke has to write the file again, or it wouldn't be found here.
      const allowances = await allowancesOf(browser)
      if (when != "during play") await browser.quit()
      damage(allowances)
      if (when != "during play") tab = await browser.open()
      assert(await opens(tab), "the round didn't open")
      assert.deepEqual(await scoreboard(tab), ["3", `${strokes}`, "Even"])
      assert.deepEqual(await contest(tab), twoUp)

      await putt(tab)
      await sleep(2000)
      await browser.kill()
      tab = await browser.open()
      assert.deepEqual(await scoreboard(tab), ["3", `${++strokes}`, "Even"])
    }
  }

  damages.emptied(await allowancesOf(browser))
  for (; strokes < 16; strokes++) {
    await putt(tab)
    assert(!(await isWarned(tab)))
  }

  assert.deepEqual(await scoreboard(tab), ["5", "0", "+13"])
  await browser.quit()
  assert.deepEqual(await scoreboard(await browser.open()), ["5", "0", "+13"])
})
