#!/usr/bin/env node
// Within ten seconds of a stroke, either it's saved or the page says that it isn't.
import assert from "node:assert/strict"
import { setTimeout as sleep } from "node:timers/promises"
import { test, within } from "./support/chromium.mjs"
import { cardOf, damages, playToHole3 } from "./support/disk.mjs"
import { faults } from "./support/faults.mjs"
import { isWarned, openOnCards, putt, scoreboard } from "./support/player.mjs"

await test("a card that's emptied during play brings the warning", async browser => {
  const { tab, card } = await playToHole3(browser)
  damages.emptied(card)
  await putt(tab)
  assert(await within(10, () => isWarned(tab)))
})

await test("asking to stop finds damage that came after the last stroke", async browser => {
  const tab = await openOnCards(browser, 3)
  damages.removed(await cardOf(browser, 1))
  for (let i = 0; i < 5; i++) {
    await tab.run(() => document.querySelector(".tools button:last-child").click())
    await sleep(500)
  }

  assert.match(await tab.run(() => document.body.innerText), /don't slip away yet/)
})

for (const [name, fault] of Object.entries(faults)) {
  await test(`while ${name}, the page warns, and then it saves`, async browser => {
    const tab = await browser.open()
    await putt(tab)
    await tab.until(() => localStorage.has_cards)
    await tab.run(fault)
    await putt(tab)
    assert(await within(10, () => isWarned(tab)), "there was no warning")

    await putt(tab)
    await tab.run(() => window.mend())
    assert(await within(15, async () => !(await isWarned(tab))), "the warning stayed")
    await browser.kill()
    assert.deepEqual(await scoreboard(await browser.open()), ["1", "3", "Even"])
  })
}
