#!/usr/bin/env node
import assert from "node:assert/strict"
import { setTimeout as sleep } from "node:timers/promises"
import { test } from "./support/chromium.mjs"
import { fillLocalStorage, putt, saveTheOldWay, scoreboard } from "./support/player.mjs"

// The first stroke is hit as soon as the page opens, and the second after a crash.
for (const holes of [1, 51, 2199]) {
  await test(`at hole ${holes}, a stroke is safe two seconds after it's hit`, async browser => {
    if (holes > 1) await saveTheOldWay(browser, holes)
    await fillLocalStorage(browser)
    let tab = await browser.open()
    for (const strokes of ["1", "2"]) {
      await putt(tab)
      await sleep(2000)
      await browser.kill()

      tab = await browser.open()
      const score = holes == 1 ? "Even" : `−${holes - 1}`
      assert.deepEqual(await scoreboard(tab), [`${holes}`, strokes, score])
    }
  })
}
