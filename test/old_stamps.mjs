#!/usr/bin/env node
// After a tab on an earlier version has saved, only the small file says who had an allowance.
import assert from "node:assert/strict"
import { readFileSync, renameSync, writeFileSync } from "node:fs"
import { setTimeout as sleep } from "node:timers/promises"
import { test } from "./support/chromium.mjs"
import { damages, playToHole3 } from "./support/disk.mjs"
import { contest, opens, scoreboard } from "./support/player.mjs"

await test("allowances that are needed are waited for, but not for ever", async browser => {
  const { card, allowances } = await playToHole3(browser)
  await browser.quit()
  const text = readFileSync(card, "utf8")
  writeFileSync(card, text.replace(`,"has_allowance":true`, field => " ".repeat(field.length)))

  renameSync(allowances, `${browser.profile}/away`)
  const tab = await browser.open()
  await tab.until(() => !!document.querySelector(".loading"))
  await sleep(2000)
  renameSync(`${browser.profile}/away`, allowances)
  assert.deepEqual(await contest(tab), ["Your hole", "Habit broken", "2 up"])

  damages.emptied(allowances)
  await tab.visit("/")
  assert(await opens(tab))
  assert.deepEqual(await scoreboard(tab), ["3", "1", "Even"])
})
