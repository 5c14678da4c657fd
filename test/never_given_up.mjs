#!/usr/bin/env node
// A round that can be read is never given up. These mostly wait, so they run side by side.
import assert from "node:assert/strict"
import { readFileSync, writeFileSync } from "node:fs"
import { setTimeout as sleep } from "node:timers/promises"
import { testEach, within } from "./support/chromium.mjs"
import { cardOf, damages } from "./support/disk.mjs"
import { faults, refuseToOpen } from "./support/faults.mjs"
import { isWarned, offer, openOnCards, putt, scoreboard, startNewRound } from "./support/player.mjs"

const mendedAfterAStroke = fault => async browser => {
  const tab = await browser.open("/", fault)
  await startNewRound(tab)
  await putt(tab)
  assert(await within(10, () => isWarned(tab)), "there was no warning")
  await tab.run(() => window.mend())
  await sleep(5000)
  assert(await isWarned(tab), "the new round passes for saved")
}

const mendedJustBefore = fault => async browser => {
  const tab = await browser.open("/", fault)
  await offer(tab)
  await tab.run(() => {
    window.mend()
    document.querySelector("button").click()
  })
  await tab.until(() => !!document.querySelector("#hole-3"))
}

async function putBack(browser) {
  const card = await cardOf(browser, 1)
  const bytes = readFileSync(card)
  damages.emptied(card)
  await offer(await browser.open())
  await browser.quit()
  writeFileSync(card, bytes)
}

function readSlowly() {
  File.prototype.arrayBuffer = async function () {
    await new Promise(done => setTimeout(done, 7000))
    return Blob.prototype.arrayBuffer.call(this)
  }
  window.mend = () => {}
}

const stories = {
  "the offer isn't taken": putBack,
  "storage is shut": mendedAfterAStroke(refuseToOpen),
  "the database stalls": mendedAfterAStroke(faults["the database stalls"]),
  "reading a file failed": mendedJustBefore(faults["reading a file fails"]),
  "reading a file got no answer": mendedJustBefore(faults["reading a file gets no answer"]),
  "every read is slow": mendedJustBefore(readSlowly),
}

await testEach("a new round doesn't replace a whole one, when", stories, async (browser, story) => {
  await (await openOnCards(browser, 3)).visit("/blank")
  await story(browser)
  await browser.quit()
  assert.deepEqual(await scoreboard(await browser.open()), ["3", "0", "−2"])
})
