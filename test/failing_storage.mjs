#!/usr/bin/env node
// Storage that's slow, can't be opened or gives out partway, which a page test can't arrange.
import assert from "node:assert/strict"
import { test } from "./support/chromium.mjs"
import { refuseToOpen } from "./support/faults.mjs"
import {
  holdUpStorage, isWarned, openOnCards, putt, ready, saveTheOldWay, scoreboard,
} from "./support/player.mjs"

const says = text => document.body?.innerText.includes(text)

// Gives the hole in play as Putt first appears, and presses it there and then.
function puttAtOnce() {
  window.firstShown = new Promise(resolve => {
    new MutationObserver((_, observer) => {
      if (!document.querySelector("#putt, .plot, .scoreboard")) return
      observer.disconnect()
      resolve(document.querySelector(".plot:has(.open)")?.id)
      document.querySelector("#putt").click()
    }).observe(document, { childList: true, subtree: true })
  })
}

await test("while the round is being read, no other is shown or played", async browser => {
  await openOnCards(browser, 3)
  const release = await holdUpStorage(browser)
  const tab = await browser.open("/", puttAtOnce)
  await tab.until(says, "Looking for your round…")
  await release()
  assert.equal(await tab.run(() => window.firstShown), "hole-3")
  assert.deepEqual(await scoreboard(tab), ["3", "1", "−2"])
})

await test("a round that can't be reached is waited for", async browser => {
  await openOnCards(browser, 3)
  const tab = await browser.open("/", refuseToOpen)
  await tab.until(says, "Your saved round can't be reached just now.")
  assert(await tab.run(() => !document.querySelector("#putt, .plot, .scoreboard")))
  await tab.run(() => window.mend())
  assert.deepEqual(await scoreboard(tab), ["3", "0", "−2"])
})

await test("a new player whose browser allows no files can play, and is warned", async browser => {
  const tab = await browser.open("/", refuseToOpen)
  await ready(tab)
  assert(!(await isWarned(tab)))
  await putt(tab)
  assert.deepEqual(await scoreboard(tab), ["1", "1", "Even"])
  assert(await isWarned(tab))
})

await test("a reload doesn't take back a stroke that's still being saved", async browser => {
  const tab = await openOnCards(browser, 3)
  const release = await holdUpStorage(browser)
  await putt(tab)
  await tab.visit("/")
  await tab.until(says, "Looking for your round…")
  await release()
  assert.deepEqual(await scoreboard(tab), ["3", "1", "−2"])
})

await test("a long round has moved before it takes a stroke", async browser => {
  await saveTheOldWay(browser, 500)
  const tab = await browser.open("/", () => {
    new MutationObserver(() => {
      if (document.querySelector("#putt")) window.hadMoved ??= !localStorage.round
    }).observe(document, { childList: true, subtree: true })
  })
  await ready(tab)
  assert(await tab.run(() => window.hadMoved))
})

function abortWritesAfter(allowed) {
  const begin = IDBDatabase.prototype.transaction
  IDBDatabase.prototype.transaction = function (...args) {
    const transaction = begin.apply(this, args)
    if (transaction.mode == "readwrite" && allowed-- <= 0) queueMicrotask(() => transaction.abort())
    return transaction
  }
}

for (const cards of [0, 1, 2]) {
  await test(`a move that's cut short after ${cards} of 3 cards loses nothing`, async browser => {
    await saveTheOldWay(browser, 120)
    const first = await browser.open("/", abortWritesAfter, cards)
    await first.until(says, "couldn't be saved")
    await first.visit("/blank")

    const tab = await browser.open()
    assert.deepEqual(await scoreboard(tab), ["120", "0", "−119"])
    await tab.until(() => !localStorage.round)
    await tab.visit("/")
    assert.deepEqual(await scoreboard(tab), ["120", "0", "−119"])
  })
}
