// The files in which Chromium keeps a save, and the ways in which a disk can damage them.
import assert from "node:assert/strict"
import { readFileSync, readdirSync, rmSync, statSync, truncateSync } from "node:fs"
import { join } from "node:path"
import { setTimeout as sleep } from "node:timers/promises"
import { putt, scoreboard } from "./player.mjs"

export const damages = {
  "cut short": path => truncateSync(path, statSync(path).size - 1),
  emptied: path => truncateSync(path, 0),
  removed: path => rmSync(path),
}

// The one file that has this text, once Chromium has cleared away its earlier versions.
async function fileWith(browser, text) {
  const folder = join(browser.profile, "Default/IndexedDB")
  const hasText = path => {
    try {
      return readFileSync(path, "utf8").includes(text)
    } catch {
      return false
    }
  }

  for (const end = Date.now() + 60_000; Date.now() < end; await sleep(200)) {
    const paths = readdirSync(folder, { recursive: true }).map(it => join(folder, it))
    const found = paths.filter(it => it.includes(".blob/") && hasText(it))
    if (found.length == 1) return found[0]
  }

  throw new Error(`there's no one file that has ${text}`)
}

export const cardOf = (browser, hole) => fileWith(browser, `{"number":${hole},"design"`)
export const allowancesOf = browser => fileWith(browser, `{"holes":[2]}`)

// Wins two holes, the second by the allowance for sand, and hits one stroke on the third.
export async function playToHole3(browser) {
  const tab = await browser.open()
  const shots = [[10, 25], [25, 15], [-40, 30], [-20, 45], [0, 10], [-5, 10], [180, 3]]
  for (const [aim, power] of shots) await putt(tab, aim, power)
  assert.deepEqual(await scoreboard(tab), ["3", "1", "Even"])
  await tab.send("HeapProfiler.collectGarbage")
  return { tab, card: await cardOf(browser, 1), allowances: await allowancesOf(browser) }
}

export function storedKeys(tab) {
  return tab.run(async () => {
    const answer = request => new Promise(done => { request.onsuccess = () => done(request.result) })
    const database = await answer(indexedDB.open("stet-files/"))
    return answer(database.transaction("files").objectStore("files").getAllKeys())
  })
}
