// What a person does at the page, for the scripts to share.
import assert from "node:assert/strict"
import { readFileSync } from "node:fs"
import { within } from "./chromium.mjs"

// Whether a round is shown within fifteen seconds.
export function opens(tab) {
  return within(15, () => tab.run(() => !!document.querySelector("#putt")))
}

export function ready(tab) {
  return tab.until(() => !!document.querySelector('#putt:not([aria-disabled="true"])'))
}

// The hole, its strokes and the round's score, once there's a ball to hit.
export async function scoreboard(tab) {
  await ready(tab)
  return tab.run(() => {
    return [...document.querySelectorAll(".scoreboard dd")].map(it => it.innerText.split(" ")[0])
  })
}

// Returns as the ball is struck. This one is straight back at 3%, unless it's told otherwise.
export async function putt(tab, aim = 180, power = 3) {
  await ready(tab)
  await tab.run((...values) => {
    document.querySelectorAll(".controls input").forEach((slider, i) => {
      slider.value = values[i]
      slider.dispatchEvent(new Event("input", { bubbles: true }))
    })
    document.querySelector("#putt").click()
  }, aim, power)
}

export function isWarned(tab) {
  return tab.run(() => document.body.innerText.includes("couldn't be saved"))
}

// Saves a round as the first version did, on the tee of this hole. It's one birdie over and over.
export async function saveTheOldWay(browser, holes) {
  const birdie = JSON.parse(readFileSync("site/src/saved_round.json")).holes[2]
  const tab = await browser.open("/blank")
  await tab.run(({ design, strokes }, length) => {
    const holes = Array.from({ length }, (_, i) => {
      return { number: i + 1, design, strokes: strokes.map(it => ({ ...it, hole: i + 1 })) }
    })
    holes.at(-1).strokes = []
    localStorage.round = JSON.stringify({ holes })
  }, birdie, holes)
}

export async function openOnCards(browser, holes) {
  await saveTheOldWay(browser, holes)
  const tab = await browser.open()
  await tab.until(() => !localStorage.round)
  return tab
}

export async function fillLocalStorage(browser) {
  const tab = await browser.open("/blank")
  await tab.run(() => {
    localStorage.filler = ""
    for (let size = 1 << 23; size > 0; size >>= 1) {
      try {
        localStorage.filler += "x".repeat(size)
      } catch {}
    }
  })
}

// Keeps every tab from reading or saving the round, until the function that it gives is called.
export async function holdUpStorage(browser) {
  const tab = await browser.open("/blank")
  await tab.run(() => new Promise(held => {
    navigator.locks.request("round/", () => new Promise(release => {
      window.release = release
      held()
    }))
  }))

  return () => tab.run(() => window.release())
}

// The stamps on hole 2, and then the match.
export async function contest(tab) {
  await ready(tab)
  return tab.run(() => {
    return [...document.querySelectorAll("#hole-2 .stamps li, .standing b")].map(it => it.textContent)
  })
}

// Waits for "Start a new round", and gives how many seconds after the page's start it came.
export async function offer(tab) {
  const isOffered = () => document.querySelector("button")?.innerText == "Start a new round"
  assert(await within(25, () => tab.run(isOffered)), "no new round was offered")
  return tab.run(() => performance.now() / 1000)
}

export async function startNewRound(tab) {
  await offer(tab)
  await tab.run(() => document.querySelector("button").click())
}
