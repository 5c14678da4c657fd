// What a person does at the page, for the scripts to share.

export function ready(tab) {
  return tab.until(() => !!document.querySelector('#putt:not([aria-disabled="true"])'))
}

// The hole, its strokes and the round's score, once there's a ball to hit.
export async function scoreboard(tab) {
  await ready(tab)
  return tab.run(() => {
    return [...document.querySelectorAll(".scoreboard dd")].map(it => it.innerText.split(" ")[0])
  })
}

// Returns as the ball is struck. This one is straight back at 3%, unless it's told otherwise.
export async function putt(tab, aim = 180, power = 3) {
  await ready(tab)
  await tab.run((...values) => {
    document.querySelectorAll(".controls input").forEach((slider, i) => {
      slider.value = values[i]
      slider.dispatchEvent(new Event("input", { bubbles: true }))
    })
    document.querySelector("#putt").click()
  }, aim, power)
}

export function isWarned(tab) {
  return tab.run(() => document.body.innerText.includes("couldn't be saved"))
}
