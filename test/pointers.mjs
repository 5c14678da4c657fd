#!/usr/bin/env node
// The right button, a pen and a window that loses the focus, none of which a page test has.
import assert from "node:assert/strict"
import { setTimeout as sleep } from "node:timers/promises"
import { test } from "./support/chromium.mjs"
import { putt, ready } from "./support/player.mjs"

// Gives a new round's tab, where its ball is, and a place on the lawn 65 pixels from the left rail.
async function onTheTee(browser) {
  const tab = await browser.open()
  await tab.resize(1366, 768)
  await ready(tab)
  const places = await tab.run(() => {
    const { x, y, width, height } = document.querySelector(".tee").getBoundingClientRect()
    const ball = { x: x + width / 2, y: y + height / 2 }
    const edge = { x: ball.x, y: ball.y - 30 }
    while (document.elementFromPoint(edge.x, edge.y).matches(".putting-area")) edge.x--
    return { ball, lawn: { ...edge, x: edge.x - 65 } }
  })

  return { tab, ...places }
}

// Presses, and pulls straight down. The function that it gives lets go.
async function pull(tab, { x, y }, pixels, { button = "left", pointerType = "mouse" } = {}) {
  const send = (type, y) => {
    return tab.send("Input.dispatchMouseEvent", { type, x, y, button, pointerType, clickCount: 1 })
  }

  await send("mousePressed", y)
  await send("mouseMoved", y + pixels)
  return () => send("mouseReleased", y + pixels)
}

async function drag(...args) {
  const letGo = await pull(...args)
  await letGo()
}

// The shots in the notebook, once any ball has had time to start and has stopped.
async function shots(tab) {
  await sleep(300)
  await ready(tab)
  return tab.run(() => {
    return [...document.querySelectorAll(".notebook ol span:first-child")].map(it => it.textContent)
  })
}

await test("a mouse putts with its left button alone, even from the lawn", async browser => {
  const { tab, ball, lawn } = await onTheTee(browser)
  await drag(tab, ball, 40, { button: "right" })
  assert.deepEqual(await shots(tab), [])
  await drag(tab, lawn, 40)
  assert.deepEqual(await shots(tab), ["1. straight up at 20%"])
})

await test("a pen putts only from the green, and past 12 pixels", async browser => {
  const { tab, ball, lawn } = await onTheTee(browser)
  const pen = { pointerType: "pen" }
  await drag(tab, lawn, 40, pen)
  await drag(tab, ball, 12, pen)
  assert.deepEqual(await shots(tab), [])
  await drag(tab, ball, 40, pen)
  assert.deepEqual(await shots(tab), ["1. straight up at 18%"])
})

await test("losing the focus calls a drag off, and so does another window's putt", async browser => {
  const { tab, ball } = await onTheTee(browser)
  let letGo = await pull(tab, ball, 40)
  await tab.run(() => window.dispatchEvent(new Event("blur")))
  await letGo()
  assert.deepEqual(await shots(tab), [])

  const other = await browser.open()
  letGo = await pull(tab, ball, 40)
  await tab.until(() => !!document.querySelector(".band"))
  await putt(other)
  await tab.until(() => document.body.innerText.includes("Stroke 2."))
  await letGo()
  for (const it of [tab, other]) assert.deepEqual(await shots(it), ["1. straight back at 3%"])
})
