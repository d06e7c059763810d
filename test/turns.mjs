#!/usr/bin/env node
// What becomes of a change whose save overlaps another, or is cut short.
import assert from "node:assert/strict"
import { sleep, withBrowser } from "./lib/browser.mjs"
import { cards, holdSet, openSet, outcomeOfHold, sellHold } from "./lib/clerk.mjs"

// Three tabs hold a set at the same instant, and two of them want the same one.
async function holdsAtOnce(openTab) {
  const customers = ["Ada", "Ben", "Cy"]
  const tabs = await Promise.all(customers.map(openTab))
  await tabs[2].click("Marlin 75")
  await Promise.all(tabs.map((tab, at) => openSet(tab, customers[at])))
  const buttons = await Promise.all(tabs.map(tab => tab.find("Hold this set")))
  await Promise.all(tabs.map((tab, at) => tab.clickAt(buttons[at])))
  const outcomes = await Promise.all(tabs.map(outcomeOfHold))
  const confirmed = customers.filter((_, at) => outcomes[at] === "held")
  assert.match(confirmed.join(), /^(Ada|Ben),Cy$/)
  await tabs[0].reload()
  await tabs[0].click("Held")
  assert.deepEqual((await tabs[0].texts(".hold h3")).sort(), confirmed)
}

// Tab B takes seconds between reading the stock and writing it, and A sells meanwhile.
async function saleDuringASlowSave(openTab) {
  const [a, b] = [await openTab(), await openTab()]
  await holdSet(a, "Ada")
  await a.click("Held")
  await b.shows("Held (1)")
  await openSet(b, "Ben")
  await b.run(() => {
    const { setItem } = Storage.prototype
    Storage.prototype.setItem = function (key, value) {
      Storage.prototype.setItem = setItem
      for (const end = Date.now() + 4000; Date.now() < end;);
      setItem.call(this, key, value)
    }
  })
  const button = await b.find("Hold this set")
  await Promise.all([b.clickAt(button), sellHold(a, 1, "Ada")])
  assert.equal(await outcomeOfHold(b), "held")
  await a.reload()
  assert.deepEqual([await cards(a, "Sold"), await cards(a, "Held")], [["AdaSale 1"], ["BenHold 2"]])
}

// The disk is full, so IndexedDB gives up a save that Storage has already taken.
async function saveIsGivenUp(openTab, earlier) {
  const [a, b] = [await openTab(), await openTab()]
  for (const customer of earlier) await holdSet(a, customer)
  await a.run(() => { IDBTransaction.prototype.commit = IDBTransaction.prototype.abort })
  await openSet(a, "Ben")
  await a.click("Hold this set")
  assert.match(await outcomeOfHold(a), /couldn't be saved/)
  for (const tab of [a, b]) await tab.shows(`Held (${earlier.length})`)
  await holdSet(b, "Cy")
  await a.reload()
  await a.click("Held")
  assert.deepEqual(await a.texts(".hold h3"), ["Cy", ...earlier])
}

// Another tab has the turn, and the clerk tries to leave each form while its change is waiting.
async function formsWaitForTheirAnswer(openTab) {
  const [a, b] = [await openTab(), await openTab()]
  const submitAndEscape = async (button, confirmation) => {
    await b.run(takeTurn)
    await a.click(button)
    for (const type of ["keyDown", "keyUp", "keyDown", "keyUp"]) {
      await a.send("Input.dispatchKeyEvent", { type, key: "Escape", windowsVirtualKeyCode: 27 })
    }
    await sleep(500)
    assert.equal((await a.texts("dialog[open] footer :disabled")).length, 1)
    await b.run(() => { window.isDone = true })
    await a.shows(confirmation)
    await a.until(() => !document.querySelector("dialog[open]"))
  }

  await openSet(a, "Ada")
  await submitAndEscape("Hold this set", "Held 12 modules for Ada.")
  await a.click("Test records")
  await a.click("Edit OR-0001")
  await submitAndEscape("Save", "Saved the record of OR-0001.")
  await a.click("Book a delivery…")
  await a.enter("Or paste its text", "Module,Model,Shelf,Capacity,Resistance\nN-1,Wren,E01,,")
  await a.click("Keep it")
  await submitAndEscape("Book this delivery", "Booked 1 module.")
}

// This runs in the page. It keeps the turn until `isDone`.
function takeTurn() {
  window.isDone = false
  return new Promise(taken => indexedDB.open("matched sets").onsuccess = ({ target }) => {
    const store = target.result.transaction("saves", "readwrite").objectStore("saves")
    const keep = () => store.count().onsuccess = () => { taken(); if (!window.isDone) keep() }
    keep()
  })
}

await withBrowser(holdsAtOnce)
await withBrowser(saleDuringASlowSave)
await withBrowser(formsWaitForTheirAnswer)
await withBrowser(openTab => saveIsGivenUp(openTab, []))
await withBrowser(openTab => saveIsGivenUp(openTab, ["Ada"]))
