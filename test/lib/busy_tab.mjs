// A tab that's busy hears of a click before it hears of what another tab has saved meanwhile.
import assert from "node:assert/strict"
import { sleep } from "./browser.mjs"
import {
  bookStock, cards, fullStock, holdSet, openSet, outcomeOfHold, sellHold, widenSpreads,
} from "./clerk.mjs"

// Tab A sells Ada's set and makes a second change. Two seconds later, tab B holds a pair for Cy.
// `slowness` is how many times slower B runs.
async function race(openTab, makeSecondChange, slowness) {
  const a = await openTab()
  await bookStock(a, fullStock)
  await widenSpreads(a)
  await holdSet(a, "Ada")
  await holdSet(a, "Ben")
  await a.click("Held")

  const b = await openTab()
  await b.click("Oldest first")
  await b.enter("Modules in a set", "2")
  await widenSpreads(b)
  await openSet(b, "Cy")
  const [serial] = await b.texts("dialog td")
  const button = await b.find("Hold this set")
  await b.slowDown(slowness)

  // However quick its search is, B is kept busy from the first sale until after its click.
  await b.run(time => {
    const work = () => { for (const end = Date.now() + time; Date.now() < end;); }
    addEventListener("storage", work, { once: true })
  }, 6000)
  await sellHold(a, 1, "Ada")
  await makeSecondChange(a, serial)
  await sleep(2000)
  await b.clickAt(button)
  const outcome = await outcomeOfHold(b)
  await b.slowDown(1)
  await Promise.all([a.reload(), b.reload()])
  return { tabs: [a, b], serial, outcome }
}

async function openRecord(tab, serial) {
  await tab.click("Test records")
  await tab.click(`Edit ${serial}`)
}

export async function secondSaleStands(openTab, slowness) {
  const { tabs, outcome } = await race(openTab, a => sellHold(a, 2, "Ben"), slowness)
  assert.equal(outcome, "held")
  for (const tab of tabs) {
    assert.deepEqual(await cards(tab, "Sold"), ["BenSale 2", "AdaSale 1"])
    assert.deepEqual(await cards(tab, "Held"), ["CyHold 3"])
  }
}

export async function damageStands(openTab, slowness) {
  const { tabs, serial, outcome } = await race(openTab, async (a, serial) => {
    await openRecord(a, serial)
    await a.enter("Damage", "swollen")
    await a.click("Save")
    await a.shows(`Saved the record of ${serial}.`)
  }, slowness)
  assert.match(outcome, /^One of these modules has just been held, sold, retested/)
  for (const tab of tabs) {
    assert.deepEqual(await cards(tab, "Sold"), ["AdaSale 1"])
    assert.deepEqual(await cards(tab, "Held"), ["BenHold 2"])
    await tab.click("Test records")
    assert.match((await tab.texts("tbody tr")).find(row => row.startsWith(`${serial}Kestrel`)), /Swollen/)
  }
}
