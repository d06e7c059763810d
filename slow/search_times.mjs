#!/usr/bin/env node
// No way of stocking 500 of every model makes a step freeze the page, whatever the order. This takes
// some minutes, and prints the times that README.md gives. To run it:
//
//     stet build && SITE=site/tmp/site slow/search_times.mjs
import { withBrowser } from "../test/lib/browser.mjs"
import { bookStock, fullStock, openSet, widenSpreads } from "../test/lib/clerk.mjs"
import { Stopwatch } from "../test/lib/stopwatch.mjs"

let seed = 1
const below = limit => (seed = seed * 48271 % 2147483647) % limit

const stocks = {
  "the full stock": fullStock,
  "scattered": () => ({ tenths: below(150), hundredths: below(150), day: below(700) }),
  "crowded": () => ({ tenths: below(60), hundredths: below(60), day: below(700) }),
  "weakest oldest": i => ({ tenths: Math.floor(i / 5), hundredths: below(97), day: i }),
  "strongest oldest": i => ({ tenths: Math.floor(i / 5), hundredths: below(97), day: 500 - i }),
  "all of one day": i => ({ ...fullStock(i), day: 0 }),
}

// This runs in the page. It adds 1,000 sales of 12 to the saved stock.
function addSales() {
  const key = Object.keys(localStorage).find(it => it.endsWith("/warehouse"))
  const stock = JSON.parse(localStorage[key])
  const [model, date, reading] = ["kestrel", "2024-01-01", { capacity: 50, resistance: 1.5 }]
  const order = { model, size: 12, minimum: 42, spreads: { capacity: 1, resistance: 0.1 } }
  while (stock.sales.length < 1000) {
    const members = Array.from({ length: 12 }, () => {
      const id = stock.modules.length
      stock.modules.push({ id, model, received: date, shelf: "E01", reading, booked_as: `S-${id}` })
      return { id, model, received: date, ...reading, booked_as: `S-${id}` }
    })
    const hold = { number: stock.next_number++, customer: "Ben", since: date, set: { order, members } }
    stock.sales.push({ hold, date })
  }

  // The page would put aside any text that isn't just as it writes it, and there's no room for that.
  const places = { capacity: 1, minimum: 1, resistance: 2 }
  localStorage[key] = JSON.stringify(stock, (name, value) =>
    name in places ? JSON.rawJSON(value.toFixed(places[name])) : value)
}

async function timeSteps(openTab, describe, hasSales) {
  const tab = await openTab()
  await bookStock(tab, describe)
  if (hasSales) {
    await tab.run(addSales)
    await tab.reload()
    await tab.shows("Sold (1000)")
  }

  await widenSpreads(tab)
  const watch = await Stopwatch.start(tab)
  for (const ranking of ["Oldest first", "Tightest first"]) {
    await watch.time(ranking, () => tab.click(ranking))
    for (const size of [48, 4, 2]) {
      await watch.time(`${ranking}, sets of ${size}`, () => tab.enter("Modules in a set", `${size}`))
    }

    // Just short of the widest spreads, each near miss searches again for its widening.
    await watch.time(`${ranking}, 4.5 Ah`, () => tab.enter("Capacity spread", "4.5"))
    await widenSpreads(tab)
    await openSet(tab, ranking)
    await watch.time(`${ranking}, a hold`, () => tab.click("Hold this set").then(() => tab.shows(`for ${ranking}.`)))
    await watch.time(`${ranking}, a reload`, () => tab.reload())
  }

  watch.finish()
}

for (const [name, describe] of Object.entries(stocks)) {
  console.log(`\n${name}`)
  await withBrowser(openTab => timeSteps(openTab, describe, false))
}

console.log("\nthe full stock, with 12,000 sold")
await withBrowser(openTab => timeSteps(openTab, fullStock, true))
