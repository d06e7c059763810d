#!/usr/bin/env node
// With 500 of every model, small sets that are ranked oldest first don't freeze the page.
import assert from "node:assert/strict"
import { withBrowser } from "./lib/browser.mjs"
import { bookStock, fullStock, openSet, widenSpreads } from "./lib/clerk.mjs"
import { Stopwatch } from "./lib/stopwatch.mjs"

await withBrowser(async openTab => {
  const tab = await openTab()
  await bookStock(tab, fullStock)
  await widenSpreads(tab)
  const watch = await Stopwatch.start(tab)
  const expectCounts = async (kestrels, others) => assert.deepEqual(
    await tab.texts(".model .count"),
    [kestrels, others, others, others].map(count => `${count} sets`),
  )

  await watch.time("oldest first", () => tab.click("Oldest first"))
  await expectCounts(39, 39)
  for (const [size, count] of [[4, 124], [2, 250]]) {
    await watch.time(`sets of ${size}`, () => tab.enter("Modules in a set", `${size}`))
    await expectCounts(count, count)
  }

  await openSet(tab, "Ada")
  await watch.time("a hold", () => tab.click("Hold this set").then(() => tab.shows("for Ada.")))
  await expectCounts(249, 250)
  await watch.time("a reload", () => tab.reload())
  await expectCounts(249, 250)
  watch.finish()
})
