#!/usr/bin/env node
// A hold in a busy tab doesn't undo a sale that another tab has confirmed.
import { withBrowser } from "./lib/browser.mjs"
import { secondSaleStands } from "./lib/busy_tab.mjs"

await withBrowser(openTab => secondSaleStands(openTab, 1))
