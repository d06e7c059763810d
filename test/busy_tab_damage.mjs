#!/usr/bin/env node
// A hold in a busy tab doesn't undo a note of damage that another tab has confirmed.
import { withBrowser } from "./lib/browser.mjs"
import { damageStands } from "./lib/busy_tab.mjs"

await withBrowser(openTab => damageStands(openTab, 1))
