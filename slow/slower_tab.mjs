#!/usr/bin/env node
// A busy tab undoes nothing even if it runs ten times slower. This takes some minutes. To run it:
//
//     stet build && SITE=site/tmp/site slow/slower_tab.mjs
import { withBrowser } from "../test/lib/browser.mjs"
import { damageStands, secondSaleStands } from "../test/lib/busy_tab.mjs"

await withBrowser(openTab => secondSaleStands(openTab, 10))
await withBrowser(openTab => damageStands(openTab, 10))
