# Matched Sets

A page that searches a recycler's salvaged battery modules for groups that are alike enough to be sold together. The test records are made up. There's no server, so holds and edited records are kept in the browser. It's written in Stet, whose pages are experimental, and it has been tried only in Chromium.

    stet run --watch    # serves the page, and needs Node 22.15 or later
    stet prove          # proves the claims
    stet test           # runs the tests, some of them in Chromium
    stet release        # writes the site to site/dist

## Using it

- **Find sets.** Choose a model, a set size, a minimum capacity and the two spreads. The counts, the map and the list follow as you slide. Point at the map to move the spreads across the stock by hand, or at a set to see where it lies.
- **Rank them.** *Tightest first* goes by the larger of the shares that a set uses of its two spreads. *Oldest first* goes by its average time in stock.
- **Hold a set** for a customer, and its modules leave every other search. **Held** has its pick list, and can release it.
- **Near misses** are up to three of the fullest groups among the leftovers. Each says how many more it needs, and a range in which any would do. A module outside that range may fit too. If stretching it to the nearest spare modules would give more sets, one click does that.
- **Test records** lists every module. Enter a new test there, or note damage.

## The rules, which are proved

promises.stet states the main ones against the test records themselves. The others are claims in sets.stet, search.stet, near_misses.stet and warehouse.stet. All are in site/src, and the longer lemmas are in site/src/proofs.

- Every set that the search returns or the warehouse holds has exactly the requested number of different modules. They're all of the one model, none is below the minimum, and their extremes are within both spreads.
- No damaged or untested module is in a set.
- No module belongs to two held sets, and the search never returns a held module. Nor do two of its results share one.
- Every sound, free module of the model that meets the minimum goes into the search, and no choice of those that it leaves over would make another set.
- Each listed set is the tightest or oldest of all that could be made without the modules of the sets above it, for any stock, size and spreads.
- Any listed set can be held. The same search then lists exactly the other sets, in the same order, so the count falls by one.
- A hold succeeds just when all of its modules are still free and sound, with the readings that they were matched on. Releasing a hold leaves the others alone. A held module's record can't be changed.
- A near miss makes a valid set with as many more sound modules of the model as it asks for, wherever in its range they lie.
- A near miss needs at least one more, and counts only sound, free modules that are in no listed set or earlier near miss. No larger group of those match. If any module is left over, there's a near miss.
- Finding the sets, the near misses and their widenings always ends, and never panics.

## Where the proofs stop

- **Saved data is checked at run time.** The JSON reader tests the claims of Warehouse and MatchedSet on each read, and the proofs rely on that. It skips a claim that calls `all_distinct`, and `stet test` gives no warning, so give any new claim on those types a fault in store.tests.
- **The page isn't proved,** apart from one claim in app.stet: it releases a set only after the clerk confirms.
- The rules about holding, releasing and retesting are for calls that return. No proof limits time or memory.

## What's only tested

- Saved data that breaks a rule is refused, and data that's right on a limit is read. store.tests tries 25 faults, one at a time, on both the native reader and the page's. They include a module in two holds, a member that's damaged, untested, of another model or below the minimum, and a set that's one step beyond a spread.
- Saving, and refusing a hold that another tab has beaten.
- A suggested widening gives more sets, and as many as it promises.
- A second and a third near miss are listed if they're at least half full.
- All that the page does with these rules: passing on what the clerk entered, and the counts, cards, map, tables and CSV.

The rankings, holds and near misses are tested as well as proved, at generated spreads. The rankings are compared with trying every choice from up to 40 modules, and holds are tried on 60 and on the sample stock.

## Decisions and limits

- **The count is of sets that can all be sold at once, and may not be the most possible.** The search takes the best set, then the best of what's left, and so on. Another grouping can fit more in, so each ranking shows its own count, and a wider spread can now and then give fewer.
- **A near miss's range is enough, but isn't required.** It runs one spread up from the group's lowest readings. Beside 54.0 Ah, 1.30 mΩ and 54.2 Ah, 1.32 mΩ, in threes within 1 Ah and 0.1 mΩ, it's 54.0–55.0 Ah, 1.30–1.40 mΩ, though 53.3 Ah, 1.25 mΩ would fit too. In a wider range, two new modules might not match each other.
- A module that completes a near miss doesn't always raise the count, since the search may put it in a better set and regroup the rest.
- Limits are inclusive. Readings are exact to 0.1 Ah and 0.01 mΩ. A set has 2 to 48 modules, and the spreads go up to 5 Ah and 0.5 mΩ.
- Each model has its own minimum, which starts at 70% of its capacity when new. A reload resets the order.
- To note damage to a held module, release its set first.
- If the saved data can't be read or breaks a rule, the page says so. It opens with fresh sample stock, or if it's already open, keeps what it last read.
- Tabs share their holds, but a browser has no lock on that storage. If two tabs save within a few milliseconds, one change may be lost.

## Stet's parts

The page uses Stet's look, data_table, dialog, tabs, toasts, tooltips and icons. It leaves out extra/zoomable, since the map fits its axes to the stock and the pointer is used to slide the spreads, and range_slider, since each limit has only one end.
