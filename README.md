# Matched Sets

A page that searches a recycler's salvaged battery modules for groups that are alike enough to be sold together. It starts with made-up test records, and real ones are booked in as deliveries. There's no server, so the records, holds and sales are kept in the browser. It's written in Stet, whose pages are experimental, and it has been tried only in Chromium.

    stet run --watch    # serves the page, and needs Node 22.15 or later
    stet prove          # proves the claims
    stet test           # runs the tests, those of the page in Chromium
    stet release        # writes the site to site/dist

`stet test --scripts` also runs the scripts in test/, which drive the built page on the real clock. Those in slow/ take minutes, and each says how to run it.

## What must always hold

Besides the rules in SPEC.md:

- Saved stock that can't be read is never replaced without the clerk's yes.
- No held set has a damaged module, even for a moment.
- A customer loses a set only after a yes to a question that names them.
- A sold module is never offered, held, changed or sold again.
- No two records share a serial, ignoring case.
- Every line of a booked file, but for its headings and blank rows, becomes one record, made from that line's cells alone.
- A delivery is booked whole or not at all. Unless it removes the made-up stock, it changes no earlier record, hold or sale.
- A correction is saved whole or not at all, and changes no other module's record.
- A pick list gives each module's serial and shelf as its record has them.
- No tab undoes a change that another has confirmed, unless the clerk asks for that.

## Using it

- **Find sets.** Choose a model, a set size, a minimum capacity and the two spreads. The counts, the map and the list follow as you slide. Point at the map to move the spreads across the stock by hand, or at a set to see where it lies. From the keyboard, tab to the map and use the arrow keys, with Shift for longer steps, or tab to a set.
- **Rank them.** *Tightest first* goes by the larger of the shares that a set uses of its two spreads. *Oldest first* goes by its average time in stock.
- **Hold a set** for a customer, and its modules leave every other search. **Held** has its pick list, and can release or sell it.
- **A pick list** takes the shelves as Test records sorts them, with numbers by value and case ignored, and the serials on a shelf likewise. Its CSV is in the same order.
- **Selling** asks first, and can't be undone. The sale keeps the hold's number, and its modules leave the searches, the near misses and the map. **Sold** lists the sales, last sold first, each with the pick list and CSV that its hold had.
- **Near misses** are up to three of the fullest groups among the leftovers. Each says how many more it needs, and a range in which any would do. A module outside that range may fit too. If stretching it to the nearest spare modules would give more sets, one click does that. Point at its count, or tab to it, to see its modules.
- **Test records** lists every module. Enter a new test there, note damage, or correct its serial, model or shelf, as below. A held module's readings are locked. Noting damage on one asks first, and then releases its whole set in the same change. A sold module's record can't be edited.
- **Book a delivery** on Test records, from a CSV file or its pasted text, as below.
- **A reload keeps the order:** the model, size, each model's minimum, both spreads and the ranking. Each tab has its own, and a fresh tab starts with the usual ones.

## Deliveries

The first row has the headings, in any order and case, and the form has a template. Cells are separated by commas, semicolons or tabs, and may be quoted. Columns with other headings, blank rows and spaces around a cell are ignored.

| Heading | What's allowed |
|-|-|
| Module | The serial on its label: 1 to 20 of A–Z, a–z, digits and hyphens, not starting with a hyphen. Ignoring case, it differs from every earlier row's and every record's, sold or not. It's shown as written. |
| Model | Kestrel 60, Marlin 75, Oryx 94 or Wren 50, in any case, with or without the number. |
| Shelf | Anything but a blank. |
| Capacity, Resistance | As on the record form. Both are blank if it's untested. |
| Damage (optional) | Blank, Swollen, Cracked case or Corroded terminals, in any case. |
| Received (optional) | YYYY-MM-DD, from 2000 to today. Blank means today. |

- **A row is one line,** whether that ends in LF, CR LF or CR. A quote that opens a cell and isn't closed on its line is a fault, in any column. So ditto marks have to be written out, and a cell can't have a line break. A note such as `5" dent` is taken.
- **Each row must have exactly as many cells as the heading row,** counting blank ones, and nothing under a blank heading. Otherwise an unquoted `54,1` between commas would be booked as 54 Ah and 1 mΩ. Such a row's cells aren't checked until it lines up.
- **A slip that leaves the count right can't be told from a good row.** So a file that's cut off inside its last cell or between two rows is booked as it stands, and so is a row with one cell split and another left off.
- **If there's no Damage heading, any heading that contains "damage", in any case, is a fault.** Other words can't be guessed. So the preview names every heading that it ignores, and says so if every module will be booked as undamaged for want of that column.
- The preview counts the modules, and lists each bad row by its line. Booking checks again, against the newest stock, and adds every row or none. A refusal keeps what was entered.
- **A delivery can't leave more than 500 unsold, undamaged modules of a model,** since searches slow down beyond that. Held and untested ones count. Clearing damage on a record, or correcting its model, can take a model past that, and then no delivery is taken until it's back within it. A delivery with no modules is refused too.
- **The first delivery has to keep or remove the made-up stock.** Removing drops its records and sales in the same change as the booking, and frees their serials. It asks first, naming the sales' customers, and is refused while any set is held, or if there has been another sale or delivery since the question. Hold numbers go on from where they were. No later delivery offers this.
- A module that's both untested and damaged is in both of the preview's counts.
- A file may be UTF-8, or UTF-16 with a byte-order mark. Any other is read as Latin-1, so check a shelf's accents in the form, which shows the text.
- The form keeps its text and choice when it's closed, until the delivery is booked or the page is reloaded.

## Corrections

The form that Edit opens has **Module**, **Model** and **Shelf**. One Save takes them with any new readings or damage. It's still the same module, with the same Received date, and the correction shows wherever it appears, in every tab.

- Module and Shelf allow what a delivery does, and spaces around them are ignored. A refusal says what's allowed, and keeps what was entered.
- **A serial that another record has is refused,** ignoring case, even if that module is sold or made up. A module's own serial can change case. Its old serial is free again, so to swap two, give one a spare serial first.
- The form opens with the focus on the capacity, or on Damage if the module is held, so that a test that's typed at once doesn't become the serial.
- A made-up module has no label, so its serial and model can't be changed.
- A held module's serial and shelf can be corrected, and its customer keeps the hold. **Changing its model asks first, and then releases its whole set in the same change,** as damage does, since a set is all of one model. After a no, nothing is saved.
- A correction is refused if the record has changed since the form opened, if the module has been held, released or sold since, or if the saved stock can't be read. The limit of 500 doesn't apply.
- A corrected serial or shelf doesn't make a set a different one. If another tab has it open to hold, sell or release, that still goes through.

## The rules, which are proved

These rules are about the records as they're saved. **It isn't proved that a record says what the delivery's file or the clerk said.** Below, a module is *sound* if it's tested and undamaged, and *free* if it's neither held nor sold.

### Sets

- Every set that's listed, held or sold has exactly the requested number of different modules. They're all of one model, none is below the minimum, and their extremes are within both spreads.
- No damaged or untested module is in a set.
- No module is in two held sets or two listed sets, and no held module is listed.
- Every sound, free module of the model that meets the minimum goes into the search. No choice of the leftovers would make another set.
- Each listed set is the tightest or oldest that could be made without the modules of the sets above it.
- Any listed set can be held. The same search then lists exactly the other sets, in the same order.

### Near misses and the map

- A near miss is a group of sound, free leftovers that match, and needs at least one more. Adding that many sound modules of the model, from anywhere in its range, makes a valid set.
- Each near miss is the largest such group that shares no module with those before it. If any module is left over, there's a near miss.
- A suggested widening narrows neither spread, and promises more sets than are listed. That it keeps the promise, and when one is suggested, are only tested.
- Finding the sets, the near misses and their widenings always ends, and never crashes.
- The lit group always gets a flag on the map. Another's is left out only if it would overlap a flag that's lit or ranked higher, and no two that overlap are kept. Measuring the flags, telling whether they overlap and drawing them are only tested.

### Holds and sales

- A set can be held just when all of its modules are still sound and free, with the model and readings that they were matched on. A held module can't be retested.
- A release or a sale takes just the hold that the clerk saw. If that has gone, nothing is done. A sale keeps the hold's number, customer and set.
- A sold module is in no listed set, near miss, hold or other sale. Its record and its sale never change, unless they go with the made-up stock.
- A pick list has one row for each module of its set, with the serial and shelf on its record and the readings that it was matched on. Its order, writing it as CSV, and using the newest records, are only tested.

### Deliveries

- No two records share a serial, ignoring case. For the made-up stock, that's checked each time that it's made.
- A file is booked only if no fault was found in it. If none is found in its rows, there's a module for each, and each has as many cells as the heading row, with nothing under a blank heading. The rest of reading it is only tested: splitting it into rows and cells, finding its other faults, and giving each module its own cells.
- A booking gives every module that was read a record with just what was read for it, or changes nothing. It changes no hold, and no earlier record or sale unless it removes the made-up stock.
- A booking is allowed just when it has a module, repeats no serial, leaves no model with over 500 unsold, undamaged modules, and follows the next rule.
- The first delivery has to keep or remove the made-up stock, and no later one can remove it. Removing needs no set to be held, and the sales to be those that the clerk saw.

### Corrections and retests

- A correction or a retest saves the whole record or changes nothing. It changes no other record, no sale and no Received date, and a made-up module keeps its serial and model.
- It's allowed just when the module is unsold, its record and any hold are as the clerk saw them, no other record has its serial, and it changes nothing that's locked. The limit of 500 doesn't apply.
- Correcting a held module's serial or shelf keeps every hold, with its number, customer, date and modules.
- Noting damage on a held module, or changing its model, saves its record and releases that hold, or does neither. No other record or hold changes.

### Asking first, and typed numbers

- The page releases a set only after a yes to a question that ends with its customer's name.
- It sells a set only after a yes to "Sell the set to …?" with its customer's name.
- It removes the made-up stock only after a yes to doing so.
- It saves over stock that can't be read only after a yes to "Carry on from the stock on show?"
- A typed limit or reading is taken only if it's in the allowed range.

## Where the proofs stop

- **The page isn't proved,** apart from asking first. Passing on what the clerk entered, showing the answers, and the rest of each question's wording are only tested. So is asking before passing over unreadable stock that an earlier version left.
- **Saving is only tested.** The rules are about one copy of the stock, and not about whether every tab changes the newest copy and shows only what's saved. A change that they allow is still refused if it can't be saved.
- **Carrying on from unreadable stock is outside the rules.** It replaces the whole stock, so it can lose records, holds and sales, and a sold module could be offered again.
- **Saved stock is checked each time that it's read.** The check is proved to pass just the stock that keeps the rules. It relies on the JSON reader to check each set and each serial's form, which is only tested.
- **A set or a hold counts as the one that the clerk saw even if a serial in it has been corrected since.** It's proved that updating its serials alters nothing else in a hold, and only tested that the hold, release, sale or correction then goes through.
- No proof limits time or memory, or says that a change to the stock can't crash before it's done.

For programmers: the claims are in site/src, and `stet prove --list-claims` lists them. promises.stet states the main ones against the test records themselves, and the longer lemmas are in site/src/proofs. The claims on asking first assume that the order and the date of the first visit are saved under keys of their own, and that a failed save puts back just the text that it replaced. The JSON reader silently skips a claim that calls `all_distinct`, so give any new claim on MatchedSet or Serial a fault in store.tests.

## What's only tested

- Saved data that breaks a rule is refused, and data that's right on a limit is read. store.tests tries 29 faults, one at a time, on both the native reader and the page's, with the sets held, sold or saved by the version before sales. They include a repeated serial, a module in two sets, a member that's damaged, untested, of another model or below the minimum, and a set that's one step beyond a spread.
- Saving, including from two tabs, from a tab that was frozen, and with the storage full. The scripts in test/ and slow/ use real tabs that are busy, ten times slower, or saving at the same instant. The tests of a killed browser and a full disk only imitate them.
- That a change is refused with its reason while the saved stock can't be read, and that carrying on keeps the stock on show and puts the old text aside.
- Keeping the order, and the message for a refused entry. Changing the order with the storage blocked was tried by hand.
- A suggested widening gives as many sets as it promises.
- That stock from before deliveries and sales opens with its serials and holds.
- Reading a delivery's file, each column's rule, and the preview's counts, lines, advice and warnings. That each line is read by itself is tried on generated files with stray quotes.
- Reading the record form: that spaces are ignored, that a blank shelf is refused, and what each refusal says.
- A sale's date, and which customers the question about removing the made-up stock names.
- How a made-up module's serial is written.
- A second and a third near miss are listed if they're at least half full.
- How long each step takes with 500 of every model.
- All that the page does with these rules: passing on what the clerk entered, and the counts, cards, map, tables and CSV.

The rankings, holds and near misses are tested as well as proved, at generated spreads. The rankings are compared with trying every choice from up to 40 modules, and holds are tried on 60 and on the sample stock.

## Decisions and limits

- **There's no backup.** Clearing the browser's site data loses every record, hold and sale, and the page then shows the made-up stock without a word.
- **Each ranking's count is the number of sets that it makes, which may not be the most possible.** They can all be sold at once. The search takes the best set, then the best of what's left, and so on. Another grouping can fit more in, and a wider spread can even give fewer.
- **Tabs take turns at saving.** Each change starts from the last that any tab confirmed, however busy its own tab has been, and is added to it or refused with its reason. It may have to wait for a busy tab to finish its turn, and its form stays open until it has its answer. The owner accepts a loss if two tabs save within a fraction of a second, but no test has lost one. The page is for one clerk in one browser.
- A tab that's still on an earlier version doesn't take turns, so reload every tab after an update.
- **A near miss's range is enough, but isn't required.** It runs one spread up from the group's lowest readings. Beside 54.0 Ah, 1.30 mΩ and 54.2 Ah, 1.32 mΩ, in threes within 1 Ah and 0.1 mΩ, it's 54.0–55.0 Ah, 1.30–1.40 mΩ, though 53.3 Ah, 1.25 mΩ would fit too. In a wider range, two new modules might not match each other.
- A module that completes a near miss doesn't always raise the count, since the search may put it in a better set and regroup the rest.
- Limits are inclusive. Readings are exact to 0.1 Ah and 0.01 mΩ. A set has 2 to 48 modules, and the spreads go up to 5 Ah and 0.5 mΩ.
- A limit or a reading that's refused gives its range, and its step if the entry is too fine. The search keeps the last good limit. A comma is taken for a decimal point, unless three digits follow it.
- No flag on the map overlaps another. Where there isn't room, a lit group's flag comes first, then the sets' by rank, and then the near misses'. A flag may still cover a module.
- Each model has its own minimum, which starts at 70% of its capacity when new.
- A kept order that can't be read, or is out of range, gives way to the usual one. The order can be changed when the storage is full or blocked, but a reload then brings back the last that was kept.
- **At the limit, searches take a moment.** These are the slowest times that slow/search_times.mjs gave, in Chromium on a four-core machine, with 500 of every model, both rankings, sets of 2 to 48 and the widest spreads. Changing the order took 2.2 seconds, a hold 1.9 and a reload 2.3. With 12,000 sold as well, they took 2.1, 3.9 and 2.5. At the usual spreads, a slider or a hold took under a second, though a hold took 1.3 with 12,000 sold.
- **Sold records are kept for good,** and Chromium gives a site about 5 MB. That's very roughly 18,000 sold modules, after which changes can't be saved.
- A pick list's CSV has each serial as written, though a spreadsheet may take one such as 007 for a number.
- The sample stock is dated from the first visit.
- A change that the browser can't save isn't made, and the page says so. With no storage at all, or without IndexedDB, the page can only search.
- Changes outlast a killed browser. The latest come back a moment after the page reopens.
- While the saved stock can't be read, the page warns, and refuses every hold, release, sale, booking and record change. It can still search the stock on show, which is the last that this tab could read, or else the sample. Carrying on from that stock takes a yes, and puts the unreadable text aside as `warehouse.unread`, in place of any earlier one. That question can't name the customers whose holds or sales may be lost, and modules that were sold could then be offered again.
- **A large unreadable stock may leave no room to carry on,** since its text has to be put aside. The page then says that the storage may be full, and nothing can be changed.
- The stock is saved in Stet's `:unsent` area. While there's none there that can be read, the page uses any that an earlier version left in `:local`. It never writes that copy, so an earlier version doesn't see later holds.
- Each save also goes into the IndexedDB database `matched sets`, from which a tab that's behind catches up. The key `last save` in `:unsent` tells a tab whether it's behind.
- Once this version has saved, the version before sales finds the stock unreadable, so that it can't offer sold modules or drop the sales unasked. If an old tab warns of that, reload it, and don't carry on in it.

## Stet's parts

The page uses Stet's look, data_table, dialog, tabs, toasts, tooltips, icons and uploads' FileButton. It leaves out uploads' DropZone, which would take any file that comes with cells pasted from a spreadsheet, and its UploadList, since nothing is sent. It also leaves out extra/zoomable, since the map fits its axes to the stock and the pointer is used to slide the spreads, and range_slider, since each limit has only one end.
