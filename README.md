# Matched Sets

This page is for a clerk at a battery recycler. It searches the salvaged modules in stock for sets that are alike enough to be sold together, holds a set for a customer, and records its sale. It starts with made-up stock to practice on, and you book real modules in as deliveries.

**The stock lives in one browser, and there's no backup.** There's no server, so the page is for one clerk. If you clear the browser's site data, every record, hold and sale is lost, and the page then shows the made-up stock without a word.

## Getting started

You need Stet, and Node 22.15 or later. Run this in the project's folder, and open http://127.0.0.1:8080. Stet's pages are experimental, and this one has been tried only in Chromium.

    stet run --watch

### Find a set and sell it

Say that Ada wants twelve Kestrels, and that this is your first visit.

1. The page opens on **Find sets**, with her order already entered. It shows "4 full sets of 12 × Kestrel 60" and "154 modules qualify: 48 in sets, and 106 left over." The four models have 4, 3, 3 and 1 sets.
2. Click **Hold…** on set 1, type `Ada` as the customer, and click **Hold this set**. There are now 3 sets, and "142 modules qualify: 36 in sets, and 106 left over."
3. Open **Held (1)**. Click **Pick list** to see which shelves her modules are on, and then close it. If she backed out, **Release** would put them back in the search.
4. Click **Sell**, and then **Sell the set**. The tabs now say **Held (0)** and **Sold (1)**, and Find sets still has 3 sets.

For another order, choose a model, a set size, a minimum capacity and the two spreads. A *spread* is the most by which the modules in a set may differ, in capacity or in internal resistance. The counts, the map and the list follow as you slide.

### Book a delivery

Open **Test records**, click **Book a delivery…**, and paste this:

```csv
Module,Model,Shelf,Capacity,Resistance,Damage
N-1,Kestrel 60,E01,54.1,1.35,
N-2,Kestrel 60,E01,54.1,1.31,Swollen
N-3,Kestrel 60,E02,,,
N-4,Marlin 75,E02,60,1.2,
```

The preview counts three Kestrels and a Marlin, with one untested and one damaged. Choose **Keep it, mixed with the real modules**, and click **Book this delivery**. The page says "Booked 4 modules." Search Test records for N-3, and click **Edit** to enter its test.

Only the first delivery can remove the made-up stock. So practice in a private window if this browser is going to have the real stock.

## What is proved, and what is only tested

Stet's compiler proves a rule for every possible stock and order, whereas a test tries only some.

**The matching and the bookkeeping are proved.** That covers which modules make a set, how the sets are ranked, what a near miss offers, and what a hold, a sale, a booking or a correction does to the records. It's also proved that the page asks before it releases a set, sells one, removes the made-up stock or replaces stock that it can't read.

**What goes in and what comes out is only tested.** That covers most of reading a delivery or a form, passing on what you entered, and showing the counts, cards, map, tables, messages and CSV. So it isn't proved that a record says what the file or the clerk said.

**Saving is only tested too.** The proofs are about one copy of the stock, and not about whether every tab changes the newest copy and shows only what's saved. No proof limits time or memory, or says that a change can't crash before it's done.

## The rules

Each part below lists what's proved, and then the rest, which is at most tested. The rules in **bold** must always hold, as must those in SPEC.md. A module is *sound* if it's tested and undamaged, and *free* if it's neither held nor sold.

### Finding sets

These are proved:

- Every set that's listed, held or sold has exactly the requested number of different modules, all sound and of one model. None is below the minimum, and their extremes are within both spreads. Limits are inclusive.
- Every sound, free module of the model that meets the minimum goes into the search, and no other does. No module is in two listed sets, and no choice of the leftovers would make another.
- Each listed set is the best that could be made without the modules of the sets above it. *Tightest first* goes by the larger of the shares that a set uses of its two spreads, and *Oldest first* by its average time in stock.
- Finding the sets, the near misses and their widenings always ends, and never crashes.
- A number that you type is taken only if it's in range. A set has 2 to 48 modules, and the spreads go up to 5 Ah and 0.5 mΩ. A capacity is 0 to 200 Ah and a resistance 0.01 to 20 mΩ, and they're exact to 0.1 Ah and 0.01 mΩ.

These aren't proved:

- Each ranking's count is the number of sets that it makes, and they can all be sold at once. It may not be the most possible: another grouping can fit more in, and a wider spread can even give fewer.
- Each model has its own minimum, which starts at 70% of its capacity when new.
- A refused number's message gives its range, and its step if the entry is too fine. The search keeps the last good limit. A comma is taken for a decimal point, unless three digits follow it.
- Each tab keeps its own order through a reload: the model, the size, each model's minimum, both spreads and the ranking. A fresh tab starts with the usual order, and so does one whose kept order is unreadable or out of range. You can change the order while the storage is full or blocked, but a reload then brings back the last that was kept.

### Near misses and the map

A *near miss* is a group of sound, free leftovers that match, but are too few for a set. These are proved:

- If any module is left over, there's a near miss, and there are at most three. Each is the largest such group that shares no module with those before it.
- Each needs at least one more module. Adding as many as it needs, sound and of the model, from anywhere in its range, makes a valid set.
- A suggested widening narrows neither spread, and promises more sets than are listed.
- No two flags on the map overlap. The lit group always gets its flag, and another's is left out only if it would overlap one that's lit or ranked higher. Measuring the flags, telling whether two overlap and drawing them are only tested.

These aren't proved:

- A second and a third near miss are listed only if they're at least half full. Point at a near miss's count, or tab to it, to see its modules.
- A near miss's range is enough, but isn't required. It runs one spread up from the group's lowest readings, since in a wider range two new modules might not match each other. Beside 54.0 Ah, 1.30 mΩ and 54.2 Ah, 1.32 mΩ, in threes within 1 Ah and 0.1 mΩ, it's 54.0–55.0 Ah, 1.30–1.40 mΩ, though 53.3 Ah, 1.25 mΩ would fit too.
- A module that completes a near miss doesn't always raise the count, since the search may put it in a better set and regroup the rest.
- A widening is suggested if stretching a near miss to the nearest spare modules would give more sets. One click does that, and gives as many as it promised.
- Point at a set, or tab to it, to light it on the map. Point at the map to move the spreads across the stock, or tab to it and use the arrow keys, with Shift for longer steps.
- The sets' flags rank above the near misses'. A flag may cover a module.

### Holds and sales

These are proved:

- A set can be held just when all of its modules are still sound and free, with the model and readings that they were matched on. So no module is in two held sets, and **no held set has a damaged module, even for a moment.**
- Any listed set can be held. The same search then lists exactly the other sets, in the same order.
- **A customer loses a set only after a yes to a question that names them.**
- A sale takes a yes to "Sell the set to …?" with the customer's name, and can't be undone. It keeps the hold's number, customer and set.
- A release or a sale takes just the hold that you saw. If that has gone, nothing is done.
- **A sold module is never offered, held, changed or sold again.** Its record and its sale stay as they are, unless they go with the made-up stock.
- **A pick list gives each module's serial and shelf as its record has them.** It has one row for each module of the set, with the readings that it was matched on.

These aren't proved:

- The hold form keeps the last customer's name. The only way to put a name right is to release the set and hold it again.
- The Sold screen lists the sales with their dates, last sold first, each with the pick list and CSV that its hold had. Sold modules leave the map.
- A pick list and its CSV use the newest records. They take the shelves as Test records sorts them, with numbers by value and case ignored, and the serials on a shelf likewise.
- In the CSV, a name or a shelf that looks like a formula gets an apostrophe, as in `'=Ada`, so that a spreadsheet won't run it. Serials are as written, though a spreadsheet may take one such as 007 for a number. There's no byte-order mark, so it may also garble accents.

### What a record may say

These are the fields of a record, and the headings of a delivery. Spaces around an entry are ignored. It's proved that **no two records share a serial, ignoring case,** whether they're sold, made up or neither. For the made-up stock, that's checked each time that it's made. The rest of this table is only tested.

| Field | What's allowed |
|-|-|
| Module | This is the serial on its label, which is shown as written. It has 1 to 20 of A–Z, a–z, digits and hyphens, and doesn't start with a hyphen. |
| Model | Kestrel 60, Marlin 75, Oryx 94 or Wren 50. A delivery may write it in any case, with or without the number. |
| Shelf | Anything but a blank. |
| Capacity, Resistance | Both are numbers, as under Finding sets, or both are blank if it's untested. |
| Damage | Blank, Swollen, Cracked case or Corroded terminals. A delivery may write it in any case, or leave the column out. |
| Received | YYYY-MM-DD, from 2000 to today. A blank means today, and a delivery may leave the column out. |

The made-up stock is dated from the first visit, and its serials come from each module's model and place in the list, as in KE-0007.

### Deliveries

These are proved:

- **A delivery is booked whole or not at all. Unless it removes the made-up stock, it changes no earlier record, hold or sale.** Each module that was read gets a record with just what was read for it.
- A file is booked only if no fault was found in it, and then there's a module for each of its rows. Splitting it into rows and cells, and finding any fault but the next, are only tested.
- Each row has exactly as many cells as the heading row, counting blank ones, and nothing under a blank heading. Otherwise an unquoted `54,1` between commas would be booked as 54 Ah and 1 mΩ.
- A booking is allowed just when it has a module, repeats no serial, and keeps the next two rules.
- It can't leave more than 500 unsold, undamaged modules of any model, counting held and untested ones, since searches slow down beyond that. The limit doesn't apply to corrections. If one takes a model past it, no delivery is taken until that model is back within it.
- The first delivery has to keep or remove the made-up stock, and no later one can remove it. Removing takes a yes, and is refused while any set is held, or if there has been another sale or delivery since the question. It drops the made-up records and sales in the same change as the booking, and frees their serials. Hold numbers go on from where they were.

These aren't proved:

- **Every line of a booked file, but for its headings and blank rows, becomes one record, made from that line's cells alone.** A line may end in LF, CR LF or CR.
- You can paste the text or choose a CSV file, and the form has a template. A file may be UTF-8, or UTF-16 with a byte-order mark. Any other is read as Latin-1, so check a shelf's accents in the form, which shows the text.
- The first row has the headings, in any order and case. Cells are separated by commas, semicolons or tabs, and may be quoted.
- A quote that opens a cell and isn't closed on its line is a fault, in any column. So ditto marks have to be written out, and a cell can't have a line break. A note such as `5" dent` is taken.
- A slip that leaves the count of cells right can't be told from a good row. So a file that's cut off inside its last cell or between two rows is booked as it stands, and so is a row with one cell split and another left off.
- Columns with other headings are ignored, and the preview names them. If there's no Damage heading, any heading that contains "damage", in any case, is a fault. Other words can't be guessed, so the preview warns if every module will be booked as undamaged for want of that column.
- The preview lists all the faults at once, each by its line, though a row's cells aren't checked until it lines up with the headings. It also counts the modules, and one that's both untested and damaged is in both counts.
- Booking checks the file again, against the newest stock. The question about removing the made-up stock names the customers of its sales.
- The form keeps its text and your choice after a refusal, or when it's closed, until the delivery is booked or the page is reloaded.

### Corrections

Test records lists every module. Edit opens a form in which one Save takes any new readings, damage, serial, model and shelf. All of those count as corrections here. These are proved:

- **A correction is saved whole or not at all, and changes no other module's record.** It changes no sale and no Received date.
- It's allowed just when the module is unsold, its record and any hold are as they were when the form opened, no other record has its serial, and it changes nothing that's locked. A held module's readings are locked, and so are a made-up module's serial and model.
- Correcting a held module's serial or shelf changes no hold.
- Noting damage on a held module, or changing its model, saves its record and releases its whole set, or does neither. No other hold changes.

These aren't proved:

- A correction shows wherever the module appears, in every tab. A corrected serial or shelf doesn't make a set a different one, so if another tab has it open to hold, sell or release, that still goes through.
- A module's own serial can change case. Its old serial is free again, so to swap two, give one a spare serial first.
- The form gives one refusal at a time, says what's allowed, and keeps what you entered. If you say no to releasing the set, nothing is saved.
- The form opens with the focus on the capacity, or on Damage if the module is held, so that a test that's typed at once doesn't become the serial.

### Saving, and several tabs

These are proved:

- **Saved stock that can't be read is never replaced without the clerk's yes** to "Carry on from the stock on show?" Asking before passing over unreadable stock that an earlier version left is only tested.
- Saved stock is checked each time that it's read, and the check passes just the stock that keeps the rules on sets, holds, sales and repeated serials. Checking each serial's form and each number's range is only tested.

These aren't proved:

- **No tab undoes a change that another has confirmed, unless the clerk asks for that.** Tabs take turns at saving. Each change starts from the last that any tab confirmed, however busy its own tab has been, and is added to it or refused with its reason. The owner accepts a loss if two tabs save within a fraction of a second, but no test has lost one.
- A change may have to wait for a busy tab to finish its turn, and its form stays open until it has its answer.
- A change that the browser can't save isn't made, and the page says so. With no storage at all, or without IndexedDB, the page can only search.
- Changes outlast a killed browser. The latest come back a moment after the page reopens.
- While the saved stock can't be read, the page warns, and refuses every hold, release, sale, booking and correction. It can still search the stock on show, which is the last that this tab could read, or else the made-up stock.
- Carrying on from that stock is outside all the other rules, since it replaces the whole stock. Records, holds and sales can be lost, and sold modules could be offered again. The question can't name the customers who may lose them.
- Carrying on puts the unreadable text aside, in place of any that was put aside before. A large stock may leave no room for that. The page then says that the storage may be full, and nothing can be changed.
- Stock that an earlier version saved opens with its serials and holds. Reload every tab after an update, since a tab on an earlier version may not take turns. If an old tab warns that it can't read the stock, reload it, and don't carry on in it.

### Size and speed

- Sold records are kept for good, and Chromium gives a site about 5 MB. That's very roughly 18,000 sold modules, after which changes can't be saved.
- With 500 of every model, searches take a moment. At the usual spreads, a slider or a hold took under a second, though a hold took 1.3 seconds with 12,000 sold as well. These are the slowest times at the widest spreads, over both rankings and sets of 2 to 48, in Chromium on a four-core machine:

| Stock | Changing the order | A hold | A reload |
|-|-|-|-|
| 500 of every model | 2.2 s | 1.9 s | 2.3 s |
| The same, and 12,000 sold | 2.1 s | 3.9 s | 2.5 s |

## For programmers

    stet prove            # proves the claims, and --list-claims lists them
    stet test             # runs the tests, those of the page in Chromium
    stet test --scripts   # also runs test/, which drives the built page on the real clock
    stet release          # writes the site to site/dist

The scripts in slow/ take minutes, and each says how to run it. slow/search_times.mjs gave the times above.

### Where things are

The code is in site/src, and each file's tests are beside it. A change goes from a form to commands.stet, which has saving.stet make it to the Warehouse in warehouse.stet. saving.stet takes its turn from turns.stet, and writes through stock_keys.stet. store.stet has the stock that the screens show. record_fields.stet has the rules that the record form shares with a delivery.

A serial is kept only on its Module, so a set or a hold stays equal to itself when one is corrected. The saved text repeats the serial in each member of a set, and saved_stock.stet alone deals with that.

### Storage

The stock is in Stet's `:unsent` area, since that keeps its latest writes when the browser is killed.

| Where | Key | What it has |
|-|-|-|
| `:unsent` | `warehouse` | This is the stock. The version before sales finds it unreadable, so that it can't offer sold modules or drop the sales unasked. |
| `:unsent` | `last save` | This is only the stamp of that text, which tells a tab whether it's behind. |
| `:unsent` | `warehouse.unread` | This is the text that was put aside, because it was spoiled or had a later version's fields. |
| `:unsent` | `first visit` | This is the date of the made-up stock. |
| `:session` | `order` | This is the tab's order. |
| `:local` | `warehouse` | An earlier version left this. It's used while `:unsent` has no stock that can be read. It's never written, so that version doesn't see later holds. |
| IndexedDB | `matched sets` | This database has the newest revision of the stock, from which a tab that's behind catches up. |

### Notes on the claims

- promises.stet states the main claims against the test records themselves, and the longer lemmas are in site/src/proofs.
- The claims on asking first are in app.stet. They cover only the part of each question that the rules above give. They assume that the order, the first visit, the stamp and the aside text are saved under keys of their own.
- If a turn can't be committed, its write to Storage is undone. It's proved that this puts back just the text that was replaced. It doesn't look first, so it would overwrite whatever had been stored in that moment outside a turn.
- The JSON reader is trusted to test each `where`, and it silently skips a claim that calls `all_distinct`. So give any new rule on saved data a fault in saved_stock.tests.

### Notes on the tests

- saved_stock.tests tries 30 faults, one at a time, on both the native reader and the page's, with the sets held, sold or saved by the version before sales. It also reads data that's right on each limit.
- The rankings, holds and near misses are tested as well as proved, at generated spreads. The rankings are compared with trying every choice from up to 40 modules, and holds are tried on 60 and on the made-up stock.
- That each line of a delivery is read by itself is tried on generated files with stray quotes.
- Saving is tested from two tabs, from a frozen tab and with the storage full. The scripts use real tabs that are busy, ten times slower, or saving at the same instant. A killed browser and a full disk are only imitated, and changing the order with the storage blocked was tried by hand.

### Stet's parts

The page uses Stet's look, data_table, dialog, tabs, toasts, tooltips, icons and uploads' FileButton. It leaves out uploads' DropZone, which would take any file that comes with cells pasted from a spreadsheet, and its UploadList, since nothing is sent. It also leaves out extra/zoomable, since the map fits its axes to the stock and the pointer is used to slide the spreads, and range_slider, since each limit has only one end.
