# Reviews

Bugs 1 to 4 below have been fixed, and the owner has answered the questions that come with them. README.md says what holds today.

## 2027-01-08, at 5e0c8ac

I read the code and the claims, and tried the released page in Chromium.

- **Deliveries:** stray quotes, each separator, UTF-16 and Latin-1 files, a repeated heading row, odd shelves, and the edges of numbers and dates.
- **The proved rules:** 54 random rounds of searching, holding, selling, releasing and correcting, checked against a separate model that tries every choice. All 100 listed sets were valid and the best left, and the records always agreed.
- **Saving:** double clicks, swapping serials under another tab's open forms, removing the made-up stock under them, full storage, saved text cut short, and a killed browser.
- **Size:** 500 of every model, and 12,000 and 18,000 sold.

### Bugs, worst first

**1. Two ditto marks in a delivery lose a row, and a damaged module is sold with another's readings.** Paste this, with commas or tabs, and remove the made-up stock:

    Module,Model,Shelf,Note,Capacity,Resistance,Damage
    N-1,Kestrel,E01,blue van,54.1,1.35,
    N-2,Kestrel,E01,",31.0,2.90,Swollen
    N-3,Kestrel,E01,",54.3,1.37,
    N-4,Kestrel,E01,,54.4,1.38,

- *Right:* four records, with N-2 swollen at 31.0 Ah, or else a refusal that names line 3. Other columns are to be ignored, a booking "adds every row or none", and a damaged module is never in a set. Strict CSV would read the two marks as one quoted cell, but the page takes other stray quotes, such as `5" dent`, as text.
- *Seen:* no fault is listed. The preview counts 3 Kestrels and 0 damaged, and booking succeeds. N-3 has no record, and N-2 is Available at N-3's 54.3 Ah and 1.37 mΩ. In threes within 1 Ah and 0.1 mΩ, I held N-1, N-2 and N-4 for Ada, and sold them.
- With Note as the last column, N-3 is still lost. With the marks in Shelf, N-2 again gets N-3's readings and no damage, and its own go into its shelf.

**2. An unquoted decimal comma is booked as the wrong readings if the heading row has spare columns.** Paste:

    Module,Model,Shelf,Capacity,Resistance,,
    N-1,Kestrel,E01,54,1,1,35

- *Right:* a refusal. The row has seven filled cells to the heading row's five, and README.md says that such a row is refused, so that `54,1` isn't booked as 54 Ah and 1 mΩ.
- *Seen:* no fault is listed, and N-1 is Available at 54.0 Ah and 1.00 mΩ.
- The same readings are booked from `N-1,Kestrel,E01,54,1,1.35` under `Module,Model,Shelf,Capacity,Resistance,Note`, which README.md's rule doesn't cover.

**3. Within the limit of 500, small sets ranked oldest first freeze the page for 13 seconds or more at each step.** Book 500 of every model, removing the made-up stock. For i from 0 to 499, the capacity is B + (37i mod 101)/10, where B is 45, 55, 70 and 37 for Kestrel, Marlin, Oryx and Wren. The resistance is 1 + (53i mod 97)/100, and Received is i days after 2024-01-01. Choose Oldest first, 5 Ah, 0.5 mΩ and sets of 2.

- *Right:* a few seconds. README.md gives, for this much stock, nearly three for a slider at the widest spreads and about one for a hold.
- *Seen,* on four cores: 15 s to change the size, 13 s to hold a set, 13 s to reload, and 63 s for five presses of an arrow key on the minimum's slider. Random readings and dates took 21 to 25 s a step. Sets of 4 took 9 s, and sets of 12 under 4 s. The answers weren't checked at this size.

### For the owner to decide

- **Should a heading that's nearly Damage be ignored without a word?** Under `Damaged`, a Swollen module is booked as Available. That follows the rule for other columns, but the preview doesn't say which it ignored.
- **Should a large unreadable stock lock the page for good?** With 12,000 sold and the saved text cut short, a yes to carrying on only says that the storage may be full. Nothing can be changed, and the page has no way to make room or download the text.
- **Is the question about carrying on strong enough after a reload?** The stock on show is then the sample, so a yes replaces every real record, hold and sale. The question says only that they "may be lost", and the page can't bring back the text that it puts aside.
- **Must the pick list's CSV have a shelf exactly as it's written?** Shelves `-1A` and `@dock` become `'-1A` and `'@dock`, which keeps a spreadsheet from running them. But `3-4` is left for it to take as a date, and there's no byte-order mark, without which Stet's guide says that Excel garbles `Müller` or `Étage 2`. I saw the bytes, and tried no spreadsheet.
- **Should one model's excess stop another's delivery?** Once a correction has made 501 Kestrels, a delivery of one Marlin is refused, as README.md says.

Two limits that the owner has accepted are as README.md gives them. Two tabs that hold one set at the same instant both confirm it, and one hold is lost. Pairs within 1 Ah from 50.0, 50.9, 51.0 and 51.9 Ah count as one set, tightest first, though two can be made.

## 2027-01-08, a second look, at 6ae7ad0

The code hasn't changed since the review above, so its bugs stand. I read the code, and tried the released page in Chromium where that review hadn't looked.

- **Near misses and the map:** 60 random orders on the sample stock, with a set held and one sold, against a separate model. The counts, the marks and "usable here" agreed. All 121 near misses were the fullest left, and all 45 widenings gave what they promised.
- **Entering things:** every step of each slider, a limit that's typed and then left by a click, a held-down Enter, and odd customers' names.
- **Test records and pick lists:** sorting, searching, paging, printing a set of 48, and a phone's width.
- **Files:** one cut short, one replaced by another, mixed line ends, 65,000 blank rows and 20,000 bad ones.
- **Tabs and time:** a busy tab, a frozen one, one brought back by Back, a browser killed twice, cleared site data, far time zones, and a page left open while the clock moved on two days.
- **Size:** 4,500 sales, 1,000 holds, 6,000 damaged modules, and sets of 48. No step took much over 3 s.

### Bug

**4. A hold in a busy tab silently undoes a sale, a delivery or a note of damage that another tab saved seconds before.** Book the stock of bug 3, with serials K-0 to K-499 for the Kestrels, and so on. Choose Kestrel 60, 5 Ah and 0.5 mΩ in both tabs.

1. In tab A, in sets of 12, hold set 1 for Ada and then for Ben. Go to Held.
2. In tab B, choose Oldest first and sets of 2. Open set 1, which is K-1 and K-2, and type Cy as the customer.
3. In A, sell hold 1, and at once sell hold 2. It says "Sold 12 modules to Ben."
4. Two or three seconds later, go to B and click Hold this set. Wait for it to answer, and reload A.

- *Right:* both sales stand, and Cy's hold is added or refused. The owner accepted a loss only when two tabs save "within a fraction of a second". Here one clerk made one change after another, and a sold module must never be held or sold again.
- *Seen:* Cy has hold 3, and Ben's sale is gone. His set is back on Held, to be released or sold again. Neither tab warns, and nothing is put aside.
- With **K-1 noted as Swollen** in place of the second sale, A says that it's saved. Afterwards K-1 has no damage, and is in Cy's held set, which SPEC.md rules out.
- With **a delivery of two modules** in its place, A says "Booked 2 modules." Afterwards neither has a record.
- The change was lost in all 10 tries, with the tabs in one window or in two. It depends on timing: it wasn't lost after a wait of 4 s or more. In sets of 4, it was lost after 1 and 1.5 s, but not after 2. In sets of 12, two tries lost nothing. B is busy with bug 3's search meanwhile, and my script made the two changes of step 3 within 2.5 s.

### For the owner to decide

- **Should a file that's cut off in its last row be booked?** Under the template's seven headings, a last row of `C,Kestrel,E,54.2,1` lists no fault, and is Available at 1.00 mΩ. It could have been `…,54.2,1.35,Swollen,`. The code lets a row leave off its last cells on purpose, but README.md doesn't say so.
- **Should real stock have a backup?** After the browser's site data is cleared, the page shows the made-up stock with no warning, and every record, hold and sale is gone. Only pick lists can be downloaded, and the storage isn't marked as persistent.
- **Should the last customer's name be selected when the hold form opens?** It's kept, with the cursor after it, so typing Bob after a hold for Ada gives AdaBob. A name can be put right only by releasing the set, and not at all once it's sold.
- **Should a pick list take the shelves in their natural order?** It gives E10, E2, F1 and then e1, though sorting Test records by Shelf puts E2 before E10 and ignores case.
