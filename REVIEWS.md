# Reviews

Nothing in these two reviews is still open. Bugs 1, 2, 3 and 5 are fixed, and Import now names the columns
that it ignores (question 4). The owner has settled the rest as the page behaves, and README.md gives bugs
4 and 6 as limits.

## 2027-01-09, at b21ad24

I drove the built page in Chromium, and found four bugs.

**What I tried.** 270 generated budgets against a model in floats, for each error, room and "Within", an
applied draft, locking its figures, and rounding. One room differed, which led to bug 2. Five budgets of
300 rows, some 12 deep, where no step took over a second. Some 25 odd sheets, among them one cut short,
one doubled and one of 50,000 lines. Also half-typed entries, moves, two tabs, full storage, a budget
file cut short, replacing a budget, and a Dutch browser. I found no fault in Round allowances.

### Bugs, worst first

**1. A group is given "Ample" room, and any allowance is "Within", when it has almost no room.**

- *Input.* In the example, select Wafer alignment. Set its share for “Load offset” to 100 and its
  allowance to 5. Then set Load offset's error to 6000.
- *Right answer.* Room 0.184 and "Exceeds room", as the page says with Load offset at 120 or 5000. That
  row is wholly corrected, so its size changes no figure. The stage hands up 0.210 of fixed error, and
  the machine is at 1.416 with a limit of 1.600, so an allowance of 5 can't fit.
- *What it did.* The row reads "Ample" and "Within", and so does the spreadsheet. Set Wafer warp to 4.1,
  and the machine is over its limit at 1.616, with the stage at only 0.410 of its 5.000.
- *It needs no correction.* With a limit of 1, a plain group that holds +3000 and −2999.8 from
  Temperature, and is allowed 5, also reads "Ample" and "Within". No row needs attention.

**2. A group with a tiny error is given more room than the machine's whole limit.**

- *Input.* In an empty budget, whose limit is 1, add a correction that removes 99.9% of Random errors,
  and allow it 1.05. Put two random contributions of 0.01 in it.
- *Right answer.* Room 0.999 and "Exceeds room". It's the only row at the top, so its error is the
  machine's and can't pass 1.000. README.md says that room is rounded down, and allows a figure to pass
  the limit by some 20 pm only with 300 rows of 10,000 nm.
- *What it did.* Room 1.060 and "Within", and the panel says "It can grow by 1.060 nm, to 1.061, before
  the machine reaches its limit". Scale both rows to 742, and the machine is at 1.050, over its limit.
- *Other sizes.* Rows of 0.1 give a room of 1.003, and rows of 0.001 give 1.414. With no correction and a
  limit of 10, two of 0.001 give 10.004.

**3. Import takes half of a figure that has a decimal comma, though its line has too many cells.**

- *Input.* Import either of these into the example. In the second, the allowance is 0,35, and "Take
  allowances too" is left off.

      Row,Inside,Error (nm)
      Reticle heating,Reticle stage,−0,3

      Row,Inside,Allowance (nm),Error (nm)
      Reticle heating,Reticle stage,0,35,-0.31

- *Right answer.* A fault on line 2. README.md says that such a figure is a bad number if it gives its
  line more cells than there are headings. The first has the minus sign that the page itself writes:
  `−0.3` is read properly, and `-0,3` with a hyphen is refused.
- *What it did.* No fault. The preview offers to change the error from −0.310 to 0.000 for the first,
  and to +35.000 for the second.

**4. Only the last 200 changes can be undone.**

- *Input.* In the example, enter 205 limits in turn, from 2.000 to 2.204. Press Undo until it's disabled.
- *Right answer.* The limit is 1.600 again. README.md says that every change can be undone until you
  reload or another tab changes the budget. Entering a budget by hand takes three or four changes a row.
- *What it did.* Undo stopped after 200 steps, at 2.004, and said nothing.

### For the owner to decide

The page does as README.md says in each of these, but they could hurt a user.

1. **Should Round allowances round the locked ones?** The ticket says "every allowance", and SPEC.md says
   that a locked one stays as entered. The page keeps a locked 0.473, and its notice says so.
2. **Should rounding warn when it breaks a group's lock?** With a limit of 5, lock a group at 0.945. Put
   an open group of 0.945 in it, holding +2.8 and −2 from Temperature, allowed 3 and 2.099. After
   rounding, the inner group is allowed 0.950 and its rows' allowances come to 1.000. Both are past the
   lock, yet the notice is no warning and every row is "Within".
3. **Should a draft wipe out the allowance of a row that has no estimate yet?** With a limit of 1 and a
   random 0.4, a random 0 that's allowed 0.300 is drafted 0.002, and an empty group that's allowed 0.300
   is drafted 0.000. Neither is counted among the rows that would have to shrink. A lock prevents it.
4. **Should Import name the columns that it ignores?** A sheet headed `Error` and not `Error (nm)` gives
   "There's nothing to change", whatever its figures are.
5. **Should Import be stricter about commas and points?** Under `Row,Inside,Error (nm),Allowance (nm)`,
   the line `Servo error,Wafer stage,0,5` gives an error of 0.000. Between semicolons, a Dutch `1.200`
   is 1.2 and not 1200. Only the preview's figures show either.
6. **Is one kept budget enough?** Open the example over your own budget, change its limit, choose Empty
   budget and reload. The edited example is kept, and your own is gone with no warning.

I also saw the two limits that the owner has already accepted: a clash that other proportions would
avoid, and canceling rows that are drafted up to 10,000 nm.

## 2027-01-09, again, at 0c50d8d

I drove the built page in Chromium, where the review above hadn't looked, and found two more bugs.
Neither is in the arithmetic. The numbers go on from that review's, whose bugs I didn't try again.

**What I tried.** Some 7,800 random clicks, keys, entries and imports in two tabs, checking the overall
error, the limit and the allowance fields against the saved budget. 600 generated budgets, with sizes
from 0 to 10,000 nm, against a model in floats for errors, teams, causes and a room of "None". In those,
up to three rounds of applying a draft, locking some of it, and then rounding or changing the limit or
the proportions. None of that found a fault or a panic. Also Ctrl+Z from many places, lists worked by
keyboard, touch at a phone's width, dragging, the Team field, 22 spellings of a number, 11 hand-edited
budget files, some 20 more odd sheets, and tabbing and scrolling through 300 rows with a half-typed entry.

### Bugs, worst first

**5. Ctrl+Z after adding a row keeps the row, and takes back an earlier entry instead.**

- *Input.* In the example, enter a limit of 1.7. Click "+ Contribution", press Ctrl+Z, and click any row.
- *Right answer.* The new row is gone and the limit is still 1.700. Ctrl+Z is the page's Undo, and adding
  the row was the last change. Even if the key did nothing there, the limit shouldn't change.
- *What it did.* The row stayed. The Limit field took the focus and went back to 1.600, and the click
  saved that with no notice. A reload has the new row and a limit of 1.600. The Undo button brings back
  1.7, for someone who has noticed.
- *Other ways.* It happens with "+ Group" too, even with two edits and an applied draft since the limit
  was entered. Rename the budget "Mine", click "Add cause" and press Ctrl+Z, and the cause stays while
  the title goes back to "Scanner overlay".

**6. Import takes the "Whole machine" line for a row, if the two share a name and there's no Kind column.**

- *Input.* Give the example the title "Wafer stage", as when a budget is named after its top group.
  Download the spreadsheet, delete its Kind column, and import it.
- *Right answer.* "There's nothing to change", as with the Kind column or the example's own title.
  README.md says that only Row is required, and that the machine's line is ignored, going by the title
  if there's no Kind column.
- *What it did.* It refused the sheet: "Line 2: Line 3 is for the same row", and the reverse. If a team
  keeps only the machine's line and its own, as Optics might, there's no fault. "Take allowances too"
  then offers to raise Wafer stage's allowance from 0.900 to 1.600, which is the machine's limit.

### For the owner to decide

None of these goes against README.md, but they could hurt a user.

7. **Should "The machine fits, however far under its allowance any team comes" mention signs?** In the
   example, turn off "Count on shared errors canceling" and apply the draft, which says that. With every
   contribution at its allowance, the machine is at 1.420. Turn Reticle heating from −0.281 to +0.281,
   which is still not over its allowance, and it's at 1.800 against 1.600. Only README.md says "with the
   same signs".
8. **Should the panel drop a sign without a word?** Select Reticle heating, and in "Adds as" press Up and
   then Down. It's back at Temperature, but −0.310 is now +0.310, and the machine has gone from 1.426 to
   1.856. Import refuses the first of those steps unless it's given an Error.
9. **Should a team's "Allowed" count its groups' allowances?** If Optics has only an empty group that's
   locked at 0.400, Teams says that it's allowed 0.000. Put in a fixed 0.5 with no allowance of its own,
   and it's allowed 0.500, though the group is listed as "Over by 0.100".
10. **Are "optics" and "Optics" one team?** Type "optics" as Table expansion's team. Teams lists two, each
    with its own figures. Import's "Rows of" offers only "optics", and that takes the rows of both.
11. **Should "Inside" give a group's path?** With a group called Thermal in each of two stages, the list
    has "Thermal" twice, and only their order tells which one is under a correction.
12. **Should a draft say when it stops short?** In the example, set the limit to 3, and correct Load
    offset wholly. Servo error is drafted 1.175. Make Load offset 10000, which changes no other error,
    and Servo error is drafted 0.420, a cut from its 0.450. The draft comes to 1.486 of 3.000, and
    nothing says that one row's reaching 10,000 nm held back the rest.
