# Reviews

## 2027-01-09, at b21ad24

I drove the built page in Chromium, and found four bugs.

**What I tried.** 270 generated budgets against a model in floats, for each error, room and "Within", an
applied draft, locking its figures, and rounding. One room differed, which led to bug 2. Five budgets of
300 rows, some 12 deep, where no step took over a second. Some 25 odd sheets, among them one cut short,
one doubled and one of 50,000 lines. Also half-typed entries, moves, two tabs, full storage, a budget
file cut short, replacing a budget, and a Dutch browser. I found no fault in Round allowances.

### Bugs, worst first

**1. A group is given "Ample" room, and any allowance is "Within", when it has almost no room.**

- *Input.* In the example, select Wafer alignment. Set its share for “Load offset” to 100 and its
  allowance to 5. Then set Load offset's error to 6000.
- *Right answer.* Room 0.184 and "Exceeds room", as the page says with Load offset at 120 or 5000. That
  row is wholly corrected, so its size changes no figure. The stage hands up 0.210 of fixed error, and
  the machine is at 1.416 with a limit of 1.600, so an allowance of 5 can't fit.
- *What it did.* The row reads "Ample" and "Within", and so does the spreadsheet. Set Wafer warp to 4.1,
  and the machine is over its limit at 1.616, with the stage at only 0.410 of its 5.000.
- *It needs no correction.* With a limit of 1, a plain group that holds +3000 and −2999.8 from
  Temperature, and is allowed 5, also reads "Ample" and "Within". No row needs attention.

**2. A group with a tiny error is given more room than the machine's whole limit.**

- *Input.* In an empty budget, whose limit is 1, add a correction that removes 99.9% of Random errors,
  and allow it 1.05. Put two random contributions of 0.01 in it.
- *Right answer.* Room 0.999 and "Exceeds room". It's the only row at the top, so its error is the
  machine's and can't pass 1.000. README.md says that room is rounded down, and allows a figure to pass
  the limit by some 20 pm only with 300 rows of 10,000 nm.
- *What it did.* Room 1.060 and "Within", and the panel says "It can grow by 1.060 nm, to 1.061, before
  the machine reaches its limit". Scale both rows to 742, and the machine is at 1.050, over its limit.
- *Other sizes.* Rows of 0.1 give a room of 1.003, and rows of 0.001 give 1.414. With no correction and a
  limit of 10, two of 0.001 give 10.004.

**3. Import takes half of a figure that has a decimal comma, though its line has too many cells.**

- *Input.* Import either of these into the example. In the second, the allowance is 0,35, and "Take
  allowances too" is left off.

      Row,Inside,Error (nm)
      Reticle heating,Reticle stage,−0,3

      Row,Inside,Allowance (nm),Error (nm)
      Reticle heating,Reticle stage,0,35,-0.31

- *Right answer.* A fault on line 2. README.md says that such a figure is a bad number if it gives its
  line more cells than there are headings. The first has the minus sign that the page itself writes:
  `−0.3` is read properly, and `-0,3` with a hyphen is refused.
- *What it did.* No fault. The preview offers to change the error from −0.310 to 0.000 for the first,
  and to +35.000 for the second.

**4. Only the last 200 changes can be undone.**

- *Input.* In the example, enter 205 limits in turn, from 2.000 to 2.204. Press Undo until it's disabled.
- *Right answer.* The limit is 1.600 again. README.md says that every change can be undone until you
  reload or another tab changes the budget. Entering a budget by hand takes three or four changes a row.
- *What it did.* Undo stopped after 200 steps, at 2.004, and said nothing.

### For the owner to decide

The page does as README.md says in each of these, but they could hurt a user.

1. **Should Round allowances round the locked ones?** The ticket says "every allowance", and SPEC.md says
   that a locked one stays as entered. The page keeps a locked 0.473, and its notice says so.
2. **Should rounding warn when it breaks a group's lock?** With a limit of 5, lock a group at 0.945. Put
   an open group of 0.945 in it, holding +2.8 and −2 from Temperature, allowed 3 and 2.099. After
   rounding, the inner group is allowed 0.950 and its rows' allowances come to 1.000. Both are past the
   lock, yet the notice is no warning and every row is "Within".
3. **Should a draft wipe out the allowance of a row that has no estimate yet?** With a limit of 1 and a
   random 0.4, a random 0 that's allowed 0.300 is drafted 0.002, and an empty group that's allowed 0.300
   is drafted 0.000. Neither is counted among the rows that would have to shrink. A lock prevents it.
4. **Should Import name the columns that it ignores?** A sheet headed `Error` and not `Error (nm)` gives
   "There's nothing to change", whatever its figures are.
5. **Should Import be stricter about commas and points?** Under `Row,Inside,Error (nm),Allowance (nm)`,
   the line `Servo error,Wafer stage,0,5` gives an error of 0.000. Between semicolons, a Dutch `1.200`
   is 1.2 and not 1200. Only the preview's figures show either.
6. **Is one kept budget enough?** Open the example over your own budget, change its limit, choose Empty
   budget and reload. The edited example is kept, and your own is gone with no warning.

I also saw the two limits that the owner has already accepted: a clash that other proportions would
avoid, and canceling rows that are drafted up to 10,000 nm.
