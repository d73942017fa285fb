# Sharing Out the Nanometers

This page helps a systems engineer divide a machine's permitted positioning error among the teams that
build it. You enter each source of error, and the page adds them up and shows how much room each one has
to grow. It then drafts an allowance for each, so that together they stay within the machine's limit.

It runs in the browser, with no server, and keeps your budget there. It's written in Stet, whose pages are
experimental, and it has only been tried in Chromium.

## Starting it

Run this in the project's folder, and open http://127.0.0.1:8080.

    stet run --watch

The page opens on an example scanner, whose figures are invented.

## A worked example

Each source of error is a **contribution**, and it adds in one of three ways. Fixed errors add directly,
and random ones add as a root sum of squares. Errors that share a cause, such as temperature, first add
with their signs, so they can cancel.

    overall error = Σ fixed + √( Σ random² + Σ over causes of (Σ signed errors of that cause)² )

1. Choose **New**, and then **Empty budget**. It has a limit of 1 nm, and one shared cause, Temperature.
2. For each line below, press **+ Contribution**, and fill in its name, **Adds as** and error.

   | Name  | Adds as              | Error, nm |
   |-------|----------------------|-----------|
   | Grid  | Fixed                | 0.2       |
   | Servo | Random               | 0.3       |
   | Table | Temperature (shared) | 0.5       |
   | Lens  | Temperature (shared) | -0.1      |

3. The overall error is now 0.700 nm, which is 0.2 + √(0.3² + (0.5 − 0.1)²). Under **Room to grow**, the
   rows show 0.300, 0.392, 0.341 and 1.141. Any one of them could grow by that much before the machine
   reached its limit.
4. Suppose that Grid's figure has been agreed. Select Grid, enter an allowance of 0.2, and press the lock
   beside it.
5. Open **Draft allowances**. The draft keeps Grid at 0.200, and gives the others 0.480, 0.800 and 0.160,
   which comes to 1.000 nm. It warns that the machine could reach 1.133 nm, since Lens would cancel less of
   Table's error if it came in under its allowance.
6. Press **Apply this draft** to make those the rows' allowances.

In a larger budget, you can put rows in **groups**, and give them to teams. A **correction** is a group that
also removes a share of the errors beneath it. A "stage", in the code and in SPEC.md, is what the page calls
a correction.

- **Budget** shows the tree. Select a row to edit it, and to see how the overall error would change with
  it. Drag it to move it, or press Alt, Shift and an arrow.
- **Shared causes** shows each cause's contributions adding head to tail.
- **Teams** gathers each team's rows. A row with no team belongs to the team above it.
- **Download** gives a JSON file that **Open** reads back, or a spreadsheet that the teams can fill in for
  **Import**.

## What's proved, and what's only tested

These are proved for every sound budget, and for calculations that finish without a panic. The page checks
each file, import and change for soundness as it runs. A machine "fits" if its overall error, rounded as
[described below](#precision-and-limits), is within its limit.

- **Errors** follow the formula and the corrections, for the machine and for each row. No correction
  enlarges an error, flips its sign or affects a row outside it.
- **A move** keeps the overall error, if the row stays under the same corrections.
- **A locked allowance** isn't changed or unlocked by any edit, draft, rounding or import.
- **Room.** The machine fits with a row grown or cut by the room that's shown, and "Ample" follows its rule.
  For a contribution, every size on the way up fits, and no larger one does. For a group, a picometer more
  wouldn't fit, unless it has to grow or would pass 3,000,000 nm.
- **Standings.** A row is "Over" just when its error is over its allowance. It's only plain "Within" if the
  machine fits, and would with that allowance used. For a group with an error, that's checked on every call.
- **A draft** exists if nothing is locked, changes only allowances, and fits as rule 6 says, even with all
  that's set aside used too. The figure that the machine "could reach" is never passed while each
  contribution keeps its allowance, kind and sign.
- **Round allowances** gives each open one the nearest two-digit figure in its row's direction, keeps rule
  7, and changes nothing a second time.
- **An import** keeps rule 8 whatever its sheet says, and applies just the plan that its preview was drawn
  from.
- **A number field** takes only what a budget can hold, and **a replaced budget** is chosen to be kept,
  unless it's untouched or is the one being opened.

These are only tested, many of them against plain models on generated budgets:

- The scaling of a group agrees with plain arithmetic, an "Ample" group fits at each size on the way, one
  that has to grow can go no further than is shown, and no size would help a row whose room is "None".
- A draft keeps its proportions, uses up the limit and each lock, sets enough aside, and stays as it is
  while its rows are locked. A clash's figure is what the locks come to, and there's no clash if the free
  rows can all cancel the one locked error that's over.
- Sheets and typed numbers are read rightly, and a repeated import or a budget's own download changes
  nothing.
- A fair budget is found sound, and each edit leaves it so.
- Saving, reloading, Undo, the figures for teams and causes, the spreadsheet, and everything on the screen
  are right. Those tests include damaged files, two tabs, a phone's width and the largest budget.

## The rules that always hold

1. Moving a contribution between plain groups never changes the overall error, so long as the same
   corrections are above it. If they aren't, rule 3 wins, and the page says why the total changed.
2. One cause's contributions add with their signs, wherever they are, before their net is treated as
   independent.
3. A correction affects only what's beneath it.
4. A locked allowance stays exactly as entered. No edit, draft, rounding or import changes or unlocks it.
   A lock only goes by its own button, with its row if that's deleted, or by opening another budget, Undo
   or Redo.
5. The machine would fit with any one row grown by the room that's shown for it, or with any one row that's
   plain "Within" scaled to its whole allowance.
6. If every contribution used what a draft gives it, the machine would be within its limit less the
   reserve, and each group within its allowance.
7. A draft or a rounding changes only allowances, so every error and the limit stay as they were. Rounding
   never raises a contribution's allowance or takes it to zero, and never lowers a group's or a
   correction's.
8. An import never deletes, moves, renames or locks a row. It leaves alone existing rows' teams,
   corrections' shares, the causes, the limit and the draft's settings.
9. An import makes exactly the changes that its preview lists, and gives the overall error that it showed.
10. Doing the same thing again changes nothing. That goes for rounding a second time, repeating an import,
    and importing a budget's own download, whatever its names or the browser's language. Nor does locking an
    applied draft's figures move any of them, so long as the numbers and the draft's settings are the same.
11. A refused entry changes nothing, and any figure that's shown for a field can be typed back into it.
12. Ctrl+Z and Ctrl+Shift+Z take one step of the budget's history, or change only the typing in the field
    that you're in.
13. A reload changes no saved figure and no draft. It loses neither the open budget nor the one that's kept,
    even if the browser's storage is full.

## Where the page could mislead you

- A draft gives a row with no estimate next to nothing, unless its allowance is locked. The page doesn't
  say when a draft stops short of the limit.
- "The machine fits, however far under its allowance any team comes" assumes that no error's sign flips.
- "Adds as" loses a minus sign on the way through Fixed or Random, so enter the sign again afterward.
- Round allowances doesn't warn when it takes a locked group's rows past the lock.
- A team's "Allowed" counts only its contributions, and not its groups' allowances. If you type "optics"
  as a team, it isn't the team Optics.
- In a sheet with semicolons between its cells, 1.200 is 1.2, and not 1200.
- Between commas, a 0,3 with no quotes is only caught if it gives its line too many cells. Under
  `Row,Inside,Error (nm),Allowance (nm)`, the line `Servo error,Wafer stage,0,5` has an error of 0 and an
  allowance of 5, so check the preview's figures.
- Import doesn't recognize a row that was renamed or moved since the download. Its line counts as a new
  row, or as a fault if its Inside is gone.

## The rules in detail

### Errors and corrections

A row's **error** is what it hands upward, after its own correction and before those above it. Fixed errors
have no sign, so they never cancel. Give errors that do cancel a shared cause.

A correction removes a share of the fixed errors, of the random ones, of one cause's, or of one named
contribution, whose share then replaces that of its kind. Corrections in a row each take their share of
what's left. Setting a share, or deleting a row or a cause, leaves the other shares alone.

A move changes only that row's place. It's refused if the row is gone, its new place isn't a group, a group
would go inside itself, or rows would nest too deeply.

### Room and allowances

A row's **room to grow** is how far its error can rise, with all other rows unchanged, before the machine
reaches its limit. A group grows by scaling all that's in it, even past 10,000 nm for a row inside.

A row reads **"Ample"** just when the machine fits today, and would with that row's own error at 10,000 nm,
the largest allowance. That goes for a group that's already past 10,000 nm too. Any other group's room is
followed up to 3,000,000 nm, the most that 300 rows can hand up.

A row's **allowance** is a ceiling on its error. A group's error is shown rounded up, so the most that it
can be allowed may be a picometer less than its error plus its room. The panel gives that figure.

A group or correction with **no error,** empty or not, has no room to show. Its allowance is judged as a
draft counts what's set aside for it, with every other row at today's error. If the machine fits today and
wouldn't then, the group reads "Exceeds room", by just the part that wouldn't fit, and needs attention.

Only the contributions' allowances protect the limit, since a group could keep its own with a worse mix of
errors. So "if every allowance were used" means every contribution's, and one that has none counts at
today's error.

### Drafts

A draft scales the free contributions together until the limit is reached, less any reserve. No allowance
changes until you apply it. If the locks clash, there's no draft, and the page says where.

- **The settings** are the proportions, the reserve and "Count on shared errors canceling". They belong to
  the budget, so they travel in its file, and changing one is a step of Undo, as is a whole drag of the
  slider. A new budget, or one saved without them, goes by today's errors, holds back 0% and counts on
  canceling.
- **Canceling.** A team that comes in under its allowance cancels less of another's error, and a draft
  warns if that could take the machine over its limit. Turn off "Count on shared errors canceling" for a
  draft that holds whatever the teams deliver, with the same signs.
- **A locked group** is shared out first among its own rows. Whatever they can't take up is set aside, as a
  fixed error beside the group. The corrections above remove no more of that than of any of the group's
  contributions, or of any kind of error if it has none.
- **An open group** gets what its rows come to, or no allowance if that's over 10,000 nm.
- **Several ways to meet a lock or the limit.** A way is any set of allowances in the chosen proportions
  that comes to exactly that figure. The rows keep the allowances that they have if those are one of the
  ways, and otherwise they get the largest.
- **Clashes that could be avoided.** A draft keeps its proportions, and a locked group its largest way, even
  where another choice would avoid a clash. With a limit of 2, a lock of +3, a free −1 from that cause and
  a free random 2, it reports a clash, though raising only the −1 would fit.
- **There's no cap below 10,000 nm,** so rows of about 2 nm that nearly cancel can be drafted 6,000 nm each.
- **The last picometers.** Contributions are rounded down, and then the oldest are rounded up instead, until
  the rows come to exactly their lock or limit. So three equal rows share 1.000 as 0.334, 0.333 and 0.333.
  Allowances within a picometer of their proportions count as being in them. Under a strong correction, or
  in a small part of a root sum, a picometer of the total can be many picometers of a row's own allowance.
- **Stopping short.** A draft can stop short of a lock or the limit if its free rows reach 10,000 nm, or if
  they cancel exactly or are corrected away, when they get today's errors. The budget then also records the
  allowances that the draft replaced, and the draft stands for as long as those still lead to it.

### Round allowances

This button, on the Draft allowances tab, takes the budget's allowances to two significant figures. It never
rounds an unapplied draft's. A contribution's goes down, so 135.428 becomes 130.000, and a group's or a
correction's goes up, so 0.945 becomes 0.950. One that has two figures or fewer stays, as does zero, and a
row with no allowance gets none. To round a locked one, unlock it first.

It takes effect at once, as one step of Undo, and the button is disabled when it would change nothing.
Drafts, typed entries and imports go to the picometer.

A notice says how many allowances changed, how many locked ones were left unrounded, if any, and what the
overall error would be if every contribution used its allowance. That's the tab's "Today" figure, in which
shared errors cancel whatever the draft's settings are. If it's over the limit, with no reserve taken off,
the notice is a warning and says by how much. The rounding still stands then, as it does when it leaves a
row over its allowance.

### Importing a spreadsheet

Import reads a CSV file into the open budget. Nothing changes until you apply its preview, which is one step
of Undo.

**The sheet** is UTF-8, and starts with the download's headings in any order. Only Row is required. Inside,
Team, Kind, Error (nm) and Allowance (nm) are read too. Other columns, blank lines and the "Whole machine"
line are ignored. Headings, names and kinds are compared without case or outer spaces. Commas or semicolons
separate cells. A point is the decimal mark, and with semicolons so is a comma, in any browser. The download
has semicolons and decimal commas where the browser's language uses a decimal comma.

**A line belongs to the row with the same Row and Inside.** Inside is the whole path, as in `Lens model /
Mirrors`, and is empty at the top level. An empty cell changes nothing. A contribution takes its Error and
its Kind, which is Fixed, Random or an existing cause. An error finer than a picometer goes to the nearest,
halves away from zero, and is marked as rounded. The Error of a group or correction is ignored.

**Any other line adds a row,** last in its group, in the sheet's order. Its group can be in the budget or
anywhere in the sheet. It needs a Kind, and a contribution needs an Error. It takes its Team, or else
inherits one. A team is spelled as the budget has it, so here "optics" joins Optics. A new correction removes
nothing yet.

**The preview** follows the budget. It shows each change and new row, the overall error before and after,
the rows that would newly need attention, and how many contributions the whole sheet doesn't mention. If
another tab saves a change just before you press Apply, nothing is applied, and the preview is brought up to
date and says so.

- It warns if the budget has a new row's name elsewhere.
- It warns of each ignored column by its heading, apart from empty ones and the download's own, and says
  which headings are read. It guesses at none, and this doesn't stop Apply.
- **Rows of** takes all teams' rows, or one's. It also offers the teams that the sheet adds, and "No team"
  if a row has none. An existing row goes by its team in the budget, and a new row brings any new groups
  that it needs.
- **Take allowances too** gives open and unset allowances the sheet's figure, and lists a locked one that
  differs as kept. While it's off, that column is ignored.

**A fault in any team's line stops the whole import,** and every faulty line is listed by its spreadsheet
row number. These are the faults:

- a bad or out-of-range number, a negative Fixed or Random error, or an allowance finer than a picometer
- between commas, more cells than the heading line has, even empty ones, unless the whole line is blank
- an unknown Kind or Inside, or an empty cell that's needed, such as the Error of a negative shared
  contribution that becomes Fixed or Random
- a Kind that would turn a contribution, group or correction into another of those three
- a name that fits several rows, groups or causes, or two lines for one row.

A file is also refused if it can't be read, has no Row heading, or has a heading that's read twice. So is
one that would pass 300 rows or 12 deep, counting only the rows that would be added for the chosen team.

**Names that are alike** need care:

- If two rows in a group or two causes share a name, the lines that fit both are faults even in the
  budget's own download, until one has a new name.
- If a cause is called Fixed, Random, Group or Correction, that Kind leaves a row alone if it already reads
  so, and is a fault for any other.
- If a cause is called "Whole machine", the machine's line is the first of that Kind with the budget's title.
- With no Kind column, the machine's line is known by the title alone. So a sheet needs that column if a
  top-level row has the budget's title as its name, or the machine's line is taken for that row.

### Typing numbers

In every number field and every language, a point is the decimal mark. So is a comma, where the browser's
language uses one. Nothing is read as a thousands separator.

A refused entry gets a notice with the field's range and decimals, and stays in the field until you leave.
If you go straight to its lock, by pointer or by Tab, that press locks nothing, and the field goes back to
its old figure. A locked allowance has to be unlocked to be edited, and the lock button changes no amount.

### Undo and saving

Undo goes back 200 changes, until you reload or another tab changes the budget. Ctrl+Z does what the Undo
button would, and Ctrl+Shift+Z what Redo would, so neither does anything while Import's preview is open. The
exception is a field with typing that you haven't entered, or that was refused. There Ctrl+Z takes back all
of that typing, and Ctrl+Shift+Z does nothing.

The last budget that New or Open replaced is kept too, and the New menu offers it by its title. Choosing it
swaps the two. An untouched example or empty budget is never kept, so it displaces nothing, and a swap with
one leaves nothing to offer. Undo and Redo put back both budgets. If the replaced budget can't be kept, the
page says so and leaves it open.

A file, saved data, an import or a change isn't sound if it has a loop, a missing row or cause, or a record
of a draft that names rows which the budget never had. If saved data can't be read, a warning offers to
download it as it is, until something is saved in its place.

### Precision and limits

A budget holds 300 rows, nested 12 deep, and 12 causes. Lengths go from 0 to 10,000 nm, to the picometer. A
finer entry is refused rather than rounded, unless it's an imported error.

Errors are rounded up, and room down. Before that, what a correction leaves of a contribution is cut to
whole femtometers, and past three corrections in a row, to billionths of the contribution. Those cuts add up,
so a figure can pass the limit unseen: by 0.3 pm with 300 rows, or by some 20 pm if they're all 10,000 nm
under 12 corrections.

A group is scaled in whole picometers, from its rows as they are before those cuts, so its room is as
accurate as a contribution's however small its error. Each kind of error that arrives from it is then cut to
femtometers, so its room can be "None" where only an exact cancellation would fit. A group whose error is
under a femtometer, with the cuts or without, counts as having none.

## Working on the code

    stet prove      # proves the claims
    stet test       # runs the tests, which need Chromium
    stet release    # writes the site to site/dist

The code is in site/src, with its tests beside it.

- rules/ has the arithmetic, the edits and all the claims. Its meaning.stet defines each figure with none of
  the code that it judges, and model.tests is a plain model in floats. Keep both apart from that code.
- importing/ reads a sheet and makes its preview, and views/ draws the page.
- workspace.stet has every way to change the open budget, and saving.stet keeps it in the browser. Make a
  new edit through `workspace.change`, and `stet prove` will demand that it keeps the locks of the rows that
  it leaves.

The page uses Stet's starter look, tree_view, data_table, undo, tabs, menus, combobox, dialog, toasts,
tooltips, shortcuts, uploads and icons. The drawings are by hand, as there's no part for charts. These parts
were left:

- data_table and sortable for the budget itself, since neither nests rows. It's a tree_view.
- diff_view for an import's preview, since it compares text and not figures. That has data_tables.
- panes, since the side panel has one good width, and the whole page scrolls.
