# Sharing Out the Nanometers

An error budget for a precision machine, as a web page with no server. It adds fixed, random and
shared errors upward, shows how much room each row has, and hands the limit back down to teams as
allowances. It opens on an example scanner, whose figures are invented.

It's written in Stet, whose pages are experimental. It has only been tried in Chromium.

    stet run --watch    # serves it at http://127.0.0.1:8080
    stet prove          # proves the claims
    stet test           # runs the tests, which need Chromium
    stet release        # writes the site to site/dist

## Using it

- **Budget** is the tree. Add contributions, groups and corrections, select a row to edit it, and
  drag it to move it (or press Alt, Shift and an arrow). The panel draws how the overall error would
  change with the selected row.
- **Shared causes** shows each cause's contributions adding head to tail.
- **Teams** gathers each team's rows. A row with no team belongs to the team above it.
- **Draft allowances** shares out whatever isn't locked. No allowance changes until you apply the
  draft. Its settings (the proportions, the reserve and "Count on shared errors canceling") belong to
  the budget, so they survive a reload and travel in its file. Changing one is a step of Undo, as is a
  whole drag of the slider. A new budget, or one saved without them, goes by today's errors, holds back
  0% and counts on canceling. **Round allowances** is on this tab too.

In every number field and every language, a point is the decimal mark. So is a comma, where the
browser's language uses one. Nothing is read as a thousands separator, so any figure that the page
shows for a field can be typed back into it. A refused entry changes nothing, and its notice gives the
field's range and decimals. It stays in the field until you leave. If you go straight to its lock, by
pointer or by Tab, that press locks nothing, and the field goes back to its old figure.

Ctrl+Z does what the Undo button would, and Ctrl+Shift+Z what Redo would, so neither does anything while
Import's preview is open. The exception is a field with typing that you haven't entered, or that was
refused. There Ctrl+Z takes back all of that typing and nothing else, and Ctrl+Shift+Z does nothing. So
the keys take one step of the budget's history, or change only the typing in the field that you're in.

The budget is kept in the browser. **Undo goes back 200 changes,** until you reload or another tab changes
the budget. Download gives a JSON file that Open reads back, or a spreadsheet that Import reads back.
Where the browser's language uses a decimal comma, the spreadsheet has that, and semicolons between
cells.

The last budget that New or Open replaced is kept too, across reloads, and the New menu offers it by its
title. Choosing it swaps the two. An untouched example or empty budget is never kept, so it displaces
nothing, and a swap with one leaves nothing to offer. Undo and Redo put back both budgets. If the
replaced budget can't be kept, the page says so and leaves it open.

If saved data can't be read, a warning offers to download it as it is, until something is saved in its
place.

## Rounding the allowances

**Round allowances** takes the allowances that the budget has now, and never an unapplied draft's, to two
significant figures. A contribution's goes down, so 135.428 becomes 130.000. A group's or a correction's
goes up, so 0.945 becomes 0.950. One that has two figures or fewer stays, as does zero, and a row with no
allowance gets none. It takes effect at once, as one step of Undo, and the button is disabled when it
would change nothing. Drafts, typed entries and imports still go to the picometer.

**A locked allowance isn't rounded.** The request was to round every allowance, but the brief says that a
locked one stays exactly as entered (rule 4), and that wins. To round one, unlock it first.

A notice says how many allowances changed, how many locked ones were left unrounded, if any, and what the
overall error would be if every contribution used its allowance. That's the figure that the tab shows as
"Today", so shared errors cancel in it whatever the draft's settings are. If it's over the limit itself,
with no reserve taken off, the notice is a warning and says by how much. The rounding still stands then,
as it does when it leaves a row over its allowance.

These always hold:

1. Rounding changes nothing but allowances, so every error and the limit stay as they were.
2. It never raises a contribution's allowance or takes it to zero, and never lowers a group's or a
   correction's.
3. Rounding a second time changes nothing.

## Importing a spreadsheet

**Import** reads a CSV file into the open budget. Nothing changes until you apply its preview, which is
one step of Undo. **A row that was renamed or moved since the download isn't recognized.** Its line
counts as a new row, or as a fault if its Inside is gone.

**The sheet** is UTF-8, and starts with the download's headings in any order. Only Row is required.
Inside, Team, Kind, Error (nm) and Allowance (nm) are read too. Other columns, blank lines and the "Whole
machine" line are ignored. Headings, names and kinds are compared without case or outer spaces. Commas
or semicolons separate cells. A point is the decimal mark, and with semicolons so is a comma, in any
browser. The preview warns of each column that's ignored, by its heading, and says which headings are read.
It leaves out empty headings and the download's own, guesses at none, and doesn't stop Apply.

**A line belongs to the row with the same Row and Inside.** Inside is the whole path, as in `Lens model /
Mirrors`, and is empty at the top level. An empty cell changes nothing. A contribution takes its Error
and its Kind, which is Fixed, Random or an existing cause. An error finer than a picometer goes to the
nearest, halves away from zero, and is marked as rounded. The Error of a group or correction is ignored.
Existing rows keep their names and teams.

**Any other line adds a row,** last in its group, in the sheet's order. Its group can be in the budget or
anywhere in the sheet. It needs a Kind, and a contribution needs an Error. It takes its Team, or else
inherits one. A new correction removes nothing yet. The preview warns if the budget has the name elsewhere.

**The preview** follows the budget. It shows each change and new row, the overall error before and after,
the rows that would newly need attention, and how many contributions the sheet doesn't mention.

- **Rows of** takes all teams' rows, or one's. An existing row goes by its team in the budget, and a new
  row brings any new groups that it needs.
- **Take allowances too** gives open and unset allowances the sheet's figure, and lists a locked one that
  differs as kept. While it's off, that column is ignored.

**A fault in any team's line stops the whole import,** and every faulty line is listed by its spreadsheet
row number. These are the faults:

- a bad or out-of-range number, a negative Fixed or Random error, or an allowance finer than a picometer
- between commas, more cells than the heading line has, whatever they hold and even if they're empty,
  unless the whole line is blank
- an unknown Kind or Inside, or an empty cell that's needed
- a Kind that would turn a contribution, group or correction into another of those three
- a name that fits several rows, groups or causes, or two lines for one row.

A file is also refused if it can't be read, has no Row heading, or would pass 300 rows or 12 deep.

These always hold:

1. Importing a budget's own download changes nothing, whatever its names or the browser's language. Nor
   does repeating an import.
2. Apply makes exactly the changes that the preview lists, and gives the overall error that it showed.
3. An import never deletes or moves a row, locks or unlocks one, or changes a locked allowance, a
   correction's shares or the limit.

And these settle the odd cases:

- **Names that are alike.** If two rows in a group or two causes share a name, the lines that fit both
  are faults even in the budget's own download. It changes nothing, but has to wait for a new name.
- **A cause that's called Fixed, Random, Group or Correction.** That Kind leaves a row alone if it
  already reads so, and is a fault for any other. If a cause is called "Whole machine", the machine's
  line is the first of that Kind with the budget's title. With no Kind column, it goes by the title too.
- **A sheet needs its Kind column if a top-level row has the budget's title as its name.** Without it, the
  machine's line is taken for that row.
- **A negative shared error that becomes Fixed or Random** needs an Error, since an empty cell would
  leave it negative.
- **Between commas, a 0,3 with no quotes is only caught if it gives its line too many cells.** Otherwise
  the sheet can't settle it. Under `Row,Inside,Error (nm),Allowance (nm)`, the line `Servo error,Wafer
  stage,0,5` has an error of 0 and an allowance of 5, so check the preview's figures.
- **A file with the same heading twice,** among those that are read, is refused.
- **A new row's team** is spelled as the budget has it, so "optics" joins Optics. "Rows of" also offers
  the teams that the sheet adds, and "No team" if a row has none.
- **With one team chosen,** the limits of 300 rows and 12 deep count only the rows that would be added.
  The count of contributions that aren't mentioned is still for the whole sheet.
- **If another tab saves a change just before you press Apply,** nothing is applied, and the preview is
  brought up to date and says so.

## The rules

    overall error = Σ fixed + √( Σ random² + Σ over causes of (Σ signed errors of that cause)² )

1. Moving a contribution between plain groups never changes the overall error.
2. One cause's contributions add with their signs, wherever they are, before their net is treated as
   independent.
3. A correction affects only what's beneath it. It removes a share of the fixed errors, of the random
   ones, of one cause's, or of one named contribution, whose share then replaces that of its kind.
   Stages in a row each take their share of what's left.
4. A locked allowance stays exactly as entered. It has to be unlocked to be edited.

A row's **error** is what it hands upward: after its own correction, and before those above it. Its
**allowance** limits that same figure. Its **room to grow** is how far the figure can rise, with all
other rows unchanged, before the machine reaches its limit. A group grows by scaling all that's in it,
even past 10,000 nm for a row inside. A row reads **"Ample"** just when the machine fits today, and would
with that row's own error at 10,000 nm, the largest allowance. That goes for a group that's already past
10,000 nm too. Any other group's room is followed up to 3,000,000 nm, the most that 300 rows can hand up.

If a row is plain **"Within"**, the machine would fit with that row scaled to its whole allowance, as it
would with the row grown by the room that's shown. A group's error is shown rounded up, so the most that it
can be allowed may be a picometer less than its error plus its room. The panel gives that figure.

A group or stage with **no error,** empty or not, has no room to show. Its allowance is judged as a draft
counts what's set aside for it, with every other row at today's error. If the machine fits today and
wouldn't then, the group reads "Exceeds room" and needs attention.

A **draft** scales the free contributions together until the limit is reached, less any reserve. A
locked group is shared out first among its own rows. Whatever they can't take up is set aside, as a
fixed error beside the group. The stages above correct that no more than they do any of the group's
contributions, or any kind of error if it has none. An open group gets what its rows come to, or no
allowance if that's over 10,000 nm. If the locks clash, there's no draft, and the page says where.

A draft keeps its proportions, and a locked group its largest way (see below), even where another
choice would avoid a clash. With a limit of 2, a lock of +3, a free −1 from that cause and a free
random 2, it reports a clash, though raising only the −1 would fit. Drafted allowances have no cap
below 10,000 nm, so rows of about 2 nm that nearly cancel can be drafted 6,000 nm each.

**Where a locked group's rows could meet its lock in more than one way,** they keep the allowances
that they have if those are one of the ways, and otherwise they get the largest. A way is any set of
allowances in the chosen proportions that comes to exactly the lock. The whole machine meets its limit
by the same rule.

**A draft's own rounding** can move a contribution a picometer off its proportion. They're rounded down, and
then the oldest are rounded up instead, until the rows come to exactly their lock or limit. So three
equal rows share 1.000 as 0.334, 0.333 and 0.333. Allowances that are that close to their proportions
count as being in them. Under a strong correction, or in a small part of a root sum, a picometer of the
total can be many picometers of a row's own allowance.

**Once a draft is applied, locking its figures moves nothing,** not even by rounding, so long as the
numbers and the draft's settings are the same. A draft can stop short of a lock or the limit, if its
free rows reach 10,000 nm, or if they cancel exactly or are corrected away, when they get today's
errors. The budget then also saves the allowances that the draft replaced, and the draft stands for as
long as those still lead to it.

Lengths go from 0 to 10,000 nm, to the picometer, and a finer entry is refused rather than rounded,
unless it's an imported error. Errors are rounded up, and room down. Before that, what a correction
leaves of a contribution is cut to whole femtometers, and past three stages in a row, to billionths of
the contribution. Those cuts add up, so a figure can pass the limit unseen: by 0.3 pm with 300 rows, or
by some 20 pm if they're all 10,000 nm under 12 stages. A group is scaled in whole picometers, from its
rows as they are before those cuts, so its room is as accurate as a contribution's however small its
error. Each kind of error that arrives from it is then cut to femtometers, so its room can be "None"
where only an exact cancellation would fit. A group whose error is under a femtometer, with the cuts or
without, counts as having none. A budget holds 300 rows, nested 12 deep, and 12 causes.

### Where the brief was open

- **Plain groups under different corrections.** Rules 1 and 3 disagree about a move from one to the
  other. Rule 3 wins, so the total changes, and the page says why.
- **Fixed errors have no sign,** so they never cancel. Give errors that do cancel a shared cause.
- **An allowance is a ceiling,** and a team that comes in under it cancels less of another's error.
  A draft follows rule 2, and warns if that could take the machine over its limit. Turn off "Count on
  shared errors canceling" for a draft that holds whatever the teams deliver, with the same signs.
- **Only the contributions' allowances protect the limit.** A group could keep its own allowance with
  a worse mix of errors, so "if every allowance were used" means every contribution's.

## Where the page could mislead you

- A draft gives a row with no estimate next to nothing, unless its allowance is locked. The page doesn't
  say when a draft stops short of the limit.
- "The machine fits, however far under its allowance any team comes" assumes that no error's sign flips.
- "Adds as" loses a minus sign on the way through Fixed or Random, so enter the sign again afterward.
- Round allowances doesn't warn when it takes a locked group's rows past the lock.
- A team's "Allowed" counts only its contributions, and not its groups' allowances. If you type "optics"
  as a team, it isn't the team Optics.
- In a sheet with semicolons between its cells, 1.200 is 1.2, and not 1200.

## What's proved

These hold for every budget that passes the check in the next section, for calculations that finish
without a panic. A machine "fits" if its overall error, rounded as described above, is within its limit.
The claims are in site/src/rules, where meaning.stet defines each figure with none of the code that it
judges.

- **Errors.** The overall error and each row's error follow the formula, with each contribution
  counted once, and the right share taken off by each stage that it passes. So does the figure for
  every allowance being used, in which a contribution with no allowance counts at today's error.
- **Moves.** A move changes only that row's place, and leaves a tree. The overall error is unchanged if
  the row or group has the same corrections above it as before, or none both before and after. A move
  is refused if the row is gone, its new place isn't a group, or a group would go inside itself. The
  check in the next section also refuses one that would nest rows more than 12 deep.
- **Corrections.** Changing a stage's correction leaves every contribution outside it as it was, and
  no correction enlarges an error or flips its sign. Setting a share, or deleting a row or a cause,
  leaves a stage's other shares alone.
- **Locks.** No edit on the page, and no draft, changes or unlocks a locked allowance. The exceptions
  are deleting that row or a group round it, its own lock button, opening another budget, Undo and
  Redo. The lock button changes no amount, and no other row. An edit that's added later and made
  through `workspace.change` has to prove that it keeps the locks of the rows that it leaves.
- **A contribution's room.** Every size from today's up to its room fits the limit, and no larger one
  does. If it's ample, every size up to 10,000 nm fits. If the row has to shrink or grow, the machine
  is over its limit today, and the size that's shown is the largest that fits.
- **A group's room.** It's "Ample" just when the machine fits today, and would with the group's own error
  at 10,000 nm. Where a figure is shown, the machine fits with the group grown or cut by that. A picometer
  more wouldn't fit, which isn't proved if the group has to grow or would pass 3,000,000 nm. Each answer is
  also right about whether the machine fits today. The sizes between today's and the one that's shown aren't
  covered. That the scaling in meaning.stet agrees with plain arithmetic is only tested.
- **Standings.** A row is marked "Over" just when its error is over its allowance. It's only marked
  plain "Within" if the machine fits today, and would if that one row used its whole allowance. For a
  group that has an error, that's checked on every call, by scaling it to its allowance, and one that
  doesn't fit reads "Exceeds room". In a machine that fits, a group with no error that isn't "Within" or
  "Over" exceeds its room by just the part of its allowance that wouldn't fit.
- **A draft fits.** If every contribution used its allowance in full, and all that's set aside were used
  too, the machine would be within its limit less the reserve, and each group within its allowance,
  locked or drafted. That all the unused part of a group's lock gets set aside is only tested.
- **There's a draft if nothing is locked.** A clash names the machine or a locked group, gives its true
  limit or lock, and reports a larger need. That this is what the locks come to is only tested.
- **A draft changes only allowances,** and the budget's record of those that the last draft replaced.
  When it saves that record, it has just the allowances that were there before.
- **A draft's worst case,** the figure that "the machine could reach", is never exceeded while every
  contribution stays at or under its allowance, with the same kind and sign. It counts what's set aside
  too.
- **Rounding the allowances** gives each open one the nearest figure with two significant digits or fewer:
  at or below it for a contribution, and at or above it for a group or correction. A contribution's never
  becomes zero. Nothing else changes, so neither does a locked or missing allowance, any error or the
  limit. The count is of just those that change, and a second rounding changes nothing.
- **Entries.** What a number field takes is within its bounds, and those are just what a budget can hold.
  That it's the number you typed is only tested.
- **An import does no harm,** whatever its sheet says. It deletes, moves and renames no row, and locks or
  unlocks none. It leaves alone locked allowances, existing rows' teams, corrections' shares, the causes,
  the limit and the draft's settings.
- **Apply does what the preview lists.** An existing row's kind, error or allowance changes just when
  that's in the preview's list, from and to the values there, and the rows that are added are just those
  listed. The overall error is the one that was foreseen. A preview is applied just when the budget is
  still the one that it was made for. Reading the sheet and drawing the lists are only tested.
- **Replacing a budget.** New, Open and a swap choose the replaced budget as the one to keep, unless
  it's untouched or is the one being opened. Which budgets count as untouched, and saving the kept one in
  the browser, are only tested.

## What's checked as it runs

- A file, saved data, an import and each change are checked for loops, missing rows or causes, and a record of a
  draft that names rows which the budget never had. What passes is proved to be a tree. That a fair
  budget passes, and that each edit leaves one that does, is only tested.

## What's only tested

- That no size would help a row whose room is "None", that a group with ample room fits at the sizes on the
  way to 10,000 nm, and that a group which has to grow can grow no further than is shown. These are tried
  against a plain model in floats, which shares none of the code. So are each row's error and room, and
  allowances at the edge of that room, with errors down to femtometers and large rows that cancel.
- That there's a draft when the free rows all cancel the one locked error that's over. That a draft
  uses up the limit and each lock unless it has to stop short, and keeps its proportions.
- That the machine fits if a locked group spends what's set aside for it on one of its own errors.
- That an applied draft keeps every figure, and never clashes, as its rows are locked in any order.
  That's tried on generated budgets and settings.
- That every row is listed, and the figures for teams and causes, the parts of the overall error, the
  charts and the spreadsheet.
- That a figure can be typed back as it's shown, and that a lock takes no figure after a refused entry.
- The keys for Undo and Redo, in each kind of field and control.
- How a sheet is read: which row a line belongs to, its figures and their rounding, its faults, and the
  rows of one team. Generated imports are compared with a plain model.
- That importing a budget's own download changes nothing, and nor does repeating an import. That's tried
  on generated budgets, with names made of slashes, quotes, separators and the sheet's own words.
- The rest of a preview: the ignored columns, the locks that are kept, the warnings, the rows that would
  need attention and the count of those that aren't mentioned.
- When Round allowances is disabled, and its notice: the figures that it's given, when it warns, and the
  count of locked allowances that were left unrounded.
- That a reload changes no figure and no draft, and loses neither budget, even if storage is full.
- Everything on the screen. Page tests read back the figures and drawings, and try mistyped entries,
  canceled drags, damaged files, two tabs, a phone's width and the largest budget.

## Stet's parts

The page uses the starter's look, tree_view, data_table, undo, tabs, menus, combobox, dialog,
toasts, tooltips, shortcuts, uploads and icons. These were left:

- data_table and sortable for the budget itself, since neither nests rows. It's a tree_view.
- diff_view for an import's preview, since it compares text and not figures. That has data_tables.
- panes, since the side panel has one good width, and the whole page scrolls.

The drawings are by hand, as there's no part for charts.
