# Sharing Out the Nanometers

An error budget for a precision machine, as a web page with no server. It adds fixed, random and
shared errors upward, shows how much room each row has, and hands the limit back down to teams as
allowances. It opens on an example scanner, whose figures are invented.

It's written in Stet, whose pages are experimental. It has only been tried in Chromium.

    stet run --watch    # serves it at http://127.0.0.1:8080
    stet prove          # proves the claims
    stet test           # runs the tests, which need Chromium
    stet release        # writes the site to site/dist

## Using it

- **Budget** is the tree. Add contributions, groups and corrections, select a row to edit it, and
  drag it to move it (or press Alt, Shift and an arrow). The panel draws how the overall error would
  change with the selected row.
- **Shared causes** shows each cause's contributions adding head to tail.
- **Teams** gathers each team's rows. A row with no team belongs to the team above it.
- **Draft allowances** shares out whatever isn't locked. Nothing changes until you apply the draft.

The budget is kept in the browser, and every change can be undone until you reload or another tab
changes it. Download gives a JSON file that Open reads back, or a spreadsheet.

## The rules

    overall error = Σ fixed + √( Σ random² + Σ over causes of (Σ signed errors of that cause)² )

1. Moving a contribution between plain groups never changes the overall error.
2. One cause's contributions add with their signs, wherever they are, before their net is treated as
   independent.
3. A correction affects only what's beneath it. It removes a share of the fixed errors, of the random
   ones, of one cause's, or of one named contribution, whose share then replaces that of its kind.
   Stages in a row each take their share of what's left.
4. A locked allowance stays exactly as entered. It has to be unlocked to be edited.

A row's **error** is what it hands upward: after its own correction, and before those above it. Its
**allowance** limits that same figure. Its **room to grow** is how far the figure can rise, with all
other rows unchanged, before the machine reaches its limit. A group grows by scaling all that's in it.

A **draft** scales the free contributions together until the limit is reached, less any reserve. A
locked group is shared out first among its own rows. Whatever they can't take up is set aside, as a
fixed error beside the group. An open group gets what its rows come to, or no allowance if that's over
10,000 nm. If the locks clash, there's no draft, and the page says where.

**Where a locked group's rows could meet its lock in more than one way,** they keep the allowances
that they have if those are one of the ways, and otherwise they get the largest. A way is any set of
allowances in the chosen proportions that comes to exactly the lock. The whole machine meets its limit
by the same rule.

**Rounding** can move a drafted contribution a picometer off its proportion. They're rounded down, and
then the oldest are rounded up instead, until the rows come to exactly their lock or limit. So three
equal rows share 1.000 as 0.334, 0.333 and 0.333. Allowances that are that close to their proportions
count as being in them. Under a strong correction, or in a small part of a root sum, a picometer of the
total can be many picometers of a row's own allowance.

**Once a draft is applied, locking its figures moves nothing,** not even by rounding, so long as the
numbers and the draft's settings are the same. A draft can stop short of a lock or the limit, if its
free rows cancel exactly, are corrected away or reach 10,000 nm. The budget then also saves the
allowances that the draft replaced, and the draft stands for as long as those still lead to it.

Lengths go from 0 to 10,000 nm, to the picometer, and a finer entry is refused rather than rounded.
Errors are rounded up, and room down. A budget holds 300 rows, nested 12 deep, and 12 causes.

### Where the brief was open

- **Plain groups under different corrections.** Rules 1 and 3 disagree about a move from one to the
  other. Rule 3 wins, so the total changes, and the page says why.
- **Fixed errors have no sign,** so they never cancel. Give errors that do cancel a shared cause.
- **An allowance is a ceiling,** and a team that comes in under it cancels less of another's error.
  A draft follows rule 2, and warns if that could take the machine over its limit. Turn off "Count on
  shared errors canceling" for a draft that holds whatever the teams deliver, with the same signs.
- **Only the contributions' allowances protect the limit.** A group could keep its own allowance with
  a worse mix of errors, so "if every allowance were used" means every contribution's.

## What's proved

These hold for every budget, for calculations that finish. The rules are in site/src/rules.

- A move changes only that row's place. If it's a contribution, and has the same corrections above it
  as before, the overall error is unchanged. Plain groups make no corrections. Moving a whole group is
  only tested.
- A list of errors is combined by the formula above, with the root rounded up. Gathering that list
  from the tree is only tested.
- Changing a stage's correction leaves every contribution outside it as it was, and no correction
  enlarges an error or flips its sign. That the right share comes off the rows beneath is only tested.
- A draft changes nothing but allowances and the record of those that it replaced, and never a locked
  one. Entering an allowance never changes a locked one, and locking or unlocking changes no amount.
  That the other edits leave them alone isn't proved.
- For a list of errors, the figure that doesn't count on cancellation is never exceeded by smaller
  errors of the same kinds and signs.

## What's checked as it runs

- A draft is added up again before it's shown, and isn't shown if it's over the limit less the reserve.
- A file, saved data and each change are checked for loops and missing rows or causes.

## What's only tested

- Each row's error and room, against a plain model in floats, on generated budgets.
- That a draft uses up the limit, keeps its proportions, and fits inside each locked group.
- That an applied draft keeps every figure, and never clashes, as its rows are locked in any order.
  That's tried on generated budgets and settings.
- Everything on the screen. Page tests read back the figures and drawings, and try mistyped entries,
  canceled drags, damaged files, two tabs, a phone's width and the largest budget.

## Stet's parts

The page uses the starter's look, tree_view, data_table, undo, tabs, menus, combobox, toasts,
tooltips, shortcuts, uploads and icons. These were left:

- data_table and sortable for the budget itself, since neither nests rows. It's a tree_view.
- dialog, since Undo reverses a deletion and nothing needs confirming.
- panes, since the side panel has one good width, and the whole page scrolls.

The drawings are by hand, as there's no part for charts.
