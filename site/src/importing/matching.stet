// Finds the row that each line of a sheet belongs to, or the group that it adds one to.
import unicode { name_key }
import ../rules/budget { Budget }
import ../rules/units { Id }
import ../wording
import ./cells { Values }
import ./sheet { Line, Sheet }

// Where a new row goes. `added` has the position of the match that adds its group.
pub type Place = top | row(Id) | added(Size)

pub type Target = existing(Id) | new(Place) | unclear

// A match with no flaws has a kind, and a target that's clear.
pub data Match { line: Line, target: Target, values: Values }

// A row is known by its Inside and its name, and a group by its whole path.
type Path = List<Text>
type Address = (Path, Text)
type RowsByAddress = Map<Address, List<Id>>

pub fn matches(budget: Budget, from: Sheet, takes_allowances: Bool) -> List<Match> {
  rows = budget.order.group_by(id => {
    address(wording.path(budget, budget.rows[id].parent), budget.rows[id].name)
  })

  var found = lines_to_read(budget, rows, from, takes_allowances).map(line => {
    match_line(budget, line, rows_for(line, rows), from.takes_comma())
  })

  place_new_rows(budget, edit found)
  mark_repeats(edit found)
  found
}

fn address(inside: Str, name: Str) -> Address { (path(inside), name_key(name)) }

// A name can have " / " in it too, so a path is cut at every slash between any spaces. Doubling the
// space lets two such slashes share one, so a path's parts are always those of its names in turn.
fn path(written: Str) -> Path {
  spaced = unicode.split_where(written, char => char.is_space() or char == '\u{feff}').join(" ")

  " {spaced} ".replace("/ ", "/  ").split_text(" / ").list().map(name_key)
}

fn rows_for(line: Line, rows: RowsByAddress) -> List<Id> {
  rows.get(address(line.inside, line.name)) else []
}

// Every line is read, apart from the machine's and those with nothing in the columns that are read.
// One with too many cells is read whatever it seems to hold, since its cells may be out of place.
fn lines_to_read(
  budget: Budget,
  rows: RowsByAddress,
  from: Sheet,
  takes_allowances: Bool,
) -> List<Line> {
  machine = Set.of(machine_lines(budget, rows, from).map(it => it.number))

  from.lines
    .map(it => Line { ..it, allowance: if takes_allowances { it.allowance } else { "" } })
    .filter(it => it.has_too_many_cells or not (is_blank(it) or machine.has(it.number)))
}

fn is_blank(line: Line) -> Bool {
  [line.name, line.inside, line.team, line.kind, line.error, line.allowance].join("") == ""
}

// The download has a line for the whole machine, which is no row of the budget.
fn machine_lines(budget: Budget, rows: RowsByAddress, from: Sheet) -> List<Line> {
  // If the Kind column was taken out, only its name tells the machine's line from a new row.
  if not from.has_kinds {
    return from.lines.filter(it => has_title(budget, it) and rows_for(it, rows).is_empty())
  }

  marked = from.lines.filter(it => is_whole_machine(it.kind) and not it.has_too_many_cells)
  if not budget.causes.any((_, name) => is_whole_machine(name)) { return marked }

  // A cause is called "Whole machine" too, and the lines of its rows have to be read.
  if marked.first_where(it => has_title(budget, it)) is some(first) { [first] } else { [] }
}

fn is_whole_machine(kind: Str) -> Bool { name_key(kind) == name_key(wording.whole_machine) }

fn has_title(budget: Budget, line: Line) -> Bool {
  line.inside.is_empty() and name_key(line.name) == name_key(budget.title)
}

// `ids` are the rows that the line fits. A new row stays at the top until all the groups are known.
fn match_line(budget: Budget, line: Line, ids: [Id], takes_comma: Bool) -> Match {
  if line.has_too_many_cells { return overfull(line, ids) }

  match ids {
    [id] => Match {
      line,
      target: :existing(id),
      values: cells.read(budget, line, budget.rows[id].kind, takes_comma),
    }
    [] if line.name.is_empty() => unclear(line, "Its Row is empty.")
    [] => Match { line, target: :new(:top), values: cells.read(budget, line, none, takes_comma) }
    else => unclear(line, "It fits {ids.size} rows of the budget. Give those different names.")
  }
}

// Its figures may be out of place, so they aren't read. It may be a new group that other lines
// need.
fn overfull(line: Line, ids: [Id]) -> Match {
  reason = "It has too many cells. Between commas, write each figure with a decimal point."
  target: Target = if ids.is_empty() and not line.name.is_empty() { :new(:top) } else { :unclear }

  Match { line, target, values: Values { flaws: [reason] } }
}

fn unclear(line: Line, reason: Str) -> Match {
  Match { line, target: :unclear, values: Values { flaws: [reason] } }
}

fn place_new_rows(budget: Budget, edit found: List<Match>) {
  groups = groups_by_path(budget, found)
  for edit it in found {
    if it.target is not :new(_) or it.line.inside.is_empty() { continue }

    inside = "The Inside “{it.line.inside}”"
    match groups.get(path(it.line.inside)) else [] {
      [place] => it.target = :new(place)
      [] => it.values.flaws.push("{inside} isn't the whole path of a group or a correction.")
      else => it.values.flaws.push("{inside} fits several groups. Give those different names.")
    }
  }
}

// A line whose own Kind is at fault counts as a group, and a repeated one counts once, so that the
// lines inside them aren't blamed too.
fn groups_by_path(budget: Budget, found: [Match]) -> Map<Path, List<Place>> {
  var groups = Map<Path, List<Place>>(), seen = Set<Address>()
  for id, row in budget.rows {
    if row.can_hold_rows() {
      groups.get_or_insert(path(wording.path(budget, id)), []).push(:row(id))
    }
  }

  for at, it in found {
    (inside, name) = (it.line.inside, it.line.name)
    if it.target is not :new(_) or it.values.kind is some(:contribution(_)) { continue }
    if not seen.add(address(inside, name)) { continue }

    whole = if inside.is_empty() { path(name) } else { path(inside) + path(name) }
    groups.get_or_insert(whole, []).push(:added(at))
  }

  groups
}

fn mark_repeats(edit found: List<Match>) {
  clear = List.filled_by(found.size, at => at).filter(at => found[at].target is not :unclear)
  for _, same in clear.group_by(at => address(found[at].line.inside, found[at].line.name)) {
    [first, second, ..] = same else continue
    for at in same {
      other = found[if at == first { second } else { first }].line.number
      found[at].values.flaws.push("Line {other} is for the same row.")
    }
  }
}
