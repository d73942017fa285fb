// The budget's figures as CSV, to send round the teams.
import csv
import ./rules/budget { Budget }
import ./rules/report { Line }
import ./rules/totals
import ./rules/units { Nm }
import ./wording

// The columns in the order in which they're written, and whether Import reads each one back.
pub table Column | heading: Str        | is_imported: Bool {
  row            | "Row"               | true
  inside         | "Inside"            | true
  team           | "Team"              | true
  kind           | "Kind"              | true
  error          | "Error (nm)"        | true
  room           | "Room to grow (nm)" | false
  allowance      | "Allowance (nm)"    | true
  locked         | "Locked"            | false
  standing       | "Standing"          | false
}

pub const headings: List<Text> = Column.all.map(it => Text(it.heading))
pub const imported_columns: List<Column> = Column.all.filter(it => it.is_imported)

// The columns ahead of the figures hold names, in which a point stays a point.
const name_columns = 4

pub fn write(budget: Budget, uses_comma: Bool) -> Text {
  rows = [headings, machine_cells(budget)] + report.lines(budget).map(line => cells(budget, line))
  lines = rows.map(row => if uses_comma { with_decimal_commas(row) } else { guarded(row, ',') })

  // Without this mark, Excel doesn't read the file as UTF-8.
  "\u{feff}{lines.join("")}"
}

// A line in which no cell can run as a formula.
fn guarded(row: [Text], separator: csv.Separator) -> Text {
  var out = csv.Writer.for_people(separator)
  out.write_row(row)
  out.take_text()
}

// A spreadsheet that writes a decimal comma expects semicolons between the cells.
fn with_decimal_commas(row: [Text]) -> Text {
  names = row[..name_columns]
  respelled = names + row[name_columns..].map(cell => cell.replace(".", ","))

  // The writer quotes a whole line if it has a comma anywhere, which the figures don't call for.
  are_plain = guarded(names, ';') == "{names.join(";")}\r\n"

  if are_plain { "{respelled.join(";")}\r\n" } else { guarded(respelled, ';') }
}

fn machine_cells(budget: Budget) -> List<Text> {
  error = totals.overall_error(budget)
  spare = budget.limit - error
  standing = wording.standing(if spare < 0 { :over(-spare) } else { :within(spare) })

  [
    budget.title,
    "",
    "",
    wording.whole_machine,
    "{error}",
    "{spare}",
    "{budget.limit}",
    "",
    standing,
  ]
}

fn cells(budget: Budget, line: Line) -> List<Text> {
  error: Nm = if line.row.kind is :contribution(it) { it.signed_size() } else { line.error }

  // A number would read as room to spare, which a row that has to grow doesn't have.
  room = match line.room {
    :spare(more) => "{more}"
    :excess(less) => "{-less}"
    else => wording.room(line.room)
  }

  [
    line.row.name,
    wording.path(budget, line.row.parent),
    line.team,
    wording.kind(budget, line.row.kind),
    "{error}",
    room,
    line.row.allowance.amount().map(amount => "{amount}") else "",
    if line.row.allowance is :locked(_) { "Yes" } else { "" },
    wording.standing(line.standing),
  ]
}
