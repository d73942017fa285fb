// The budget's figures as CSV, to send round the teams.
import csv
import ./rules/budget { Budget }
import ./rules/report { Line }
import ./rules/totals
import ./rules/units { Nm }
import ./wording

const headings: List<Text> = [
  "Row", "Inside", "Team", "Kind", "Error (nm)", "Room to grow (nm)", "Allowance (nm)", "Locked",
  "Standing",
]

pub fn write(budget: Budget) -> Text {
  var out = csv.Writer.for_people(',')
  out.write_row(headings)
  out.write_row(machine_cells(budget))
  for line in report.lines(budget) { out.write_row(cells(budget, line)) }

  // Without this mark, Excel doesn't read the file as UTF-8.
  "\u{feff}{out.take_text()}"
}

fn machine_cells(budget: Budget) -> List<Text> {
  error = totals.overall_error(budget)
  spare = budget.limit - error
  standing = wording.standing(if spare < 0 { :over(-spare) } else { :within(spare) })

  [budget.title, "", "", "Whole machine", "{error}", "{spare}", "{budget.limit}", "", standing]
}

fn cells(budget: Budget, line: Line) -> List<Text> {
  error: Nm = if line.row.kind is :contribution(it) { it.signed_size() } else { line.error }

  // A number would read as room to spare, which a row that has to grow doesn't have.
  room = match line.room {
    :spare(more) => "{more}"
    :excess(less) => "{-less}"
    else => wording.room(line.room)
  }

  [
    line.row.name,
    budget.groups_above(line.id).reversed().map(id => budget.rows[id].name).join(" / "),
    line.team,
    wording.kind(budget, line.row.kind),
    "{error}",
    room,
    line.row.allowance.amount().map(amount => "{amount}") else "",
    if line.row.allowance is :locked(_) { "Yes" } else { "" },
    wording.standing(line.standing),
  ]
}
