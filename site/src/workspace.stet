// The budget that's open, and the row that's selected.
import ./rules/example
import ./rules/report
import ./rules/units { Id }

pub var budget = example.scanner()
pub live lines = report.lines(@budget)

var selected_id: Id? = none
pub live selected = @lines.first_where(line => @selected_id == line.id)

pub fn select(id: Id?) { @selected_id = id }
