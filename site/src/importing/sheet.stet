// Reads a CSV file into lines of cells. What those mean depends on the budget, and is left open.
import csv
import unicode
import ../rules/files { Unreadable }
import ../spreadsheet { Column, imported_columns }

// `number` is the one that a spreadsheet shows beside the line. A cell that's missing is empty.
pub data Line {
  number: Int,
  name: Text,
  inside: Text,
  team: Text,
  kind: Text,
  error: Text,
  allowance: Text,
  // Between commas, a 0,3 with no quotes falls into two cells, and moves all those after it.
  has_too_many_cells: Bool = false,
}

// `ignored` has the headings that aren't read, apart from empty ones and the download's own.
pub data Sheet { lines: List<Line>, ignored: List<Text>, separator: csv.Separator, has_kinds: Bool }

// Whether a comma in a figure is a decimal mark.
pub fn Sheet.takes_comma(self) -> Bool { @separator == ';' }

// A sheet that's typed by hand may have a name such as 12" wafer, or a space after each comma.
const leniency = csv.Leniency { quotes: :allow_bare, trim_around_quotes: true }

pub fn read(text: Str) -> Sheet fails Unreadable {
  unmarked = text.strip_prefix("\u{feff}") else text
  separator = separator_of(unmarked)
  repaired = csv.repair(unmarked, separator, leniency)
  var reader = csv.reader(repaired, separator)

  headings = read_headings(edit reader)
  if not headings.has(Column.row) { fail Unreadable { reason: "It has no “Row” heading." } }
  for column in imported_columns {
    if headings.count(it => it == column) > 1 {
      fail Unreadable { reason: "It has more than one “{column.heading}” heading." }
    }
  }

  ignored = strange_headings(reader.row)
  var lines = List<Line>()
  while read_row(edit reader) {
    lines.push(line_of(reader.row_number, reader.row, headings, separator))
  }

  Sheet { lines, ignored, separator, has_kinds: headings.has(Column.kind) }
}

// Only the headings decide on the separator, since names and figures can hold either one.
fn separator_of(text: Str) -> csv.Separator {
  if known_headings(text, ';') > known_headings(text, ',') { ';' } else { ',' }
}

fn known_headings(text: Str, separator: csv.Separator) -> Int {
  repaired = csv.repair(text, separator, leniency)
  var reader = csv.reader(repaired, separator)
  headings = read_headings(edit reader) catch _ { return 0 }

  headings.count(it => it is not none)
}

// The column that each cell of the first row heads, if it's one that's read.
fn read_headings(edit reader: csv.Reader) -> List<Column?> fails Unreadable {
  if not read_row(edit reader) { return [] }

  reader.row.map(cell => {
    imported_columns.first_where(it => unicode.name_key(it.heading) == unicode.name_key(cell))
  })
}

// One that's repeated is only given once.
fn strange_headings(row: [Text]) -> List<Text> {
  var seen = Set.of((spreadsheet.headings + [""]).map(unicode.name_key)), strange = List<Text>()
  for cell in row {
    if seen.add(unicode.name_key(cell)) { strange.push(unicode.trim(cell)) }
  }

  strange
}

// Goes on to the next row that has anything in it, or gives false if there's none.
fn read_row(edit reader: csv.Reader) -> Bool fails Unreadable {
  loop {
    has_row = reader.next() catch problem {
      fail Unreadable { reason: "On line {problem.line} of the file, {problem.kind.message()}." }
    }

    if not has_row { return false }
    if reader.row.any(cell => not unicode.trim(cell).is_empty()) { return true }
  }
}

fn line_of(number: Int, row: [Text], headings: [Column?], separator: csv.Separator) -> Line {
  cells = row.map(cell => Text(unicode.trim(csv.unescape_formula(cell))))

  Line {
    number,
    name: cell_at(cells, headings.find(Column.row)),
    inside: cell_at(cells, headings.find(Column.inside)),
    team: cell_at(cells, headings.find(Column.team)),
    kind: cell_at(cells, headings.find(Column.kind)),
    error: cell_at(cells, headings.find(Column.error)),
    allowance: cell_at(cells, headings.find(Column.allowance)),
    has_too_many_cells: separator == ',' and cells.size > headings.size,
  }
}

fn cell_at(cells: [Text], position: Size?) -> Text { cells.get(position else return "") else "" }
