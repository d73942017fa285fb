import ../rules/example
import ../rules/files

fn cells(text: Str) -> List<Text> {
  read(text).lines.map(it => {
    "{it.number}|{it.name}|{it.inside}|{it.team}|{it.kind}|{it.error}|{it.allowance}"
  })
}

test "headings come in any order and case, and other columns are ignored" {
  text = "\u{feff}\"ALLOWANCE (NM)\",Notes, kind ,row,Error (nm),Team,inside\r\n1,x,Fixed, A ,2,T,G"
  expect cells(text) == ["2|A|G|T|Fixed|2|1"]
  expect cells("Row\nA") == ["2|A|||||"] and cells("Row,Kind") == []
}

test "lines are numbered as a spreadsheet's rows are, blank or not" {
  ending = each("\n", "\r\n", "\r")
  text = ["", ",", "Row,Kind", "\"Two\nlines\",Group", "", " , ", "Short"].join(ending)
  expect cells(text) == ["4|Two\nlines|||Group||", "7|Short|||||"]
}

test "the headings decide on the separator, and so on the decimal mark" {
  semicolons = "Row;Notes, if any, in short;Error (nm)\na, b, c;;0,5"
  expect cells(semicolons) == ["2|a, b, c||||0,5|"] and read(semicolons).takes_comma()
  commas = "Row,Error (nm)\na;b;c,1\nd;e;f,2"
  expect cells(commas) == ["2|a;b;c||||1|", "3|d;e;f||||2|"] and not read(commas).takes_comma()
  expect cells("\"Row\";\"Kind\"\n\"a\";\"b\"") == ["2|a|||b||"]
}

test "a name can have quotes, and loses the mark that kept it from being a formula" {
  expect cells("Row,Inside\n12\" wafer, \"a, b\"\n'-X slip,'s-Hertogenbosch")
    == ["2|12\" wafer|a, b||||", "3|-X slip|'s-Hertogenbosch||||"]
}

fn overfull(text: Str) -> List<Bool> { read(text).lines.map(it => it.has_too_many_cells) }

test "only between commas does a line have too many cells, and empty headings count" {
  expect overfull("Row,Error (nm)\nA,0,3\nB,0,a note\nC,0.5,7\nD,1,\n,,,\nE,1\nF")
    == [true, true, true, true, false, false]
  expect overfull("Row,Error (nm),\nA,1,") == [false]
  expect overfull("Row;Error (nm)\nA;0,3;7") == [false]

  // The sheet can't tell this from two figures.
  expect cells("Row,Error (nm),Allowance (nm)\nA,0,3") == ["2|A||||0|3"]
}

test "a file that isn't such a sheet is refused, and says why" {
  for text in ["", "Name,Kind\nA,Fixed", "Row\tKind\nA\tFixed", files.write(example.scanner())] {
    expect read(text) fails Unreadable { reason: "It has no “Row” heading." }
  }

  expect read("Row,Kind,kind") fails Unreadable { reason: "It has more than one “Kind” heading." }
  expect read("Row\nA\n\"B") fails Unreadable {
    reason: "On line 3 of the file, a quote isn't closed.",
  }
}
