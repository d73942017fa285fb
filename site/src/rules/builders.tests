// Short ways to write a budget in a test.
import ./budget { Allowance, Budget, Contribution, Kind, Row }
import ./corrections { Correction, Target }
import ./units { Amount, Id, Share }

pub const heat = 901
pub const pressure = 902

// The rows get the ids 1, 2, 3 and so on.
pub fn budget_of(limit: Amount, rows: [Row]) -> Budget {
  var made = Budget { title: "Test", limit, next_id: 1000 }
  made.causes[heat] = "Heat"
  made.causes[pressure] = "Pressure"
  for i, row in rows {
    made.rows[i + 1] = Row {
      ..row,
      name: if row.name.is_empty() { "Row {i + 1}" } else { row.name },
    }

    made.order.push(i + 1)
  }

  made
}

pub fn fixed(size: Amount) -> Row { row_of(:contribution(Contribution { source: :fixed, size })) }

pub fn random(size: Amount) -> Row {
  row_of(:contribution(Contribution { source: :random, size }))
}

pub fn plus(cause: Id, size: Amount) -> Row {
  row_of(:contribution(Contribution { source: :shared(cause, :plus), size }))
}

pub fn minus(cause: Id, size: Amount) -> Row {
  row_of(:contribution(Contribution { source: :shared(cause, :minus), size }))
}

pub fn group() -> Row { row_of(:group) }

pub fn stage(shares: [(Target, Share)]) -> Row {
  row_of(:stage(Correction { shares: Map.of(shares, it => it) }))
}

pub fn inside(parent: Id, row: Row) -> Row { Row { ..row, parent } }

pub fn allowed(allowance: Allowance, row: Row) -> Row { Row { ..row, allowance } }

fn row_of(kind: Kind) -> Row { Row { name: "", kind } }
