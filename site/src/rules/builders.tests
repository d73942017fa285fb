// Short ways to write a budget in a test.
import ./budget { Allowance, Budget, Contribution, Kind, Row }
import ./corrections { Correction, Target }
import ./units { Amount, Id, Nm, Share }

pub const heat = 901
pub const pressure = 902

// The rows get the ids 1, 2, 3 and so on.
pub fn budget_of(limit: Amount, rows: [Row]) -> Budget {
  var made = Budget { title: "Test", limit, next_id: 1000 }
  made.causes[heat] = "Heat"
  made.causes[pressure] = "Pressure"
  for i, row in rows {
    made.rows[i + 1] = Row {
      ..row,
      name: if row.name.is_empty() { "Row {i + 1}" } else { row.name },
    }

    made.order.push(i + 1)
  }

  made
}

pub fn fixed(size: Amount) -> Row { row_of(:contribution(Contribution { source: :fixed, size })) }

pub fn random(size: Amount) -> Row {
  row_of(:contribution(Contribution { source: :random, size }))
}

pub fn plus(cause: Id, size: Amount) -> Row {
  row_of(:contribution(Contribution { source: :shared(cause, :plus), size }))
}

pub fn minus(cause: Id, size: Amount) -> Row {
  row_of(:contribution(Contribution { source: :shared(cause, :minus), size }))
}

pub fn group() -> Row { row_of(:group) }

pub fn stage(shares: [(Target, Share)]) -> Row {
  row_of(:stage(Correction { shares: Map.of(shares, it => it) }))
}

pub fn inside(parent: Id, row: Row) -> Row { Row { ..row, parent } }

pub fn allowed(allowance: Allowance, row: Row) -> Row { Row { ..row, allowance } }

// Puts the whole machine under one stage, which removes these shares of fixed, random and heat.
pub fn corrected_by(take it: Budget, shares: (Share, Share, Share)) -> Budget {
  for _, edit row in it.rows { row.parent = row.parent else 999 }
  it.rows[999] = stage([(:fixed, shares.0), (:random, shares.1), (:cause(heat), shares.2)])
  it.order.push(999)
  it
}

fn row_of(kind: Kind) -> Row { Row { name: "", kind } }

type Thousandths = Int where 0 <= it <= 5000

// `contribution` picks any one in the budget, whether or not it's beneath the stage.
type Aim = fixed | random | cause(is_heat: Bool) | contribution(u8)

type Shape =
  | fixed
  | random
  | shared(is_heat: Bool, is_plus: Bool)
  | group
  | stage(Share, Share, Share)
  | aimed_stage(List<(Aim, Share)>)

// What a generated budget is made from. `place` picks one of the groups that come before the row.
pub type Sketch {
  shape: Shape,
  size: Thousandths,
  place: u8,
  allowance: Thousandths?,
  is_locked: Bool,
}

pub fn sketched(limit: Amount, sketches: [Sketch]) -> Budget {
  var rows = List<Row>()
  var places: List<Id?> = [none]
  for i, sketch in sketches[..min(sketches.size, 14)] {
    parent = places[sketch.place % places.size]
    row = Row { ..shaped(sketch), parent, allowance: allowance_in(sketch) }
    if row.can_hold_rows() { places.push(i + 1) }
    rows.push(row)
  }

  var made = budget_of(limit, rows)
  contributions = made.order.filter(id => not made.rows[id].can_hold_rows())
  for id, edit row in made.rows {
    :aimed_stage(aims) = sketches[id - 1].shape else continue
    shares = aims.filter_map(((aim, share)) => (try target_of(aim, contributions), share))
    row.kind = stage(shares).kind
  }

  made
}

fn target_of(aim: Aim, contributions: [Id]) -> Target? {
  match aim {
    :fixed => Target.fixed
    :random => Target.random
    :cause(is_heat) => Target.cause(if is_heat { heat } else { pressure })
    :contribution(_) if contributions.is_empty() => none
    :contribution(pick) => Target.contribution(contributions[pick % contributions.size])
  }
}

fn shaped(sketch: Sketch) -> Row {
  size = Nm.units(sketch.size)
  match sketch.shape {
    :fixed => fixed(size)
    :random => random(size)
    :shared(is_heat, is_plus) => {
      cause = if is_heat { heat } else { pressure }
      if is_plus { plus(cause, size) } else { minus(cause, size) }
    }
    :group => group()
    :stage(a, b, c) => stage([(:fixed, a), (:random, b), (:cause(heat), c)])
    :aimed_stage(_) => stage([])
  }
}

fn allowance_in(sketch: Sketch) -> Allowance {
  amount = Nm.units(sketch.allowance else return :unset)
  if sketch.is_locked { :locked(amount) } else { :open(amount) }
}
