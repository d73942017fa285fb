// The overall error taken apart, and laid out as a figure.
//
// Independent errors meet at right angles, so they're drawn as a fan of right triangles, each
// standing on the hypotenuse of the one before. The last hypotenuse is their root sum of squares.
// It lies along the axis, and the fixed errors carry straight on from its end.
import ./budget { Budget }
import ./combining { Source }
import ./meaning
import ./proofs/sums
import ./totals
import ./units { Nm }

// All the random errors together, or one cause's net.
pub data Leg { source: Source, length: Nm }

pub data Breakdown { legs: List<Leg>, independent: Nm, fixed: Nm, total: Nm }

// The legs come longest first, which keeps the fan narrow.
pub fn of(budget: Budget) -> Breakdown {
  claim result.total.units == meaning.error(budget, none).ceil_div(1000)
  claim result.independent + result.fixed == result.total

  tally = totals.tally(budget, none)
  proof sums.tally_gives_error(tally, :signed, meaning.terms(budget, none), budget.causes.keys())
  var legs: List<Leg> = [
    Leg { source: :random, length: units.rounded_up(combining.root(tally.random_squared)) },
  ]
  for i, cause in budget.causes.keys() {
    net = tally.nets[i]
    source = Source.shared(cause, if net < 0 { :minus } else { :plus })
    legs.push(Leg { source, length: units.rounded_up(net.abs()) })
  }

  legs.sort_by(leg => -leg.length.units)

  // The fixed part takes up the rounding, so that the two parts that are shown add up exactly.
  total = units.rounded_up(tally.error())
  independent = units.rounded_up(tally.error() - tally.fixed)

  Breakdown { legs, independent, fixed: total - independent, total }
}

// In nanometers, with y pointing up.
pub data Point { x: F64, y: F64 }
pub data Edge { leg: Leg, from: Point, to: Point }

// The outer edge of the fan, from the origin round to the axis. A leg of zero has no edge.
pub fn fan(legs: [Leg]) -> List<Edge> {
  drawn = legs.filter(leg => leg.length > 0)
  var corners = List<(F64, F64)>(), radius = 0.0, angle = 0.0
  for leg in drawn {
    length = units.as_float(leg.length)
    angle += length.atan2(radius)
    radius = length.hypot(radius)
    corners.push((radius, angle))
  }

  var edges = List<Edge>(), from = Point { x: 0.0, y: 0.0 }
  for i, (distance, turned) in corners {
    to = Point { x: distance * (angle - turned).cos(), y: distance * (angle - turned).sin() }
    edges.push(Edge { leg: drawn[i], from, to })
    from = to
  }

  edges
}
