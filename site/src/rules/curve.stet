// How the overall error would change with one row's error, as points to draw.
import ./budget { Budget }
import ./report { Line }
import ./room
import ./totals
import ./units { Nm }

const segments = 48

pub data Sample { own: Nm, overall: Nm }

// The samples run from zero to a little past the row's error, its ceiling and its allowance.
// There are none for a group that has nothing to scale.
pub fn samples(budget: Budget, line: Line) -> List<Sample> {
  growth = room.growth_of(budget, totals.feeds(budget, none), line.id) else return []
  first = growth.least_change()
  reach = Nm.units(max(line.extent().units * 5 / 4, 4))
  width = min(reach, growth.greatest_change() - first)

  List.filled_by(segments + 1, i => {
    own = Nm.units(width.units * i / segments)
    Sample { own, overall: units.rounded_up(growth.femtometers_if_grown(first + own)) }
  })
}
