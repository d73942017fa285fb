// The words for a budget's figures, wherever they're shown.
import ./rules/budget { Budget, Kind }
import ./rules/combining { Source }
import ./rules/corrections { Target }
import ./rules/report { Line, Standing }
import ./rules/room { Room }
import ./rules/units { Nm }

// Always has a sign, unless it's zero.
pub fn signed(length: Nm) -> Text {
  if length < 0 { "−{length.abs()}" } else if length > 0 { "+{length}" } else { "{length}" }
}

// A shared error is shown with its sign.
pub fn directed(from: Source, size: Nm) -> Text {
  match from {
    :shared(_, :plus) => signed(size)
    :shared(_, :minus) => signed(-size)
    :fixed | :random => "{size}"
  }
}

pub fn error(line: Line) -> Text {
  if line.row.kind is :contribution(it) { directed(it.source, it.size) } else { "{line.error}" }
}

pub fn source(budget: Budget, it: Source) -> Text {
  match it {
    :fixed => "Fixed"
    :random => "Random"
    :shared(cause, _) => budget.causes[cause]
  }
}

pub fn kind(budget: Budget, it: Kind) -> Text {
  match it {
    :contribution(own) => source(budget, own.source)
    :group => "Group"
    :stage(_) => "Correction"
  }
}

pub fn target(budget: Budget, it: Target) -> Text {
  match it {
    :fixed => "Fixed errors"
    :random => "Random errors"
    :cause(id) => "{budget.causes[id]} errors"
    :contribution(id) => "“{budget.rows[id].name}”"
  }
}

pub fn room(it: Room) -> Text {
  match it {
    :spare(more) => "{more}"
    :ample => "Ample"
    :excess(less) => "Cut {less}"
    :counterweight(_) => "Must grow"
    :out_of_reach => "None"
    :nothing_to_scale => "—"
  }
}

pub fn standing(it: Standing) -> Text {
  match it {
    :no_allowance => "No allowance"
    :within(_) => "Within"
    :over(by) => "Over by {by}"
    :beyond_room(_) => "Exceeds room"
  }
}
