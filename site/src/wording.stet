// The words for a budget's figures, wherever they're shown.
import ./rules/budget { Budget, Kind }
import ./rules/combining { Source }
import ./rules/corrections { Target }
import ./rules/entries { Bounds }
import ./rules/report { Line, Standing }
import ./rules/room { Room }
import ./rules/units { Id, Nm }

// The Kind of the spreadsheet's line for the overall error.
pub const whole_machine = "Whole machine"

// What stands in a table where there's no figure to show.
pub const no_figure = "—"

pub fn listed(items: [Text]) -> Text {
  if items.size < 2 { return items.join("") }
  last = items.size - 1

  "{items[..last].join(", ")} and {items[last]}"
}

// Always has a sign, unless it's zero.
pub fn signed(length: Nm) -> Text {
  if length < 0 { "−{length.abs()}" } else if length > 0 { "+{length}" } else { "{length}" }
}

// A shared error is shown with its sign.
pub fn directed(from: Source, size: Nm) -> Text {
  match from {
    :shared(_, :plus) => signed(size)
    :shared(_, :minus) => signed(-size)
    :fixed | :random => "{size}"
  }
}

pub fn error(of: Kind, size: Nm) -> Text {
  if of is :contribution(it) { directed(it.source, size) } else { "{size}" }
}

pub fn allowance(amount: Nm?) -> Text { amount.map(it => "{it}") else no_figure }

pub fn source(budget: Budget, it: Source) -> Text {
  match it {
    :fixed => "Fixed"
    :random => "Random"
    :shared(cause, _) => budget.causes[cause]
  }
}

pub fn kind(budget: Budget, it: Kind) -> Text {
  match it {
    :contribution(own) => source(budget, own.source)
    :group => "Group"
    :stage(_) => "Correction"
  }
}

// A group's name after those of the groups round it. It's empty for the top level.
pub fn path(budget: Budget, group: Id?) -> Text {
  budget.groups_from(group).reversed().map(id => budget.rows[id].name).join(" / ")
}

pub fn target(budget: Budget, it: Target) -> Text {
  match it {
    :fixed => "Fixed errors"
    :random => "Random errors"
    :cause(id) => "{budget.causes[id]} errors"
    :contribution(id) => "“{budget.rows[id].name}”"
  }
}

pub fn verdict(total: Nm, limit: Nm) -> Text {
  if total > limit { "{total - limit} nm over the limit" } else { "{limit - total} nm to spare" }
}

pub fn room(it: Room) -> Text {
  match it {
    :spare(more) => "{more}"
    :ample => "Ample"
    :excess(less) => "Cut {less}"
    :counterweight(_) => "Must grow"
    :out_of_reach => "None"
    :nothing_to_scale => no_figure
  }
}

pub fn standing(it: Standing) -> Text {
  match it {
    :no_allowance => "No allowance"
    :within(_) => "Within"
    :over(by) => "Over by {by}"
    :beyond_room(_) => "Exceeds room"
    :no_room(_) => "Within, no room"
  }
}

pub fn about_room(line: Line) -> Text {
  ceiling = line.ceiling else line.error

  match line.room {
    :spare(more) => "It can grow by {more} nm, to {ceiling}, before the machine reaches its limit."
    :ample if line.row.can_hold_rows() =>
      "The machine would still fit with this row’s own error at 10000 nm, the largest allowance."
    :ample =>
      "It could grow until a contribution reached 10000 nm, and the machine would still fit."
    :excess(less) =>
      "Cutting it by {less} nm, to {ceiling}, would bring the machine within its limit."
    :counterweight(_) => "It cancels other errors, so the machine would fit if it grew far enough, to at most {ceiling} nm."
    :out_of_reach =>
      "The machine is over its limit, and no change to this row alone would mend that."
    :nothing_to_scale => "It hands up no error, so there’s nothing to scale."
  }
}

pub fn about_standing(line: Line) -> Text? {
  match line.standing {
    :no_allowance => none
    :within(margin) | :no_room(margin) => "It’s {margin} nm inside its allowance."
    :over(by) => "It’s {by} nm over its allowance."
    :beyond_room(by) => "Its allowance is {by} nm more than the machine has room for."
  }
}

pub fn what_to_enter<D: Decimal>(bounds: Bounds<D>, takes_comma: Bool) -> Text {
  low = bounds.low.text().without_trailing_zeros()
  high = bounds.high.text().without_trailing_zeros()
  decimals = match D.places {
    1 => "one decimal"
    3 => "three decimals"
    else => "{D.places} decimals"
  }

  mark = if takes_comma { "a point or a comma" } else { "a point" }

  "Enter a number from {low} to {high}, with up to {decimals} after {mark}."
}
