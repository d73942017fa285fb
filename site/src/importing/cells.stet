// Reads a line's Kind, Error and Allowance, and says what's wrong with them.
import unicode { name_key }
import ../rules/budget { Budget, Contribution, Kind }
import ../rules/corrections { Correction }
import ../rules/entries { Figure }
import ../rules/units { Amount }
import ../wording
import ./sheet { Line }

// `kind` is what the row would be, with its error. It's none if the Kind cell has a flaw.
pub data Values {
  kind: Kind? = none,
  is_rounded: Bool = false,
  allowance: Amount? = none,
  flaws: List<Text> = [],
}

data Flaw { reason: Text }

// `current` is what the line's row is today, or none for a new row.
pub fn read(budget: Budget, line: Line, current: read Kind?, takes_comma: Bool) -> Values {
  var values = Values {}
  take_kind(edit values, budget, line, current, takes_comma) catch flaw {
    values.flaws.push(flaw.reason)
  }

  values.allowance = allowance_in(line.allowance, takes_comma) catch flaw {
    values.flaws.push(flaw.reason)
    none
  }

  values
}

fn take_kind(
  edit values: Values,
  budget: Budget,
  line: Line,
  current: read Kind?,
  takes_comma: Bool,
) {
  kind = kind_named(budget, line.kind, current)
  values.kind = kind
  :contribution(own) = kind else return
  is_signed = own.source is :shared(_, _)
  no_sign = "A {wording.kind(budget, kind)} error can't be negative"

  if line.error.is_empty() {
    :contribution(was) = (current else fail flaw("A new contribution needs an Error.")) else return
    if was.signed_size() < 0 and not is_signed {
      fail flaw("{no_sign}, so it needs an Error in place of {wording.signed(was.signed_size())}.")
    }

    return
  }

  figure = figure_in("Error", line.error, takes_comma)
  if figure.is_negative and not is_signed { fail flaw("{no_sign}, as {line.error} is.") }

  values.kind = Kind.contribution(own.with_signed_size(figure.nearest))
  values.is_rounded = figure.is_rounded
}

// A contribution keeps the size that it has, and its sign if the new kind has one.
fn kind_named(budget: Budget, written: Str, current: read Kind?) -> Kind {
  if written.is_empty() { return current else fail flaw("A new row needs a Kind.") }

  key = name_key(written)
  fitting = kinds_for(budget, current).filter(it => name_key(wording.kind(budget, it)) == key)
  if fitting.count(it => it.cause() is not none) > 1 {
    fail flaw("The Kind “{written}” fits several causes. Rename one of them.")
  }

  // A cause may be called Fixed or Group, and the download of such a row still means what it is.
  if current is some(it) and name_key(wording.kind(budget, it)) == key { return it }

  named = fitting.first() else fail flaw(
    "The Kind “{written}” isn't Fixed, Random, Group, Correction or one of the budget's causes."
  )
  if fitting.size > 1 {
    fail flaw("The Kind “{written}” is also a cause's name. Rename the cause.")
  }

  if current is some(it) and not (it is :contribution(_) and named is :contribution(_)) {
    fail flaw("This row is a {noun(it)}, and an import can't turn it into a {noun(named)}.")
  }

  named
}

fn kinds_for(budget: Budget, current: read Kind?) -> List<Kind> {
  own = if current is some(:contribution(it)) {
    it
  } else {
    Contribution { source: :fixed, size: 0 }
  }

  sources = budget.sources(own.source.sign())

  sources.map(source => Kind.contribution(Contribution { ..own, source }))
    + [Kind.group, Kind.stage(Correction {})]
}

table noun(kind: Kind) -> Str {
  :contribution(_) => "contribution"
  :group           => "group"
  :stage(_)        => "correction"
}

fn allowance_in(written: Str, takes_comma: Bool) -> Amount? {
  if written.is_empty() { return none }

  figure = figure_in("Allowance", written, takes_comma)
  if figure.is_negative {
    fail flaw("An allowance can't be negative, as {written} is.")
  }

  if figure.is_rounded {
    fail flaw("The Allowance {written} is finer than a picometer.")
  }

  figure.nearest.abs()
}

fn figure_in(column: Str, written: Str, takes_comma: Bool) -> Figure {
  entries.read_figure(written, takes_comma) catch problem {
    fail flaw(match problem {
      :out_of_range => "The {column} {written} is out of range. A length can be up to 10000 nm."
      :not_a_number if written.has(',') and not takes_comma =>
        "The {column} “{written}” isn't a number. Between commas, the decimal mark is a point."
      :not_a_number => "The {column} “{written}” isn't a number."
    })
  }
}

fn flaw(reason: Str) -> Flaw { Flaw { reason } }
