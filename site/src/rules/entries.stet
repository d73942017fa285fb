// Reads the numbers that people type. A point is always the decimal mark, and nothing separates
// thousands, so a figure from the page means the same in every language.
import unicode
import ./units { Amount, Nm, Percent, Share, SignedAmount }

// The numbers that a field takes.
pub data Bounds<D> { low: D, high: D }

pub const amounts: Bounds<Nm> = Bounds { low: 0, high: 10_000 }
pub const signed_amounts: Bounds<Nm> = Bounds { low: -10_000, high: 10_000 }
pub const shares: Bounds<Percent> = Bounds { low: 0, high: 100 }

// Each field takes just what a budget can hold there.
claim every it: Nm { amounts.has(it) == (Amount.of(it) is not none) }
claim every it: Nm { signed_amounts.has(it) == (SignedAmount.of(it) is not none) }
claim every it: Percent { shares.has(it) == (Share.of(it) is not none) }

fn Bounds.has<D: Decimal>(self, number: D) -> Bool { @low.units <= number.units <= @high.units }

// With `takes_comma`, a comma is a decimal mark too.
pub fn read<D: Decimal>(typed: Str, bounds: Bounds<D>, takes_comma: Bool) -> D? {
  claim if result is some(number) { bounds.has(number) }

  var plain = ""
  for char in unicode.trim(typed).chars { plain.add(respelled(char, takes_comma)) }
  number = try D.read(plain)

  if bounds.has(number) { number } else { none }
}

// The page writes a true minus sign, and some keyboards have their own digits and point.
fn respelled(char: Char, takes_comma: Bool) -> Text {
  if unicode.digit_value(char) is some(digit) { return "{digit}" }
  if unicode.is_default_ignorable(char) { return "" }

  match char {
    '−' | '－' => "-"
    '٫' | '．' => "."
    ',' if takes_comma => "."
    else => "{char}"
  }
}
