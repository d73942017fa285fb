// Reads the numbers that people type. A point is always the decimal mark, and nothing separates
// thousands, so a figure from the page means the same in every language.
import unicode
import ./units { Amount, Nm, Percent, Share, SignedAmount }

// The numbers that a field takes.
pub data Bounds<D> { low: D, high: D }

pub const amounts: Bounds<Nm> = Bounds { low: 0, high: 10_000 }
pub const signed_amounts: Bounds<Nm> = Bounds { low: -10_000, high: 10_000 }
pub const shares: Bounds<Percent> = Bounds { low: 0, high: 100 }

// Each field takes just what a budget can hold there.
claim every it: Nm { amounts.has(it) == (Amount.of(it) is not none) }
claim every it: Nm { signed_amounts.has(it) == (SignedAmount.of(it) is not none) }
claim every it: Percent { shares.has(it) == (Share.of(it) is not none) }

fn Bounds.has<D: Decimal>(self, number: D) -> Bool { @low.units <= number.units <= @high.units }

// With `takes_comma`, a comma is a decimal mark too.
pub fn read<D: Decimal>(typed: Str, bounds: Bounds<D>, takes_comma: Bool) -> D? {
  claim if result is some(number) { bounds.has(number) }

  number = try D.read(plainly(typed, takes_comma))

  if bounds.has(number) { number } else { none }
}

// A length from a spreadsheet, to the nearest picometer. A negative one may have come to zero.
pub data Figure { nearest: SignedAmount, is_rounded: Bool, is_negative: Bool }

pub type BadFigure = not_a_number | out_of_range

// Halves go away from zero. This works on the digits, since a float would miss some of the halves.
pub fn read_figure(written: Str, takes_comma: Bool) -> Figure fails BadFigure {
  plain = plainly(written, takes_comma).lower_ascii()
  (signed, power) = plain.cut('e')
  (whole, fraction) = (signed.strip_prefix("-") else signed.strip_prefix("+") else signed).cut('.')
  digits = "{whole}{fraction else ""}"
  exponent = (power else "0").to_int() else fail BadFigure.not_a_number
  if digits.is_empty() or not digits.bytes.all(it => it.is_digit()) { fail BadFigure.not_a_number }
  if not -999 <= exponent <= 999 { fail BadFigure.out_of_range }

  // With zeros added at both ends, the digits can be cut after the one that counts picometers.
  point = whole.size + exponent + Nm.places
  padded = "0".repeat(max(1 - point, 1)) + digits + "0".repeat(max(point + 1 - digits.size, 0))
  (coarse, fine) = (padded[..max(point + 1, 1)], padded[max(point + 1, 1)..])
  picometers = coarse.to_int() else fail BadFigure.out_of_range
  is_rounded = fine.bytes.any(it => it != '0')
  if (picometers, is_rounded) > (units.max_picometers, false) { fail BadFigure.out_of_range }

  size = Nm.units(if fine[0] >= '5' { picometers + 1 } else { picometers })
  is_negative = signed.starts_with("-") and (picometers > 0 or is_rounded)

  Figure { nearest: if is_negative { -size } else { size }, is_rounded, is_negative }
}

fn plainly(typed: Str, takes_comma: Bool) -> Text {
  var plain = ""
  for char in unicode.trim(typed).chars { plain.add(respelled(char, takes_comma)) }

  plain
}

// The page writes a true minus sign, and some keyboards have their own digits and point.
fn respelled(char: Char, takes_comma: Bool) -> Text {
  if unicode.digit_value(char) is some(digit) { return "{digit}" }
  if unicode.is_default_ignorable(char) { return "" }

  match char {
    '−' | '－' => "-"
    '٫' | '．' => "."
    ',' if takes_comma => "."
    else => "{char}"
  }
}
