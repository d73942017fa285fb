import ../wording

test "a figure reads back however the page writes it" (
  length: SignedAmount,
  share: Share,
  takes_comma: Bool,
) {
  expect read("{length}", signed_amounts, takes_comma) == length
  expect read(wording.signed(length), signed_amounts, takes_comma) == length
  expect read("{length.abs()}", amounts, takes_comma) == length.abs()
  expect read("{share}", shares, takes_comma) == share
}

test "a comma is a decimal mark, or else it's refused" (length: SignedAmount) {
  typed = "{length}".replace(".", ",")
  expect read(typed, signed_amounts, true) == length and read(typed, signed_amounts, false) is none
}

test "nothing separates thousands, and nothing is rounded" {
  for typed in [
    "1.650,5",
    "1,650.5",
    "1.000.0",
    "1 650",
    "1\u{202f}650",
    "1’650",
    "١٬٦٥٠",
    "0.4755",
    "",
  ] {
    expect read(typed, amounts, true) is none and read(typed, amounts, false) is none
  }

  expect read("99.95", shares, false) is none
}

test "other keyboards' digits are read, and so is a pasted figure with space round it" {
  for typed in ["-١٫٥", "－１．５", "\u{a0}\u{200e}-1.5 "] {
    expect read(typed, signed_amounts, false) == -1.5
  }
}

fn nearest(written: Str) -> Text {
  figure = read_figure(written, true) catch problem { return problem.name }

  if figure.is_rounded { "{figure.nearest} rounded" } else { "{figure.nearest}" }
}

test nearest {
  "0,5"                      => "0.500"
  " +.5000000 "              => "0.500"
  "−12."                     => "-12.000"
  "-0.2495"                  => "-0.250 rounded"
  "0.2495"                   => "0.250 rounded"
  "0.2494999999999999999999" => "0.249 rounded"
  "1.0005"                   => "1.001 rounded"
  "0.30000000000000004"      => "0.300 rounded"
  "5E-04"                    => "0.001 rounded"
  "5e-5"                     => "0.000 rounded"
  "9e-999"                   => "0.000 rounded"
  "1.2E+02"                  => "120.000"
  "9999.9995"                => "10000.000 rounded"
  "-10000"                   => "-10000.000"
  "10000.0001"               => "out_of_range"
  "1e30"                     => "out_of_range"
  "1e9223372036854775807"    => "out_of_range"
  "1.650,5"                  => "not_a_number"
  "--1"                      => "not_a_number"
  "0.5 nm"                   => "not_a_number"
  "1e"                       => "not_a_number"
  "."                        => "not_a_number"
}

test "a figure is negative even if it rounds to zero, but minus zero isn't" {
  expect read_figure("-0.0001", false).is_negative and not read_figure("-0.000", false).is_negative
}

type Fine = Int where -10_000_000_000 <= it <= 10_000_000_000

test "a figure goes to the nearest picometer, wherever its point is" (femtometers: Fine) {
  size = femtometers.abs()
  sign = if femtometers < 0 { "-" } else { "" }
  expected = Figure {
    nearest: Nm.units((size + 500) / 1000 * femtometers.sign()),
    is_rounded: size % 1000 != 0,
    is_negative: femtometers < 0,
  }

  expect read_figure("{sign}{size / 1_000_000}.{(size % 1_000_000).zero_pad(6)}", false) == expected
  expect read_figure("{femtometers}e-6", false) == expected
  expect read_figure("{sign}.{size.zero_pad(12)}E6", false) == expected
}
