import ../wording

test "a figure reads back however the page writes it" (
  length: SignedAmount,
  share: Share,
  takes_comma: Bool,
) {
  expect read("{length}", signed_amounts, takes_comma) == length
  expect read(wording.signed(length), signed_amounts, takes_comma) == length
  expect read("{length.abs()}", amounts, takes_comma) == length.abs()
  expect read("{share}", shares, takes_comma) == share
}

test "a comma is a decimal mark, or else it's refused" (length: SignedAmount) {
  typed = "{length}".replace(".", ",")
  expect read(typed, signed_amounts, true) == length and read(typed, signed_amounts, false) is none
}

test "nothing separates thousands, and nothing is rounded" {
  for typed in [
    "1.650,5",
    "1,650.5",
    "1.000.0",
    "1 650",
    "1\u{202f}650",
    "1’650",
    "١٬٦٥٠",
    "0.4755",
    "",
  ] {
    expect read(typed, amounts, true) is none and read(typed, amounts, false) is none
  }

  expect read("99.95", shares, false) is none
}

test "other keyboards' digits are read, and so is a pasted figure with space round it" {
  for typed in ["-١٫٥", "－１．５", "\u{a0}\u{200e}-1.5 "] {
    expect read(typed, signed_amounts, false) == -1.5
  }
}
