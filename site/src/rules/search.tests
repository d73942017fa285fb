fn only_fixed(fixed: Int) -> Tally { Tally { fixed, random_squared: 0, nets: [] } }

test "a narrow range is found wherever it is" (bottom: u16, width: u8) {
  found = largest_fitting(0, 100_000, 0, width, x => only_fixed((x - bottom).abs()))
  expect found == Int(bottom) + width
  expect largest_fitting(0, 100_000, 0, width, x => only_fixed((x - bottom).abs() + 256)) is none
}

test "the lowest of some wide steps is found, though most neighbors tie" {
  for width in 1..40 {
    for high in width..width * 4 {
      lowest = high / width
      expect largest_fitting(0, high + width, 0, 0, x => only_fixed((x / width - lowest).abs()))
        == (lowest + 1) * width - 1
    }
  }
}
