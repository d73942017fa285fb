fn only_fixed(fixed: Int) -> Tally { Tally { fixed, random_squared: 0, nets: [] } }

fn only_net(net: Int) -> Tally { Tally { fixed: 0, random_squared: 0, nets: [net] } }

test "a narrow range is found wherever it is" (bottom: u16, width: u8) {
  found = largest_fitting(0, 100_000, 0, width, x => only_fixed((x - bottom).abs()))
  expect found == Int(bottom) + width
  expect largest_fitting(0, 100_000, 0, width, x => only_fixed((x - bottom).abs() + 256)) is none
}

test "the lowest of some wide steps is found, though most neighbors tie" {
  for width in 1..40 {
    for high in width..width * 4 {
      lowest = high / width
      expect largest_fitting(0, high + width, 0, 0, x => only_fixed((x / width - lowest).abs()))
        == (lowest + 1) * width - 1
    }
  }
}

test "whatever the widths of the steps, the search finds what trying every point does" (
  widths: List<u8>,
  bottom: u8,
) {
  heights = List
    .filled_by(widths.size + 1, i => i)
    .flat_map(i => List.filled(1 + (widths.get(i) else 0) % 8, i - bottom % (widths.size + 1)))
  found = largest_fitting(0, heights.size - 1, 0, 0, x => only_net(heights[x]))
  expect found == heights.find_last_where(height => height == 0)
}
