fn expect_windows<width>(window_size: Count, step: Count, outputs: Count) {
  var planes = Planes<Int, width>.new(window_size, step, outputs, -1)
  planes.fill(List.filled_by((outputs - 1) * step + window_size, i => i), outputs)
  for output in 0..outputs {
    for tap in 0..window_size {
      at = planes.offsets[tap / width] + output * width + tap % width
      expect planes.items[at] == output * step + tap
    }
  }
}

test "each output finds each sample of its window" {
  for groups in 1..=6 {
    for step in 1..=14 {
      for outputs in 1..=4 {
        expect_windows<1>(groups, step, outputs)
        expect_windows<2>(2 * groups, step, outputs)
      }
    }
  }
}
