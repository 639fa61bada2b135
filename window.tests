fn take_ready(edit windows: Windows<u8>, edit out: List<List<u8>>) {
  count = windows.ready()
  for n in 0..count {
    out.push(copy windows.upcoming()[n * windows.step..][..windows.size])
  }

  windows.advance(count)
}

test "a window ends at every nth sample, whatever the pieces" (
  pieces: List<List<u8>>,
  a: u8,
  b: u8,
) {
  (size, step) = (1 + Int(a % 9), 1 + Int(b % 12))
  var windows = Windows<u8>.new(size, step, 0), out = List<List<u8>>()
  for piece in pieces {
    windows.add(piece)
    take_ready(edit windows, edit out)
  }

  samples = pieces.flatten()
  expect out.size == samples.size.ceil_div(step)
  for n, window in out {
    expect window == List.filled_by(size, i => samples.get(n * step - (size - 1) + i) else 0)
  }
}

test "a long stream needs no more memory than a short one" {
  var windows = Windows<u8>.new(10, each(1, 7, 1 << 56), 0), out = List<List<u8>>()
  for _ in 0..1000 {
    windows.add([1, 2, 3])
    take_ready(edit windows, edit out)
    expect windows.kept.size <= 2 * 10 + 3
  }
}
