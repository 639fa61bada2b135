import random
import ./plain

fn take_ready(edit windows: Windows<u8>, edit out: List<List<u8>>) {
  count = windows.ready()
  for n in 0..count {
    out.push(copy windows.upcoming()[n * windows.step..][..windows.size])
  }

  windows.advance(count)
}

test "a window ends at every nth sample, whatever the pieces" (
  pieces: List<List<u8>>,
  a: u8,
  b: u8,
) {
  (size, step) = (1 + Int(a % 9), 1 + Int(b % 12))
  var windows = Windows<u8>.new(size, step, 0), out = List<List<u8>>()
  for piece in pieces {
    windows.add(piece)
    take_ready(edit windows, edit out)
  }

  samples = pieces.flatten()
  expect out.size == samples.size.ceil_div(step)
  for n, window in out {
    expect window == List.filled_by(size, i => samples.get(n * step - (size - 1) + i) else 0)
  }
}

test "a long stream needs no more memory than a short one" {
  var windows = Windows<u8>.new(10, each(1, 7, 1 << 56), 0), out = List<List<u8>>()
  for _ in 0..2000 {
    windows.add([1, 2, 3])
    take_ready(edit windows, edit out)
    expect windows.buffer.size == 10 - 1 + usual_piece
  }
}

test "windows are whole across moves of the buffer, and have room after them" (seed: u32) {
  var rng = random.new(seed)
  (size, step, overrun) = (rng.between(1, 40), 20 + rng.below(2 << rng.below(12)), rng.below(99))
  var windows = Windows<u8>.new(size, step, 0, overrun), out = List<List<u8>>()
  samples = List.filled_by(5000, _ => u8.wrap(rng.next()))
  for piece in plain.pieces(edit rng, samples) {
    windows.add(piece)
    if windows.ready() > 0 {
      expect windows.upcoming().size >= (windows.ready() - 1) * step + size + overrun
    }

    take_ready(edit windows, edit out)
  }

  padded = List.filled(size - 1, u8(0)) + samples
  expect out == List.filled_by(samples.size.ceil_div(step), n => copy padded[n * step..][..size])
}
