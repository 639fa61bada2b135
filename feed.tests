import random
import ./plain

// Each output's phase and window.
fn take_due(edit feed: Feed<Int>, edit out: List<(Int, List<Int>)>) {
  while feed.is_due() {
    out.push((feed.phase, copy feed.window()))
    feed.advance()
  }
}

fn push(edit feed: Feed<Int>, piece: [Int], edit out: List<(Int, List<Int>)>) {
  var at = 0
  while at < piece.size {
    at += feed.add_part(piece[at..])
    take_due(edit feed, edit out)
  }
}

test "three outputs for two readings, worked by hand" {
  var feed = Feed<Int>.new(Timing { up: 3, down: 2, reach: 2 }, 2, :held, 0)
  var out = List<(Int, List<Int>)>()
  push(edit feed, [7, 8], edit out)
  expect out == [(2, [7, 7]), (1, [7, 8])]
  feed.end()
  take_due(edit feed, edit out)
  expect out[2..] == [(0, [8, 8])]
}

test "each output is due as soon as its newest reading has come, and has its window" (seed: u32) {
  var rng = random.new(seed)
  (up, down, reach) = (rng.between(1, 7), rng.between(1, 20), rng.below(1 << rng.below(7)))
  (size, ends) = (rng.between(1, 9), each(Ends.all))
  signal = List.filled_by(rng.below(1 << rng.below(12)), k => k + 1)

  var feed = Feed<Int>.new(Timing { up, down, reach }, size, ends, 0)
  var out = List<(Int, List<Int>)>(), pushed = 0
  for piece in plain.pieces(edit rng, signal) {
    push(edit feed, piece, edit out)
    pushed += piece.size
    expect out.size == max(pushed * up - reach, 0).ceil_div(down)
  }

  feed.end()
  take_due(edit feed, edit out)
  expect out.size == (signal.size * up).ceil_div(down)
  for n, (phase, window) in out {
    newest = (n * down + reach) / up
    expect newest * up + phase == n * down + reach
    expect window
      == List.filled_by(size, i => plain.reading(signal, ends, newest + 1 - size + i, 0))
  }
}

test "the largest ratios don't overflow" {
  huge = 1 << 56
  (up, down, count) = each((1, huge, 1), (huge - 1, huge, 3000), (huge, huge - 1, 3001))
  var feed = Feed<Int>.new(Timing { up, down, reach: 5 }, 1, :silent, 0)
  var out = List<(Int, List<Int>)>()
  push(edit feed, List.filled(3000, 1), edit out)
  feed.end()
  take_due(edit feed, edit out)
  expect out.size == count
}

test "a long signal needs no more memory than a short one, even in one piece" {
  (up, down) = each((3, 2), (1, 5000))
  var feed = Feed<Int>.new(Timing { up, down, reach: 10 }, 21, each(Ends.all), 0)
  var out = List<(Int, List<Int>)>()
  push(edit feed, List.filled(20_000, 1), edit out)
  _ = feed.add_part(List.filled(20_000, 1))
  expect feed.windows.upcoming().size <= 21 + usual_piece
}
