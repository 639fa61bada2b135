// Cuts a stream into the windows of samples that its outputs are made from.
//
// This is the only place that sees where one piece of the input ends and the next begins.

pub type Count = Size where it >= 1

spec data Total { value: Int }

// Window number n is the `size` samples from position `n * step` of the stream. The stream begins
// with enough silence that the first window ends at the first real sample.
internal type Windows<T: Plain> {
  pub readonly size: Count,
  pub readonly step: Count,
  kept: List<T>,
  // Where the next window begins in `kept`. It's past the end while samples are being skipped.
  start: Int,
  stream: ProofOnly<List<T>>,
  used: ProofOnly<Total>,
}
  claim @kept.size <= @stream.size and identical(@kept[..], @stream[@stream.size - @kept.size..])
  claim @start >= 0 and @stream.size - @kept.size + @start == @used.value * @step

internal fn Windows.new(size: Count, step: Count, silence: T) -> Windows<T> {
  claim result.size == size and result.step == step and result.used.value == 0
  claim result.stream.size == size - 1 and every x in result.stream { identical(x, silence) }

  kept = List.filled(size - 1, silence)
  Windows {
    size,
    step,
    stream: proof_only(kept),
    kept,
    start: 0,
    used: proof_only(Total { value: 0 }),
  }
}

// How many samples to add at a time, so that they and their outputs stay in the processor's cache.
internal fn Windows.part_size(self) -> Count { 512 * min(@step, 16) }

internal fn Windows.add(edit self, piece: [T]) {
  claim identical(@stream, old @stream + piece) and @used == old @used
  claim @size == old @size and @step == old @step

  // Waiting until half of the list is spent keeps a tiny piece from moving a whole window.
  spent = min(@start, @kept.size)
  if spent >= @kept.size - spent {
    @kept.remove_range(0, spent)
    @start -= spent
  }

  @kept.extend(piece)
  @stream = proof_only(@stream + piece)
}

// How many whole windows haven't been used yet.
internal fn Windows.ready(self) -> Size {
  claim if result > 0 { (@used.value + result - 1) * @step + @size <= @stream.size }
  claim (@used.value + result) * @step + @size > @stream.size

  spare = @kept.size - @size - @start
  if spare < 0 { 0 } else { spare / @step + 1 }
}

// The samples from the start of the next window on.
internal fn Windows.upcoming(self) -> [T] {
  require @ready() > 0
  claim identical(result, @stream[@used.value * @step..])

  @kept[@start..]
}

// Marks this many windows as used.
internal fn Windows.advance(edit self, count: Size) {
  claim @used.value == old @used.value + count and identical(@stream, old @stream)
  claim @size == old @size and @step == old @step

  @start += count * @step
  @used = proof_only(Total { value: @used.value + count })
}
