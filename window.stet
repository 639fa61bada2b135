// Cuts an integer stream into the windows of samples that its outputs are made from.

pub type Count = Size where it >= 1

internal spec data Total { value: Int }

// Any piece up to this size fits in the buffer that a stream starts with.
internal const usual_piece = 1024

// Window number n is the `size` samples from position `n * step` of the stream. The stream begins
// with enough silence that the first window ends at the first real sample.
internal type Windows<T: Plain> {
  pub readonly size: Count,
  pub readonly step: Count,
  // The latest samples are in `buffer[..end]`. At least `overrun` stale ones follow them, so that
  // vector code can read past the end.
  buffer: List<T>,
  end: Size,
  pub readonly overrun: Size,
  silence: T,
  // Where the next window begins in the buffer. It's past `end` while samples are being skipped.
  start: Int,
  pub readonly stream: ProofOnly<List<T>>,
  pub readonly used: ProofOnly<Total>,
}
  claim @end + @overrun <= @buffer.size
  claim @end <= @stream.size and identical(@buffer[..@end], @stream[@stream.size - @end..])
  claim @start >= 0 and @stream.size - @end + @start == @used.value * @step

// There's `room` for that many samples before the latest window has to be moved.
internal fn Windows.new(
  size: Count,
  step: Count,
  silence: T,
  overrun: Size = 0,
  room: Size = usual_piece,
) -> Windows<T> {
  claim result.size == size
    and result.step == step
    and result.used.value == 0
    and result.overrun == overrun
  claim result.stream.size == size - 1 and every x in result.stream { identical(x, silence) }

  Windows {
    size,
    step,
    buffer: List.filled(size - 1 + room + overrun, silence),
    end: size - 1,
    overrun,
    silence,
    start: 0,
    stream: proof_only(List.filled(size - 1, silence)),
    used: proof_only(Total { value: 0 }),
  }
}

// How many samples to add at a time, so that they and their outputs stay in the processor's cache.
internal fn Windows.part_size(self) -> Count { usual_piece * min(@step, 8) }

internal fn Windows.add(edit self, piece: [T]) {
  claim identical(@stream, old @stream + piece) and @used == old @used
  claim @size == old @size and @step == old @step and @overrun == old @overrun

  // Waiting until the buffer is full keeps a tiny piece from moving a whole window.
  if @end + piece.size + @overrun > @buffer.size {
    spent = min(@start, @end)
    if spent > 0 { @buffer.copy_items(spent, 0, @end - spent) }
    (@start, @end) = (@start - spent, @end - spent)
    @buffer.grow_to(@end + piece.size + @overrun, @silence)
  }

  @buffer[@end..@end + piece.size].copy_from(piece)
  @end += piece.size
  @stream = proof_only(@stream + piece)
}

// How many whole windows haven't been used yet.
internal fn Windows.ready(self) -> Size {
  claim if result > 0 { (@used.value + result - 1) * @step + @size <= @stream.size }
  claim (@used.value + result) * @step + @size > @stream.size

  spare = @end - @size - @start
  if spare < 0 { 0 } else { spare / @step + 1 }
}

// The samples from the start of the next window on, and then the stale ones.
internal fn Windows.upcoming(self) -> [T] {
  proved require @ready() > 0
  spec known = @stream[@used.value * @step..]
  claim result.size >= known.size + @overrun and identical(result[..known.size], known)

  @buffer[@start..]
}

// Marks this many windows as used.
internal fn Windows.advance(edit self, count: Size) {
  claim @used.value == old @used.value + count and identical(@stream, old @stream)
  claim @size == old @size and @step == old @step and @overrun == old @overrun

  @start += count * @step
  @used = proof_only(Total { value: @used.value + count })
}
