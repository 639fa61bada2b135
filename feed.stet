// Lines the readings of a rate change up with its outputs.
//
// Time is counted in steps of the taps, so reading k is at `k * up`, and output n at `n * down`.
// Both are whole numbers, so nothing drifts. An output's window ends with the newest reading that
// its taps cover, and its phase is the number of the tap that falls on that reading.

import ./model
import ./rate_model { due_count, final_count, reading_at }
import ./window { Count, Total, Windows, usual_piece }

// What a signal is taken to be beyond its ends: silent, or held at its first and last readings.
pub type Ends = silent | held

// Where outputs and their taps lie among the readings. The taps reach this far to either side.
internal data Timing { up: Count, down: Count, reach: Size }

internal type Feed<T: Plain> {
  pub readonly timing: Timing,
  pub readonly ends: Ends,
  // One window ends at each reading. The next output's is the first that hasn't been used.
  windows: Windows<T>,
  pub readonly phase: Size,
  // `down` steps, as whole readings and what's left over.
  stride: Size,
  phase_stride: Size,
  // How many steps the next output's moment is before the first that can't be worked out yet.
  lead: i128,
  has_begun: Bool = false,
  // What follows the signal, if it ends now.
  after: T,
  // For claims: every reading that has been added, and the number of the next output.
  pub readonly signal: ProofOnly<List<T>>,
  pub readonly next: ProofOnly<Total>,
  pub readonly silence: ProofOnly<T>,
  has_ended: ProofOnly<Bool>,
}
  claim @windows.step == 1 and @windows.overrun == 0
  claim @stride * @timing.up + @phase_stride == @timing.down and @phase_stride < @timing.up
  // There's no drift.
  claim @windows.used.value * @timing.up + @phase == @next.value * @timing.down + @timing.reach
    and @phase < @timing.up
  claim @lead
    == @signal.size * @timing.up
      - @next.value * @timing.down
      - if @has_ended { 0 } else { @timing.reach }
  claim @next.value >= 0 and (@next.value == 0 or @lead + @timing.down > 0)
  claim @has_begun == (@signal.size > 0)
    and identical(@after, reading_at(@signal, @ends, @silence, @signal.size))
  claim @windows.stream.size
    == @windows.size
      - 1
      + @signal.size
      + if @has_ended { @timing.reach.ceil_div(@timing.up) } else { 0 }
  claim every i, reading in @windows.stream {
    identical(reading, reading_at(@signal, @ends, @silence, i + 1 - @windows.size))
  }

internal spec fn Feed.window_size(self) -> Count { @windows.size }

// True if more readings may come, and every output that's due has been taken.
internal spec fn Feed.is_waiting(self) -> Bool { not @has_ended and @lead <= 0 }

// How many outputs are due, with those that have been taken.
internal spec fn Feed.due(self) -> Int {
  if @has_ended { final_count(@timing, @signal.size) } else { due_count(@timing, @signal.size) }
}

internal spec fn Feed.is_set_like(self, other: Feed<T>) -> Bool {
  @timing == other.timing
    and @ends == other.ends
    and identical(@silence, other.silence)
    and @window_size() == other.window_size()
}

// True if only outputs have been taken since `other`.
internal spec fn Feed.follows(self, other: Feed<T>) -> Bool {
  @is_set_like(other) and identical(@signal, other.signal) and @has_ended == other.has_ended
}

internal fn Feed.new(timing: Timing, window_size: Count, ends: Ends, silence: T) -> Feed<T> {
  claim result.timing == timing and result.window_size() == window_size and result.ends == ends
  claim identical(result.silence, silence) and result.signal.size == 0 and result.is_waiting()
  claim result.next.value == due_count(timing, 0)

  Feed {
    timing,
    ends,
    windows: first_windows(timing, window_size, silence),
    phase: timing.reach % timing.up,
    stride: timing.down / timing.up,
    phase_stride: timing.down % timing.up,
    lead: -timing.reach,
    after: silence,
    signal: proof_only([]),
    next: proof_only(Total { value: 0 }),
    silence: proof_only(silence),
    has_ended: proof_only(false),
  }
}

fn first_windows<T: Plain>(timing: Timing, size: Count, before: T) -> Windows<T> {
  // Outputs can be too far apart to pay for moving a long window after each usual piece.
  var windows = Windows<T>.new(size, 1, before, room: max(size, usual_piece))
  windows.advance(timing.reach / timing.up)
  windows
}

// Adds the start of a piece, and returns how many readings that was. The outputs that are due have
// to be taken before more are added, or memory would grow with the piece.
internal fn Feed.add_part(edit self, piece: [T]) -> Count {
  proved require piece.size > 0 and @is_waiting()
  claim result <= piece.size and identical(@signal, old @signal + piece[..result])
  claim @is_set_like(old self) and @next == old @next and not @has_ended

  part = piece.first_items(@windows.part_size())
  if @ends is :held {
    if not @has_begun { @windows = first_windows(@timing, @windows.size, part[0]) }
    @after = part[part.size - 1]
  }

  @windows.add(part)
  @has_begun = true
  @lead += i128(part.size) * @timing.up
  @signal = proof_only(@signal + part)
  part.size
}

// Makes every output due whose moment is before the next reading's would have been.
internal fn Feed.end(edit self) {
  proved require @is_waiting()
  claim @is_set_like(old self) and @next == old @next and @has_ended
  claim identical(@signal, old @signal)

  @windows.add(List.filled(@timing.reach.ceil_div(@timing.up), @after))
  @lead += @timing.reach
  @has_ended = proof_only(true)
}

internal inline fn Feed.is_due(self) -> Bool {
  claim result == (@next.value < @due()) and @next.value <= @due()

  @lead > 0
}

// The readings for the next output, oldest first.
internal inline fn Feed.window(self) -> [T] {
  proved require @is_due()
  spec newest = rate_model.newest(@timing, @next.value)
  claim result.size == @window_size() and @phase == rate_model.phase(@timing, @next.value)
  claim every i, reading in result {
    identical(reading, reading_at(@signal, @ends, @silence, newest + 1 - result.size + i))
  }

  @windows.upcoming()[..@windows.size]
}

// Moves on to the output after this one.
internal inline fn Feed.advance(edit self) {
  proved require @is_due()
  claim @follows(old self) and @next.value == old @next.value + 1

  phase = @phase + @phase_stride
  carry = Int(phase >= @timing.up)
  @phase = phase - carry * @timing.up
  @windows.advance(@stride + carry)
  @lead -= @timing.down
  @next = proof_only(Total { value: @next.value + 1 })
}
