// Lines the readings of a rate change up with its outputs.
//
// Time is counted in steps of the taps, so reading k is at `k * up`, and output n at `n * down`.
// Both are whole numbers, so nothing drifts. An output's window ends with the newest reading that
// its taps cover, and its phase is the number of the tap that falls on that reading.

import ./window { Count, Windows, usual_piece }

// What a signal is taken to be beyond its ends: silent, or held at its first and last readings.
pub type Ends = silent | held

// Where outputs and their taps lie among the readings. The taps reach this far to either side.
internal data Timing { up: Count, down: Count, reach: Size }

internal type Feed<T: Plain> {
  timing: Timing,
  ends: Ends,
  // One window ends at each reading. The next output's is the first that hasn't been used.
  windows: Windows<T>,
  pub readonly phase: Size,
  // `down` steps, as whole readings and what's left over.
  stride: Size,
  phase_stride: Size,
  // How many steps the next output's moment is before the first that can't be worked out yet.
  lead: i128,
  has_begun: Bool = false,
  // What follows the signal, if it ends now.
  after: T,
}

internal fn Feed.new(timing: Timing, window_size: Count, ends: Ends, silence: T) -> Feed<T> {
  Feed {
    timing,
    ends,
    windows: first_windows(timing, window_size, silence),
    phase: timing.reach % timing.up,
    stride: timing.down / timing.up,
    phase_stride: timing.down % timing.up,
    lead: -timing.reach,
    after: silence,
  }
}

fn first_windows<T: Plain>(timing: Timing, size: Count, before: T) -> Windows<T> {
  // Outputs can be too far apart to pay for moving a long window after each usual piece.
  var windows = Windows<T>.new(size, 1, before, room: max(size, usual_piece))
  windows.advance(timing.reach / timing.up)
  windows
}

// Adds the start of a piece, and returns how many readings that was. The outputs that are due have
// to be taken before more are added, or memory would grow with the piece.
internal fn Feed.add_part(edit self, piece: [T]) -> Count {
  require piece.size > 0

  part = piece.first_items(@windows.part_size())
  if @ends is :held {
    if not @has_begun { @windows = first_windows(@timing, @windows.size, part[0]) }
    @after = part[part.size - 1]
  }

  @windows.add(part)
  @has_begun = true
  @lead += i128(part.size) * @timing.up
  part.size
}

// Makes every output due whose moment is before the next reading's would have been.
internal fn Feed.end(edit self) {
  @windows.add(List.filled(@timing.reach.ceil_div(@timing.up), @after))
  @lead += @timing.reach
}

internal inline fn Feed.is_due(self) -> Bool { @lead > 0 }

// The readings for the next output, oldest first.
internal inline fn Feed.window(self) -> [T] { @windows.upcoming()[..@windows.size] }

// Moves on to the output after this one.
internal inline fn Feed.advance(edit self) {
  phase = @phase + @phase_stride
  carry = Int(phase >= @timing.up)
  @phase = phase - carry * @timing.up
  @windows.advance(@stride + carry)
  @lead -= @timing.down
}
