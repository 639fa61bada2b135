// How a stream's windows and its method keep up with its signal.

part of integer

// True if the windows are cut from the signal, after the silence that comes before it.
spec fn follows(windows: Windows<i16>, signal: [i16]) -> Bool {
  windows.stream.size == windows.size - 1 + signal.size
    and every i, sample in windows.stream { sample == sample_at(signal, i - (windows.size - 1)) }
}

spec fn Method.is_ready(self, taps: Taps, windows: Windows<i16>, signal: [i16]) -> Bool {
  has_whole_windows = windows.size == taps.values.size and windows.overrun >= rows.single_overrun
  match self {
    :adjacent(eights, single) => has_whole_windows
      and eights.taps == taps
      and single.taps == taps
      and windows.step == 1
      and windows.overrun >= rows.batch_overrun(1)
    :close(fours, single) => has_whole_windows
      and fours.taps == taps
      and single.taps == taps
      and windows.step == fours.spacing
      and windows.overrun >= rows.batch_overrun(fours.spacing)
    :apart(single) => has_whole_windows and single.taps == taps
    :distant(distant) => distant.taps == taps
      and distant.spacing == windows.step
      and distant.window_size == windows.size
      and distant.is_at(signal, windows.used.value * windows.step)
  }
}

proof fn windows_are_the_signals(
  out: [i32],
  before: [i32],
  taps: Taps,
  samples: [i16],
  signal: [i16],
  now: Int,
  step: Int,
  count: Int,
) {
  spec size = taps.values.size

  require step >= 1, rows.has_outputs(out, before, taps, samples, step, count)
  require model.shows(samples, signal, now + 1 - size, (count - 1) * step + size)

  claim appends(out, before, taps, signal, now, step, count)

  prove every i in before.size..out.size {
    out[i] == model.output(taps, signal, now + (i - before.size) * step)
  } by {
    number = i - before.size
    unfold rows.window_output(taps, samples, step, number)
  }
}
