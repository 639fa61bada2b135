// Lays samples out so that what neighboring outputs need for one tap is side by side in memory,
// however far apart their windows are.
//
// The taps are taken in groups of `width`. Plane r holds the groups of samples that begin at r,
// r + step, r + 2 * step and so on. With a step of 3 and a width of 2, the planes are
//
//     0 1  3 4  6 7 ...
//     1 2  4 5  7 8 ...
//     2 3  5 6  8 9 ...

import ./window { Count }

internal type Planes<T: Plain, width> {
  window_size: Count,
  step: Count,
  // Groups of taps begin at multiples of the width, so only planes this far apart are ever read.
  spacing: Count,
  count: Size,
  // The number of items that each plane has room for.
  room: Size,
  pub readonly items: List<T>,
  // For each group of taps, where in `items` the first output's samples are. Each later output's
  // are `width` further on.
  pub readonly offsets: List<Size>,
}

internal fn Planes.new(
  window_size: Count,
  step: Count,
  max_outputs: Size,
  silence: T,
) -> Planes<T, width> {
  require window_size % width == 0

  spacing = step.gcd(width)
  count = min(step, window_size).ceil_div(spacing)
  room = width * (max_outputs + window_size / step)
  offsets = List.filled_by(window_size / width, group => {
    tap = group * width
    Size(tap % step / spacing * room + tap / step * width)
  })

  Planes {
    window_size,
    step,
    spacing,
    count,
    room,
    items: List.filled(count * room, silence),
    offsets,
  }
}

// Lays out the windows that begin at samples 0, step, 2 * step and so on. Whatever was there for
// later outputs stays.
internal fn Planes.fill(edit self, samples: [T], outputs: Count) {
  covered = samples[..(outputs - 1) * @step + @window_size]
  for number in 0..@count {
    from = covered[number * @spacing..]
    groups = (from.size - width + 1).ceil_div(@step)
    copy_groups<T, width>(from, @step, edit @items[number * @room..][..groups * width])
  }
}

simd fn copy_groups<T: Plain, width>(samples: [T], step: Count, edit plane: [T]) {
  // A step that's known to be 1 lets the loop be vectorized.
  if step == 1 {
    copy_spaced<T, width>(samples, 1, edit plane)
  } else {
    copy_spaced<T, width>(samples, step, edit plane)
  }
}

inline fn copy_spaced<T: Plain, width>(samples: [T], step: Count, edit plane: [T]) {
  for i in 0..plane.size / width {
    group = samples[i * step..i * step + width]
    for k in 0..width { plane[width * i + k] = group[k] }
  }
}
