// Measures how quiet and how flat a list of taps really is.

import ./request { Band, Zones }
import ./spectrum
import ./taps { Taps }

// The worst figures among the checked frequencies, and where they were found.
pub data Response {
  attenuation_db: F64,
  loudest_frequency: F64,
  ripple_db: F64,
  least_flat_frequency: F64,
}

// The top of a ripple is at most about a tenth above the grid point beside it, so one whose grid
// point is under this share of the worst error can't be the worst.
const contender_share = 0.8

// Checks both edges of each band, the points of a dense grid, and the tops of the tallest ripples.
internal fn measure(taps: Taps, zones: Zones, sample_rate: F64) -> Response {
  grid = spectrum.gains(taps)
  loudest = worst(taps, grid, zones.quiet, sample_rate, gain => gain.abs())
  least_flat = worst(taps, grid, zones.pass, sample_rate, gain => decibels(max(gain, 0.0)).abs())
  Response {
    attenuation_db: -decibels(loudest.error),
    loudest_frequency: loudest.frequency,
    ripple_db: least_flat.error,
    least_flat_frequency: least_flat.frequency,
  }
}

internal fn decibels(gain: F64) -> F64 { 20.0 * gain.abs().log10() }

data Worst { error: F64, frequency: F64 }

fn Worst.consider(edit self, error: F64, frequency: F64) {
  if error > @error { self = Worst { error, frequency } }
}

fn worst(
  taps: Taps,
  grid: [F64],
  bands: [Band],
  sample_rate: F64,
  error_of: fn(F64) -> F64,
) -> Worst {
  points = F64(2 * (grid.size - 1))
  var found = Worst { error: -1.0, frequency: 0.0 }
  for band in bands {
    for edge in [band.low, band.high] {
      found.consider(error_of(taps.gain(edge / sample_rate)), edge)
    }

    // These are positions in the grid, and needn't be whole.
    low = band.low / sample_rate * points
    high = band.high / sample_rate * points
    for i in whole(low.ceil())..=whole(high.floor()) {
      found.consider(error_of(grid[i]), F64(i) / points * sample_rate)
    }

    // The response is mirrored at both ends of the grid, so a top there is on a point already.
    for i in max(whole(low.floor()), 1)..=min(whole(high.ceil()), grid.size - 2) {
      if is_turning(grid[i - 1], grid[i], grid[i + 1])
          and error_of(grid[i]) >= contender_share * found.error {
        top = climb(
          band,
          F64(i) / points * sample_rate,
          sample_rate / points,
          frequency => error_of(taps.gain(frequency / sample_rate)),
        )
        found.consider(top.error, top.frequency)
      }
    }
  }

  found
}

fn whole(position: F64) -> Int { position.to_int() else panic("a band is inside the grid") }

fn is_turning(before: F64, middle: F64, after: F64) -> Bool {
  (middle > before and middle >= after) or (middle < before and middle <= after)
}

// Closes in on the top of a ripple that's within `reach` of `start`, without leaving the band.
fn climb(band: Band, start: F64, reach: F64, error_at: fn(F64) -> F64) -> Worst {
  first = start.clamp(band.low, band.high)
  var top = Worst { error: error_at(first), frequency: first }
  for halvings in 1..=5 {
    step = reach.ldexp(-halvings)
    for frequency in [top.frequency - step, top.frequency + step] {
      if band.low <= frequency <= band.high { top.consider(error_at(frequency), frequency) }
    }
  }

  top
}
