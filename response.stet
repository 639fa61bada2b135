// Measures how quiet and how flat a list of taps really is.

import ./request { Band, Zones }
import ./spectrum { Comb, Turn }
import ./taps { Taps }

// The worst figures among the checked frequencies, and where they were found.
pub data Response {
  attenuation_db: F64,
  loudest_frequency: F64,
  ripple_db: F64,
  least_flat_frequency: F64,
}

// The top of a ripple is at most about a tenth above the grid point beside it, so one whose grid
// point is under this share of the worst error can't be the worst.
const contender_share = 0.8

// Checks both edges of each band, the points of a dense grid, and the tops of the tallest ripples.
internal fn measure(taps: Taps, zones: Zones, sample_rate: F64) -> Response {
  grid = Grid { points: F64(spectrum.grid_size(taps)), sample_rate }
  var quiet = List.filled(zones.quiet.size, Worst {}), pass = List.filled(zones.pass.size, Worst {})
  turns = spectrum.scan(taps, comb => {
    for i, band in zones.quiet { quiet[i].consider_comb(comb, grid, band, loudness) }
    for i, band in zones.pass { pass[i].consider_comb(comb, grid, band, unevenness) }
  })

  loudest = worst(taps, grid, turns, zones.quiet, quiet, loudness)
  least_flat = worst(taps, grid, turns, zones.pass, pass, unevenness)
  Response {
    attenuation_db: -decibels(loudest.error),
    loudest_frequency: loudest.frequency,
    ripple_db: least_flat.error,
    least_flat_frequency: least_flat.frequency,
  }
}

internal fn decibels(gain: F64) -> F64 { 20.0 * gain.abs().log10() }

fn loudness(gain: F64) -> F64 { gain.abs() }

fn unevenness(gain: F64) -> F64 { decibels(max(gain, 0.0)).abs() }

data Grid { points: F64, sample_rate: F64 }

// A position in the grid needn't be whole.
fn Grid.position(self, frequency: F64) -> F64 { frequency / @sample_rate * @points }

fn Grid.frequency(self, position: Int) -> F64 { F64(position) / @points * @sample_rate }

data Worst { error: F64 = -1.0, frequency: F64 = 0.0 }

fn Worst.consider(edit self, error: F64, frequency: F64) {
  if error > @error { self = Worst { error, frequency } }
}

// Considers a comb's teeth that are in a band. Of points that tie, the lowest is kept.
fn Worst.consider_comb(edit self, comb: Comb, grid: Grid, band: Band, error_of: fn(F64) -> F64) {
  low = (whole(grid.position(band.low).ceil()) - comb.first).ceil_div(comb.spacing)
  high = (whole(grid.position(band.high).floor()) - comb.first).floor_div(comb.spacing)
  for tooth in low..=high {
    error = error_of(comb.gains[tooth])
    if error >= @error {
      frequency = grid.frequency(comb.first + tooth * comb.spacing)
      if error > @error or frequency < @frequency { self = Worst { error, frequency } }
    }
  }
}

// `on_grid` has each band's worst point of the grid.
fn worst(
  taps: Taps,
  grid: Grid,
  turns: [Turn],
  bands: [Band],
  on_grid: [Worst],
  error_of: fn(F64) -> F64,
) -> Worst {
  sample_rate = grid.sample_rate
  var found = Worst {}
  for i, band in bands {
    for edge in [band.low, band.high] {
      found.consider(error_of(taps.gain(edge / sample_rate)), edge)
    }

    found.consider(on_grid[i].error, on_grid[i].frequency)

    // The response is mirrored at both ends of the grid, so a top there is on a point already.
    (low, high) = (whole(grid.position(band.low).floor()), whole(grid.position(band.high).ceil()))
    for turn in turns[turns.partition_point(each => each.position < low)..] {
      if turn.position > high { break }
      if error_of(turn.gain) >= contender_share * found.error {
        top = climb(
          band,
          grid.frequency(turn.position),
          sample_rate / grid.points,
          frequency => error_of(taps.gain(frequency / sample_rate)),
        )
        found.consider(top.error, top.frequency)
      }
    }
  }

  found
}

fn whole(position: F64) -> Int { position.to_int() else panic("a band is inside the grid") }

// Closes in on the top of a ripple that's within `reach` of `start`, without leaving the band.
fn climb(band: Band, start: F64, reach: F64, error_at: fn(F64) -> F64) -> Worst {
  first = start.clamp(band.low, band.high)
  var top = Worst { error: error_at(first), frequency: first }
  for halvings in 1..=5 {
    step = reach.ldexp(-halvings)
    for frequency in [top.frequency - step, top.frequency + step] {
      if band.low <= frequency <= band.high { top.consider(error_at(frequency), frequency) }
    }
  }

  top
}
