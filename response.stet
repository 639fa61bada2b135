// Measures how quiet and how flat a list of taps really is.

import ./request { Band, Zones }
import ./spectrum { Comb, Turn }
import ./taps { Taps }

// The worst figures among the checked frequencies, and where they were found.
pub data Response {
  attenuation_db: F64,
  loudest_frequency: F64,
  ripple_db: F64,
  least_flat_frequency: F64,
}

// The top of a ripple is at most about a tenth above the grid point beside it, so one whose grid
// point is under this share of the worst error can't be the worst.
const contender_share = 0.8

// Checks both edges of each band, the points of a dense grid, and the tops of the tallest ripples.
internal fn measure(taps: Taps, zones: Zones, sample_rate: F64) -> Response {
  // Neither figure is better than at any edge of its bands.
  claim every band in zones.pass {
    not (unevenness(taps.gain(band.low / sample_rate)) > result.ripple_db)
      and not (unevenness(taps.gain(band.high / sample_rate)) > result.ripple_db)
  }

  claim any level: F64 {
    identical(result.attenuation_db, -decibels(level)) and every band in zones.quiet {
      not (loudness(taps.gain(band.low / sample_rate)) > level)
        and not (loudness(taps.gain(band.high / sample_rate)) > level)
    }
  }

  grid = Grid { points: F64(spectrum.grid_size(taps)), sample_rate }
  var quiet = List.filled(zones.quiet.size, Worst {}), pass = List.filled(zones.pass.size, Worst {})
  turns = spectrum.scan(taps, comb => {
    for i, band in zones.quiet { quiet[i].consider_comb(comb, grid, band, loudness) }
    for i, band in zones.pass { pass[i].consider_comb(comb, grid, band, unevenness) }
  })

  loudest = worst(taps, grid, turns, zones.quiet, quiet, loudness)
  least_flat = worst(taps, grid, turns, zones.pass, pass, unevenness)
  Response {
    attenuation_db: -decibels(loudest.error),
    loudest_frequency: loudest.frequency,
    ripple_db: least_flat.error,
    least_flat_frequency: least_flat.frequency,
  }
}

internal fn decibels(gain: F64) -> F64 { 20.0 * gain.abs().log10() }

fn loudness(gain: F64) -> F64 { gain.abs() }

internal fn unevenness(gain: F64) -> F64 { decibels(max(gain, 0.0)).abs() }

data Grid { points: F64, sample_rate: F64 }

// A position in the grid needn't be whole.
fn Grid.position(self, frequency: F64) -> F64 { frequency / @sample_rate * @points }

fn Grid.frequency(self, position: Int) -> F64 { F64(position) / @points * @sample_rate }

spec fn Grid.is_in(self, band: Band, position: Int) -> Bool {
  @position(band.low).ceil().to_int() is some(low)
    and @position(band.high).floor().to_int() is some(high)
    and low <= position <= high
}

data Worst { error: F64 = -1.0, frequency: F64 = 0.0 }

fn Worst.consider(edit self, error: F64, frequency: F64) {
  claim identical(@error, if error > old @error { error } else { old @error })

  if error > @error { self = Worst { error, frequency } }
}

// True if the error is no greater at either edge of a band.
spec fn Worst.covers(
  self,
  taps: Taps,
  band: Band,
  sample_rate: F64,
  error_of: fn(F64) -> F64,
) -> Bool {
  not (error_of(taps.gain(band.low / sample_rate)) > @error)
    and not (error_of(taps.gain(band.high / sample_rate)) > @error)
}

// Considers a comb's teeth that are in a band. Of points that tie, the lowest is kept.
fn Worst.consider_comb(edit self, comb: Comb, grid: Grid, band: Band, error_of: fn(F64) -> F64) {
  claim not (old @error > @error)
  claim every tooth, gain in comb.gains {
    if grid.is_in(band, comb.first + tooth * comb.spacing) { not (error_of(gain) > @error) }
  }

  low = (whole(grid.position(band.low).ceil()) - comb.first).ceil_div(comb.spacing)
  high = (whole(grid.position(band.high).floor()) - comb.first).floor_div(comb.spacing)
  for tooth in low..high + 1 {
    invariant every done in max(low, 0)..min(tooth, comb.gains.size) {
      not (error_of(comb.gains[done]) > @error)
    }

    error = error_of(comb.gains[tooth])
    if error >= @error {
      frequency = grid.frequency(comb.first + tooth * comb.spacing)
      if error > @error or frequency < @frequency { self = Worst { error, frequency } }
    }
  }
}

// `on_grid` has each band's worst point of the grid.
fn worst(
  taps: Taps,
  grid: Grid,
  turns: [Turn],
  bands: [Band],
  on_grid: [Worst],
  error_of: fn(F64) -> F64,
) -> Worst {
  claim bands.size <= on_grid.size and every i, band in bands {
    result.covers(taps, band, grid.sample_rate, error_of) and not (on_grid[i].error > result.error)
  }

  sample_rate = grid.sample_rate
  var found = Worst {}
  for i, band in bands {
    invariant found.error >= -1.0 and i <= on_grid.size
    invariant every done in 0..i {
      found.covers(taps, bands[done], sample_rate, error_of)
        and not (on_grid[done].error > found.error)
    }

    found.consider(error_of(taps.gain(band.low / sample_rate)), band.low)
    found.consider(error_of(taps.gain(band.high / sample_rate)), band.high)
    found.consider(on_grid[i].error, on_grid[i].frequency)

    // The response is mirrored at both ends of the grid, so a top there is on a point already.
    (low, high) = (whole(grid.position(band.low).floor()), whole(grid.position(band.high).ceil()))
    spec so_far = found.error
    for turn in turns[turns.partition_point(each => each.position < low)..] {
      invariant found.error >= so_far

      if turn.position > high { break }
      if error_of(turn.gain) >= contender_share * found.error {
        top = climb(
          band,
          grid.frequency(turn.position),
          sample_rate / grid.points,
          frequency => error_of(taps.gain(frequency / sample_rate)),
        )
        found.consider(top.error, top.frequency)
      }
    }
  }

  found
}

fn whole(position: F64) -> Int { position.to_int() else panic("a band is inside the grid") }

// Closes in on the top of a ripple that's within `reach` of `start`, without leaving the band.
fn climb(band: Band, start: F64, reach: F64, error_at: fn(F64) -> F64) -> Worst {
  first = start.clamp(band.low, band.high)
  var top = Worst { error: error_at(first), frequency: first }
  for halvings in 1..=5 {
    step = reach.ldexp(-halvings)
    for frequency in [top.frequency - step, top.frequency + step] {
      if band.low <= frequency <= band.high { top.consider(error_at(frequency), frequency) }
    }
  }

  top
}
