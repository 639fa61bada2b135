// How far a design fell short of its request, in figures and in words.

import ./request { TapLimit }
import ./response { Response }

// The closest design, and how far it was from the request. A figure that was met is 0.
pub data Shortfall {
  missing_attenuation_db: F64,
  excess_ripple_db: F64,
  measured: Response,
  tap_count: Size,
  max_taps: TapLimit,
  // The most that a steady 16-bit reading would be off by, if it was asked to be exact, or if a
  // rate change takes it outside the ripple.
  steady_error: Size = 0,
  // How far a rate change takes a steady reading from its level, if that's outside the ripple. It's
  // infinite if some output would lose the reading.
  steady_error_db: F64 = 0.0,
}

Shortfall is Shown {
  fn text(self) -> Text {
    var misses = List<Text>()
    if @missing_attenuation_db > 0.0 {
      frequency = figure(@measured.loudest_frequency)
      misses.push("is {figure(@missing_attenuation_db)} dB too loud at {frequency}")
    }

    if @excess_ripple_db > 0.0 {
      frequency = figure(@measured.least_flat_frequency)
      misses.push("has {figure(@excess_ripple_db)} dB too much ripple at {frequency}")
    }

    if 0.0 < @steady_error_db < F64.infinity() {
      misses.push("leaves a steady reading off by up to {figure(@steady_error_db)} dB")
    } else if @steady_error > 0 {
      misses.push("leaves a steady reading off by up to {@steady_error}")
    }

    count = @tap_count.with_noun("tap", "taps")
    "the closest design, of {count} (max_taps is {@max_taps}), {misses.join(" and ")}"
  }
}

// Rounds to four significant digits, so that a small miss doesn't print as 0.
fn figure(value: F64) -> F64 {
  places = (3.0 - value.log10().floor()).to_int_clamped(0, 16)
  if places <= 15 { value.round_to(places) } else { value }
}
