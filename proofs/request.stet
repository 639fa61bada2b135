// Why the zones say what the request does.

part of request

spec fn are_apart(bands: [Band]) -> Bool {
  every j, band in bands {
    band.low <= band.high and every i in 0..j { bands[i].high < band.low }
  }
}

spec fn have_edges_of(joined: [Band], bands: [Band]) -> Bool {
  every band in joined {
    (any other in bands { identical(other.low, band.low) })
      and any other in bands { identical(other.high, band.high) }
  }
}

// True if these are the frequencies that pass, as bands in rising order.
spec fn Request.has_bands(self, pass: [Band]) -> Bool {
  pass.size >= 1
    and are_apart(pass)
    and (every band in pass { band.is_within(@sample_rate / 2.0) })
    and (every f: F64 { has(pass, f) == @passes(f) })
    and every f: F64 {
      if @must_quiet(f) { are_far(pass, @transition, f) }
    }
}

proof fn zones_are_true(request: Request, listed: [Band], pass: [Band]) {
  spec top = request.sample_rate / 2.0

  require identical(listed, request.pass.listed(top)), every band in listed { band.is_within(top) }
  require every f: F64 { has(pass, f) == has(listed, f) }
  require request.transition > 0.0, pass.size >= 1, are_apart(pass), have_edges_of(pass, listed)

  claim request.has_bands(pass)

  prove every f: F64 { has(listed, f) == request.passes(f) } by { cases request.pass }
  prove every f: F64 {
    if request.must_quiet(f) { are_far(listed, request.transition, f) }
  } by {
    cases request.pass
  }

  prove every f: F64 {
    if request.must_quiet(f) { are_far(pass, request.transition, f) }
  } by {
    joined_are_far(listed, pass, request.transition, f)
  }
}

proof fn joined_are_far(listed: [Band], pass: [Band], transition: F64, f: F64) {
  require have_edges_of(pass, listed), every band in listed { band.low <= band.high }
  require are_far(listed, transition, f), not has(pass, f)
  claim are_far(pass, transition, f)
}

// The gap before pass band number `next`, or after the last.
proof fn gap_is_true(request: Request, pass: [Band], next: Int) {
  require request.has_bands(pass), 0 <= next <= pass.size

  spec low = if next > 0 { pass[next - 1].high } else { 0.0 }
  spec high = if next < pass.size { pass[next].low } else { request.sample_rate / 2.0 }
  spec low_margin = if next > 0 { request.transition } else { 0.0 }
  spec high_margin = if next < pass.size { request.transition } else { 0.0 }

  require low < high

  claim next == 0 or request.passes(low)
  claim next == pass.size or request.passes(high)
  claim every f: F64 {
    if low < f < high { not request.passes(f) }
  }

  claim every f: F64 {
    if request.must_quiet(f) and (next == 0 or f >= pass[next - 1].low) and f <= high {
      low <= f and low + low_margin <= f <= high - high_margin
    }
  }

  prove next == 0 or has(pass, low)
  prove next == pass.size or has(pass, high)
  prove every f: F64 {
    if low < f < high { not has(pass, f) }
  }
}
