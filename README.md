# tapped
A Stet package that designs low-pass, high-pass and band filters from stated needs, and applies them to a stream that arrives in pieces of any size.

Add it to a project with `stet add DIR local/tapped`, where DIR is this folder.

```stet
import local/tapped { Request }

fn main() {
  // Keep 0 to 40 Hz, and make everything from 50 Hz up at least 60 dB quieter.
  filter = tapped.design(Request {
    sample_rate: 1000.0,
    pass: :below(40.0),
    transition: 10.0,
    attenuation_db: 60.0,
  })

  var stream = filter.stream(keep_every: 10), out = List<i32>()
  readings = List.filled(1000, i16(500))
  for piece in readings.chunks(64) { stream.push(piece, edit out) }

  // Prints: 365 taps, 182 samples late, 100 outputs, settling at 500
  size = filter.taps.values.size
  Console.print("{size} taps, {filter.delay()} samples late, {out.size} outputs, settling at {out[99]}")
}
```

demo/main.stet recovers a sensor's signal from under mains hum. Build it with `stet build demo/main.stet -o tmp/demo`.

## Designing
| Field of `Request` | Meaning |
|-|-|
| `sample_rate` | Samples a second. The other frequencies are in the same unit. |
| `pass` | `:below(f)`, `:above(f)`, `:between(low, high)`, `:outside(low, high)`, or `:bands(list)` for any number of `Band { low, high }` |
| `transition` | Everything at least this far from each pass band must be quiet. Halving it doubles the taps and the delay. |
| `attenuation_db` | How much quieter that must become |
| `ripple_db` | How far the gain in a pass band may be from 0 dB, either way. The default is 0.1. |
| `max_taps` | The most taps to try. The default is 65,535. |

`design` proposes taps with a Kaiser window, rounds them to integers, measures the rounded taps, and lengthens the list until it meets the request. That takes about a millisecond for 1,000 taps, and a few tenths of a second for 65,000. Each band adds to that, so hundreds of notches in 50,000 taps take 10 to 20 seconds. Other methods can find a shorter list.

The checked frequencies are both edges of every band, an even grid of at least 8 points for each tap, and the tops of the tallest ripples between those points.

`design` fails with a `BadRequest` if the request makes no sense, and with a `Shortfall` if no list met it. That has the missing decibels and the frequencies as fields, and prints like this:

    the closest design, of 101 taps (max_taps is 101), is 38.56 dB too loud at 55.08 and has 0.5815 dB too much ripple at 40

Taps get as many fraction bits as the request needs, from 14 to 30, and finer ones are slower to apply. Having at most 30 limits attenuation to about 160 dB for short filters and 130 dB for the longest, whatever `max_taps` is.

A `Filter` has `taps.values` and `taps.fraction_bits`, `taps.weights()`, `measured` (its worst attenuation and ripple, and where), `gain_db(frequency)`, `delay()` in input samples, and `delay_seconds()`.

## Streaming
`filter.stream(keep_every)` takes i16 samples and gives i32 outputs on the same scale, so overshoot is never clipped. `filter.float_stream(keep_every)` takes and gives F64s, and suits sensors with more than 16 bits. Use one stream for each channel.

| Call | What it does |
|-|-|
| `push(piece, edit out)` | Appends every output that the piece completes. Clear `out` once you've used them. |
| `finish(edit out)` | Ends the signal with silence, and appends the tail: the outputs for one sample fewer than there are taps. |
| `delay()` | The delay in outputs, which may be a fraction |

A stream starts as if only silence had come before. Output n is about input sample `n * keep_every - filter.delay()`. An integer output is the exact sum, rounded once, with halves going up.

When you lower the rate, whatever is left above half of the new rate folds down, and nothing checks for that. To keep it out of a `:below(f)` band, keep `sample_rate / keep_every` at `2 * f + transition` or more.

## Speed
Neighboring outputs are worked out side by side in vector lanes, and outputs that aren't kept are skipped. An integer output with few neighbors, as in a piece of one sample, has the lanes to itself. These are millions of input samples a second on one core of a 2.7 GHz Xeon with AVX-512, from bench/main.stet. The plain loop is as the compiler vectorizes it.

| Taps | dB | `keep_every` | Piece size | Plain loop | Integers | Floats |
|-:|-:|-:|-:|-:|-:|-:|
| 33 | 50 | 1 | 4,096 | 130 | 1,000 | 550 |
| 123 | 60 | 1 | 4,096 | 45 | 800 | 280 |
| 123 | 60 | 1 | 20 | 45 | 480 | 130 |
| 123 | 60 | 1 | 1 | 45 | 55 | 17 |
| 123 | 60 | 4 | 4,096 | 180 | 2,100 | 390 |
| 1,021 | 80 | 1 | 4,096 | 6.5 | 150 | 46 |
| 1,021 | 80 | 50 | 4,096 | 300 | 2,500 | 640 |

bench/logger.stet is a vibration logger's ten-minute run: eight channels at 25,600 samples a second, in uneven pieces, each through five filters. It takes 1.5 s and 1.2 MB there, or 3.4 s with only AVX2.

Starting a stream lays its weights out for the vectors, which takes about 20 microseconds and 25 KB for 1,000 taps. So keep a stream for as long as its signal lasts.

## What's proved, and what's tested
model.stet and float_model.stet say what the outputs have to be, and proved.stet states the rules about whole signals. The lemmas are in proofs/.

**Proved of streams,** for any filter, samples, pieces and `keep_every`, down to the vector code:
- An integer output is the plain sum of taps times samples, rounded once. No input makes it wrap or clip.
- A float output is the plain sum to the last bit, with its products added oldest first by `mul_add`, so a loop of `*` and `+` may round differently. And a sample, even one that isn't finite, affects only the outputs whose taps cover it.
- The output is the same however the input is split, and each `push` appends just the outputs that its piece completes.
- Keeping every nth sample gives exactly samples 0, n, 2n and so on of the full output.
- `push` and `finish` always end, and never panic unless memory runs out.
- The taps are symmetric around `filter.delay()`, which is what gives every frequency that delay, and a click's integer output is centered on it. A stream's `delay()` is that divided by `keep_every`.

**Proved of designs:**
- `design` always ends.
- The bands that are measured pass exactly the frequencies that you asked for, and the quiet ones include every frequency that's at least `transition` away from those.
- The measured figures are no better than the gain that's worked out at each edge of those bands.
- A `BadRequest` names something that really is wrong with the request.
- A `Shortfall` has the measurement of a list of the length that it states. That misses the request, by the decibels that it states.
- A sound request is refused only if the longest list misses it too, even with 30-bit taps. That's the longest that `max_taps` allows, or the length that Kaiser's estimate gives for 200 dB if that's shorter. Not every shorter length is tried, and after a near miss one of them may meet the request.

**Checked on every call.** `design` measures each list before it accepts it, and checks that its taps are too small to take an output beyond an i32. It's proved that no filter gets past those checks: its `measured` is the measurement of its own taps, those figures meet the request, and it has no more than `max_taps` taps. When a float stream that skips samples starts, it checks that silence times each weight adds up to +0, since the prover can't tell the sign of that zero.

**Only tested.**
- That the measurement is right: the gain at a frequency, the decibels, the grid between the edges, and the tops of the ripples. The proofs can't follow cosines or logarithms. Designs are checked by a separate sum at a thousand frequencies, and the measurement against every grid point and a far finer sweep.
- That the proposed lists are good enough for reachable requests to be met, that rounding the taps adds no more error than the window leaves, and that no more is made quiet than you asked for.
- That a `Shortfall` is about the closest list that was tried, and that its frequencies are where that list is worst.
- That `design`, and starting a stream, don't panic, and that starting a stream ends.
- That `taps.weights()`, which float streams use, are exactly the integer taps.
- That tones come out late by the reported delay.

Both kinds of stream are also tested against the plain versions in plain.tests, including with input that takes a lane's sum to its very limit in each integer method.
