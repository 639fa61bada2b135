# tapped
This Stet package keeps some frequencies of a signal and discards the others. You say which frequencies should pass and how quiet the rest must become. It designs a list of weights, called taps, and slides them along a stream that arrives in pieces of any size. It can also change a signal's rate by any ratio.

To add it to a project, run `stet add DIR local/tapped`, where DIR is this folder.

## Filtering a stream
Design a filter once, start a stream for each channel, and push the samples as they come.

```stet
import local/tapped { Request }

fn main() {
  // Keep 0 to 40 Hz, and make everything from 50 Hz up at least 60 dB quieter.
  filter = tapped.design(Request {
    sample_rate: 1000.0,
    pass: :below(40.0),
    transition: 10.0,
    attenuation_db: 60.0,
  })

  var stream = filter.stream(keep_every: 10), out = List<i32>()
  readings = List.filled(1000, i16(500))
  for piece in readings.chunks(64) { stream.push(piece, edit out) }

  // Prints: 365 taps, 182 samples late, 100 outputs, settling at 500
  size = filter.taps.values.size
  Console.print("{size} taps, {filter.delay()} samples late, {out.size} outputs, settling at {out[99]}")
}
```

| Field of `Request` | Meaning |
|-|-|
| `sample_rate` | This is the number of samples a second. The other frequencies are in the same unit. |
| `pass` | Choose `:below(f)`, `:above(f)`, `:between(low, high)`, `:outside(low, high)`, or `:bands(list)` for any number of `Band { low, high }`. |
| `transition` | Everything at least this far from every pass band must be quiet, and nothing is asked of what's nearer. Halving it doubles the taps and the delay. |
| `attenuation_db` | The quiet frequencies must become this much weaker. 60 dB leaves a thousandth. |
| `ripple_db` | The gain in a pass band may be this far from 0 dB, either way. The default is 0.1. |
| `max_taps` | No longer list is tried. The default is 65,535. |
| `exact_steady_readings` | This makes a [steady reading](#steady-readings) come out exactly. It's off by default. |

`design` proposes taps by Kaiser's method, and lengthens the list until its measured response meets your request. It checks both edges of every band, an even grid of at least 8 points for each tap, and the tops of the tallest ripples. The filter's `measured` has the worst figures that it found, `gain_db(frequency)` gives the gain anywhere, and `taps.weights()` gives the taps.

`design` fails with a `BadRequest` if the request makes no sense, and with a `Shortfall` if no list met it. A shortfall has its figures as fields, and prints like this:

    the closest design, of 101 taps (max_taps is 101), is 38.56 dB too loud at 55.08 and has 0.5815 dB too much ripple at 40

`filter.stream(keep_every)` takes i16 samples and gives i32 outputs on the same scale, so an overshoot is never clipped. Each output is the exact sum of taps times samples, rounded once, with halves going up. For samples of more than 16 bits, `filter.float_stream(keep_every)` takes and gives F64s. Both start as if only silence had come before, and keep every output unless you give a `keep_every`.

- `push(piece, edit out)` appends every output that the piece completes. Clear `out` once you've used them.
- `finish(edit out)` ends the signal with silence, and appends the outputs for one sample fewer than there are taps. It uses the stream up, so start a new one for the next signal.
- Output n is about input sample `n * keep_every - filter.delay()`. The filter's `delay_seconds()` gives that delay in seconds, and the stream's `delay()` gives it in outputs.

For a longer example, demo/main.stet recovers a sensor's signal from under mains hum. Run it with `stet run demo/main.stet`.

## Changing the rate
A rate change raises or lowers a signal's rate by any ratio. It finds a safe filter for you, and lines the outputs up in time.

```stet
import local/tapped { RateRequest }

fn main() {
  // Take 25,600 readings a second to 1,000, and keep 0 to 400 Hz.
  change = tapped.design_rate_change(RateRequest {
    sample_rate: 25_600.0,
    up: 1000,
    down: 25_600,
    highest_kept: 400.0,
    attenuation_db: 80.0,
  })

  var stream = change.stream(:held), out = List<i32>()
  readings = List.filled(25_600, i16(20_000))
  for piece in readings.chunks(64) { stream.push(piece, edit out) }
  stream.finish(edit out)

  // Prints: 1000 outputs, from 20001 to 20000, after a wait of 655.4 readings
  wait = change.wait().to_fixed(1)
  Console.print("{out.size} outputs, from {out[0]} to {out[999]}, after a wait of {wait} readings")
}
```

| Field of `RateRequest` | Meaning |
|-|-|
| `sample_rate` | This is the number of readings a second. |
| `up`, `down` | There are `up` outputs for every `down` readings. The result's `ratio` has them in lowest terms, and `output_rate()` gives the new rate. |
| `highest_kept` | Everything from 0 to here passes. It must be below half of the lower rate, and the nearer it is, the more taps it takes. |
| `attenuation_db` | Everything from half of the lower rate upward must become this much weaker. It would otherwise make false tones, by folding down or by showing as images. |
| `ripple_db`, `max_taps`, `exact_steady_readings` | These are as for a filter, with the same defaults. |

The taps lie `ratio.up` to each input step. They're measured as a filter's are, and a request is refused in the same two ways.

`change.stream(ends)` takes i16 readings and gives i32 outputs, and `change.float_stream(ends)` takes and gives F64s. By default `ends` is `:silent`, so there's silence beyond both ends. With `:held`, the signal stood at its first reading before it began, and stays at its last, so an offset doesn't ring.

- `push(piece, edit out)` appends the outputs whose taps cover no reading that's still to come. The taps reach `change.wait()` readings past an output's moment, or `wait_seconds()` seconds.
- `finish(edit out)` appends the rest, and uses the stream up. N readings give `N * up / down` outputs, rounded up.
- Output n is the signal at the moment of reading `n * down / up`, so there's no delay to take off.

To check an output, multiply each reading k that the taps cover by `taps.values[taps.delay + n * ratio.down - k * ratio.up]`, add those up, and multiply by `change.scale()`. An integer output is that, rounded once, with halves going up.

## Steady readings
A reading is steady for an output if all the readings that its taps cover have that value. Held ends count as readings, and silent ends as readings of 0.

A filter treats a steady reading like the rest of its band, so a low-pass with 0.5 dB of ripple can turn 30,000 into 29,707.

A rate change can make it wobble, but keeps it within `ripple_db` at every output, apart from that output's rounding. You get the taps of the usual low-pass filter if they do that, and otherwise other taps, which may be more, fewer or finer. If none are found, the shortfall's `steady_error_db` says how far off the reading is, and is infinite if some output would lose it. Its `steady_error` is the most that a 16-bit reading would be off by.

If that isn't good enough, put `exact_steady_readings: true` in either kind of request. A steady integer then comes out as itself if 0 Hz passes, as it always does in a rate change, and as 0 if it doesn't. Float streams use the same taps. Apart from the rounding of floats, a filter's output is exact too, and a rate change's is within one part in 65,000. The rest of your request is still met, and if 0 Hz is the only quiet frequency, the measured attenuation is infinite.

## Limits
**Requests**
- `up`, `down`, `max_taps` and `keep_every` must be at least 1. A 0 that's only known at run time stops your program, and isn't a `BadRequest`, so check any that you read from settings.
- Taps have at most 30 fraction bits, and their rounding errors add up, so a longer list reaches less attenuation. Within the default `max_taps`, you can expect 120 dB, and usually 125. That falls to about 113 dB at 250,000 taps and 92 dB at 2,000,000, so a request may be out of reach however many taps you allow.
- Not every length is tried, so a request can be refused though a stricter one is met, and there's no limit on the miss that's stated. It's usually under 1 dB. It can be several decibels if a quiet band is narrower than the transition, or above 145 dB, and over 20 dB with both. Try a little more attenuation or a smaller `max_taps`, or exact steady readings if you're only removing an offset.
- Other methods of design can find a shorter list.

**Filters**
- Nothing checks that `keep_every` is safe, and whatever is left above half of the new rate folds down. To keep it out of a `:below(f)` band, keep `sample_rate / keep_every` at `2 * f + transition` or more, or use a rate change.

**Rate changes**
- There must be at least `ratio.up` taps, and their number grows with the ratio's larger term. For sound, 160 for 147 takes about 21,000, and 48,001 for 48,000 would take millions.
- The attenuation is for each false tone alone, and one tone makes as many as `ratio.up` of them. Together they can be up to `20 * log10(ratio.up)` dB louder than that, and no more. It's usually enough to ask for 20 dB more if their peaks matter, or 10 dB more if only their power does. Exact steady readings only remove the false tones of a constant.

**Exact steady readings**
- They usually add under 2% to the taps and the delay. But they can lengthen a long list by nearly a quarter, and a short one by more, so a request that only just fits `max_taps`, or the precision of the taps, may be refused.
- If `ratio.up` is above 16,384, they may be impossible: 44,100 for 1 can be exact, but 48,000 for 1 can't. Such a ratio is refused at once with the `BadRequest` `:inexact_ratio(error)`, which says how far off the best taps would leave a steady integer. You can still have the ratio without this setting.

**Time and memory**
- Designing takes about a millisecond for 1,000 taps, and a few tenths of a second for 65,000. Each band adds to that, so hundreds of notches can take more than 20 seconds. With a huge `max_taps`, it can take minutes or run out of memory.
- Starting a stream lays its taps out, which takes about 20 microseconds and 25 KB for 1,000 of them, so keep a stream for as long as its signal lasts. Its memory doesn't grow with the signal.
- One core with AVX-512 takes about 800 million integers or 250 million floats a second through 123 taps. Pieces of one sample are 15 to 20 times slower. Outputs that aren't kept are skipped, and a rate change's output costs only the taps that fall on readings.
- Finer taps are slower to apply to integers. Keeping a steady reading exact or within the ripple can slow a rate change's integers by about a quarter.

To time your own machine, build a program in bench/, as in `stet build bench/main.stet -o tmp/bench`.

## What's proved, and what's only tested
The streams' arithmetic is proved. Each design is measured before you're given it, but the measurement itself is only tested.

**These are proved of every stream,** for any design, samples and pieces, down to the vector code:
- An integer output is the plain sum of taps times samples, scaled and rounded once. No input makes it wrap or clip.
- A float output adds up the same products in a fixed order, with `mul_add`, so its last bits can differ from a plain loop's. A float sample, even one that isn't finite, affects only the outputs whose taps cover it, or a held copy of it.
- The output is the same however the input is split, and each `push` appends just the outputs whose taps cover no sample that's still to come.
- `push` and `finish` always end, and never panic unless memory runs out.
- For a filter, keeping every nth sample gives exactly samples 0, n, 2n and so on of the full output. The taps are symmetric around `filter.delay()`, which gives every frequency that delay.
- For a rate change, output n has the middle tap on the moment of reading `n * down / up`, however long the stream runs. A finished signal has the number of outputs that's stated above.

**These are proved of designing:**
- It never runs forever.
- The bands that are measured as passing are just those that you asked for, and every frequency that has to be quiet is in a band that's measured as quiet. The measurement takes in both edges of every band.
- A `BadRequest` names something that really is wrong. You're told that a ratio can't be exact only if no symmetric taps of up to 30 bits could make it so. Any such ratio is a `BadRequest` if you ask for exact steady readings.
- A `Shortfall` has the measurement of some list of the length that it states, which misses the request by the stated decibels or has a `steady_error` above 0.
- You get a `Shortfall` only if the longest list that the search would propose misses too, even with 30-bit taps. That list is as long as `max_taps` allows, or as Kaiser's estimate for 200 dB if that's shorter. This doesn't prove that the request can't be met.

**These are checked on every design,** and it's proved that you're only given one that has passed:
- Its `measured` is the measurement of its own taps, those figures meet your request, and it has no more than `max_taps` taps.
- Its taps are too small to take an output beyond an i32. If they weren't, designing would panic.
- At every output's moment, a rate change's gain for a steady reading is within `ripple_db`. It's then proved that a steady integer comes out times that gain, rounded once.
- With `exact_steady_readings`, its taps have the right sums. It's then proved that every steady integer comes out exactly.

A filter's float stream that skips samples also checks, as it starts, that silence times each weight adds up to +0, since the prover can't tell the sign of that zero.

**These are only tested:**
- The measurement is right, including the gain at a frequency, the decibels, the grid and the tops of the ripples. The proofs can't follow cosines or logarithms.
- Real tones come out on time and at their level, and false tones are as quiet as is stated above.
- Requests within reach are met, and no more is made quiet than you asked for. A rate change keeps its low-pass filter's taps whenever it can.
- A `Shortfall` is about the closest list that was tried, and its frequencies and steady errors are right.
- The float weights equal the scaled integer taps, and steady floats come out as described.
- Designing and starting a stream don't panic, starting one ends, and a ratio that can't be exact is refused within a second.
- `taps.weights()` is right, and so are a rate change's `scale()`, `output_rate()` and waits. Its memory doesn't grow.

All four kinds of stream are also tested against the plain versions in plain.tests. To read the claims, start with proved.stet, which states the rules about whole signals, and tapped.stet. The files whose names end in model.stet say what the answers have to be, and the lemmas are in proofs/.
