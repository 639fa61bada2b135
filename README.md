# tapped
A Stet package that designs low-pass, high-pass and band filters from stated needs, and applies them to a stream that arrives in pieces of any size. It also changes a signal's rate by any ratio.

Add it to a project with `stet add DIR local/tapped`, where DIR is this folder.

```stet
import local/tapped { Request }

fn main() {
  // Keep 0 to 40 Hz, and make everything from 50 Hz up at least 60 dB quieter.
  filter = tapped.design(Request {
    sample_rate: 1000.0,
    pass: :below(40.0),
    transition: 10.0,
    attenuation_db: 60.0,
  })

  var stream = filter.stream(keep_every: 10), out = List<i32>()
  readings = List.filled(1000, i16(500))
  for piece in readings.chunks(64) { stream.push(piece, edit out) }

  // Prints: 365 taps, 182 samples late, 100 outputs, settling at 500
  size = filter.taps.values.size
  Console.print("{size} taps, {filter.delay()} samples late, {out.size} outputs, settling at {out[99]}")
}
```

demo/main.stet recovers a sensor's signal from under mains hum. Build it with `stet build demo/main.stet -o tmp/demo`.

## Designing
| Field of `Request` | Meaning |
|-|-|
| `sample_rate` | Samples a second. The other frequencies are in the same unit. |
| `pass` | `:below(f)`, `:above(f)`, `:between(low, high)`, `:outside(low, high)`, or `:bands(list)` for any number of `Band { low, high }` |
| `transition` | Everything at least this far from each pass band must be quiet. Halving it doubles the taps and the delay. |
| `attenuation_db` | How much quieter that must become |
| `ripple_db` | How far the gain in a pass band may be from 0 dB, either way. The default is 0.1. |
| `max_taps` | The most taps to try. The default is 65,535. |
| `exact_steady_readings` | Makes a [steady reading](#exact-steady-readings) come out exactly. It's off by default. |

`design` proposes taps with a Kaiser window, rounds them to integers, measures the rounded taps, and lengthens the list until it meets the request. That takes about a millisecond for 1,000 taps, and a few tenths of a second for 65,000. Each band adds to that, so hundreds of notches in 50,000 taps take 10 to 20 seconds. Other methods can find a shorter list.

The checked frequencies are both edges of every band, an even grid of at least 8 points for each tap, and the tops of the tallest ripples between those points.

`design` fails with a `BadRequest` if the request makes no sense, and with a `Shortfall` if no list met it. That has the missing decibels and the frequencies as fields, and prints like this:

    the closest design, of 101 taps (max_taps is 101), is 38.56 dB too loud at 55.08 and has 0.5815 dB too much ripple at 40

Taps get as many fraction bits as the request needs, from 14 to 30, and finer ones are slower to apply. Having at most 30 limits the attenuation, and a longer list reaches less, since its rounding errors add up. Lists within the default `max_taps` have reached 120 dB in every trial, and usually reach 125. Beyond it, each doubling of the list costs another 5 to 8 dB, so a request that needs more taps may be out of reach however many you allow. These are roughly the least that lists of each length reached in trials, for filters and rate changes alike:

| Taps | 100 | 1,000 | 8,000 | 32,000 | 65,535 | 130,000 | 250,000 | 500,000 | 1,000,000 | 2,000,000 |
|-|-:|-:|-:|-:|-:|-:|-:|-:|-:|-:|
| dB | 160 | 148 | 139 | 130 | 124 | 118 | 113 | 105 | 97 | 92 |

So 44,100 for 1, keeping 10,000 of 44,100, is refused at 120 dB even with 2,000,000 taps allowed. Its closest design reaches 96 dB.

A `Filter` has `taps.values` and `taps.fraction_bits`, `taps.weights()`, `measured` (its worst attenuation and ripple, and where), `gain_db(frequency)`, `delay()` in input samples, and `delay_seconds()`.

### How far a refusal can be trusted
Not every length is tried, and a longer list isn't always better. So a request can be refused though a stricter one is met, with more attenuation or a smaller `max_taps`. **There's no limit on how large such a miss can be.** These are the largest that trials of filters have found:

| What has to be quiet | Below 145 dB | Above 145 dB |
|-|-|-|
| Bands that are wider than the transition | Under 1 dB | 5.2 dB |
| A band that's narrower, as in a narrow notch | 4.2 dB, with a tight `max_taps` | 22 dB |
| A single frequency | Under 1 dB | 22 dB |

For example, at a rate of 48,000, `:above(20.0)` with a transition of 20 only removes an offset. It's refused at 154 dB as 8.651 dB too loud, but met at 155 and at 164. [Exact steady readings](#exact-steady-readings) meet it at 154 dB, and with fewer taps, since they leave nothing at all of 0 Hz.

## Streaming
`filter.stream(keep_every)` takes i16 samples and gives i32 outputs on the same scale, so overshoot is never clipped. `filter.float_stream(keep_every)` takes and gives F64s, and suits sensors with more than 16 bits. Use one stream for each channel.

| Call | What it does |
|-|-|
| `push(piece, edit out)` | Appends every output that the piece completes. Clear `out` once you've used them. |
| `finish(edit out)` | Ends the signal with silence, and appends the tail: the outputs for one sample fewer than there are taps. |
| `delay()` | The delay in outputs, which may be a fraction |

A stream starts as if only silence had come before. Output n is about input sample `n * keep_every - filter.delay()`. An integer output is the exact sum, rounded once, with halves going up.

When you lower the rate, whatever is left above half of the new rate folds down, and nothing checks for that. To keep it out of a `:below(f)` band, keep `sample_rate / keep_every` at `2 * f + transition` or more. Or use a rate change, which sees to that for you.

## Changing the rate
A rate change raises or lowers a signal's rate by any ratio, finds a safe filter for it, and lines the outputs up in time.

```stet
import local/tapped { RateRequest }

fn main() {
  // Take 25,600 readings a second to 1,000, and keep 0 to 400 Hz.
  change = tapped.design_rate_change(RateRequest {
    sample_rate: 25_600.0,
    up: 1000,
    down: 25_600,
    highest_kept: 400.0,
    attenuation_db: 80.0,
  })

  var stream = change.stream(:held), out = List<i32>()
  readings = List.filled(25_600, i16(20_000))
  for piece in readings.chunks(64) { stream.push(piece, edit out) }
  stream.finish(edit out)

  // Prints: 1000 outputs, from 20001 to 20000, after a wait of 655.4 readings
  wait = change.wait().to_fixed(1)
  Console.print("{out.size} outputs, from {out[0]} to {out[999]}, after a wait of {wait} readings")
}
```

| Field of `RateRequest` | Meaning |
|-|-|
| `sample_rate` | Readings a second. The other frequencies are in the same unit. |
| `up`, `down` | There are `up` outputs for every `down` readings. Both are whole numbers from 1, and are put in lowest terms. |
| `highest_kept` | Everything from 0 to here passes. It must be below half of the lower rate, and the nearer it is, the more taps and the longer the wait. |
| `attenuation_db` | How much quieter everything from half of the lower rate upward must become, both what would fold down and the images that a higher rate would show |
| `ripple_db`, `max_taps`, `exact_steady_readings` | As for a filter, with the same defaults |

The taps lie `up` to each input step, and are measured as a filter's are. It fails as `design` does, with a `BadRequest` or a `Shortfall`. The number of taps grows with the ratio's larger term, so 160 for 147 takes 21,211 at 96 dB with 20 kHz of 44.1 kept, and 48,001 for 48,000 would take millions.

A steady reading comes out within `ripple_db` at every output, apart from the rounding of that output. If the filter's own taps wouldn't keep it there, you get others that do. Nine in ten of those lists are under a tenth longer, but there must be at least `ratio.up` taps, and finer ones can slow integers by about a quarter. If none is found, the `Shortfall` says how far off a steady reading is. `steady_error_db` has that in decibels, which are infinite if some output would lose the reading, and `steady_error` has the most that a 16-bit reading would be off by.

The attenuation is for each false tone alone, and **false tones add up.** One tone makes as many as `ratio.up` of them.
- **The limit that always holds:** together they're at most `20 * log10(ratio.up)` dB louder than the attenuation, even at their peaks. That's 6 dB for an `up` of 2, 44 dB for 160 and 60 dB for 1,000.
- **The margin that's usually enough:** ask for 20 dB more if their peaks matter, or 10 dB more if only their power does. Of 872 random rate changes with an `up` of up to 3,000, only four needed more for peaks and four for power, by under 2 dB. A larger `up` needs more, and for one of up to 30, half of each margin was enough.

So with 1,000 for 1 at 80 dB, a tone's error can be only 71 dB down in power, and 63 dB at its peaks. Exact steady readings only remove the false tones of a constant.

A `RateChange` has `ratio`, `output_rate()`, `measured`, `taps.values` and their `scale()`. Its `wait()` is how many readings the taps reach past an output's moment, and `wait_seconds()` is the same in seconds.

`change.stream(ends)` takes i16 readings and gives i32 outputs, and `change.float_stream(ends)` takes and gives F64s. `ends` is `:silent` by default. With `:held`, the signal stood at its first reading before it began, and stays at its last, so an offset doesn't ring.

| Call | What it does |
|-|-|
| `push(piece, edit out)` | Appends the outputs whose taps cover no reading that's still to come |
| `finish(edit out)` | Appends the rest, so that N readings give `N * up / down` outputs, rounded up |

Output n is the signal at the moment of reading `n * down / up`, so there's no delay to take off. To check one, multiply each reading k that the taps cover by `taps.values[taps.delay + n * ratio.down - k * ratio.up]`, add those up, and multiply by `scale()`. An integer output is that, rounded once, with halves going up. A float output adds its products in 16 interleaved sums, so its last bits can differ from a plain loop's.

## Exact steady readings
A steady reading is usually only as accurate as the rest of its band. So a low-pass with 0.5 dB of ripple can turn 30,000 into 29,707, and a rate change can make it wobble within the ripple. To prevent that, put `exact_steady_readings: true` in either kind of request. Then, whenever all the readings that an output's taps cover have one value:
- The integer output is that value if 0 Hz passes, as it always does in a rate change, and 0 if it doesn't.
- Float streams use the same taps. Apart from the rounding of floats, a filter's output is exact too, and a rate change's is within one part in 65,000.

Held ends count as readings, so a steady signal with held ends is exact from its first output to its last. Silent ends count as readings of 0, so an offset still rings there.

The taps are adjusted to have the right sums before they're measured, so they still meet the rest of the request. If 0 Hz is the only quiet frequency, `measured.attenuation_db` is infinite.

What it costs:
- **Taps and delay.** Of 3,700 random designs, nine in ten grew by under 2% or got shorter, and about one in a hundred grew by over 10%. The worst went from 9 taps to 13. So a request that only just fits `max_taps`, or the precision of the taps, may be refused.
- **Speed.** Streams run the same code. But a rate change's taps may need up to 16 more fraction bits than `ratio.up` has bits, and finer taps can slow its integers. In the tables below, 1,000 to 1,500 falls from 60 million integers a second to 44, and the rest hardly change. Designing takes about as long.
- **Huge ratios.** If `ratio.up` is above 16,384, 30 fraction bits may be too few: 44,100 for 1 can be exact, but 20,000 for 1 and 48,000 for 1 can't. Such a ratio is refused at once, whatever `max_taps` is, with the `BadRequest` `:inexact_ratio(error)`. Its `error` is how far off the best taps would leave a steady integer. You can still have that ratio without this setting.

## Speed
Neighboring outputs are worked out side by side in vector lanes, and outputs that aren't kept are skipped. An integer output with few neighbors, as in a piece of one sample, has the lanes to itself. These are millions of input samples a second on one core of a 2.7 GHz Xeon with AVX-512, from bench/main.stet. The plain loop is as the compiler vectorizes it.

| Taps | dB | `keep_every` | Piece size | Plain loop | Integers | Floats |
|-:|-:|-:|-:|-:|-:|-:|
| 33 | 50 | 1 | 4,096 | 130 | 1,000 | 550 |
| 123 | 60 | 1 | 4,096 | 45 | 800 | 280 |
| 123 | 60 | 1 | 20 | 45 | 480 | 130 |
| 123 | 60 | 1 | 1 | 45 | 55 | 17 |
| 123 | 60 | 4 | 4,096 | 180 | 2,100 | 390 |
| 1,021 | 80 | 1 | 4,096 | 6.5 | 150 | 46 |
| 1,021 | 80 | 50 | 4,096 | 300 | 2,500 | 640 |

bench/logger.stet is a vibration logger's ten-minute run: eight channels at 25,600 samples a second, in uneven pieces, each through five filters. It takes 1.5 s and 1.2 MB there, or 3.4 s with only AVX2.

Starting a stream lays its weights out for the vectors, which takes about 20 microseconds and 25 KB for 1,000 taps. So keep a stream for as long as its signal lasts.

A rate change's output costs only the taps that fall on readings, and the lanes share those out. These are millions of readings a second from bench/rates.stet, on one core of a 2.0 GHz Xeon with AVX-512, which runs the filters above at a little over half of their listed speeds.

| From | To | dB | Taps | Piece size | Plain loop | Integers | Floats |
|-:|-:|-:|-:|-:|-:|-:|-:|
| 25,600 | 1,000 | 80 | 6,555 | 4,096 | 30 | 380 | 140 |
| 25,600 | 1,000 | 80 | 6,555 | 20 | 30 | 340 | 140 |
| 25,600 | 1,000 | 80 | 6,555 | 1 | 30 | 75 | 60 |
| 25,600 | 25 | 80 | 29,693 | 4,096 | 55 | 550 | 190 |
| 44,100 | 48,000 | 96 | 21,211 | 4,096 | 7 | 32 | 27 |
| 1,000 | 1,500 | 60 | 113 | 4,096 | 20 | 60 | 73 |
| 100 | 400 | 60 | 147 | 4,096 | 7.5 | 23 | 28 |

A program that took five billion readings from 25,600 to 1,000 needed 3 MB.

## What's proved, and what's tested
The streams' arithmetic is proved. Each design is measured before you're given it, but the measurement itself is only tested.

**Proved of every stream,** for any design, samples and pieces, down to the vector code:
- An integer output is the plain sum of taps times samples, scaled and rounded once. No input makes it wrap or clip.
- A float output adds up the same products in a fixed order, with `mul_add`, so a loop of `*` and `+` may round differently. A filter adds them oldest first. That the float weights equal the scaled integer taps is only tested.
- A float sample, even one that isn't finite, affects only the outputs whose taps cover it, or a held copy of it.
- The output is the same however the input is split. Each `push` appends just the outputs whose taps cover no sample that's still to come.
- `push` and `finish` always end, and never panic unless memory runs out.

**Proved of a filter:**
- Keeping every nth sample gives exactly samples 0, n, 2n and so on of the full output.
- The taps are symmetric around `filter.delay()`, which is what gives every frequency that delay, and a click's integer output is centered on it. A stream's `delay()` is that divided by `keep_every`.
- The frequencies that are measured as passing are exactly those that you asked for. Every frequency that's at least `transition` away from them is in a band that's measured as quiet.

**Proved of a rate change:**
- Output n has the middle tap on the moment of reading `n * down / up`, however long the stream runs, and the ratio equals the one that you asked for.
- A finished signal of N readings has `N * up / down` outputs, rounded up.
- You're told that a ratio can't be exact only if no symmetric taps of up to 30 bits could make it so, and none could be off by less than the stated error. Any such ratio is a `BadRequest` if you ask for exact steady readings. That this takes under a second is only tested.
- The band from 0 to `highest_kept` is measured as passing, and the band from exactly half of the lower rate upward is measured as quiet.

**Proved of both `design` and `design_rate_change`:**
- They never run forever. But with a huge `max_taps`, they can take minutes or run out of memory.
- The measurement takes in both edges of every band.
- A `BadRequest` names something that really is wrong with the request.
- A `Shortfall` has the measurement of some list of the length that it states. That list misses the request by the stated decibels or, if you asked for exact steady readings, by a `steady_error` above 0. Those decibels include a rate change's `steady_error_db`.
- You get a `Shortfall` only if the longest list that the search would propose misses too, even with 30-bit taps. That list is as long as `max_taps` allows, or as Kaiser's estimate for 200 dB if that's shorter. If only a steady reading was off, it also misses with its taps adjusted to have the right sums.

A `Shortfall` doesn't prove that a request can't be met, or that it's [as far out of reach as it says](#how-far-a-refusal-can-be-trusted).

**Checked on every design.** It's proved that you're only given a filter or a rate change that has passed these checks:
- Its `measured` is the measurement of its own taps, those figures meet your request, and it has no more than `max_taps` taps.
- Its taps are too small to take an output beyond an i32. If they weren't, designing would panic.
- At every output's moment, the taps of a rate change that fall on readings add up to a gain that's within `ripple_db`. It's then proved that an integer output whose taps cover one value is that value times that gain, rounded once. Turning a gain into decibels is only tested.
- With `exact_steady_readings`, its taps have the right sums. It's then proved that an integer output whose taps cover one value is that value if 0 Hz passes, and 0 if it doesn't. That's for every 16-bit value, pass band, `keep_every`, output's moment, split and kind of ends.

A filter's float stream that skips samples also checks, as it starts, that silence times each weight adds up to +0, since the prover can't tell the sign of that zero.

**Only tested:**
- That the measurement is right: the gain at a frequency, the decibels, the grid between the edges, and the tops of the ripples. The proofs can't follow cosines or logarithms. Designs are checked by a separate sum at a thousand frequencies, and the measurement against every grid point and a far finer sweep.
- That real tones behave as promised. A filter's come out late by the reported delay. A rate change's kept tones come out on time and at their level, and its false tones are each as quiet as was asked, and together within the limit above.
- That requests within reach are met, up to 120 dB near the default `max_taps`, with or without exact steady readings, that rounding the taps adds no more error than the window leaves, and that no more is made quiet than you asked for.
- That a `Shortfall` is about the closest list that was tried, that its frequencies are where that list is worst, and that its `steady_error` and `steady_error_db` are the right size.
- That steady floats come out as [described above](#exact-steady-readings), or else within a rate change's ripple.
- That a rate change has the same taps as its low-pass filter whenever those keep a steady reading within the ripple.
- That designing and starting a stream don't panic, and that starting a stream ends.
- That `taps.weights()` and a rate change's `scale()`, `output_rate()` and waits are right, and that a rate change's memory doesn't grow with the signal.

All four kinds of stream are also tested against the plain versions in plain.tests, including with input that takes a lane's sum to its very limit in each of a filter's integer methods.

To read the claims, start with proved.stet, which states the rules about whole signals. model.stet and float_model.stet say what a filter's outputs have to be, and rate_model.stet and rate_float_model.stet do so for a rate change. The lemmas are in proofs/.
