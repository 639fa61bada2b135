# Reviews

## 2027-01-07, at 4f0ebb8 (after exact steady readings)
**No bug found.**

### What was tried
All of it went through a caller that isn't committed, on a processor with AVX-512.
- 6,000 random requests for filters of up to 20 bands and for rate changes, each with exact steady readings on and off. They ran from 1 to 150 dB, and included bands of one frequency and tight limits on taps. None panicked.
  - A separate, far finer sweep in C agreed with every design's `measured`: the attenuation to 0.002 dB, and the ripple to one part in 2,000.
  - With the setting off, every list of taps, figure and refusal was the same as before the setting was added.
  - Integer and float streams, fed in random pieces, gave the plain sums at 100 random outputs each. That's with both kinds of ends, and `keep_every` from 1 to 2^56.
  - With the setting on, steady floats were within the stated limits. Held steady integers came out of every phase of each rate change exactly.
- Steady integers through each kind of `Pass`, the step of the ticket's case 5, empty signals and pieces, and README.md's examples in a new project.
- Extremes: `max_taps` of 1, 2 and the largest Int, settings of 1e-300 and 1e308, ratios up to 2^56, 399 notches, and lists of millions of taps.
- Nearby requests compared: 3,000 at each `max_taps` just below their length, and 450 at each attenuation near the limit of the taps' precision.

### Gaps for the owner to decide on
Each is named in README.md or NOTES.md, or follows from what is, but could still hurt a user. Settings that aren't given are the defaults.
1. **Near the limit of the taps' precision, a request that can be met may be refused by many decibels.** At a rate of 48,000, `:above(20.0)` with a transition of 20 and 154 dB is refused as "8.651 dB too loud at 0". Yet 155 dB and 164 dB are met, and so is 154 dB with `max_taps` lowered to 25,077. NOTES.md says "a fraction of a decibel" and "a slightly smaller" limit. That held for the ordinary requests, whose worst was 0.75 dB. Every larger case that was seen asked for over 140 dB.
2. **Lists far beyond the default `max_taps` reach much less than README.md's "130 dB for the longest".** At a rate of 44,100, 44,100 for 1, keeping 10,000, at 120 dB with `max_taps` of 2,000,000, is refused after 28 s. Its best list has only 96 dB. The 130 dB is about right for lists within the default limit.
3. **The open question in NOTES.md is slow to hit, and hits round ratios.** With exact steady readings, 48,000 for 44,101 from a rate of 44,101, keeping 20,000, at 60 dB with `max_taps` of 20,000,000, takes 70 s and 550 MB. It's then refused as off by 1, which depends on `up` alone. 20,000 for 1 is refused in the same way.
4. **Exact steady readings can cost more taps than the worst case that README.md gives,** which is 9 to 13. At a rate of 1,000, `:above(1.3795061606267225)` with a transition of 0.9533969124550512, at 40 dB and 0.5 dB of ripple, goes from 2,211 taps to 2,727. Below 20 dB, some lists doubled or more. One design in 50 grew by over 10%.
5. **A huge `max_taps` can end the program.** With the largest Int, a rate of 1,000, `:below(40.0)`, 60 dB and a transition of 1e-12, `design` runs out of memory and isn't refused.
6. **Calling `finish` twice appends the tail twice,** with only a compiler warning. A stream that had given 200 outputs had 237 after one call, and 274 after two.

Two gaps that NOTES.md already settles behave as it says. With `:below(100.0)` at a rate of 1,000 and `keep_every` of 10, a 100 Hz tone comes out as a constant. With 3 for 2 at 60 dB, a tone at half of the sample rate makes paired false tones that are only 55 dB down.

## 2027-01-07, at cde8261 (a second look, where the first didn't)
**One bug found,** a small one. Settings that aren't given are the defaults.

### The bug: a rate change takes a steady reading outside the ripple
- **Input.** A rate change from a rate of 44,100, with 48,000 for 44,100, keeping 17,640, at 40 dB, with held ends, gets 44,100 integers, all 30,000. So the ripple is 0.1 dB, and exact steady readings are off.
- **Right answer.** Every output is from 29,657 to 30,347. NOTES.md says that without exact steady readings, a constant input that passes is "within the ripple". README.md says that it's "usually only as accurate as the rest of its band", and gives a rate change as an example.
- **What it did.** The outputs run from 28,711 to 30,762, which is up to 0.38 dB off, while `measured.ripple_db` is 0.088.
- **Other cases.** With 44,100 for 8,000 from a rate of 8,000, keeping 3,200, at 80 dB and 0.001 dB of ripple, the outputs should be within 4 of 30,000, and run from 29,985 to 30,026. It happened in 94 of 292 rate changes. None was outside the default ripple at 60 dB or more, and all 292 were exact with the setting on.
- **What else bears on it.** The ticket asks that nothing change with the setting off. Its case 6 is within its own ripple, but asking there for 0.01 dB gives the same 29,926 to 30,069, which is 0.021 dB off. So the owner may hold that the outputs are right and the sentence in NOTES.md is wrong.

### Gaps for the owner to decide on
1. **A rate change's false tones can together be much louder than the attenuation.** Each is judged alone, as NOTES.md says, but README.md only warns of pairs, and of 6 dB. With 1,000 for 1 from a rate of 1, keeping 0.2, at 80 dB, a tone at 0.07438 comes out with an error that's 71 dB down in power, and 63 dB at its peaks. Exact steady readings don't help: 1,001 for 1,000 from a rate of 1,000, keeping 200, at 96 dB, gives 87 dB and 80 dB for a tone at 74.38.
2. **An `up` of 0 that's only known at run time stops the program,** and isn't a `BadRequest`. Its type rules it out, but a caller who reads a ratio from settings gets no warning from the compiler. `down`, `max_taps` and `keep_every` have such types too.
3. **Many notches can take longer than README.md's "10 to 20 seconds".** At a rate of 48,000, passing all but 3 either side of each multiple of 50, with a transition of 2, at 40 dB, took 35 s for 59,951 taps. The slowest that was seen took 49 s, for 1,919 notches.

### What was tried
All of it went through callers that aren't committed, in a project that added the package.
- **Other builds.** 4,000 random requests gave the same taps, attenuation, refusals and outputs, to the last bit, with AVX-512, with only AVX2, with `--min` and as a release. So did the first 1,900 in a development build, 434 in Wasm and 200 in JavaScript. No ARM processor was tried, nor an x86 without AVX2. The package's own `stet release` passes.
- **Every output** of those designs matched a plain sum, and came when it was due. The inputs had full-scale integers signed like the taps, and floats that were subnormal, near the largest, infinite or NaN. Streams were copied partway through, and `keep_every` was on both sides of each change of method.
- 1,600 requests with everyday rates and round edges, of thousands of taps up to the default limit. All were met up to 125 dB, 11 were refused at 130 dB, and none took 3 s.
- Tones and steady readings through 584 rate changes, and combs of up to 1,919 notches.
- Speeds for 11 values of `keep_every`, 4 sizes of piece and 3 lengths. The worst surprise was that floats fed singly through 64,573 taps are 5 times slower with a `keep_every` of 2 than of 1.
- Sixteen tasks sharing one design, 4.9 billion samples through one filter stream, one request in three units, settings of NaN and −0, and building or editing a `Filter` from outside, which doesn't compile.
