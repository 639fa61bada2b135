# Reviews

## 2027-01-07, at 4f0ebb8 (after exact steady readings)
**No bug found.**

### What was tried
All of it went through a caller that isn't committed, on a processor with AVX-512.
- 6,000 random requests for filters of up to 20 bands and for rate changes, each with exact steady readings on and off. They ran from 1 to 150 dB, and included bands of one frequency and tight limits on taps. None panicked.
  - A separate, far finer sweep in C agreed with every design's `measured`: the attenuation to 0.002 dB, and the ripple to one part in 2,000.
  - With the setting off, every list of taps, figure and refusal was the same as before the setting was added.
  - Integer and float streams, fed in random pieces, gave the plain sums at 100 random outputs each. That's with both kinds of ends, and `keep_every` from 1 to 2^56.
  - With the setting on, steady floats were within the stated limits. Held steady integers came out of every phase of each rate change exactly.
- Steady integers through each kind of `Pass`, the step of the ticket's case 5, empty signals and pieces, and README.md's examples in a new project.
- Extremes: `max_taps` of 1, 2 and the largest Int, settings of 1e-300 and 1e308, ratios up to 2^56, 399 notches, and lists of millions of taps.
- Nearby requests compared: 3,000 at each `max_taps` just below their length, and 450 at each attenuation near the limit of the taps' precision.

### Gaps for the owner to decide on
Each is named in README.md or NOTES.md, or follows from what is, but could still hurt a user. Settings that aren't given are the defaults.
1. **Near the limit of the taps' precision, a request that can be met may be refused by many decibels.** At a rate of 48,000, `:above(20.0)` with a transition of 20 and 154 dB is refused as "8.651 dB too loud at 0". Yet 155 dB and 164 dB are met, and so is 154 dB with `max_taps` lowered to 25,077. NOTES.md says "a fraction of a decibel" and "a slightly smaller" limit. That held for the ordinary requests, whose worst was 0.75 dB. Every larger case that was seen asked for over 140 dB.
2. **Lists far beyond the default `max_taps` reach much less than README.md's "130 dB for the longest".** At a rate of 44,100, 44,100 for 1, keeping 10,000, at 120 dB with `max_taps` of 2,000,000, is refused after 28 s. Its best list has only 96 dB. The 130 dB is about right for lists within the default limit.
3. **The open question in NOTES.md is slow to hit, and hits round ratios.** With exact steady readings, 48,000 for 44,101 from a rate of 44,101, keeping 20,000, at 60 dB with `max_taps` of 20,000,000, takes 70 s and 550 MB. It's then refused as off by 1, which depends on `up` alone. 20,000 for 1 is refused in the same way.
4. **Exact steady readings can cost more taps than the worst case that README.md gives,** which is 9 to 13. At a rate of 1,000, `:above(1.3795061606267225)` with a transition of 0.9533969124550512, at 40 dB and 0.5 dB of ripple, goes from 2,211 taps to 2,727. Below 20 dB, some lists doubled or more. One design in 50 grew by over 10%.
5. **A huge `max_taps` can end the program.** With the largest Int, a rate of 1,000, `:below(40.0)`, 60 dB and a transition of 1e-12, `design` runs out of memory and isn't refused.
6. **Calling `finish` twice appends the tail twice,** with only a compiler warning. A stream that had given 200 outputs had 237 after one call, and 274 after two.

Two gaps that NOTES.md already settles behave as it says. With `:below(100.0)` at a rate of 1,000 and `keep_every` of 10, a 100 Hz tone comes out as a constant. With 3 for 2 at 60 dB, a tone at half of the sample rate makes paired false tones that are only 55 dB down.
