# Notes

## Open questions
None.

## Rules that must always hold
1. A filter that I'm given meets my request at every checked frequency, with the very taps that it runs.
2. If my request can't be met, I'm refused, and told by how much it was missed and where.
3. My integer output is the same however I split the input.
4. My integer output is what the plain sum of taps times samples gives, rounded once. No input makes it wrap or clip.
5. Keeping every nth sample gives me exactly samples 0, n, 2n and so on of the full output.
6. The delay that I'm told is the delay that my signal gets, at every frequency that passes.
7. At every checked frequency, each false tone that a rate change makes, folded or image, is quieter than its source by the attenuation that I asked for.
8. Every output of a rate change is on its exact moment, with no drift however long the stream runs.
9. My integer output from a rate change is the plain sum rounded once, however I split the input, and never wraps or clips.
10. When I ask for exact steady readings, my steady integer reading comes out as itself if 0 Hz passes, and as 0 if it doesn't.
11. When I don't ask for them, the setting has no effect on any design, refusal, output or speed.
12. My steady reading comes out of any rate change that I'm given within the ripple that I asked for, at every output, apart from the rounding of that output.
13. I'm told that a ratio can't be exact only if it really can't.

## Other rules
- "The rest" of the frequencies, which a filter has to make quiet, is everything at least a transition from every pass band. Nothing is asked of what's nearer.
- Keeping every nth sample isn't refused for aliasing.
- Not every length is tried before a refusal, so a request can be refused though a stricter one is met, and there's no limit on the miss that's stated. It's usually under 1 dB. It can be several decibels if a quiet band is narrower than the transition, or above 145 dB. With both, as when only one frequency is quiet, it can be over 20 dB.
- A gap beside or between pass bands is refused if the transitions leave none of it to be quiet. A gap with one quiet frequency is enough, as in a notch, or a high-pass that only removes a constant offset.
- A request in which nothing passes, or everything does, is refused.
- Listed pass bands may be in any order, and are joined where they touch or overlap.
- A filter always has an odd number of taps, so that its delay is a whole number of samples. An even `max_taps` allows one fewer.
- A refusal states an infinite ripple only if every list that was tried has one.
- Without exact steady readings, a filter's constant input is only as accurate as the rest of its band: within the ripple if it passes, and the attenuation if it doesn't.
- A reading is steady for an output if all the readings that its taps cover have that value. Held ends count as readings, and silent ends as readings of 0.
- With exact steady readings, float streams use the same taps. Apart from the rounding of floats, a filter's steady output is exact, and a rate change's is within one part in 65,000.
- A float sample that isn't finite spoils only the outputs whose taps cover it.

## Other rules for a rate change
- The ratio is put in lowest terms, and one for one is designed like any other.
- Everything from 0 to the kept frequency passes within the ripple, and everything from half of the lower rate upward is quiet. The taps lie `up` to each input step, and are measured as a filter's are.
- A rate change has the taps of that low-pass filter, unless they'd take a steady reading outside the ripple. Then it has others, which may be more or fewer, and finer.
- A rate change needs at least `up` taps, or some outputs would lose a steady reading.
- Any shortfall of a rate change says how far off its closest design leaves a steady reading, if that's outside the ripple: in decibels, which are infinite if the reading is lost, and in steps of a 16-bit reading.
- Each false tone is judged alone, even where two land on one frequency. Together, a tone's false tones can be louder than the attenuation, by at most 20 × log10(`up`) dB.
- A kept frequency that's negative, or not below half of the lower rate, is a bad request. So is a setting that would be bad for a filter, and a sample rate so large that `up` times it isn't finite. A miss is refused with its shortfall, in the caller's unit.
- Exact steady readings are a bad request for a ratio that the finest taps can't make exact, and for no other. That's so whatever `max_taps` is, and is found within a second, but anything else that's wrong with the request is named first. The refusal says how far off the best taps would leave a steady 16-bit reading.
- Output n is the signal at the moment of reading n × `down` / `up`: the plain sum of taps times readings, with the middle tap on that moment, scaled so that the kept band keeps its level. An integer's halves go up.
- A push appends just the outputs whose taps cover no reading still to come. Finishing appends the rest, so that N readings give N × `up` / `down` outputs, rounded up.
- Beyond both ends is silence. With held ends, the signal stood at its first reading before it began, and stays at its last.
- Float output is the same however the input is split.
- An output costs only the taps that fall on readings, and memory doesn't grow with the signal.
