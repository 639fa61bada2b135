# Notes

## Open questions
None.

## Rules that must always hold
1. A filter that I'm given meets my request at every checked frequency, with the very taps that it runs.
2. If my request can't be met, I'm refused, and told by how much it was missed and where.
3. My integer output, from a filter or a rate change, is the plain sum of taps times samples, rounded once, however I split the input. No input makes it wrap or clip.
4. Keeping every nth sample gives me exactly samples 0, n, 2n and so on of the full output.
5. The delay that I'm told is the delay that my signal gets, at every frequency that passes.
6. At every checked frequency, each false tone that a rate change makes, folded or image, is quieter than its source by the attenuation that I asked for.
7. Every output of a rate change is on its exact moment, with no drift however long the stream runs.
8. My steady reading comes out of any rate change that I'm given within the ripple that I asked for, at every output, apart from the rounding of that output.
9. When I ask for exact steady readings, my steady integer reading comes out as itself if 0 Hz passes, and as 0 if it doesn't.
10. I'm told that a ratio can't be exact just when I ask for that and even the finest taps can't do it. That's a bad request, which comes within a second whatever `max_taps` is, and says how far off the best taps would be. Anything else that's wrong with my request is named first.

## Other rules
These are the ones that neither SPEC.md nor README.md gives.

- A request in which nothing passes, or everything does, is a bad request.
- So is one with a gap beside or between pass bands, if the transitions leave none of that gap to be quiet. One quiet frequency is enough, as in a notch, or a high-pass that only removes a constant offset.
- A rate change is a bad request if its kept frequency is negative, if a setting would be bad for a filter, or if `up` times its sample rate isn't finite.
- Listed pass bands may be in any order, and are joined where they touch or overlap.
- There's always an odd number of taps, so that a filter's delay is a whole number of samples. An even `max_taps` allows one fewer.
- A ratio of one for one is designed like any other.
- Two false tones that land on one frequency are still judged one at a time.
- A shortfall states an infinite ripple only if every list that was tried has one.
- A rate change's shortfall gives its frequencies in the caller's unit. If its closest design leaves a steady reading outside the ripple, it says so even when the bands are missed too.
