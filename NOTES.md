# Notes

## Open questions
- **What is "the rest" of the frequencies?** No list of taps can go from passing to quiet at once, so a request also gives a transition width. Everything at least that far from every pass band must be quiet, and nothing is asked of what's nearer.
- **Should keeping every nth sample be refused when it would alias?** It isn't. The spec gives no such limit, and folding a narrow band down on purpose is a known technique.
- **Should every length be tried before a request is refused?** It isn't, since that would take minutes for a long filter. But a longer list is now and then a little worse, so a request can be refused by a fraction of a decibel at one `max_taps`, and met at a slightly smaller one.

## Rules that must always hold
1. A filter that I'm given meets my request at every checked frequency, with the very taps that it runs.
2. If my request can't be met, I'm refused, and told by how much it was missed and where.
3. My integer output is the same however I split the input.
4. My integer output is what the plain sum of taps times samples gives, rounded once. No input makes it wrap or clip.
5. Keeping every nth sample gives me exactly samples 0, n, 2n and so on of the full output.
6. The delay that I'm told is the delay that my signal gets, at every frequency that passes.

## Other rules
- A gap beside or between pass bands is refused if the transitions leave none of it to be quiet. A gap with one quiet frequency is enough, as in a notch, or a high-pass that only removes a constant offset.
- A request in which nothing passes, or everything does, is refused.
- Listed pass bands may be in any order, and are joined where they touch or overlap.
- A filter always has an odd number of taps, so that its delay is a whole number of samples. An even `max_taps` allows one fewer.
- A refusal states an infinite ripple only if every list that was tried has one.
- A constant input is only as accurate as the rest of its band: within the ripple if it passes, and the attenuation if it doesn't.
- A float sample that isn't finite spoils only the outputs whose taps cover it.
