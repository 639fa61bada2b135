// Designs low-pass, high-pass and band filters from stated needs, and applies them to a stream that
// arrives in pieces of any size.

pub module
