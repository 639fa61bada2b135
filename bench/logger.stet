// A vibration logger's ten-minute run. Eight channels take turns to deliver pieces of uneven size,
// and each goes through five filters. It prints a digest of every output, and logs the times.
//
// To time one part, name a filter by its number and a kind of channel, as in `logger 2 floats`.

import math { tau }
import random
import tapped { Count, Filter, FloatStream, Pass, Request, Stream }

const sample_rate = 25_600
const samples_per_channel = 600 * sample_rate
const integer_channels = 7
const largest_piece = 1024

// Each channel repeats a recording of this many samples, so that making them isn't what's timed.
const recording_size = sample_rate / 4

data Job { pass: Pass, transition: F64, attenuation_db: F64, keep_every: Count = 1 }

const jobs: List<Job> = [
  Job { pass: :below(5000.0), transition: 800.0, attenuation_db: 60.0 },
  Job { pass: :above(1000.0), transition: 500.0, attenuation_db: 60.0 },
  Job { pass: :between(500.0, 2000.0), transition: 200.0, attenuation_db: 80.0 },
  Job { pass: :below(1000.0), transition: 280.0, attenuation_db: 90.0, keep_every: 10 },
  Job { pass: :below(100.0), transition: 28.0, attenuation_db: 90.0, keep_every: 100 },
]

fn Job.design(self) -> Filter {
  Job { pass, transition, attenuation_db, .. } = self
  tapped.design(Request { sample_rate: F64(sample_rate), pass, transition, attenuation_db })
}

// A few tones and noise on an offset. It runs on past its end, so that a piece can start anywhere.
fn recording(edit rng: random.Rng) -> List<F64> {
  offset = 4000.0 * rng.float() - 2000.0
  tones = List.filled_by(3, i => 4.0 * F64(rng.between(1, 20 << (3 * i))))
  List.filled_by(recording_size + largest_piece, n => {
    waves = tones.sum(hertz => (tau * hertz * F64(n) / F64(sample_rate)).sin())
    offset + 6000.0 * waves + 500.0 * rng.normal()
  })
}

type Channel<T: Plain, S> { recording: List<T>, streams: List<S>, sent: Size = 0 }

fn piece_size(edit rng: random.Rng, sent: Size) -> Size {
  size = if rng.chance(0.5) { rng.between(1, 32) } else { rng.between(33, largest_piece) }
  min(size, samples_per_channel - sent)
}

simd fn integer_digest(outputs: [i32]) -> u32 {
  var digest: u32 = 0
  for output in outputs { digest = digest +% u32.wrap(output) }
  digest
}

simd fn float_digest(outputs: [F64]) -> u64 {
  var digest: u64 = 0
  for output in outputs { digest = digest +% output.bits() }
  digest
}

fn main() {
  args = Env.args()
  chosen = if args.first()?.to_int() is some(number) { jobs[number..number + 1] } else { jobs[..] }
  start = Clock.monotonic()
  filters = chosen.map(job => job.design())
  Log.line("designed {filters.map(f => f.taps.values.size)} taps in {Clock.monotonic() - start}")

  var rng = random.new(1)
  var integers = List.filled_by(if args.has("floats") { 0 } else { integer_channels }, _ => {
    Channel<i16, Stream> {
      recording: recording(edit rng).map(sample => i16(sample.to_int_clamped(-32_768, 32_767))),
      streams: List.filled_by(chosen.size, i => filters[i].stream(chosen[i].keep_every)),
    }
  })

  var floats = List.filled_by(if args.has("integers") { 0 } else { 1 }, _ => {
    Channel<F64, FloatStream> {
      recording: recording(edit rng),
      streams: List.filled_by(chosen.size, i => filters[i].float_stream(chosen[i].keep_every)),
    }
  })

  var out = List<i32>(), float_out = List<F64>(), count = 0, digest: u64 = 0
  while integers.any(c => c.sent < samples_per_channel)
      or floats.any(c => c.sent < samples_per_channel) {
    for edit channel in integers {
      size = piece_size(edit rng, channel.sent)
      piece = channel.recording[channel.sent % recording_size..][..size]
      for edit stream in channel.streams {
        stream.push(piece, edit out)
        (count, digest) = (count + out.size, digest *% 31 +% integer_digest(out))
        out.clear()
      }

      channel.sent += size
    }

    for edit channel in floats {
      size = piece_size(edit rng, channel.sent)
      piece = channel.recording[channel.sent % recording_size..][..size]
      for edit stream in channel.streams {
        stream.push(piece, edit float_out)
        (count, digest) = (count + float_out.size, digest *% 31 +% float_digest(float_out))
        float_out.clear()
      }

      channel.sent += size
    }
  }

  Log.line("finished in {Clock.monotonic() - start}")
  Console.print("{count} outputs, with the digest {digest}")
}
