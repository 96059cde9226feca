// A player on a made-up link. A real one has the same loop, with its own clock and downloads.

import chooser { Chooser, Chunk, Options, Request }

const tick = 50ms
const round_trip = 100ms

// The link runs at this rate until this time. The last spell lasts for good.
pub data Spell { until: Duration, bytes_per_second: Int }

// `stalled` is how long playback stopped for the chunk. `abandoned` has the qualities that were
// given up on the way.
pub data Arrival {
  time: Duration,
  request: Request,
  abandoned: List<Int>,
  buffered: Duration,
  stalled: Duration,
}

// Plays a stream until its last chunk has arrived.
pub fn play(chunks: List<Chunk>, link: [Spell], options: Options = Options {}) -> List<Arrival> {
  var picker = Chooser(chunks, options), now = 0s, arrivals = List<Arrival>()
  while picker.start() is some(first_choice) {
    var request = first_choice, bytes = 0, elapsed = 0s, stalled = 0s, abandoned = List<Int>()
    while bytes < request.size {
      picker.report(bytes, elapsed, request)
      if picker.abandon_if_slow() is some(replacement) {
        abandoned.push(request.quality)
        (request, bytes, elapsed) = (replacement, 0, 0s)
      }

      if elapsed >= round_trip { bytes = min(bytes + bytes_in_tick(link, now), request.size) }
      played = min(tick, picker.buffered())
      picker.consume(played)
      stalled += tick - played
      elapsed += tick
      now += tick
    }

    picker.finish(bytes, elapsed, request)
    arrivals.push(Arrival { time: now, request, abandoned, buffered: picker.buffered(), stalled })

    wait = picker.wait()
    picker.consume(wait)
    now += wait
  }

  arrivals
}

fn bytes_in_tick(link: [Spell], now: Duration) -> Int {
  spell = link.first_where(spell => now < spell.until) else link[link.size - 1]
  spell.bytes_per_second * tick.ms() / 1_000
}
