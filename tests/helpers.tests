// The streams and states that the tests of several subjects share.

import chooser { Chooser, Chunk, Options, Quality, Seek }

// A time that's too long for a Duration becomes the longest one.
pub const longest_duration = Duration.from_seconds(Int.max_value())

pub const video_sizes: List<Int> = [200_000, 400_000, 800_000]

// Chunks of two seconds, at 100, 200 and 400 kB a second.
pub fn video(count: Size) -> List<Chunk> {
  List.filled(count, Chunk { duration: 2s, sizes: video_sizes })
}

// Forty chunks of four seconds, from 37.5 to 550 kB a second.
pub fn film() -> List<Chunk> {
  List.filled(40, Chunk { duration: 4s, sizes: [150_000, 375_000, 600_000, 1_200_000, 2_200_000] })
}

pub type Few = Int where 0 <= it <= 3
pub data SmallChunk { seconds: Few, megabytes: [Few; 3] }

pub fn chunks_from(listed: [SmallChunk]) -> List<Chunk> {
  listed.map(chunk => Chunk {
    duration: chunk.seconds * 1s,
    sizes: chunk.megabytes.map(size => size * 1_000_000),
  })
}

pub const tick = 10ms

// A link that answers each request after `latency_ticks`, and then carries a kilobyte in each tick.
// The caller reports on a timer, and `restart_delay` may be `spare_ticks` longer than that latency.
pub data SteadyLink { latency_ticks: u8, spare_ticks: u8, timer_ticks: u8 } where timer_ticks >= 1

// Downloads the next chunk at a steady rate while the buffer plays, and returns its quality.
pub fn fetch(edit chooser: Chooser, bytes_per_second: Int) -> Quality {
  chooser.consume(chooser.wait())
  request = chooser.start() else panic("the test's stream is too short")
  elapsed = 1s * request.size / bytes_per_second
  chooser.consume(min(elapsed, chooser.buffered()))
  chooser.finish(request.size, elapsed)
  request.quality
}

// Has finished the film's first chunks with these totals, and then consumed this much. Each was at
// `quality`, or else at its own choice. No download is running.
pub fn film_after_downloads(
  totals: [(Int, Duration)],
  options: Options = Options {},
  quality: Quality? = none,
  consumed: Duration = 0s,
) -> Chooser {
  var chooser = Chooser(film(), options)
  for (bytes, elapsed) in totals {
    _ = if quality is some(named) { chooser.start_at(named) } else { chooser.start() }
    chooser.finish(bytes, elapsed)
  }

  chooser.consume(consumed)
  chooser
}

// Stands at 6s of the film, with 14s buffered and a forecast of 1,000,000. Chunk 4 was at quality
// 3, and no download is running.
pub fn film_before_chunk_5() -> Chooser {
  film_after_downloads(List.filled(5, (1_200_000, 1.2s)), quality: 3, consumed: 6s)
}

// The same, but it has had 900,000 bytes of chunk 5, at quality 4, in a second.
pub fn film_fetching_chunk_5() -> Chooser {
  var chooser = film_before_chunk_5()
  _ = chooser.start_at(4)
  chooser.report(900_000, 1s)
  chooser
}

// Has just asked for chunk 1, which is the stream's last, at the last of these sizes. It has played
// two seconds, has `buffered` left, and forecasts 1,000,000.
pub fn fetching_last_chunk(
  sizes: List<Int>,
  buffered: Duration,
  options: Options = Options {},
) -> Chooser {
  var chooser = Chooser([2s + buffered, 2s].map(duration => Chunk { duration, sizes }), options)
  _ = chooser.start_at(sizes.size - 1)
  chooser.finish(1_000_000, 1s)
  chooser.consume(2s)
  _ = chooser.start_at(sizes.size - 1)
  chooser
}

pub const moved = Seek { jumped: false, dropped_download: false }
pub const jumped = Seek { jumped: true, dropped_download: false }
pub const dropped = Seek { jumped: true, dropped_download: true }

// Where each chunk begins, and then where the stream ends.
pub fn starts_of(chunks: [Chunk]) -> List<Duration> {
  var starts: List<Duration> = [0s]
  for at, chunk in chunks { starts.push(starts[at] + chunk.duration) }
  starts
}

// The first chunk that begins at the target or ends after it, or else the number of chunks.
pub fn first_wanted(starts: [Duration], target: Duration) -> Size {
  for at in 0..starts.size - 1 {
    if starts[at] == target or starts[at + 1] > target { return at }
  }

  starts.size - 1
}
