// Seeks within what's held, and jumps.

import chooser { Advice, Chooser, Chunk, Options, OutsideStream, Plan, Request }
import ./helpers {
  SmallChunk, chunks_from, dropped, film_after_downloads, film_before_chunk_5,
  film_fetching_chunk_5, first_wanted, jumped, longest_duration, moved, starts_of, video,
}

// These take the end of the film's buffer to 48s.
const twelve_downloads: List<(Int, Duration)> = List.filled(12, (1_000_000, 1s))

fn new_with_durations(durations: [Duration]) -> Chooser {
  Chooser(durations.map(duration => Chunk { duration, sizes: [100] }))
}

test "a seek within the buffer only moves playback" {
  var chooser = film_fetching_chunk_5()
  expect chooser.seek(16s) == moved
  expect chooser.consumed() == 16s and chooser.downloaded() == 20s and chooser.buffered() == 4s
  expect chooser.seek(20s) == moved and chooser.buffered() == 0s
  chooser.finish(2_200_000, 2.2s)
  expect chooser.buffered() == 4s
}

test "a jump drops the download, and buffers its chunk from the target on" {
  var chooser = film_fetching_chunk_5()
  expect chooser.seek(103s) == dropped
  expect chooser.consumed() == 103s and chooser.downloaded() == 103s
  expect chooser.report(1_000_000, 1.1s) fails :not_downloading
  expect chooser.throughput() == 1_000_000
  expect chooser.start() == Request { chunk: 25, quality: 0, size: 150_000 }
  chooser.finish(150_000, 150ms)
  expect chooser.downloaded() == 104s and chooser.buffered() == 1s
  expect chooser.start()?.chunk == 26
}

test "a plan counts only the part of a chunk that's after a jump's target" {
  (target, plan) = each(
    (100s, Plan { qualities: [0, 4, 4, 4, 4], stall: 150ms }),
    (103s, Plan { qualities: [0, 0, 4, 4, 4], stall: 150ms }),
    (103.9s, Plan { qualities: [0, 0, 3, 3, 3], stall: 200ms }),
  )

  var chooser = film_fetching_chunk_5()
  _ = chooser.seek(target)
  expect chooser.plan() == plan
}

test "a jump into the chunk that's being fetched keeps its download, and its progress" {
  var chooser = film_fetching_chunk_5()
  expect chooser.seek(22s) == jumped
  replacement = Request { chunk: 5, quality: 0, size: 150_000 }
  expect chooser.advice() == Advice { replacement, finishes_in: 250ms, instead_of: 1.3s }
  expect chooser.seek(21s) == jumped
  chooser.finish(2_200_000, 2.2s)
  expect chooser.buffered() == 3s
}

test "a download that a jump kept can be finished by its request" {
  var chooser = film_before_chunk_5()
  request = chooser.start()
  expect request == Request { chunk: 5, quality: 4, size: 2_200_000 }
  expect chooser.seek(22s) == jumped
  chooser.finish(2_200_000, 2.2s, request)
  expect chooser.buffered() == 2s
}

test "by default, nothing that has been played is held" {
  before = film_after_downloads(twelve_downloads, consumed: 25s)
  var chooser = copy before
  expect chooser.seek(25s) == moved and chooser == before
  expect chooser.seek(each(24s, 25s - 1us)) == jumped and chooser.start()?.chunk == 6
}

test "played time is held for keep_behind, but not from before the last jump" {
  var chooser = film_after_downloads(twelve_downloads, Options { keep_behind: 10s }, consumed: 25s)
  expect chooser.wait() == 0s
  expect chooser.seek(15s) == moved and chooser.buffered() == 33s and chooser.wait() == 3s
  expect chooser.seek(14s) == jumped and chooser.start()?.chunk == 3
  chooser.finish(150_000, 150ms)
  chooser.consume(1s)
  expect chooser.seek(14s) == moved and chooser.buffered() == 2s
  expect chooser.seek(13s) == jumped and chooser.start()?.chunk == 3
}

test "keep_behind counts from the furthest place that playback has stood, even by a seek" {
  var chooser = film_after_downloads(twelve_downloads, Options { keep_behind: 10s }, consumed: 25s)
  expect chooser.seek(40s) == moved and chooser.seek(30s) == moved
  chooser.consume(2s)
  expect chooser.seek(30s) == moved and chooser.seek(30s - 1us) == jumped
}

test "a replay from what's held leaves a downloaded stream downloaded" {
  var chooser = film_after_downloads(List.filled(40, (1_000_000, 1s)), Options {
    keep_behind: longest_duration,
  })

  chooser.consume(160s)
  expect chooser.seek(0s) == moved and chooser.buffered() == 160s and chooser.start() is none
}

test "a seek outside the stream is refused, and changes nothing" {
  var chooser = film_fetching_chunk_5()
  target = each(-1us, 160s + 1us)
  expect chooser.seek(target) fails OutsideStream { target, length: 160s }
  expect chooser == film_fetching_chunk_5()
}

test "after a jump to its end, the stream counts as downloaded until a jump back" {
  var chooser = film_fetching_chunk_5()
  expect chooser.seek(160s) == dropped
  expect chooser.is_downloaded() and chooser.plan() is none and chooser.start() is none
  expect chooser.seek(0s) == jumped and not chooser.is_downloaded()
  expect chooser.start() == Request { chunk: 0, quality: 0, size: 150_000 }
  expect chooser.throughput() == 1_000_000
}

test "a jump doesn't pass over a chunk of no duration at its target" {
  var chooser = new_with_durations([4s, 0s, 4s])
  expect chooser.seek(4s) == jumped and chooser.start()?.chunk == 1
  expect chooser.seek(5s) == dropped and chooser.start()?.chunk == 2

  chooser = new_with_durations([4s, 0s, 0s])
  expect chooser.seek(4s) == jumped and chooser.start()?.chunk == 1
  chooser.finish(100, 1s)
  expect chooser.seek(4s) == moved and chooser.start()?.chunk == 2
}

test "the shortest and the longest streams can be sought in" {
  var chooser = new_with_durations([])
  expect chooser.seek(0s) == moved and chooser.is_downloaded()

  chooser = new_with_durations([longest_duration])
  expect chooser.seek(longest_duration - 1us) == jumped and chooser.start()?.chunk == 0
  chooser.finish(100, 1s)
  expect chooser.downloaded() == longest_duration and chooser.buffered() == 1us
}

test "dragging the slider leaves the forecast alone" {
  var chooser = film_fetching_chunk_5()
  for (target, chunk) in [(40s, 10), (60s, 15), (80s, 20), (100s, 25), (120s, 30), (140s, 35)] {
    expect chooser.seek(target) == dropped and chooser.start()?.chunk == chunk
    chooser.report(0, 80ms)
    expect chooser.throughput() == 1_000_000
  }
}

test "after a jump, switches still count from the last chunk that finished" {
  // The sizes are the same, and the two chunks that are left can't pay for a switch.
  (played, qualities) = each((0, [0, 0]), (1, [1, 1]))
  chunks = List.filled(4, Chunk { duration: 2s, sizes: [100, 100] })
  var chooser = Chooser(chunks, Options { switch_cost: 250 })
  _ = chooser.start_at(played)
  chooser.finish(100, 1ms)
  _ = chooser.start_at(1 - played)
  expect chooser.seek(5s) == dropped
  expect chooser.plan()?.qualities == copy qualities[..]
}

test "after a jump into a chunk, the reserve still shrinks to what's left after the plan" {
  // Qualities 0, 1 and 2 of the second chunk would leave 7s, 6s and 4s.
  (after_plan, quality) = each((6s + 1us, 0), (6s, 1), (4s, 2))
  var chunks = video(3)
  chunks[0].duration = 9s
  chunks[2].duration = after_plan
  var chooser = Chooser(chunks, Options { horizon: 2, switch_cost: 0, first_guess: 200_000 })
  _ = chooser.seek(3s)
  expect chooser.plan() == Plan { qualities: [0, quality], stall: 1s }
}

test "after a jump, plans and advice are those of a stream that was cut at the target" (
  listed: [SmallChunk; 8],
  tenths: u8,
) {
  chunks = chunks_from(listed)
  target = tenths % (listed.sum(chunk => chunk.seconds * 10) + 1) * 100ms
  starts = starts_of(chunks)
  first = first_wanted(starts, target)
  var rest = copy chunks[first..]
  if not rest.is_empty() { rest[0].duration = starts[first + 1] - target }

  options = Options { first_guess: 1_000_000, reserve: each(2s, 10s) }
  var sought = Chooser(chunks, options), cut = Chooser(rest, options)
  _ = sought.seek(target)
  expect sought.plan() == cut.plan()

  if cut.start_at(2) is none { return }
  _ = sought.start_at(2)
  sought.report(500_000, 600ms)
  cut.report(500_000, 600ms)
  expect sought.advice() == cut.advice()
    .map(advice => Advice { ..advice, replacement: Request { ..advice.replacement, chunk: first } })
}
