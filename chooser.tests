import ./tests/helpers {
  SmallChunk, chunks_from, dropped, fetch, fetching_last_chunk, film, film_after_downloads,
  film_before_chunk_5, film_fetching_chunk_5, first_wanted, jumped, moved, starts_of, video,
}

test "a stream starts small, and climbs to the best quality on a fast link" {
  var chooser = Chooser(video(4))
  expect chooser.plan()?.stall == 1.6s
  expect fetch(edit chooser, 1_000_000) == 0
  expect chooser.throughput() == 1_000_000 and chooser.buffered() == 2s
  expect chooser.plan() == Plan { qualities: [2, 2, 2], stall: 0s }
  for _ in 0..3 { expect fetch(edit chooser, 1_000_000) == 2 }

  expect chooser.is_downloaded() and chooser.plan() is none and chooser.start() is none
  expect chooser.downloaded() == 8s and chooser.consumed() == 2.4s and chooser.buffered() == 5.6s
}

test "a stream begins with its smallest size, even if larger ones round to the same time" {
  first_guess = each(1, 125_000, 10_000_000, Int.max_value())
  chunks = List.filled(3, Chunk { duration: 1s, sizes: [1_005, 1_001, 1_010] })
  var chooser = Chooser(chunks, Options { first_guess })
  expect chooser.start() == Request { chunk: 0, quality: 1, size: 1_001 }
}

test "a full buffer is waited on" {
  var chooser = Chooser(video(9), Options { max_buffer: 3s, reserve: 1s })
  _ = fetch(edit chooser, 2_000_000)
  expect chooser.wait() == 0s
  _ = fetch(edit chooser, 2_000_000)
  expect chooser.buffered() == 3.6s and chooser.wait() == 600ms
}

test "wait isn't shortened to avoid a stall, but the plan shows it, and the caller may start early" {
  var chooser = Chooser([
    Chunk { duration: 60s, sizes: [100_000, 200_000] },
    Chunk { duration: 4s, sizes: [4_000_000, 8_000_000] },
  ])

  _ = chooser.start()
  chooser.finish(100_000, 1s)
  expect chooser.wait() == 30s and chooser.plan() == Plan { qualities: [0], stall: 10s }
  expect chooser.start() == Request { chunk: 1, quality: 0, size: 4_000_000 }
}

test "switches are counted from the last chunk that finished, and not one that was canceled" {
  // There's time for qualities that add up to 3, so the order depends on what came before.
  (played, canceled, qualities) = each((0, 2, [1, 2]), (2, 0, [2, 1]))
  var chunks = video(3)
  chunks[0].duration = 4s
  var chooser = Chooser(chunks, Options { switch_cost: 50 })
  request = chooser.start_at(played) else panic("there's a first chunk")
  chooser.finish(request.size, 1s * request.size / 200_000)
  expect chooser.plan()?.qualities == copy qualities[..]

  // It took no time, so the forecast is the same.
  _ = chooser.start_at(canceled)
  chooser.cancel()
  expect chooser.plan()?.qualities == copy qualities[..]
}

test "calls that are out of turn or out of range are refused" {
  var chooser = Chooser(video(2))
  expect chooser.report(1, 1s) fails :not_downloading
  expect chooser.finish(1, 1s) fails :not_downloading
  expect chooser.cancel() fails :not_downloading
  expect chooser.start_at(-1) fails :no_such_quality
  expect chooser.start_at(3) fails :no_such_quality
  expect chooser.consume(1us) fails NotBuffered { time: 1us, buffered: 0s }

  expect chooser.start_at(2) == Request { chunk: 0, quality: 2, size: 800_000 }
  expect chooser.start() fails :already_downloading
  expect chooser.start_at(0) fails :already_downloading
  expect chooser.report(-1, 0s) fails :progress_went_back
  chooser.report(10, 1s)
  expect chooser.report(9, 2s) fails :progress_went_back
  expect chooser.finish(11, 999ms) fails :progress_went_back

  expect Chooser(video(2), Options { max_buffer: 9s }) fails Misuse.reserve_above_max_buffer
  expect Chooser([Chunk { duration: 1s, sizes: [] }]) fails BadChunk.no_sizes(0)
}

test "each misuse is put in words" {
  expect Misuse.all.map(misuse => "{misuse}") == [
    "the reserve is more than max_buffer lets the buffer hold",
    "switch_cost has to be under 100 for each chunk of the horizon",
    "a download is already running",
    "no download is running",
    "the stream has no such quality",
    "a download's bytes and time are totals, and can't go down",
    "the download that the call names isn't running",
  ]
}

test "a switch has to cost less than a plan can earn" {
  (horizon, too_much) = each((1, u16(100)), (5, u16(500)))
  options = Options { horizon, switch_cost: too_much }
  expect Chooser(video(20), options) fails Misuse.switch_costs_too_much

  var chooser = Chooser(video(20), Options { ..options, switch_cost: too_much - 1 })
  for _ in 0..10 { _ = fetch(edit chooser, 8_000_000) }
  expect fetch(edit chooser, 8_000_000) == 2
}

test "the defaults are the ones in the README" {
  expect Options {} == Options {
    horizon: 5,
    history: 5,
    reserve: 10s,
    max_buffer: 30s,
    switch_cost: 100,
    first_guess: 125_000,
    grace: 500ms,
    restart_delay: 100ms,
    keep_behind: 0s,
  }
}

test "the reserve shrinks to what's left of the stream after the plan" {
  // With 6s buffered, qualities 0, 1 and 2 of the next chunk would leave 7s, 6s and 4s.
  (reserve, after_plan, quality) =
    each((4s, 1m, 2), (5s, 1m, 1), (7s, 1m, 0), (7s, 6s + 1us, 0), (7s, 6s, 1), (7s, 0s, 2))
  var chunks = video(3)
  chunks[0].duration = 6s
  chunks[2].duration = after_plan
  var chooser = Chooser(chunks, Options { reserve, horizon: 1, switch_cost: 0 })
  _ = fetch(edit chooser, 200_000)
  expect chooser.plan() == Plan { qualities: [quality], stall: 0s }
}

test "an empty stream has nothing to fetch" {
  var chooser = Chooser([])
  expect chooser.is_downloaded() and chooser.start() is none and chooser.start_at(0) is none
}

test "stalls that are too long for a Duration still aren't taken to be equal" {
  huge = Chunk { duration: 1s, sizes: [Int.max_value() - 1, Int.max_value()] }
  chooser = Chooser([huge, huge], Options { first_guess: 1, horizon: Int.max_value() })
  expect chooser.plan() == Plan { qualities: [0, 0], stall: (1 << 60) * 1us }
}

test "a seek within the buffer only moves playback" {
  var chooser = film_fetching_chunk_5()
  expect chooser.seek(16s) == moved
  expect chooser.consumed() == 16s and chooser.downloaded() == 20s and chooser.buffered() == 4s
  expect chooser.seek(20s) == moved and chooser.buffered() == 0s
  chooser.finish(2_200_000, 2.2s)
  expect chooser.buffered() == 4s
}

test "a jump drops the download, and buffers its chunk from the target on" {
  var chooser = film_fetching_chunk_5()
  expect chooser.seek(103s) == dropped
  expect chooser.consumed() == 103s and chooser.downloaded() == 103s
  expect chooser.report(1_000_000, 1.1s) fails :not_downloading
  expect chooser.throughput() == 1_000_000
  expect chooser.start() == Request { chunk: 25, quality: 0, size: 150_000 }
  chooser.finish(150_000, 150ms)
  expect chooser.downloaded() == 104s and chooser.buffered() == 1s
  expect chooser.start()?.chunk == 26
}

test "a plan counts only the part of a chunk that's after a jump's target" {
  (target, plan) = each(
    (100s, Plan { qualities: [0, 4, 4, 4, 4], stall: 150ms }),
    (103s, Plan { qualities: [0, 0, 4, 4, 4], stall: 150ms }),
    (103.9s, Plan { qualities: [0, 0, 3, 3, 3], stall: 200ms }),
  )

  var chooser = film_fetching_chunk_5()
  _ = chooser.seek(target)
  expect chooser.plan() == plan
}

test "a jump into the chunk that's being fetched keeps its download, and its progress" {
  var chooser = film_fetching_chunk_5()
  expect chooser.seek(22s) == jumped
  replacement = Request { chunk: 5, quality: 0, size: 150_000 }
  expect chooser.advice() == Advice { replacement, finishes_in: 250ms, instead_of: 1.3s }
  expect chooser.seek(21s) == jumped
  chooser.finish(2_200_000, 2.2s)
  expect chooser.buffered() == 3s
}

test "a download that a jump kept can be finished by its request" {
  var chooser = film_before_chunk_5()
  request = chooser.start()
  expect request == Request { chunk: 5, quality: 4, size: 2_200_000 }
  expect chooser.seek(22s) == jumped
  chooser.finish(2_200_000, 2.2s, request)
  expect chooser.buffered() == 2s
}

// These take the end of the film's buffer to 48s.
const twelve_downloads: List<(Int, Duration)> = List.filled(12, (1_000_000, 1s))

test "by default, nothing that has been played is held" {
  before = film_after_downloads(twelve_downloads, consumed: 25s)
  var chooser = copy before
  expect chooser.seek(25s) == moved and chooser == before
  expect chooser.seek(each(24s, 25s - 1us)) == jumped and chooser.start()?.chunk == 6
}

test "played time is held for keep_behind, but not from before the last jump" {
  var chooser = film_after_downloads(twelve_downloads, Options { keep_behind: 10s }, consumed: 25s)
  expect chooser.wait() == 0s
  expect chooser.seek(15s) == moved and chooser.buffered() == 33s and chooser.wait() == 3s
  expect chooser.seek(14s) == jumped and chooser.start()?.chunk == 3
  chooser.finish(150_000, 150ms)
  chooser.consume(1s)
  expect chooser.seek(14s) == moved and chooser.buffered() == 2s
  expect chooser.seek(13s) == jumped and chooser.start()?.chunk == 3
}

test "keep_behind counts from the furthest place that playback has stood, even by a seek" {
  var chooser = film_after_downloads(twelve_downloads, Options { keep_behind: 10s }, consumed: 25s)
  expect chooser.seek(40s) == moved and chooser.seek(30s) == moved
  chooser.consume(2s)
  expect chooser.seek(30s) == moved and chooser.seek(30s - 1us) == jumped
}

test "a replay from what's held leaves a downloaded stream downloaded" {
  var chooser =
    film_after_downloads(List.filled(40, (1_000_000, 1s)), Options { keep_behind: (1 << 60) * 1us })
  chooser.consume(160s)
  expect chooser.seek(0s) == moved and chooser.buffered() == 160s and chooser.start() is none
}

test "a seek outside the stream is refused, and changes nothing" {
  var chooser = film_fetching_chunk_5()
  target = each(-1us, 160s + 1us)
  expect chooser.seek(target) fails OutsideStream { target, length: 160s }
  expect chooser == film_fetching_chunk_5()
}

test "after a jump to its end, the stream counts as downloaded until a jump back" {
  var chooser = film_fetching_chunk_5()
  expect chooser.seek(160s) == dropped
  expect chooser.is_downloaded() and chooser.plan() is none and chooser.start() is none
  expect chooser.seek(0s) == jumped and not chooser.is_downloaded()
  expect chooser.start() == Request { chunk: 0, quality: 0, size: 150_000 }
  expect chooser.throughput() == 1_000_000
}

fn new_with_durations(durations: [Duration]) -> Chooser {
  Chooser(durations.map(duration => Chunk { duration, sizes: [100] }))
}

test "a jump doesn't pass over a chunk of no duration at its target" {
  var chooser = new_with_durations([4s, 0s, 4s])
  expect chooser.seek(4s) == jumped and chooser.start()?.chunk == 1
  expect chooser.seek(5s) == dropped and chooser.start()?.chunk == 2

  chooser = new_with_durations([4s, 0s, 0s])
  expect chooser.seek(4s) == jumped and chooser.start()?.chunk == 1
  chooser.finish(100, 1s)
  expect chooser.seek(4s) == moved and chooser.start()?.chunk == 2
}

test "the shortest and the longest streams can be sought in" {
  var chooser = new_with_durations([])
  expect chooser.seek(0s) == moved and chooser.is_downloaded()

  longest = (1 << 60) * 1us
  chooser = new_with_durations([longest])
  expect chooser.seek(longest - 1us) == jumped and chooser.start()?.chunk == 0
  chooser.finish(100, 1s)
  expect chooser.downloaded() == longest and chooser.buffered() == 1us
}

test "dragging the slider leaves the forecast alone" {
  var chooser = film_fetching_chunk_5()
  for (target, chunk) in [(40s, 10), (60s, 15), (80s, 20), (100s, 25), (120s, 30), (140s, 35)] {
    expect chooser.seek(target) == dropped and chooser.start()?.chunk == chunk
    chooser.report(0, 80ms)
    expect chooser.throughput() == 1_000_000
  }
}

test "after a jump, switches still count from the last chunk that finished" {
  // The sizes are the same, and the two chunks that are left can't pay for a switch.
  (played, qualities) = each((0, [0, 0]), (1, [1, 1]))
  chunks = List.filled(4, Chunk { duration: 2s, sizes: [100, 100] })
  var chooser = Chooser(chunks, Options { switch_cost: 250 })
  _ = chooser.start_at(played)
  chooser.finish(100, 1ms)
  _ = chooser.start_at(1 - played)
  expect chooser.seek(5s) == dropped
  expect chooser.plan()?.qualities == copy qualities[..]
}

test "after a jump into a chunk, the reserve still shrinks to what's left after the plan" {
  // Qualities 0, 1 and 2 of the second chunk would leave 7s, 6s and 4s.
  (after_plan, quality) = each((6s + 1us, 0), (6s, 1), (4s, 2))
  var chunks = video(3)
  chunks[0].duration = 9s
  chunks[2].duration = after_plan
  var chooser = Chooser(chunks, Options { horizon: 2, switch_cost: 0, first_guess: 200_000 })
  _ = chooser.seek(3s)
  expect chooser.plan() == Plan { qualities: [0, quality], stall: 1s }
}

test "a cap limits plans and requests, and leaves the buffer and the forecast alone" {
  var chooser = film_before_chunk_5()
  expect chooser.plan()?.qualities == [4, 4, 4, 4, 4]
  chooser.set_cap(2)
  expect chooser.buffered() == 14s and chooser.throughput() == 1_000_000
  expect chooser.plan() == Plan { qualities: [2, 2, 2, 2, 2], stall: 0s }
  expect chooser.start() == Request { chunk: 5, quality: 2, size: 600_000 }
}

test "a cap can be changed or lifted, and a negative one is refused" {
  var chooser = film_before_chunk_5()
  for (cap, quality) in [(0, 0), (4, 4), (99, 4), (Int.max_value(), 4), (1, 1)] {
    chooser.set_cap(cap)
    expect chooser.plan()?.qualities == List<Quality>.filled(5, quality)
  }

  expect chooser.set_cap(-1) fails :no_such_quality
  expect chooser.plan()?.qualities == [1, 1, 1, 1, 1]
}

test "a running download carries on above a new cap" {
  var chooser = film_before_chunk_5()
  expect chooser.start() == Request { chunk: 5, quality: 4, size: 2_200_000 }
  chooser.report(900_000, 1s)
  chooser.set_cap(1)
  expect chooser.advice() is none
  chooser.finish(2_200_000, 2.2s)
  expect chooser.buffered() == 18s
  expect chooser.start() == Request { chunk: 6, quality: 1, size: 375_000 }
}

test "a plan keeps to a new cap, though it's for a chunk that's being fetched above it" {
  var chooser = film_before_chunk_5()
  request = chooser.start()
  expect request == Request { chunk: 5, quality: 4, size: 2_200_000 }
  chooser.report(2_000_000, 2s)
  chooser.consume(2s)
  chooser.set_cap(1)
  expect chooser.plan() == Plan { qualities: [1, 1, 1, 1, 1], stall: 0s }
  chooser.finish(2_200_000, 2.2s, request)
  expect chooser.buffered() == 16s
}

test "a quality that's named isn't capped, but its replacement is" {
  var chooser = film_before_chunk_5()
  chooser.set_cap(1)
  expect chooser.start_at(4) == Request { chunk: 5, quality: 4, size: 2_200_000 }
  chooser.consume(11s)
  chooser.report(750_000, 3.1s)
  capped = Request { chunk: 5, quality: 1, size: 375_000 }
  expect chooser.advice() == Advice { replacement: capped, finishes_in: 1.6s, instead_of: 5.8s }

  chooser.set_cap(4)
  better = Request { chunk: 5, quality: 2, size: 600_000 }
  expect chooser.advice() == Advice { replacement: better, finishes_in: 2.5s, instead_of: 5.8s }
}

test "a cap lasts through a seek" {
  var chooser = film_before_chunk_5()
  chooser.set_cap(2)
  _ = chooser.seek(103s)
  expect chooser.plan() == Plan { qualities: [0, 2, 2, 2, 2], stall: 150ms }
  expect chooser.start() == Request { chunk: 25, quality: 0, size: 150_000 }
}

test "a cap can be set before the first chunk" {
  var chooser = Chooser(film())
  chooser.set_cap(2)
  expect chooser.start() == Request { chunk: 0, quality: 0, size: 150_000 }
  chooser.finish(150_000, 150ms)
  expect chooser.plan() == Plan { qualities: [2, 2, 2, 2, 2], stall: 0s }
  expect chooser.start() == Request { chunk: 1, quality: 2, size: 600_000 }
}

test "a cap can be set when there's nothing to fetch" {
  var chooser = Chooser([])
  chooser.set_cap(0)
  expect chooser.set_cap(-1) fails :no_such_quality
  expect chooser.start() is none
}

test "a stream begins with its smallest size even above the cap, and then keeps to the cap" {
  // At the highest guess, both sizes round to the same time.
  first_guess = each(125_000, Int.max_value())
  chunks = List.filled(3, Chunk { duration: 4s, sizes: [200_000, 150_000] })
  var chooser = Chooser(chunks, Options { first_guess })
  chooser.set_cap(0)
  expect chooser.plan()?.qualities == [1, 0, 0]
  for quality in [1, 0, 0] { expect fetch(edit chooser, 1_000_000) == quality }
}

test "a plan that has to go above the cap may also do so for a chunk that didn't need it" {
  chunks = [[400_000, 600_000], [700_000, 300_000], [400_000, 100_000]].map(sizes => Chunk {
    duration: 4s,
    sizes: copy sizes[..],
  })

  var chooser = Chooser(chunks, Options { first_guess: 100_000 })
  chooser.set_cap(0)

  // [0, 1, 0] would stall no longer, but it switches twice, so it isn't examined.
  expect chooser.plan() == Plan { qualities: [0, 1, 1], stall: 4s }
}

test "a replacement is only above the cap if it's smaller, and none within it would be in time" {
  // At 100 kB a second, the first two sizes would take 3.1s and 1.1s with their delay.
  (buffered, quality) = each((3.1s, 0), (3.1s - 1us, 1))
  var chooser = fetching_last_chunk([300_000, 100_000, 4_000_000], buffered)
  chooser.set_cap(0)
  chooser.report(400_000, 4.1s)
  expect chooser.abandon_if_slow()?.quality == quality
}

test "a late finish or cancel of a dropped download isn't taken as the next one's" {
  var chooser = film_before_chunk_5()
  late = chooser.start()
  expect late == Request { chunk: 5, quality: 4, size: 2_200_000 } and chooser.seek(100s) == dropped
  request = chooser.start()
  expect request == Request { chunk: 25, quality: 0, size: 150_000 }

  expect chooser.finish(2_200_000, 2.2s, late) fails :request_not_running
  expect chooser.cancel(late) fails :request_not_running
  expect chooser.buffered() == 0s and chooser.throughput() == 1_000_000

  chooser.finish(150_000, 150ms, request)
  expect chooser.buffered() == 4s
  expect chooser.finish(150_000, 150ms, request) fails :request_not_running
}

test "a late report of an abandoned download isn't taken as its replacement's" {
  var chooser = film_before_chunk_5()
  first = chooser.start()
  chooser.consume(11s)
  chooser.report(750_000, 3.1s, first)
  replacement = chooser.abandon_if_slow()
  expect replacement?.quality == 2

  expect chooser.report(760_000, 3.15s, first) fails :request_not_running
  chooser.finish(600_000, 2.5s, replacement)
  expect chooser.buffered() == 7s
}

test "a call that names another chunk or quality is refused, whatever its totals" {
  var chooser = film_fetching_chunk_5()
  (chunk, quality) = each((4, 4), (6, 4), (5, 3), (5, 5))
  other = Request { chunk, quality, size: 2_200_000 }
  bytes = each(-1, 0, 2_200_000)
  expect chooser.report(bytes, 2s, other) fails :request_not_running
  expect chooser.finish(bytes, 2s, other) fails :request_not_running
  expect chooser.cancel(other) fails :request_not_running
  expect chooser == film_fetching_chunk_5()
}

test "a call that names the running chunk and quality works like one that names nothing" {
  var named = film_fetching_chunk_5(), plain = film_fetching_chunk_5()
  request = Request { chunk: 5, quality: 4, size: each(2_200_000, 0) }
  expect named.report(1, 2s, request) fails :progress_went_back
  named.report(1_000_000, 2s, request)
  plain.report(1_000_000, 2s)
  named.cancel(request)
  plain.cancel()
  expect named == plain

  // A retry can't be told from the first try.
  expect named.start_at(4) == plain.start_at(4)
  named.finish(2_200_000, 3s, request)
  plain.finish(2_200_000, 3s)
  expect named == plain
}

test "after a jump, plans and advice are those of a stream that was cut at the target" (
  listed: [SmallChunk; 8],
  tenths: u8,
) {
  chunks = chunks_from(listed)
  target = tenths % (listed.sum(chunk => chunk.seconds * 10) + 1) * 100ms
  starts = starts_of(chunks)
  first = first_wanted(starts, target)
  var rest = copy chunks[first..]
  if not rest.is_empty() { rest[0].duration = starts[first + 1] - target }

  options = Options { first_guess: 1_000_000, reserve: each(2s, 10s) }
  var sought = Chooser(chunks, options), cut = Chooser(rest, options)
  _ = sought.seek(target)
  expect sought.plan() == cut.plan()

  if cut.start_at(2) is none { return }
  _ = sought.start_at(2)
  sought.report(500_000, 600ms)
  cut.report(500_000, 600ms)
  expect sought.advice() == cut.advice()
    .map(advice => Advice { ..advice, replacement: Request { ..advice.replacement, chunk: first } })
}

test "a cap that's been lifted leaves the plans and advice of a chooser that never had one" (
  listed: [SmallChunk; 8],
  tenths: [u8; 8],
) {
  chunks = chunks_from(listed)
  var plain = Chooser(chunks), lifted = Chooser(chunks)
  lifted.set_cap(0)
  lifted.set_cap(each(2, 3))
  for time in tenths {
    expect lifted.plan() == plain.plan() and lifted.start() == plain.start()
    plain.report(500_000, time * 100ms)
    lifted.report(500_000, time * 100ms)
    expect lifted.advice() == plain.advice()
    plain.finish(3_000_000, time * 100ms)
    lifted.finish(3_000_000, time * 100ms)
  }
}

// A target that was drawn by itself would seldom be near any of these.
type Landmark = playback | end_of_buffer | start_of_held | start_of_chunk(Size) | percent(u8)
type Nudge = Int where -1 <= it <= 1
type SmallCap = Int where -1 <= it <= 3

// Generated numbers lean toward the ends of their ranges, so this also looks for overflows.
type Step =
  | start
  | start_at(Int)
  | progress(ByteCount, Span)
  | abandon_if_slow
  | go_silent
  | finish
  | cancel
  | consume(Duration)
  | drain
  | seek(Landmark, Nudge)
  | set_cap(SmallCap)

data AnyChunk { duration: Span, sizes: [ByteCount; 3] }

test "any series of calls keeps the rules" (
  listed: List<AnyChunk>,
  options: Options,
  steps: List<Step>,
) {
  chunks = listed.map(chunk => Chunk {
    duration: chunk.duration / listed.size,
    sizes: chunk.sizes.map(size => Int(size)),
  })

  usable = Options {
    ..options,
    reserve: min(options.reserve, options.max_buffer),
    switch_cost: if options.switch_cost / 100 < options.horizon { options.switch_cost } else { 0 },
  }

  var chooser = Chooser(chunks, usable), running: Request? = none
  var next = 0, buffered = 0s, bytes = 0, elapsed = 0s
  var downloaded = 0s, held_from = 0s, cap = 2
  starts = starts_of(chunks)
  length = starts[chunks.size]

  // Steps that are drawn one by one would seldom line up to abandon anything.
  slow_start: List<Step> = [:start_at(2), :go_silent, :abandon_if_slow]
  for step in steps + slow_start + steps {
    before = running
    match step {
      :start => if running is none {
        running = chooser.start()
        expect (running is none) == (next == chunks.size)
      } else {
        expect chooser.start() fails :already_downloading
      }
      :start_at(quality) => if running is none { running = chooser.start_at(quality.floor_mod(3)) }
      :progress(new_bytes, new_elapsed) => if running is not none {
        (bytes, elapsed) = (max(bytes, new_bytes), max(elapsed, new_elapsed))
        chooser.report(bytes, elapsed)
      }
      :go_silent => if running is not none {
        elapsed = max(elapsed * 4, max(buffered, options.grace))
        chooser.report(bytes, elapsed)
      }
      :abandon_if_slow => if chooser.abandon_if_slow() is some(replacement) {
        expect running is some(request) and replacement.size < request.size - bytes
        running = replacement
      }
      :finish => if running.take() is not none {
        chooser.finish(bytes, elapsed)
        buffered += min(chunks[next].duration, starts[next + 1] - downloaded)
        downloaded = starts[next + 1]
        next += 1
      }
      :cancel => if running.take() is not none { chooser.cancel() }
      :consume(time) => if 0s <= time <= buffered {
        chooser.consume(time)
        buffered -= time
      } else {
        expect chooser.consume(time) fails NotBuffered { time, buffered }
      }
      :drain => chooser.consume(replace(edit buffered, 0s))
      :seek(landmark, nudge) => {
        place = match landmark {
          :playback => downloaded - buffered
          :end_of_buffer => downloaded
          :start_of_held => held_from
          :start_of_chunk(at) => starts[at % starts.size]
          :percent(percent) => length / 100 * percent
        }

        target = place + nudge * 1us
        forecast = chooser.throughput()
        if target < 0s or target > length {
          expect chooser.seek(target) fails OutsideStream { target, length }
        } else if held_from <= target <= downloaded {
          expect chooser.seek(target) == moved
          buffered = downloaded - target
        } else {
          next = first_wanted(starts, target)
          if running?.chunk != next { running = none }
          expect chooser.seek(target) == if running == before { jumped } else { dropped }
          (held_from, downloaded, buffered) = (target, target, 0s)
        }

        expect chooser.throughput() == forecast
      }
      :set_cap(quality) => if quality < 0 {
        expect chooser.set_cap(quality) fails :no_such_quality
      } else {
        forecast = chooser.throughput()
        chooser.set_cap(quality)
        cap = quality
        expect chooser.throughput() == forecast
      }
    }

    if running != before and running is some(request) and step is not :start_at(_) {
      expect request.quality <= cap
        or chunks[next].sizes[..cap + 1].all(size => request.size < size)
    }

    if running != before { (bytes, elapsed) = (0, 0s) }
    held_from = max(held_from, downloaded - buffered - options.keep_behind)
    expect chooser.buffered() == buffered
    expect chooser.downloaded() == downloaded and chooser.consumed() == downloaded - buffered
    if running is some(request) {
      expect request.chunk == next and request.size == chunks[next].sizes[request.quality]
    }
  }
}
