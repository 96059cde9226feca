import ./tests/helpers {
  dropped, fetch, film_before_chunk_5, film_fetching_chunk_5, first_wanted, jumped, moved,
  starts_of, video,
}

test "a stream starts small, and climbs to the best quality on a fast link" {
  var chooser = Chooser(video(4))
  expect chooser.plan()?.stall == 1.6s
  expect fetch(edit chooser, 1_000_000) == 0
  expect chooser.throughput() == 1_000_000 and chooser.buffered() == 2s
  expect chooser.plan() == Plan { qualities: [2, 2, 2], stall: 0s }
  for _ in 0..3 { expect fetch(edit chooser, 1_000_000) == 2 }

  expect chooser.is_downloaded() and chooser.plan() is none and chooser.start() is none
  expect chooser.downloaded() == 8s and chooser.consumed() == 2.4s and chooser.buffered() == 5.6s
}

test "a stream begins with its smallest size, even if larger ones round to the same time" {
  first_guess = each(1, 125_000, 10_000_000, Int.max_value())
  chunks = List.filled(3, Chunk { duration: 1s, sizes: [1_005, 1_001, 1_010] })
  var chooser = Chooser(chunks, Options { first_guess })
  expect chooser.start() == Request { chunk: 0, quality: 1, size: 1_001 }
}

test "a full buffer is waited on" {
  var chooser = Chooser(video(9), Options { max_buffer: 3s, reserve: 1s })
  _ = fetch(edit chooser, 2_000_000)
  expect chooser.wait() == 0s
  _ = fetch(edit chooser, 2_000_000)
  expect chooser.buffered() == 3.6s and chooser.wait() == 600ms
}

test "wait isn't shortened to avoid a stall, but the plan shows it, and the caller may start early" {
  var chooser = Chooser([
    Chunk { duration: 60s, sizes: [100_000, 200_000] },
    Chunk { duration: 4s, sizes: [4_000_000, 8_000_000] },
  ])

  _ = chooser.start()
  chooser.finish(100_000, 1s)
  expect chooser.wait() == 30s and chooser.plan() == Plan { qualities: [0], stall: 10s }
  expect chooser.start() == Request { chunk: 1, quality: 0, size: 4_000_000 }
}

test "switches are counted from the last chunk that finished, and not one that was canceled" {
  // There's time for qualities that add up to 3, so the order depends on what came before.
  (played, canceled, qualities) = each((0, 2, [1, 2]), (2, 0, [2, 1]))
  var chunks = video(3)
  chunks[0].duration = 4s
  var chooser = Chooser(chunks, Options { switch_cost: 50 })
  request = chooser.start_at(played) else panic("there's a first chunk")
  chooser.finish(request.size, 1s * request.size / 200_000)
  expect chooser.plan()?.qualities == copy qualities[..]

  // It took no time, so the forecast is the same.
  _ = chooser.start_at(canceled)
  chooser.cancel()
  expect chooser.plan()?.qualities == copy qualities[..]
}

test "calls that are out of turn or out of range are refused" {
  var chooser = Chooser(video(2))
  expect chooser.report(1, 1s) fails :not_downloading
  expect chooser.finish(1, 1s) fails :not_downloading
  expect chooser.cancel() fails :not_downloading
  expect chooser.start_at(-1) fails :no_such_quality
  expect chooser.start_at(3) fails :no_such_quality
  expect chooser.consume(1us) fails NotBuffered { time: 1us, buffered: 0s }

  expect chooser.start_at(2) == Request { chunk: 0, quality: 2, size: 800_000 }
  expect chooser.start() fails :already_downloading
  expect chooser.start_at(0) fails :already_downloading
  expect chooser.report(-1, 0s) fails :progress_went_back
  chooser.report(10, 1s)
  expect chooser.report(9, 2s) fails :progress_went_back
  expect chooser.finish(11, 999ms) fails :progress_went_back

  expect Chooser(video(2), Options { max_buffer: 9s }) fails Misuse.reserve_above_max_buffer
  expect Chooser([Chunk { duration: 1s, sizes: [] }]) fails BadChunk.no_sizes(0)
}

test "each misuse is put in words" {
  expect Misuse.all.map(misuse => "{misuse}") == [
    "the reserve is more than max_buffer lets the buffer hold",
    "switch_cost has to be under 100 for each chunk of the horizon",
    "a download is already running",
    "no download is running",
    "the stream has no such quality",
    "a download's bytes and time are totals, and can't go down",
    "the download that the call names isn't running",
  ]
}

test "a switch has to cost less than a plan can earn" {
  (horizon, too_much) = each((1, u16(100)), (5, u16(500)))
  options = Options { horizon, switch_cost: too_much }
  expect Chooser(video(20), options) fails Misuse.switch_costs_too_much

  var chooser = Chooser(video(20), Options { ..options, switch_cost: too_much - 1 })
  for _ in 0..10 { _ = fetch(edit chooser, 8_000_000) }
  expect fetch(edit chooser, 8_000_000) == 2
}

test "the defaults are the ones in the README" {
  expect Options {} == Options {
    horizon: 5,
    history: 5,
    reserve: 10s,
    max_buffer: 30s,
    switch_cost: 100,
    first_guess: 125_000,
    grace: 500ms,
    restart_delay: 100ms,
    keep_behind: 0s,
  }
}

test "the reserve shrinks to what's left of the stream after the plan" {
  // With 6s buffered, qualities 0, 1 and 2 of the next chunk would leave 7s, 6s and 4s.
  (reserve, after_plan, quality) =
    each((4s, 1m, 2), (5s, 1m, 1), (7s, 1m, 0), (7s, 6s + 1us, 0), (7s, 6s, 1), (7s, 0s, 2))
  var chunks = video(3)
  chunks[0].duration = 6s
  chunks[2].duration = after_plan
  var chooser = Chooser(chunks, Options { reserve, horizon: 1, switch_cost: 0 })
  _ = fetch(edit chooser, 200_000)
  expect chooser.plan() == Plan { qualities: [quality], stall: 0s }
}

test "an empty stream has nothing to fetch" {
  var chooser = Chooser([])
  expect chooser.is_downloaded() and chooser.start() is none and chooser.start_at(0) is none
}

test "stalls that are too long for a Duration still aren't taken to be equal" {
  huge = Chunk { duration: 1s, sizes: [Int.max_value() - 1, Int.max_value()] }
  chooser = Chooser([huge, huge], Options { first_guess: 1, horizon: Int.max_value() })
  expect chooser.plan() == Plan { qualities: [0, 0], stall: (1 << 60) * 1us }
}

test "a late finish or cancel of a dropped download isn't taken as the next one's" {
  var chooser = film_before_chunk_5()
  late = chooser.start()
  expect late == Request { chunk: 5, quality: 4, size: 2_200_000 } and chooser.seek(100s) == dropped
  request = chooser.start()
  expect request == Request { chunk: 25, quality: 0, size: 150_000 }

  expect chooser.finish(2_200_000, 2.2s, late) fails :request_not_running
  expect chooser.cancel(late) fails :request_not_running
  expect chooser.buffered() == 0s and chooser.throughput() == 1_000_000

  chooser.finish(150_000, 150ms, request)
  expect chooser.buffered() == 4s
  expect chooser.finish(150_000, 150ms, request) fails :request_not_running
}

test "a late report of an abandoned download isn't taken as its replacement's" {
  var chooser = film_before_chunk_5()
  first = chooser.start()
  chooser.consume(11s)
  chooser.report(750_000, 3.1s, first)
  replacement = chooser.abandon_if_slow()
  expect replacement?.quality == 2

  expect chooser.report(760_000, 3.15s, first) fails :request_not_running
  chooser.finish(600_000, 2.5s, replacement)
  expect chooser.buffered() == 7s
}

test "a call that names another chunk or quality is refused, whatever its totals" {
  var chooser = film_fetching_chunk_5()
  (chunk, quality) = each((4, 4), (6, 4), (5, 3), (5, 5))
  other = Request { chunk, quality, size: 2_200_000 }
  bytes = each(-1, 0, 2_200_000)
  expect chooser.report(bytes, 2s, other) fails :request_not_running
  expect chooser.finish(bytes, 2s, other) fails :request_not_running
  expect chooser.cancel(other) fails :request_not_running
  expect chooser == film_fetching_chunk_5()
}

test "a call that names the running chunk and quality works like one that names nothing" {
  var named = film_fetching_chunk_5(), plain = film_fetching_chunk_5()
  request = Request { chunk: 5, quality: 4, size: each(2_200_000, 0) }
  expect named.report(1, 2s, request) fails :progress_went_back
  named.report(1_000_000, 2s, request)
  plain.report(1_000_000, 2s)
  named.cancel(request)
  plain.cancel()
  expect named == plain

  // A retry can't be told from the first try.
  expect named.start_at(4) == plain.start_at(4)
  named.finish(2_200_000, 3s, request)
  plain.finish(2_200_000, 3s)
  expect named == plain
}

// A target that was drawn by itself would seldom be near any of these.
type Landmark = playback | end_of_buffer | start_of_held | start_of_chunk(Size) | percent(u8)
type Nudge = Int where -1 <= it <= 1
type SmallCap = Int where -1 <= it <= 3

// Generated numbers lean toward the ends of their ranges, so this also looks for overflows.
type Step =
  | start
  | start_at(Int)
  | progress(ByteCount, Span)
  | abandon_if_slow
  | go_silent
  | finish
  | cancel
  | consume(Duration)
  | drain
  | seek(Landmark, Nudge)
  | set_cap(SmallCap)

data AnyChunk { duration: Span, sizes: [ByteCount; 3] }

test "any series of calls keeps the rules" (
  listed: List<AnyChunk>,
  options: Options,
  steps: List<Step>,
) {
  chunks = listed.map(chunk => Chunk {
    duration: chunk.duration / listed.size,
    sizes: chunk.sizes.map(size => Int(size)),
  })

  usable = Options {
    ..options,
    reserve: min(options.reserve, options.max_buffer),
    switch_cost: if options.switch_cost / 100 < options.horizon { options.switch_cost } else { 0 },
  }

  var chooser = Chooser(chunks, usable), running: Request? = none
  var next = 0, buffered = 0s, bytes = 0, elapsed = 0s
  var downloaded = 0s, held_from = 0s, cap = 2
  starts = starts_of(chunks)
  length = starts[chunks.size]

  // Steps that are drawn one by one would seldom line up to abandon anything.
  slow_start: List<Step> = [:start_at(2), :go_silent, :abandon_if_slow]
  for step in steps + slow_start + steps {
    before = running
    match step {
      :start => if running is none {
        running = chooser.start()
        expect (running is none) == (next == chunks.size)
      } else {
        expect chooser.start() fails :already_downloading
      }
      :start_at(quality) => if running is none { running = chooser.start_at(quality.floor_mod(3)) }
      :progress(new_bytes, new_elapsed) => if running is not none {
        (bytes, elapsed) = (max(bytes, new_bytes), max(elapsed, new_elapsed))
        chooser.report(bytes, elapsed)
      }
      :go_silent => if running is not none {
        elapsed = max(elapsed * 4, max(buffered, options.grace))
        chooser.report(bytes, elapsed)
      }
      :abandon_if_slow => if chooser.abandon_if_slow() is some(replacement) {
        expect running is some(request) and replacement.size < request.size - bytes
        running = replacement
      }
      :finish => if running.take() is not none {
        chooser.finish(bytes, elapsed)
        buffered += min(chunks[next].duration, starts[next + 1] - downloaded)
        downloaded = starts[next + 1]
        next += 1
      }
      :cancel => if running.take() is not none { chooser.cancel() }
      :consume(time) => if 0s <= time <= buffered {
        chooser.consume(time)
        buffered -= time
      } else {
        expect chooser.consume(time) fails NotBuffered { time, buffered }
      }
      :drain => chooser.consume(replace(edit buffered, 0s))
      :seek(landmark, nudge) => {
        place = match landmark {
          :playback => downloaded - buffered
          :end_of_buffer => downloaded
          :start_of_held => held_from
          :start_of_chunk(at) => starts[at % starts.size]
          :percent(percent) => length / 100 * percent
        }

        target = place + nudge * 1us
        forecast = chooser.throughput()
        if target < 0s or target > length {
          expect chooser.seek(target) fails OutsideStream { target, length }
        } else if held_from <= target <= downloaded {
          expect chooser.seek(target) == moved
          buffered = downloaded - target
        } else {
          next = first_wanted(starts, target)
          if running?.chunk != next { running = none }
          expect chooser.seek(target) == if running == before { jumped } else { dropped }
          (held_from, downloaded, buffered) = (target, target, 0s)
        }

        expect chooser.throughput() == forecast
      }
      :set_cap(quality) => if quality < 0 {
        expect chooser.set_cap(quality) fails :no_such_quality
      } else {
        forecast = chooser.throughput()
        chooser.set_cap(quality)
        cap = quality
        expect chooser.throughput() == forecast
      }
    }

    if running != before and running is some(request) and step is not :start_at(_) {
      expect request.quality <= cap
        or chunks[next].sizes[..cap + 1].all(size => request.size < size)
    }

    if running != before { (bytes, elapsed) = (0, 0s) }
    held_from = max(held_from, downloaded - buffered - options.keep_behind)
    expect chooser.buffered() == buffered
    expect chooser.downloaded() == downloaded and chooser.consumed() == downloaded - buffered
    if running is some(request) {
      expect request.chunk == next and request.size == chunks[next].sizes[request.quality]
    }
  }
}
