// The options, calls that are refused, and calls that name their request.

import chooser { BadChunk, Chooser, Chunk, Misuse, NotBuffered, Options, Request }
import ./helpers { dropped, fetch, film_before_chunk_5, film_fetching_chunk_5, video }

test "the defaults are the ones in the README" {
  expect Options {} == Options {
    horizon: 5,
    history: 5,
    reserve: 10s,
    max_buffer: 30s,
    switch_cost: 100,
    first_guess: 125_000,
    grace: 500ms,
    restart_delay: 100ms,
    keep_behind: 0s,
  }
}

test "a switch has to cost less than a plan can earn" {
  (horizon, too_much) = each((1, u16(100)), (5, u16(500)))
  options = Options { horizon, switch_cost: too_much }
  expect Chooser(video(20), options) fails Misuse.switch_costs_too_much

  var chooser = Chooser(video(20), Options { ..options, switch_cost: too_much - 1 })
  for _ in 0..10 { _ = fetch(edit chooser, 8_000_000) }
  expect fetch(edit chooser, 8_000_000) == 2
}

test "calls that are out of turn or out of range are refused" {
  var chooser = Chooser(video(2))
  expect chooser.report(1, 1s) fails :not_downloading
  expect chooser.finish(1, 1s) fails :not_downloading
  expect chooser.cancel() fails :not_downloading
  expect chooser.start_at(-1) fails :no_such_quality
  expect chooser.start_at(3) fails :no_such_quality
  expect chooser.consume(1us) fails NotBuffered { time: 1us, buffered: 0s }

  expect chooser.start_at(2) == Request { chunk: 0, quality: 2, size: 800_000 }
  expect chooser.start() fails :already_downloading
  expect chooser.start_at(0) fails :already_downloading
  expect chooser.report(-1, 0s) fails :progress_went_back
  chooser.report(10, 1s)
  expect chooser.report(9, 2s) fails :progress_went_back
  expect chooser.finish(11, 999ms) fails :progress_went_back

  expect Chooser(video(2), Options { max_buffer: 9s }) fails Misuse.reserve_above_max_buffer
  expect Chooser([Chunk { duration: 1s, sizes: [] }]) fails BadChunk.no_sizes(0)
}

test "each misuse is put in words" {
  expect Misuse.all.map(misuse => "{misuse}") == [
    "the reserve is more than max_buffer lets the buffer hold",
    "switch_cost has to be under 100 for each chunk of the horizon",
    "a download is already running",
    "no download is running",
    "the stream has no such quality",
    "a download's bytes and time are totals, and can't go down",
    "the download that the call names isn't running",
  ]
}

test "a late finish or cancel of a dropped download isn't taken as the next one's" {
  var chooser = film_before_chunk_5()
  late = chooser.start()
  expect late == Request { chunk: 5, quality: 4, size: 2_200_000 } and chooser.seek(100s) == dropped
  request = chooser.start()
  expect request == Request { chunk: 25, quality: 0, size: 150_000 }

  expect chooser.finish(2_200_000, 2.2s, late) fails :request_not_running
  expect chooser.cancel(late) fails :request_not_running
  expect chooser.buffered() == 0s and chooser.throughput() == 1_000_000

  chooser.finish(150_000, 150ms, request)
  expect chooser.buffered() == 4s
  expect chooser.finish(150_000, 150ms, request) fails :request_not_running
}

test "a late report of an abandoned download isn't taken as its replacement's" {
  var chooser = film_before_chunk_5()
  first = chooser.start()
  chooser.consume(11s)
  chooser.report(750_000, 3.1s, first)
  replacement = chooser.abandon_if_slow()
  expect replacement?.quality == 2

  expect chooser.report(760_000, 3.15s, first) fails :request_not_running
  chooser.finish(600_000, 2.5s, replacement)
  expect chooser.buffered() == 7s
}

test "a call that names another chunk or quality is refused, whatever its totals" {
  var chooser = film_fetching_chunk_5()
  (chunk, quality) = each((4, 4), (6, 4), (5, 3), (5, 5))
  other = Request { chunk, quality, size: 2_200_000 }
  bytes = each(-1, 0, 2_200_000)
  expect chooser.report(bytes, 2s, other) fails :request_not_running
  expect chooser.finish(bytes, 2s, other) fails :request_not_running
  expect chooser.cancel(other) fails :request_not_running
  expect chooser == film_fetching_chunk_5()
}

test "a call that names the running chunk and quality works like one that names nothing" {
  var named = film_fetching_chunk_5(), plain = film_fetching_chunk_5()
  request = Request { chunk: 5, quality: 4, size: each(2_200_000, 0) }
  expect named.report(1, 2s, request) fails :progress_went_back
  named.report(1_000_000, 2s, request)
  plain.report(1_000_000, 2s)
  named.cancel(request)
  plain.cancel()
  expect named == plain

  // A retry can't be told from the first try.
  expect named.start_at(4) == plain.start_at(4)
  named.finish(2_200_000, 3s, request)
  plain.finish(2_200_000, 3s)
  expect named == plain
}
