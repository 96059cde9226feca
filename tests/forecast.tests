// The forecast: what goes into it, how errors discount it, and how it recovers.

import chooser { Chooser, Chunk, Options, Plan, Request }
import ./helpers { dropped, fetch, film, film_after_downloads, film_before_chunk_5, video }

// Finishes each of these chunks with no time. They have to be asked for at the worst quality.
fn take_from_cache(edit chooser: Chooser, first: Size, last: Size) {
  for chunk in first..=last {
    expect chooser.start() == Request { chunk, quality: 0, size: 150_000 }
    chooser.finish(150_000, 0s)
  }
}

fn cancel_after_silence(edit chooser: Chooser) {
  chooser.report(0, 1s)
  chooser.consume(1s)
  chooser.cancel()
}

// The film's worst quality is cached. The only download to be measured was silent, and four cached
// chunks have finished since. Chunk 8 is next.
fn film_with_forecast_of_1() -> Chooser {
  var chooser = Chooser(film())
  take_from_cache(edit chooser, 0, 3)
  expect chooser.start() == Request { chunk: 4, quality: 2, size: 600_000 }
  cancel_after_silence(edit chooser)
  expect chooser.throughput() == 1
  take_from_cache(edit chooser, 4, 7)
  expect chooser.throughput() == 1
  chooser
}

// What goes into it.

test "the forecast starts at first_guess, and remembers `history` downloads" {
  history = each(1, 2, 5, 8)
  var chooser = Chooser(video(20), Options { history, first_guess: 777 })
  expect chooser.throughput() == 777

  // Once the slow download is forgotten, the errors that it caused can't lower the forecast.
  _ = fetch(edit chooser, 100_000)
  for _ in 0..history {
    expect chooser.throughput() < 1_000_000
    _ = fetch(edit chooser, 1_000_000)
  }

  expect chooser.throughput() == 1_000_000
}

test "a cached chunk can be kept out of the forecast, unless time has been reported for it" {
  var chooser = film_after_downloads([(500_000, 1s), (2_200_000, 0s)])
  expect chooser.throughput() == 500_000 and chooser.buffered() == 8s

  _ = chooser.start()
  chooser.report(2_200_000, 1ms)
  expect chooser.finish(2_200_000, 0s) fails :progress_went_back
}

test "a canceled download is asked for again, and slows the forecast" {
  var chooser = Chooser(video(4))
  _ = fetch(edit chooser, 1_000_000)
  expect chooser.start() == Request { chunk: 1, quality: 2, size: 800_000 }
  chooser.report(0, 3s)
  chooser.cancel()
  expect chooser.buffered() == 2s
  expect chooser.start() == Request { chunk: 1, quality: 0, size: 200_000 }
}

test "a chunk may be smaller or larger than it was listed, and an empty one isn't measured" {
  var chooser = Chooser(video(1))
  _ = chooser.start()
  (bytes, throughput) = each((0, 125_000), (7, 7), (900_000, 900_000))
  chooser.finish(bytes, 1s)
  expect chooser.buffered() == 2s and chooser.throughput() == throughput
}

// Errors, and the slowest download.

test "the same link gets a lower quality after the forecast has been wrong" {
  // At the default cost, a switch for just the last chunk would never pay.
  options = Options { switch_cost: 0 }
  var steady = Chooser(video(3), options), erratic = Chooser(video(3), options)
  for elapsed in [500ms, 500ms] {
    _ = steady.start_at(0)
    steady.finish(200_000, elapsed)
  }

  for elapsed in [100ms, 900ms] {
    _ = erratic.start_at(0)
    erratic.finish(200_000, elapsed)
  }

  steady.consume(2s)
  erratic.consume(2s)
  expect steady.throughput() == 400_000 and erratic.throughput() == 222_222
  expect steady.plan() == Plan { qualities: [2], stall: 0s }
  expect erratic.plan() == Plan { qualities: [1], stall: 0s }
}

test "errors lower the forecast, though the plan for a lower forecast may start higher" {
  steady = film_after_downloads([(150_000, 1s), (150_000, 1s)], quality: 0, consumed: 4s)
  erratic = film_after_downloads([(150_000, 900ms), (150_000, 1.1s)], quality: 0, consumed: 4s)
  expect steady.throughput() == 150_000 and erratic.throughput() == 136_363
  expect steady.plan() == Plan { qualities: [0, 0, 2, 2, 2], stall: 0s }
  expect erratic.plan() == Plan { qualities: [1, 1, 1, 1, 1], stall: 0s }
}

test "a forecast that's above the slowest download keeps its whole discount" {
  fast = (1_000_000, 1s)
  expect film_after_downloads([fast, fast, fast, (500_000, 1s)]).throughput() == 765_625
}

test "a link that collapses is forecast at its slowest download" {
  expect film_after_downloads([(1_000_000, 1s), (500_000, 10s)]).throughput() == 50_000
}

test "a cached first chunk doesn't crush the forecast" {
  var chooser = Chooser(film())
  expect chooser.start()?.quality == 0
  chooser.finish(150_000, 1ms)
  expect chooser.throughput() == 150_000_000
  expect chooser.start()?.quality == 4
  chooser.consume(4s)
  chooser.finish(2_200_000, 4.4s)
  expect chooser.throughput() == 500_000
  expect chooser.plan() == Plan { qualities: [3, 3, 3, 3, 3], stall: 0s }
}

test "a run of cached chunks in mid-stream doesn't crush the forecast" {
  times = [4.4s, 4.4s, 4.4s, 1ms, 1ms, 1ms, 1ms, 1ms, 4.4s]
  expect film_after_downloads(times.map(elapsed => (2_200_000, elapsed))).throughput() == 500_000
}

test "a canceled or abandoned download can be the slowest, and a silent one leaves no limit" {
  (first_took, bytes, elapsed, forecast) = each((1ms, 200_000, 3s, 66_666), (1s, 0, 4s, 40_000))
  var chooser = film_after_downloads([(1_000_000, first_took)])
  _ = chooser.start()
  chooser.consume(elapsed)
  chooser.report(bytes, elapsed)

  var canceled = copy chooser
  canceled.cancel()
  expect canceled.throughput() == forecast
  expect chooser.abandon_if_slow() is not none and chooser.throughput() == forecast
}

test "a download that has been forgotten isn't the slowest" {
  downloads = [(10_000, 1s), (1_000_000, 1s), (1_000_000, 1s), (500_000, 10s)]
  expect film_after_downloads(downloads, Options { history: 2 }).throughput() == 50_000
}

// Unmeasured chunks.

test "a failed download is forgotten after `history` cached chunks" {
  var chooser = film_with_forecast_of_1()
  take_from_cache(edit chooser, 8, 8)
  expect chooser.throughput() == 125_000
  expect chooser.plan() == Plan { qualities: [2, 2, 3, 3, 3], stall: 0s }
  expect chooser.start() == Request { chunk: 9, quality: 2, size: 600_000 }
}

test "unmeasured chunks are counted from the last download that went into the forecast" {
  var chooser = film_with_forecast_of_1()
  _ = chooser.start()
  cancel_after_silence(edit chooser)
  take_from_cache(edit chooser, 8, 11)
  expect chooser.throughput() == 1
  take_from_cache(edit chooser, 12, 12)
  expect chooser.throughput() == 125_000
}

test "a jump, or a cancel that took no time, leaves the count of unmeasured chunks alone" {
  var chooser = film_with_forecast_of_1()
  _ = chooser.start()
  chooser.cancel()
  _ = chooser.start()
  chooser.report(0, 1s)
  expect chooser.seek(100s) == dropped and chooser.throughput() == 1
  take_from_cache(edit chooser, 25, 25)
  expect chooser.throughput() == 125_000
}

test "unmeasured chunks leave a forecast that isn't under first_guess" {
  var chooser = film_before_chunk_5()
  for _ in 0..6 {
    _ = chooser.start()
    chooser.finish(2_200_000, 0s)
    expect chooser.throughput() == 1_000_000
  }
}

test "a slow download is forgotten after `history` empty chunks" {
  var chooser = Chooser(List.filled(40, Chunk { duration: 4s, sizes: [0, 600_000, 2_200_000] }))
  _ = chooser.start_at(1)
  chooser.finish(600_000, 60s)
  for chunk in 1..=5 {
    expect chooser.throughput() == 10_000
    expect chooser.start() == Request { chunk, quality: 0, size: 0 }
    chooser.finish(0, 50ms)
  }

  expect chooser.throughput() == 125_000 and chooser.plan()?.qualities == [1, 1, 1, 1, 1]
}
