// A download's latency: how it's measured, kept out of the forecast and added to plans.

import chooser { Chooser, Chunk, Options, Plan }
import ./helpers { SteadyLink, film, tick }

// Has asked for the first chunk, of 20,000 bytes, and expects the link to answer in 300 ms.
fn fetching_tiny_first_chunk() -> Chooser {
  chunks = List.filled(40, Chunk { duration: 4s, sizes: [20_000, 2_200_000] })
  var chooser = Chooser(chunks, Options { restart_delay: 300ms })
  _ = chooser.start()
  chooser
}

test "latency is left out of the forecast, and added to a plan" {
  var chooser = fetching_tiny_first_chunk()
  chooser.report(0, 300ms)
  chooser.finish(20_000, 300_200us)
  expect chooser.throughput() == 100_000_000
  expect chooser.plan() == Plan { qualities: [1, 1, 1, 1, 1], stall: 0s }
  _ = chooser.seek(100s)
  expect chooser.plan() == Plan { qualities: [0, 1, 1, 1, 1], stall: 300_200us }
}

test "a silence that isn't reported is taken for a slow link" {
  var chooser = fetching_tiny_first_chunk()
  chooser.finish(20_000, 300_200us)
  expect chooser.throughput() == 66_622 and chooser.plan()?.qualities == [0, 0, 0, 0, 0]
  _ = chooser.seek(100s)
  expect chooser.plan()?.qualities == [0, 0, 0, 0, 0]
}

test "latency is at most restart_delay, and a plan adds the longest that's remembered" {
  var chooser = Chooser(film())
  _ = chooser.start()
  chooser.report(0, 1.5s)
  chooser.finish(150_000, 1.6s)
  expect chooser.throughput() == 100_000

  _ = chooser.start_at(0)
  chooser.report(0, 40ms)
  chooser.finish(150_000, 1.54s)
  expect chooser.throughput() == 100_000
  _ = chooser.seek(100s)
  expect chooser.plan() == Plan { qualities: [0, 0, 0, 0, 0], stall: 1.6s }
}

test "latency is never a download's whole time" {
  var chooser = Chooser(film())
  _ = chooser.start()
  chooser.report(0, 80ms)
  chooser.finish(150_000, 80ms)
  expect chooser.throughput() == 1_875_000
  _ = chooser.seek(100s)
  expect chooser.plan()?.stall == 80ms
}

test "an abandoned download has latency if any bytes came, and its replacement's plan has none" {
  // At 100 kB a second, the middle size is in time with its delay, but not with latency as well.
  (bytes, forecast, stall) = each((400_000, 100_000, 1.1s), (0, 1, 100_000s))
  chunks = [4.1s, 2s, 2s].map(duration => Chunk { duration, sizes: [100_000, 400_000, 4_000_000] })
  var chooser = Chooser(chunks, Options { history: 1, horizon: 1, switch_cost: 0, reserve: 0s })
  _ = chooser.start_at(2)
  chooser.report(0, 100ms)
  chooser.finish(4_000_000, 1s)

  _ = chooser.start_at(2)
  chooser.report(0, 100ms)
  chooser.report(bytes, 4.1s)
  expect chooser.abandon_if_slow()?.quality == if bytes > 0 { 1 } else { 0 }
  chooser.consume(4.1s)
  expect chooser.throughput() == forecast and chooser.plan()?.stall == stall
}

test "the forecast's error leaves out the latency too" {
  var chooser = Chooser(film())
  for bytes in [1_000_000, 1_000_000, 1_000_000, 500_000] {
    _ = chooser.start()
    chooser.report(0, 100ms)
    chooser.finish(bytes, 1.1s)
  }

  expect chooser.throughput() == 765_625
}

test "latency runs to the last silent report, and lasts for as long as its download is remembered" {
  var chooser = Chooser(film(), Options { history: 2 })
  _ = chooser.start_at(0)
  chooser.report(0, 40ms)
  chooser.report(0, 80ms)
  chooser.finish(150_000, 230ms)
  expect chooser.throughput() == 1_000_000
  _ = chooser.seek(100s)
  expect chooser.plan() == Plan { qualities: [0, 4, 4, 4, 4], stall: 230ms }

  for (chunk, target, stall) in [(25, 20s, 230ms), (5, 100s, 150ms)] {
    expect chooser.start_at(0)?.chunk == chunk
    chooser.finish(150_000, 150ms)
    _ = chooser.seek(target)
    expect chooser.plan()?.stall == stall
  }
}

test "a low forecast that forgets its downloads forgets their latency too" {
  var chooser = Chooser(film())
  _ = chooser.start_at(0)
  chooser.report(0, 100ms)
  chooser.finish(150_000, 15.1s)
  for _ in 0..4 {
    _ = chooser.start_at(0)
    chooser.finish(150_000, 0s)
  }

  _ = chooser.seek(60s)
  expect chooser.plan() == Plan { qualities: [0, 0, 0, 0, 0], stall: 59.5s }

  expect chooser.start_at(0)?.chunk == 15
  chooser.finish(150_000, 0s)
  _ = chooser.seek(100s)
  expect chooser.throughput() == 125_000
  expect chooser.plan() == Plan { qualities: [0, 0, 0, 1, 1], stall: 1.2s }
}

test "unmeasured chunks don't clear the long latency of a forecast that isn't under first_guess" {
  chunks = List.filled(150, Chunk { duration: 500ms, sizes: [20_000, 80_000] })
  var chooser = Chooser(chunks, Options { reserve: 2s, max_buffer: 5s, restart_delay: 6s })
  expect chooser.start()?.quality == 0
  chooser.report(0, 6s)
  chooser.finish(20_000, 6.02s)
  for _ in 0..20 {
    expect chooser.start()?.quality == 0
    chooser.finish(20_000, 0s)
    expect chooser.throughput() == 1_000_000
  }
}

// Downloads of any size show what the link can carry, and those that end early do too.
test "on a steady link whose silence is reported, the forecast and a plan's stall are the real ones" (
  link: SteadyLink,
  kilobytes: [u8; 3],
  downloads: List<(u8, Bool)>,
) {
  latency = link.latency_ticks * tick
  sizes = kilobytes.map(size => Int(size) * 1_000)
  chunks = List.filled(downloads.size + 3, Chunk { duration: 1s, sizes })
  var chooser = Chooser(chunks, Options { restart_delay: latency + link.spare_ticks * tick })
  for (ticks, is_canceled) in downloads {
    (bytes, elapsed) = ((Int(ticks) + 1) * 1_000, latency + tick + ticks * tick)
    _ = chooser.start()
    chooser.report(0, latency)
    chooser.report(bytes, elapsed)
    if is_canceled { chooser.cancel() } else { chooser.finish(bytes, elapsed) }
    expect chooser.throughput() == 100_000

    plan = chooser.plan() else panic("three chunks are left")
    var buffered = chooser.buffered(), stall = 0s
    for quality in plan.qualities {
      left = min(buffered, 30s) - latency - sizes[quality] / 1_000 * tick
      stall += max(0s - left, 0s)
      buffered = max(left, 0s) + 1s
    }

    expect plan.stall == stall
  }
}
