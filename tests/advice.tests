// When a download is abandoned, and what replaces it.

import chooser { Advice, Chooser, Chunk, Options, Request }
import ./helpers { SteadyLink, fetch, fetching_last_chunk, longest_duration, tick, video_sizes }

test "a download that would stall is swapped for the best one that wouldn't" {
  var chooser = fetching_last_chunk(video_sizes, 4.5s)
  chooser.report(225_000, 4.6s)
  smallest = Request { chunk: 1, quality: 0, size: 200_000 }
  expect chooser.advice() == Advice { replacement: smallest, finishes_in: 4.1s, instead_of: 11.5s }

  // If the link had been silent at first, it's now going faster than its average.
  chooser = fetching_last_chunk(video_sizes, 4.5s)
  chooser.report(0, 3s)
  chooser.report(300_000, 6s)
  middle = Request { chunk: 1, quality: 1, size: 400_000 }
  expect chooser.advice() == Advice { replacement: middle, finishes_in: 4.1s, instead_of: 5s }
}

test "a replacement has to be in time after its delay too" {
  sizes: List<Int> = [200_000, 400_000, 1_600_000]
  (buffered, quality, finishes_in) = each((4.05s, 0, 2.1s), (4.1s - 1us, 0, 2.1s), (4.1s, 1, 4.1s))
  var chooser = fetching_last_chunk(sizes, buffered)
  chooser.report(500_000, 5.1s)
  replacement = Request { chunk: 1, quality, size: sizes[quality] }
  expect chooser.advice() == Advice { replacement, finishes_in, instead_of: 11s }
}

test "restart_delay decides which replacement is in time, and whether any is sooner" {
  (restart_delay, quality, finishes_in) = each((0s, 1, 4s), (500ms, 1, 4.5s), (501ms, 0, 2.501s))
  var chooser = fetching_last_chunk(video_sizes, 4.5s, Options { restart_delay })
  chooser.report(0, 3s)
  chooser.report(300_000, 6s)
  expect chooser.advice() is some(advice)
    and advice.replacement.quality == quality
    and advice.finishes_in == finishes_in

  chooser = fetching_last_chunk(video_sizes, 4.5s, Options { restart_delay: 3s })
  chooser.report(0, 3s)
  chooser.report(300_000, 6s)
  expect chooser.advice() is none
}

test "abandoning starts the replacement from nothing, and buffers no time" {
  var chooser = fetching_last_chunk(video_sizes, 2s)
  chooser.report(0, 2s)
  expect chooser.abandon_if_slow() == Request { chunk: 1, quality: 0, size: 200_000 }
  expect chooser.buffered() == 2s and chooser.throughput() == 111_111

  // There's nothing smaller to go to.
  chooser.report(0, 1m)
  expect chooser.abandon_if_slow() is none
  chooser.finish(200_000, 2m)
  expect chooser.buffered() == 4s and chooser.abandon_if_slow() is none
}

test "a download that will just be in time is kept" {
  var chooser = fetching_last_chunk(video_sizes, 4s)
  chooser.report(400_000, 4.1s)
  expect chooser.advice() is none
  chooser.consume(1us)
  expect chooser.advice()?.replacement.quality == 0
}

test "a late download is kept if its replacement would only tie with it" {
  // At 100 kB a second, the smallest size takes 2 seconds, after a delay of 100 ms.
  var chooser = fetching_last_chunk(video_sizes, 0s)
  chooser.report(590_000, 6s)
  expect chooser.advice() is none

  chooser = fetching_last_chunk(video_sizes, 0s)
  chooser.report(589_900, 5.999s)
  expect chooser.advice()?.instead_of == 2.101s
}

test "times that are too long for a Duration are shown as the longest, but compared exactly" {
  var chooser = Chooser([Chunk { duration: 1s, sizes: [1 << 61, 1 << 62] }])
  _ = chooser.start_at(1)
  chooser.report(0, 1s)
  replacement = Request { chunk: 0, quality: 0, size: 1 << 61 }
  expect chooser.advice()
    == Advice { replacement, finishes_in: longest_duration, instead_of: longest_duration }
}

test "a download that's past its listed size is kept, even if there's an empty size to go to" {
  options = Options { restart_delay: 0s }
  var chooser = Chooser([Chunk { duration: 1s, sizes: [0, 100] }], options)
  _ = chooser.start_at(1)
  chooser.report(99, 1m)
  expect chooser.advice()?.replacement.size == 0
  chooser.report(each(100, 101), 1m)
  expect chooser.advice() is none
}

test "a silent download has its grace, and half of the buffer" {
  (buffered, grace, patience) =
    each((0s, 500ms, 500ms), (8s, 500ms, 8s), (0s, 20ms, 20ms), (8s, 9s, 9s))
  var chooser = fetching_last_chunk(video_sizes, buffered, Options { grace, restart_delay: 10ms })
  chooser.report(0, patience - 1us)
  expect chooser.advice() is none
  chooser.report(0, patience)
  expect chooser.advice()?.replacement.quality == 0
}

test "a late download is replaced whenever some size would be in time" (
  kilobytes: [u8; 3],
  received: u8,
  tenths_buffered: u8,
) {
  buffered = tenths_buffered * 100ms
  sizes = kilobytes.map(size => Int(size) * 1_000)
  var chooser = Chooser([Chunk { duration: buffered, sizes }, Chunk { duration: 1s, sizes }])
  _ = fetch(edit chooser, 1_000_000)
  running = chooser.start_at(each(0..3)) else panic("there's a second chunk")

  // It has been silent for a minute, and has then had a minute at this rate.
  rate = Int(received) * 10 + 10
  chooser.report(0, 1m)
  chooser.report(rate * 60, 2m)

  can_fetch = rate * Int(tenths_buffered) / 10
  can_fetch_after_delay = rate * (Int(tenths_buffered) - 1) / 10
  if running.size - rate * 60 <= can_fetch {
    expect chooser.advice() is none
  } else if sizes.any(size => size <= can_fetch_after_delay) {
    expect chooser.advice() is some(advice) and advice.replacement.size <= can_fetch_after_delay
  }
}

test "a download's latency isn't taken for a slow link" {
  // The link answers after a second, and then carries 100 kB a second. So this download is just in
  // time, and starting the smaller one halfway through it would stall for 300 ms.
  var chooser = fetching_last_chunk([80_000, 200_000], 3s, Options { restart_delay: 1s })
  for at, bytes in [0, 0, 50_000, 100_000, 150_000] {
    chooser.consume(500ms)
    chooser.report(bytes, (at + 1) * 500ms)
    expect chooser.advice() is none
  }
}

test "a replacement isn't abandoned before it was due to begin arriving" {
  var chooser = fetching_last_chunk([20_000, 100_000, 4_000_000], 6s, Options { restart_delay: 2s })
  chooser.consume(3s)
  chooser.report(100_000, 3s)
  expect chooser.advice()?.finishes_in == 3s
  expect chooser.abandon_if_slow()?.quality == 1

  chooser.consume(2s)
  chooser.report(0, 2s)
  expect chooser.advice() is none
  chooser.report(0, 2s + 1us)
  expect chooser.advice()?.replacement.quality == 0
}

test "on a steady link, advice is right about what would really happen" (
  link: SteadyLink,
  kilobytes: [u8; 3],
) {
  latency = Int(link.latency_ticks)
  restart_delay = (latency + each(0, Int(link.spare_ticks))) * tick
  sizes = kilobytes.sorted().map(size => Int(size) * 1_000)

  // These count ticks from the first request.
  var requested = 0, arrival = latency + sizes[2] / 1_000, now = Int(link.timer_ticks)
  runs_dry = arrival * each(0, 80, 95, 100) / 100

  var chooser =
    fetching_last_chunk(sizes, runs_dry * tick, Options { restart_delay, grace: each(0s, 500ms) })
  while now < arrival {
    chooser.consume(min(link.timer_ticks * tick, chooser.buffered()))
    chooser.report(max(now - requested - latency, 0) * 1_000, (now - requested) * tick)
    if chooser.advice() is some(advice) {
      new_arrival = now + latency + advice.replacement.size / 1_000
      expect arrival > runs_dry and new_arrival < arrival
      expect new_arrival <= max(runs_dry, now) or advice.finishes_in > chooser.buffered()
      _ = chooser.abandon_if_slow()
      (requested, arrival) = (now, new_arrival)
    }

    now += link.timer_ticks
  }
}

// One plan of this size takes 0.4s even when it's optimized, so planning would exceed a test's
// limit.
test "advice is quick for a late download that's already at its smallest size" {
  chunk = Chunk { duration: 4s, sizes: List.filled_by(100, at => (at + 1) * 150_000) }
  var chooser = Chooser(List.filled(100, chunk), Options { horizon: 50 })
  _ = chooser.start_at(0)
  for _ in 0..1_000 {
    chooser.report(1_000, 1s)
    expect chooser.advice() is none
  }
}
