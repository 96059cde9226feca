// Plans, the requests that follow from them, and how long to wait before the next.

import chooser { Chooser, Chunk, Options, Plan, Request }
import ./helpers { fetch, longest_duration, video }

test "a stream starts small, and climbs to the best quality on a fast link" {
  var chooser = Chooser(video(4))
  expect chooser.plan()?.stall == 1.6s
  expect fetch(edit chooser, 1_000_000) == 0
  expect chooser.throughput() == 1_000_000 and chooser.buffered() == 2s
  expect chooser.plan() == Plan { qualities: [2, 2, 2], stall: 0s }
  for _ in 0..3 { expect fetch(edit chooser, 1_000_000) == 2 }

  expect chooser.is_downloaded() and chooser.plan() is none and chooser.start() is none
  expect chooser.downloaded() == 8s and chooser.consumed() == 2.4s and chooser.buffered() == 5.6s
}

test "a stream begins with its smallest size, even if larger ones round to the same time" {
  first_guess = each(1, 125_000, 10_000_000, Int.max_value())
  chunks = List.filled(3, Chunk { duration: 1s, sizes: [1_005, 1_001, 1_010] })
  var chooser = Chooser(chunks, Options { first_guess })
  expect chooser.start() == Request { chunk: 0, quality: 1, size: 1_001 }
}

test "switches are counted from the last chunk that finished, and not one that was canceled" {
  // There's time for qualities that add up to 3, so the order depends on what came before.
  (played, canceled, qualities) = each((0, 2, [1, 2]), (2, 0, [2, 1]))
  var chunks = video(3)
  chunks[0].duration = 4s
  var chooser = Chooser(chunks, Options { switch_cost: 50 })
  request = chooser.start_at(played) else panic("there's a first chunk")
  chooser.finish(request.size, 1s * request.size / 200_000)
  expect chooser.plan()?.qualities == copy qualities[..]

  // It took no time, so the forecast is the same.
  _ = chooser.start_at(canceled)
  chooser.cancel()
  expect chooser.plan()?.qualities == copy qualities[..]
}

test "the reserve shrinks to what's left of the stream after the plan" {
  // With 6s buffered, qualities 0, 1 and 2 of the next chunk would leave 7s, 6s and 4s.
  (reserve, after_plan, quality) =
    each((4s, 1m, 2), (5s, 1m, 1), (7s, 1m, 0), (7s, 6s + 1us, 0), (7s, 6s, 1), (7s, 0s, 2))
  var chunks = video(3)
  chunks[0].duration = 6s
  chunks[2].duration = after_plan
  var chooser = Chooser(chunks, Options { reserve, horizon: 1, switch_cost: 0 })
  _ = fetch(edit chooser, 200_000)
  expect chooser.plan() == Plan { qualities: [quality], stall: 0s }
}

test "an empty stream has nothing to fetch" {
  var chooser = Chooser([])
  expect chooser.is_downloaded() and chooser.start() is none and chooser.start_at(0) is none
}

test "stalls that are too long for a Duration still aren't taken to be equal" {
  huge = Chunk { duration: 1s, sizes: [Int.max_value() - 1, Int.max_value()] }
  chooser = Chooser([huge, huge], Options { first_guess: 1, horizon: Int.max_value() })
  expect chooser.plan() == Plan { qualities: [0, 0], stall: longest_duration }
}

test "wait is how far the buffer is over max_buffer" {
  var chooser = Chooser(video(9), Options { max_buffer: 3s, reserve: 1s })
  _ = fetch(edit chooser, 2_000_000)
  expect chooser.wait() == 0s
  _ = fetch(edit chooser, 2_000_000)
  expect chooser.buffered() == 3.6s and chooser.wait() == 600ms
}

test "wait isn't shortened to avoid a stall, but the plan shows it, and the caller may start early" {
  var chooser = Chooser([
    Chunk { duration: 60s, sizes: [100_000, 200_000] },
    Chunk { duration: 4s, sizes: [4_000_000, 8_000_000] },
  ])

  _ = chooser.start()
  chooser.finish(100_000, 1s)
  expect chooser.wait() == 30s and chooser.plan() == Plan { qualities: [0], stall: 10s }
  expect chooser.start() == Request { chunk: 1, quality: 0, size: 4_000_000 }
}
