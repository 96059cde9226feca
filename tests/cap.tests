// The cap on quality.

import chooser { Advice, Chooser, Chunk, Options, Plan, Quality, Request }
import ./helpers { SmallChunk, chunks_from, fetch, fetching_last_chunk, film, film_before_chunk_5 }

test "a cap limits plans and requests, and leaves the buffer and the forecast alone" {
  var chooser = film_before_chunk_5()
  expect chooser.plan()?.qualities == [4, 4, 4, 4, 4]
  chooser.set_cap(2)
  expect chooser.buffered() == 14s and chooser.throughput() == 1_000_000
  expect chooser.plan() == Plan { qualities: [2, 2, 2, 2, 2], stall: 0s }
  expect chooser.start() == Request { chunk: 5, quality: 2, size: 600_000 }
}

test "a cap can be changed or lifted, and a negative one is refused" {
  var chooser = film_before_chunk_5()
  for (cap, quality) in [(0, 0), (4, 4), (99, 4), (Int.max_value(), 4), (1, 1)] {
    chooser.set_cap(cap)
    expect chooser.plan()?.qualities == List<Quality>.filled(5, quality)
  }

  expect chooser.set_cap(-1) fails :no_such_quality
  expect chooser.plan()?.qualities == [1, 1, 1, 1, 1]
}

test "a running download carries on above a new cap" {
  var chooser = film_before_chunk_5()
  expect chooser.start() == Request { chunk: 5, quality: 4, size: 2_200_000 }
  chooser.report(900_000, 1s)
  chooser.set_cap(1)
  expect chooser.advice() is none
  chooser.finish(2_200_000, 2.2s)
  expect chooser.buffered() == 18s
  expect chooser.start() == Request { chunk: 6, quality: 1, size: 375_000 }
}

test "a plan keeps to a new cap, though it's for a chunk that's being fetched above it" {
  var chooser = film_before_chunk_5()
  request = chooser.start()
  expect request == Request { chunk: 5, quality: 4, size: 2_200_000 }
  chooser.report(2_000_000, 2s)
  chooser.consume(2s)
  chooser.set_cap(1)
  expect chooser.plan() == Plan { qualities: [1, 1, 1, 1, 1], stall: 0s }
  chooser.finish(2_200_000, 2.2s, request)
  expect chooser.buffered() == 16s
}

test "a quality that's named isn't capped, but its replacement is" {
  var chooser = film_before_chunk_5()
  chooser.set_cap(1)
  expect chooser.start_at(4) == Request { chunk: 5, quality: 4, size: 2_200_000 }
  chooser.consume(11s)
  chooser.report(750_000, 3.1s)
  capped = Request { chunk: 5, quality: 1, size: 375_000 }
  expect chooser.advice() == Advice { replacement: capped, finishes_in: 1.6s, instead_of: 5.8s }

  chooser.set_cap(4)
  better = Request { chunk: 5, quality: 2, size: 600_000 }
  expect chooser.advice() == Advice { replacement: better, finishes_in: 2.5s, instead_of: 5.8s }
}

test "a cap lasts through a seek" {
  var chooser = film_before_chunk_5()
  chooser.set_cap(2)
  _ = chooser.seek(103s)
  expect chooser.plan() == Plan { qualities: [0, 2, 2, 2, 2], stall: 150ms }
  expect chooser.start() == Request { chunk: 25, quality: 0, size: 150_000 }
}

test "a cap can be set before the first chunk" {
  var chooser = Chooser(film())
  chooser.set_cap(2)
  expect chooser.start() == Request { chunk: 0, quality: 0, size: 150_000 }
  chooser.finish(150_000, 150ms)
  expect chooser.plan() == Plan { qualities: [2, 2, 2, 2, 2], stall: 0s }
  expect chooser.start() == Request { chunk: 1, quality: 2, size: 600_000 }
}

test "a cap can be set when there's nothing to fetch" {
  var chooser = Chooser([])
  chooser.set_cap(0)
  expect chooser.set_cap(-1) fails :no_such_quality
  expect chooser.start() is none
}

test "a stream begins with its smallest size even above the cap, and then keeps to the cap" {
  // At the highest guess, both sizes round to the same time.
  first_guess = each(125_000, Int.max_value())
  chunks = List.filled(3, Chunk { duration: 4s, sizes: [200_000, 150_000] })
  var chooser = Chooser(chunks, Options { first_guess })
  chooser.set_cap(0)
  expect chooser.plan()?.qualities == [1, 0, 0]
  for quality in [1, 0, 0] { expect fetch(edit chooser, 1_000_000) == quality }
}

test "a plan that has to go above the cap may also do so for a chunk that didn't need it" {
  chunks = [[400_000, 600_000], [700_000, 300_000], [400_000, 100_000]].map(sizes => Chunk {
    duration: 4s,
    sizes: copy sizes[..],
  })

  var chooser = Chooser(chunks, Options { first_guess: 100_000 })
  chooser.set_cap(0)

  // [0, 1, 0] would stall no longer, but it switches twice, so it isn't examined.
  expect chooser.plan() == Plan { qualities: [0, 1, 1], stall: 4s }
}

test "a replacement is only above the cap if it's smaller, and none within it would be in time" {
  // At 100 kB a second, the first two sizes would take 3.1s and 1.1s with their delay.
  (buffered, quality) = each((3.1s, 0), (3.1s - 1us, 1))
  var chooser = fetching_last_chunk([300_000, 100_000, 4_000_000], buffered)
  chooser.set_cap(0)
  chooser.report(400_000, 4.1s)
  expect chooser.abandon_if_slow()?.quality == quality
}

test "a cap that's been lifted leaves the plans and advice of a chooser that never had one" (
  listed: [SmallChunk; 8],
  tenths: [u8; 8],
) {
  chunks = chunks_from(listed)
  var plain = Chooser(chunks), lifted = Chooser(chunks)
  lifted.set_cap(0)
  lifted.set_cap(each(2, 3))
  for time in tenths {
    expect lifted.plan() == plain.plan() and lifted.start() == plain.start()
    plain.report(500_000, time * 100ms)
    lifted.report(500_000, time * 100ms)
    expect lifted.advice() == plain.advice()
    plain.finish(3_000_000, time * 100ms)
    lifted.finish(3_000_000, time * 100ms)
  }
}
