import random

const ladder = [150_000, 375_000, 600_000, 1_200_000, 2_200_000]

fn video() -> List<Chunk> {
  List.filled(60, Chunk { duration: 4s, sizes: copy ladder[..] })
}

fn steady(bytes_per_second: Int) -> List<Spell> { [Spell { until: 0s, bytes_per_second }] }

// The stall for the first chunk can't be avoided.
fn stall_ms(arrivals: [Arrival]) -> Int { arrivals[1..].sum(arrival => arrival.stalled.ms()) }

fn switches(arrivals: [Arrival]) -> Int {
  arrivals.chunks_by(arrival => arrival.request.quality).size - 1
}

test "a steady link is well used, without a stall or an abandoned download" {
  rate = each(45_000, 120_000, 250_000, 450_000)
  arrivals = play(video(), steady(rate))
  expect stall_ms(arrivals) == 0 and arrivals.all(arrival => arrival.abandoned.is_empty())
  expect arrivals.sum(arrival => arrival.request.size) >= rate * 240 * 80 / 100
}

test "even on a steady link, the buffer can run far below the reserve" {
  arrivals = play(video(), steady(540_000))

  // These are the levels just before each chunk arrives. They climb to 8.25s, and then drain.
  levels = arrivals[1..].map(arrival => arrival.buffered - 4s)
  expect levels.min() == 50ms and stall_ms(arrivals) == 0
}

test "a fast link reaches the best quality at once, and stays there" {
  arrivals = play(video(), steady(5_000_000))
  expect arrivals[2..].all(arrival => arrival.request.quality == 4)
}

test "a link that's too slow for any quality gets the smallest, to the end" {
  arrivals = play(video(), steady(20_000))
  expect arrivals.size == 60 and arrivals.all(arrival => arrival.request.quality == 0)
}

test "the cost of switching steadies the quality on a jittery link" {
  var rng = random.new(each(1, 2, 3))
  var link = List<Spell>()
  for second in 1..300 {
    link.push(Spell { until: second * 1s, bytes_per_second: 110_000 + rng.below(220_000) })
  }

  calm = play(video(), link)
  expect stall_ms(calm) == 0
  expect switches(calm) * 2 <= switches(play(video(), link, Options { switch_cost: 0 }))
}

test "abandoning a download avoids a stall when the link collapses" {
  link = [Spell { until: each(29s, 30s, 31s), bytes_per_second: 700_000 }] + steady(45_000)
  expect stall_ms(play(video(), link)) == 0
  expect stall_ms(play(video(), link, Options { grace: 1h })) > 0
}

test "a short outage that the buffer covers abandons nothing" {
  link = [
    Spell { until: 100s, bytes_per_second: 900_000 },
    Spell { until: 105s, bytes_per_second: 0 },
  ] + steady(900_000)

  arrivals = play(video(), link)
  expect stall_ms(arrivals) == 0 and arrivals.all(arrival => arrival.abandoned.is_empty())
}

test "looking ahead avoids a stall at a heavy stretch of the stream" {
  var chunks = video()
  for edit chunk in chunks[30..33] { chunk.sizes = ladder.map(size => size * 12) }

  // The stretch takes 19 seconds of buffer, so the plan has to see all of it five chunks early.
  expect stall_ms(play(chunks, steady(200_000), Options { horizon: 8 })) == 0
  expect stall_ms(play(chunks, steady(200_000), Options { horizon: 1, switch_cost: 0 })) > 0
}
