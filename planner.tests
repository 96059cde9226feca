import ./stream { Chunk }

// At 1,000 bytes a second, the qualities take 1, 2 and 4 seconds.
const usual = Chunk { duration: 2s, sizes: [1_000, 2_000, 4_000] }

fn plan_for(
  chunks: [Chunk],
  buffered: Span,
  reserve: Span = 0s,
  previous: Quality? = none,
  switch_cost: u16 = 100,
  cap: Cap = no_cap,
) -> List<Quality> {
  outlook = Outlook { chunks, throughput: 1_000, buffered, max_buffer: 1h }
  best_plan(outlook, Goals { reserve, previous, switch_cost, cap })
}

test "quality is as high as the buffer can pay for" {
  expect plan_for([usual, usual, usual], 8s) == [2, 2, 2]
  expect plan_for([usual, usual, usual], 2s) == [1, 1, 1]
}

test "it saves up for a large chunk that it sees coming" {
  large = Chunk { duration: 2s, sizes: [6_000, 12_000, 24_000] }
  expect plan_for([usual, usual, large], 4s) == [0, 0, 0]
}

test "it keeps the reserve when it can, and gets as near as it can when it can't" {
  expect plan_for([usual, usual, usual], 8s, reserve: 8s) == [1, 1, 1]
  expect plan_for([usual, usual, usual], 2s, reserve: 8s) == [0, 0, 0]
}

test "it doesn't switch for a gain that's worth less than the switch" {
  expect plan_for([usual, usual, usual], 4s, previous: 1, switch_cost: 150) == [1, 1, 1]
  expect plan_for([usual, usual, usual], 4s, previous: 1, switch_cost: 50) == [1, 1, 2]
}

test "no cost of switching is worth a stall" {
  expect plan_for([usual], 1s, previous: 2, switch_cost: 65_535) == [0]
}

test "a long chunk gets the quality before a short one" {
  long = Chunk { ..usual, duration: 3s }
  expect plan_for([usual, long], 4s, switch_cost: 0) == [1, 2]
}

test "if plans tie, the baseline wins" {
  // With no duration there's nothing to gain, so every plan that's in time is as good.
  instant = Chunk { duration: 0s, sizes: [2_000, 1_000, 4_000] }
  expect plan_for([instant, instant], 1m) == [1, 1]
}

test "if other plans tie, the one with the lower first quality wins" {
  // [2, 1] has the same quality and the same switch, and is in time too.
  expect plan_for([usual, usual], 4s, switch_cost: 50) == [1, 2]
}

test "a plan that switches twice isn't examined, even if it would be better" {
  heavy = Chunk { duration: 2s, sizes: [1_000, 90_000, 90_000] }
  expect plan_for([usual, heavy, usual], 1m, switch_cost: 0) == [0, 0, 2]
}

test "the only safe plan is found, even if it switches at every chunk" {
  up = Chunk { duration: 1s, sizes: [1_000, 9_000] }
  down = Chunk { duration: 1s, sizes: [9_000, 1_000] }
  expect plan_for([up, down, up, down], 1s) == [0, 1, 0, 1]
}

test "a plan keeps to the cap, even when the chunk before it was above" {
  (cap, quality) = each((0, 0), (1, 1), (2, 2), (3, 2))
  expect plan_for([usual, usual], 1m, previous: 2, cap: cap) == [quality, quality]
}

test "switches count from a chunk that was above the cap" {
  // There's time for qualities that add up to 1, so the order depends on what came before.
  short = Chunk { ..usual, duration: 1s }
  expect plan_for([short, short], 2s, previous: 2, switch_cost: 50, cap: 1) == [1, 0]
  expect plan_for([short, short], 2s, previous: 0, switch_cost: 50, cap: 1) == [0, 1]
}

// Its best quality is its smallest.
const odd = Chunk { duration: 2s, sizes: [3_000, 4_000, 1_000] }

test "a smaller size above the cap is taken to avoid a stall, but not to keep the reserve" {
  expect plan_for([odd], 3s, reserve: 1m, cap: 1) == [0]
  expect plan_for([odd], 3s - 1us, cap: 1) == [2]
}

test "of the safest plans that are examined, the one with the fewest chunks above the cap wins" {
  expect plan_for([odd, usual, usual], 1s, cap: 1) == [2, 1, 1]
  expect plan_for([odd, odd, odd], 4s, cap: 0) == [0, 0, 2]
}

test "the only safe plan within the cap is found, even if it switches at every chunk" {
  up = Chunk { duration: 1s, sizes: [1_000, 9_000, 500] }
  down = Chunk { duration: 1s, sizes: [9_000, 1_000, 500] }
  expect plan_for([up, down, up, down], 1s, cap: 1) == [0, 1, 0, 1]
}

// The model plays each plan out a second at a time, on a link that carries a byte a second.
type Small = Int where 0 <= it <= 6
data SmallChunk { seconds: Small, sizes: [Small; 3] }

data World {
  chunks: List<SmallChunk>,
  buffered: Small,
  max_buffer: Small,
  reserve: Small,
  latency: Small,
} where 1 <= chunks.size <= 4

fn World.listed(self) -> List<Chunk> {
  @chunks.map(chunk => Chunk {
    duration: chunk.seconds * 1s,
    sizes: chunk.sizes.map(size => Int(size)),
  })
}

fn World.outlook(self, chunks: [Chunk]) -> Outlook {
  Outlook {
    chunks,
    throughput: 1,
    buffered: @buffered * 1s,
    max_buffer: @max_buffer * 1s,
    latency: @latency * 1s,
  }
}

// Lower is better.
fn World.rank(self, plan: [Quality], previous: Quality?, switch_cost: u8) -> (Int, Int, Int) {
  var buffered: Int = @buffered, stall = 0, detail = 0
  for at, chunk in @chunks {
    while buffered > @max_buffer { buffered -= 1 }
    for _ in 0..@latency + chunk.sizes[plan[at]] {
      if buffered == 0 { stall += 1 } else { buffered -= 1 }
    }

    buffered += chunk.seconds
    detail += chunk.seconds * plan[at]
  }

  var steps = (plan[0] - (previous else plan[0])).abs()
  for at in 1..plan.size { steps += (plan[at] - plan[at - 1]).abs() }
  length = @chunks.sum(chunk => Int(chunk.seconds))
  (stall, max(@reserve - buffered, 0), steps * switch_cost * length - 100 * plan.size * detail)
}

test "no plan stalls less, and none with one switch is better" (world: World, switch_cost: u8) {
  previous: Quality? = each(none, 0, 2)
  chunks = world.listed()
  outlook = world.outlook(chunks)
  chosen = best_plan(outlook, Goals { reserve: world.reserve * 1s, previous, switch_cost })
  chosen_rank = world.rank(chosen, previous, switch_cost)
  expect outlook.predict(chosen).stall == chosen_rank.0 * 1_000_000

  for number in 0..Int(3).pow(chunks.size) {
    other = List<Quality>.filled_by(chunks.size, at => number / Int(3).pow(at) % 3)
    rank = world.rank(other, previous, switch_cost)
    expect (chosen_rank.0, chosen_rank.1) <= (rank.0, rank.1)

    var runs = copy other
    runs.dedup()
    if runs.size <= 2 { expect chosen_rank <= rank }
  }
}

test "a capped plan is that of a stream with no higher qualities, unless that would stall longer" (
  world: World,
  switch_cost: u8,
) {
  cap = each(0, 1, 2)
  previous: Quality? = each(none, 0, 2)
  goals = Goals { reserve: world.reserve * 1s, previous, switch_cost }
  chunks = world.listed()
  outlook = world.outlook(chunks)
  chosen = best_plan(outlook, Goals { ..goals, cap })

  fewer = chunks.map(chunk => Chunk { ..chunk, sizes: copy chunk.sizes[..cap + 1] })
  within = best_plan(Outlook { ..outlook, chunks: fewer }, goals)
  least_stall = world.rank(best_plan(outlook, goals), previous, switch_cost).0
  expect world.rank(chosen, previous, switch_cost).0 == least_stall
  if world.rank(within, previous, switch_cost).0 == least_stall { expect chosen == within }

  for at, quality in chosen {
    if quality > cap {
      expect fewer[at].sizes.all(size => chunks[at].sizes[quality] < size)
    }
  }
}

test "a chunk that's partly skipped is planned like a shorter one" (
  world: World,
  seconds_skipped: Small,
  switch_cost: u8,
) {
  chunks = world.listed()
  shorter = world.outlook(chunks)

  var whole = world.listed()
  whole[0].duration += seconds_skipped * 1s
  partial = Outlook { ..shorter, chunks: whole, skipped: seconds_skipped * 1s }

  goals = Goals { reserve: world.reserve * 1s, previous: each(none, 0, 2), switch_cost }
  plan = best_plan(shorter, goals)
  expect best_plan(partial, goals) == plan
  expect partial.predict(plan) == shorter.predict(plan)
  expect score(partial, goals, plan) == score(shorter, goals, plan)
}
