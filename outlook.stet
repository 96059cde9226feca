// Predicts what fetching the next few chunks at given qualities would do to the buffer. Playback is
// taken to run in real time, and to resume as soon as a late chunk arrives.

import ./stream { Cap, Chunk, Quality, are_sound }
import ./throughput { Span, Throughput, micros_to_fetch, transfer_micros }

pub data Outlook {
  chunks: [Chunk],
  throughput: Throughput,
  buffered: Span,

  // A download doesn't start until the buffer has drained to this.
  max_buffer: Span,

  // How much of the first chunk a jump has passed over. It's fetched, but never buffered.
  skipped: Span = 0s,

  // How long each download takes to begin arriving, on top of the time that its bytes take.
  latency: Span = 0s,
}

// Both are in microseconds: the total time with an empty buffer, and what's buffered at the end.
pub data Prediction { stall: i128, buffered: i128 }

pub fn Outlook.predict(self, qualities: [Quality]) -> Prediction {
  proved require @is_sound() and @is_plan(qualities)

  claim result.stall == @stall_of(qualities) and result.buffered == @level_after(qualities)

  var stall: i128 = 0, buffered: i128 = @buffered.micros()
  for at, quality in qualities {
    invariant stall == @stall_of(qualities[..at]) and buffered == @level_after(qualities[..at])

    time = @latency.micros() + transfer_micros(@chunks[at].sizes[quality], @throughput)
    left = min(buffered, @max_buffer.micros()) - time
    stall += max(-left, 0)
    buffered = max(left, 0) + @micros_gained(at)
  }

  Prediction { stall, buffered }
}

// How much the chunk at this position adds to the buffer.
pub fn Outlook.micros_gained(self, at: Size) -> Int {
  proved require at < @chunks.size

  @chunks[at].duration.micros() - if at == 0 { @skipped.micros() } else { 0 }
}

// Returns the plan that takes each chunk at its smallest size, even if that's above the cap. The
// cap only settles ties: the best quality of that size within it wins, or else the best above it.
pub fn Outlook.smallest_at_any_quality(self, cap: Cap) -> List<Quality> {
  proved require @is_sound()

  claim @is_smallest_at_any_quality(result, cap)

  var plan = @smallest_within_cap(cap)
  if cap >= @chunks[0].sizes.size - 1 { return plan }

  for at, chunk in @chunks {
    quality = quality_of_smallest(chunk.sizes)
    if chunk.sizes[quality] < chunk.sizes[plan[at]] { plan[at] = quality }
  }

  plan
}

// Returns the plan that takes each chunk at its smallest size within the cap. The best quality of
// that size wins a tie.
pub fn Outlook.smallest_within_cap(self, cap: Cap) -> List<Quality> {
  proved require @is_sound()

  claim @is_smallest_within_cap(result, cap)

  var plan = List<Quality>()
  for chunk in @chunks {
    plan.push(quality_of_smallest(chunk.sizes[..min(cap, chunk.sizes.size - 1) + 1]))
  }

  plan
}

fn quality_of_smallest(sizes: [Int]) -> Quality {
  require sizes.size > 0

  claim result < sizes.size and every size in sizes { sizes[result] <= size }
  claim every at, size in sizes {
    if at > result { size > sizes[result] }
  }

  var best: Quality = 0
  for quality, size in sizes {
    if size <= sizes[best] { best = quality }
  }

  best
}

// The claims are written in terms of these definitions. Their times are in microseconds.

pub spec fn Outlook.is_sound(self) -> Bool {
  @chunks.size > 0 and are_sound(@chunks, @chunks[0].sizes.size)
}

pub spec fn Outlook.is_plan(self, qualities: [Quality]) -> Bool {
  qualities.size == @chunks.size and @starts_plan(qualities)
}

pub spec fn Outlook.starts_plan(self, qualities: [Quality]) -> Bool {
  qualities.size <= @chunks.size
    and every at, quality in qualities { quality < @chunks[at].sizes.size }
}

// Whether these qualities take each of their chunks at its smallest size, however ties are settled.
pub spec fn Outlook.takes_fewest_bytes(self, qualities: [Quality]) -> Bool {
  @starts_plan(qualities) and every at, quality in qualities {
    every size in @chunks[at].sizes { @chunks[at].sizes[quality] <= size }
  }
}

// Whether this is the plan that takes each chunk at its smallest, and the best quality of that
// size, which is within the cap if any of that size is.
pub spec fn Outlook.is_smallest_at_any_quality(self, qualities: [Quality], cap: Cap) -> Bool {
  @is_plan(qualities)
    and @takes_fewest_bytes(qualities)
    and @saves_bytes_above(qualities, cap)
    and every at, quality in qualities {
      every better, size in @chunks[at].sizes {
        if better > quality and (better <= cap or quality > cap) {
          size > @chunks[at].sizes[quality]
        }
      }
    }
}

// The same, as if there were no qualities above the cap.
pub spec fn Outlook.is_smallest_within_cap(self, qualities: [Quality], cap: Cap) -> Bool {
  @is_plan(qualities) and is_within(qualities, cap) and every at, quality in qualities {
    every other, size in @chunks[at].sizes {
      if other <= cap {
        size > @chunks[at].sizes[quality]
          or (size == @chunks[at].sizes[quality] and other <= quality)
      }
    }
  }
}

pub spec fn is_within(qualities: [Quality], cap: Cap) -> Bool {
  every quality in qualities { quality <= cap }
}

// Whether each quality that's above the cap is its chunk's smallest size, and is smaller than any
// that's within the cap.
pub spec fn Outlook.saves_bytes_above(self, qualities: [Quality], cap: Cap) -> Bool {
  @starts_plan(qualities) and every at, quality in qualities {
    if quality > cap { saves_bytes(@chunks[at], quality, cap) }
  }
}

pub spec fn saves_bytes(chunk: Chunk, quality: Quality, cap: Cap) -> Bool {
  chosen = chunk.sizes.get(quality) else return false
  every other, size in chunk.sizes {
    if other <= cap { chosen < size } else { chosen <= size }
  }
}

// Whether no plan stalls less than this one, or has a smaller first chunk with nothing buffered.
pub spec fn Outlook.is_as_safe_as_any(self, qualities: [Quality]) -> Bool {
  @is_safest(qualities) and if @buffered == 0s { @takes_fewest_bytes(qualities.first_items(1)) }
}

pub spec fn Outlook.is_safe_to_keep_to(self, cap: Cap) -> Bool {
  any plan: List<Quality> { is_within(plan, cap) and @is_as_safe_as_any(plan) }
}

// The duration that plans take a chunk to have.
pub spec fn Outlook.duration_of(self, at: Int) -> Int {
  chunk = @chunks.get(at) else return 0
  if at == 0 { chunk.duration.micros() - @skipped.micros() } else { chunk.duration.micros() }
}

// The time that plans take a download of this size to need.
spec fn Outlook.time_for(self, size: Int) -> Int {
  @latency.micros() + micros_to_fetch(size, @throughput)
}

// What's in the buffer just before the last of these chunks arrives. If it's negative, the buffer
// has been empty for that long.
pub spec fn Outlook.slack_of(self, qualities: [Quality], level_before: Int) -> Int {
  quality = qualities.last() else return 0
  chunk = @chunks.get(qualities.size - 1) else return 0
  size = chunk.sizes.get(quality) else return 0
  min(level_before, @max_buffer.micros()) - @time_for(size)
}

pub spec fn Outlook.level_after(self, qualities: [Quality]) -> Int {
  if not (1 <= qualities.size <= @chunks.size) { return @buffered.micros() }
  level_before = @level_after(qualities[..qualities.size - 1])
  max(@slack_of(qualities, level_before), 0) + @duration_of(qualities.size - 1)
}

pub spec fn Outlook.stall_of(self, qualities: [Quality]) -> Int {
  claim result >= 0

  if qualities.size == 0 { return 0 }
  before = qualities[..qualities.size - 1]
  @stall_of(before) + max(-@slack_of(qualities, @level_after(before)), 0)
}

// Whether these qualities are a plan, and no other is predicted to stall for less.
pub spec fn Outlook.is_safest(self, qualities: [Quality]) -> Bool {
  @is_plan(qualities) and every other: List<Quality> {
    if @is_plan(other) { @stall_of(qualities) <= @stall_of(other) }
  }
}

// Whether the first chunk, at this quality, is either in time or as quick as it can be.
pub spec fn Outlook.is_prompt(self, quality: Quality) -> Bool {
  chunk = @chunks.first() else return false
  chosen = chunk.sizes.get(quality) else return false
  every size in chunk.sizes {
    @time_for(chosen) <= max(min(@buffered, @max_buffer).micros(), @time_for(size))
  }
}

// No plan stalls for less than one that's no larger at any chunk, or ends with more in the buffer.
// Nor can it make up later for a stall at its first chunk.
pub proof fn smaller_is_safer(outlook: Outlook, smaller: [Quality], other: [Quality]) {
  require outlook.starts_plan(smaller), outlook.starts_plan(other), smaller.size == other.size
  require every at, quality in smaller {
    outlook.chunks[at].sizes[quality] <= outlook.chunks[at].sizes[other[at]]
  }

  claim outlook.stall_of(smaller) <= outlook.stall_of(other)
  claim outlook.level_after(smaller) >= outlook.level_after(other)
  claim if smaller.size > 0 and outlook.stall_of(other) == outlook.stall_of(smaller) {
    outlook.stall_of(other[..1]) == outlook.stall_of(smaller[..1])
  }

  if smaller.size > 0 {
    smaller_is_safer(outlook, smaller[..smaller.size - 1], other[..other.size - 1])
  }
}
