// The chunks of a stream, where playback stands in it, and where the buffer ends.

import ./throughput { Span, longest_micros }

// `sizes` has the chunk's size in bytes at each quality, from the worst quality to the best. A
// better quality may happen to be smaller, as it sometimes is in variable-bitrate video.
pub data Chunk { duration: Duration, sizes: List<Int> }

// A position in a chunk's sizes, so 0 is the worst.
pub type Quality = Size

// The highest quality to choose. One that's at or above the best is the same as none.
pub type Cap = Int where it >= 0

pub const no_cap: Cap = Int.max_value()

// Why a list of chunks was refused. The number is the position of the chunk at fault.
pub type BadChunk =
  | no_sizes(Size)
  | different_qualities(Size)
  | negative_size(Size)
  | negative_duration(Size)
  | ends_too_late(Size)

BadChunk is Shown {
  fn text(self) -> Text {
    match self {
      :no_sizes(at) => "chunk {at} has no sizes"
      :different_qualities(at) => "chunk {at} doesn't have as many sizes as the first chunk"
      :negative_size(at) => "chunk {at} has a negative size"
      :negative_duration(at) => "chunk {at} has a negative duration"
      :ends_too_late(at) => "chunk {at} ends later than a Duration can count"
    }
  }
}

// An attempt to consume a negative time, or more than is buffered.
pub data NotBuffered { time: Duration, buffered: Duration }

NotBuffered is Shown {
  fn text(self) -> Text { "can't consume {@time} when {@buffered} is buffered" }
}

// An attempt to seek to before the stream's start, or past its end.
pub data OutsideStream { target: Duration, length: Duration }

OutsideStream is Shown {
  fn text(self) -> Text { "can't seek to {@target} in a stream that lasts {@length}" }
}

pub type Stream {
  pub readonly chunks: List<Chunk>,
  pub readonly quality_count: Size,
  pub readonly length: Duration,

  // The chunks before this one have been downloaded, or jumped over.
  pub readonly next: Size = 0,

  // How far into the next chunk a jump landed.
  pub readonly skipped: Span = 0s,

  // These are places in the stream: where the buffer ends, and where playback stands.
  pub readonly downloaded: Duration = 0s,
  pub readonly consumed: Duration = 0s,

  // The last jump's target, and the furthest place that playback has stood since.
  pub readonly jumped_to: Duration = 0s,
  pub readonly furthest: Duration = 0s,
}
  claim are_sound(@chunks, @quality_count)
  claim @length.micros() == total_micros(@chunks)
  claim @next <= @chunks.size
    and @downloaded.micros() == total_micros(@chunks[..@next]) + @skipped.micros()
  claim @skipped == 0s or (@next < @chunks.size and @skipped < @chunks[@next].duration)
  claim 0s <= @jumped_to <= @consumed <= @furthest <= @downloaded

  // Nothing is held until the chunk that a jump landed in has arrived.
  claim @skipped == 0s or @jumped_to == @downloaded

pub fn Stream.new(take chunks: List<Chunk>) -> Stream fails BadChunk {
  claim succeeds == are_playable(old chunks)
  claim if succeeds {
    result.chunks == old chunks and result.next == 0 and result.downloaded == 0s
  }

  quality_count = chunks.first()?.sizes.size else 0
  var length = 0s
  for at, chunk in chunks {
    if chunk.sizes.is_empty() { fail :no_sizes(at) }
    if chunk.sizes.size != quality_count { fail :different_qualities(at) }
    if chunk.sizes.any(size => size < 0) { fail :negative_size(at) }
    if chunk.duration < 0s { fail :negative_duration(at) }

    // Adding Durations would stop silently at the largest one, and the buffer would lose time.
    length = Duration.checked_from_micros(length.micros() + chunk.duration.micros())
      else fail :ends_too_late(at)
  }

  Stream { chunks, quality_count, length }
}

pub fn Stream.buffered(self) -> Duration {
  claim result >= 0s
  claim result.micros() == total_micros(@chunks[..@next]) + @skipped.micros() - @consumed.micros()

  @downloaded - @consumed
}

pub fn Stream.is_downloaded(self) -> Bool { @next == @chunks.size }

// Adds the next chunk's time to the buffer, apart from any that was skipped.
pub fn Stream.finish_chunk(edit self) {
  require @next < @chunks.size

  claim @next == old @next + 1 and @chunks == old @chunks and @consumed == old @consumed
  claim @downloaded.micros() == total_micros(@chunks[..@next])

  @downloaded += @chunks[@next].duration - @skipped
  @skipped = 0s
  @next += 1
}

pub fn Stream.consume(edit self, time: Duration) fails NotBuffered {
  claim succeeds == (0s <= time <= (old self).buffered())
  claim if succeeds { @has_moved(old self, old @consumed + time) } else { self == old self }

  if not (0s <= time <= @buffered()) { fail NotBuffered { time, buffered: @buffered() } }
  @consumed += time
  @furthest = max(@furthest, @consumed)
}

// Moves playback to the target, and returns whether that took a jump.
pub fn Stream.seek(edit self, target: Duration, keep_behind: Span) -> Bool fails OutsideStream {
  claim succeeds == (0 <= target.micros() <= total_micros(@chunks)) and @chunks == old @chunks
  claim if fails { self == old self } else { result == not (old self).holds(target, keep_behind) }
  claim if succeeds {
    if result { @has_just_jumped(target) } else { @has_moved(old self, target) }
  }

  if not (0s <= target <= @length) { fail OutsideStream { target, length: @length } }

  held_from = max(@furthest - keep_behind, @jumped_to)
  is_jump = not (held_from <= target <= @downloaded)
  if is_jump {
    (@next, @skipped) = locate(@chunks, target)
    (@jumped_to, @furthest, @downloaded) = (target, target, target)
  }

  @consumed = target
  @furthest = max(@furthest, target)
  is_jump
}

// Returns the first chunk that begins at the target or ends after it, and how far into it the
// target is. If there's none, it returns the position after the last.
fn locate(chunks: [Chunk], target: Span) -> (Size, Span) {
  proved require every chunk in chunks { chunk.duration >= 0s }
  proved require target.micros() <= total_micros(chunks)

  claim is_first_wanted(chunks, result.0, target)
  claim total_micros(chunks[..result.0]) + result.1.micros() == target.micros()

  var left = target
  for at, chunk in chunks {
    invariant left >= 0s and total_micros(chunks[..at]) + left.micros() == target.micros()

    // No chunk that has been passed over was wanted, so the one that's found is the first.
    invariant every earlier in 0..at { not is_wanted(chunks, earlier, target) }

    if left == 0s or left < chunk.duration { return (at, left) }
    left -= chunk.duration
  }

  (chunks.size, 0s)
}

// Whether this is `before` with playback at this place, and nothing else changed.
pub spec fn Stream.has_moved(self, before: Stream, place: Duration) -> Bool {
  self == Stream { ..before, consumed: place, furthest: max(before.furthest, place) }
}

// Whether nothing is held but the target, and the next chunk is the one that's wanted there.
pub spec fn Stream.has_just_jumped(self, target: Duration) -> Bool {
  @jumped_to == target and @downloaded == target and is_first_wanted(@chunks, @next, target)
}

pub spec fn Stream.holds(self, place: Duration, keep_behind: Span) -> Bool {
  @jumped_to <= place <= @downloaded and place.micros() >= @furthest.micros() - keep_behind.micros()
}

// Whether the chunk at this position begins at the target or ends after it.
spec fn is_wanted(chunks: [Chunk], at: Int, target: Duration) -> Bool {
  0 <= at < chunks.size
    and (total_micros(chunks[..at]) == target.micros()
      or total_micros(chunks[..at + 1]) > target.micros())
}

// The position after the last chunk stands for none.
spec fn is_first_wanted(chunks: [Chunk], at: Int, target: Duration) -> Bool {
  (at == chunks.size or is_wanted(chunks, at, target))
    and every earlier in 0..at { not is_wanted(chunks, earlier, target) }
}

pub spec fn total_micros(chunks: [Chunk]) -> Int { chunks.sum(chunk => chunk.duration.micros()) }

pub spec fn are_sound(chunks: [Chunk], quality_count: Int) -> Bool {
  every chunk in chunks {
    chunk.duration >= 0s
      and chunk.sizes.size == quality_count
      and quality_count > 0
      and every size in chunk.sizes { size >= 0 }
  }
}

// Whether the chunks all have the same qualities, and a total duration that a Duration can hold.
pub spec fn are_playable(chunks: [Chunk]) -> Bool {
  first = chunks.first() else return true
  are_sound(chunks, first.sizes.size) and total_micros(chunks) <= longest_micros
}
