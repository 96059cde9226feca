// Generated series of calls, checked against a model of the buffer.

import chooser { ByteCount, Chooser, Chunk, NotBuffered, Options, OutsideStream, Request, Span }
import ./helpers { dropped, first_wanted, jumped, moved, starts_of }

// A target that was drawn by itself would seldom be near any of these.
type Landmark = playback | end_of_buffer | start_of_held | start_of_chunk(Size) | percent(u8)
type Nudge = Int where -1 <= it <= 1
type SmallCap = Int where -1 <= it <= 3

// Generated numbers lean toward the ends of their ranges, so this also looks for overflows.
type Step =
  | start
  | start_at(Int)
  | progress(ByteCount, Span)
  | abandon_if_slow
  | go_silent
  | finish
  | cancel
  | consume(Duration)
  | drain
  | seek(Landmark, Nudge)
  | set_cap(SmallCap)

data AnyChunk { duration: Span, sizes: [ByteCount; 3] }

test "any series of calls keeps the rules" (
  listed: List<AnyChunk>,
  options: Options,
  steps: List<Step>,
) {
  chunks = listed.map(chunk => Chunk {
    duration: chunk.duration / listed.size,
    sizes: chunk.sizes.map(size => Int(size)),
  })

  usable = Options {
    ..options,
    reserve: min(options.reserve, options.max_buffer),
    switch_cost: if options.switch_cost / 100 < options.horizon { options.switch_cost } else { 0 },
  }

  var chooser = Chooser(chunks, usable), running: Request? = none
  var next = 0, buffered = 0s, bytes = 0, elapsed = 0s
  var downloaded = 0s, held_from = 0s, cap = 2
  starts = starts_of(chunks)
  length = starts[chunks.size]

  // Steps that are drawn one by one would seldom line up to abandon anything.
  slow_start: List<Step> = [:start_at(2), :go_silent, :abandon_if_slow]
  for step in steps + slow_start + steps {
    before = running
    match step {
      :start => if running is none {
        running = chooser.start()
        expect (running is none) == (next == chunks.size)
      } else {
        expect chooser.start() fails :already_downloading
      }
      :start_at(quality) => if running is none { running = chooser.start_at(quality.floor_mod(3)) }
      :progress(new_bytes, new_elapsed) => if running is not none {
        (bytes, elapsed) = (max(bytes, new_bytes), max(elapsed, new_elapsed))
        chooser.report(bytes, elapsed)
      }
      :go_silent => if running is not none {
        elapsed = max(elapsed * 4, max(buffered, options.grace))
        chooser.report(bytes, elapsed)
      }
      :abandon_if_slow => if chooser.abandon_if_slow() is some(replacement) {
        expect running is some(request) and replacement.size < request.size - bytes
        running = replacement
      }
      :finish => if running.take() is not none {
        chooser.finish(bytes, elapsed)
        buffered += min(chunks[next].duration, starts[next + 1] - downloaded)
        downloaded = starts[next + 1]
        next += 1
      }
      :cancel => if running.take() is not none { chooser.cancel() }
      :consume(time) => if 0s <= time <= buffered {
        chooser.consume(time)
        buffered -= time
      } else {
        expect chooser.consume(time) fails NotBuffered { time, buffered }
      }
      :drain => chooser.consume(replace(edit buffered, 0s))
      :seek(landmark, nudge) => {
        place = match landmark {
          :playback => downloaded - buffered
          :end_of_buffer => downloaded
          :start_of_held => held_from
          :start_of_chunk(at) => starts[at % starts.size]
          :percent(percent) => length / 100 * percent
        }

        target = place + nudge * 1us
        forecast = chooser.throughput()
        if target < 0s or target > length {
          expect chooser.seek(target) fails OutsideStream { target, length }
        } else if held_from <= target <= downloaded {
          expect chooser.seek(target) == moved
          buffered = downloaded - target
        } else {
          next = first_wanted(starts, target)
          if running?.chunk != next { running = none }
          expect chooser.seek(target) == if running == before { jumped } else { dropped }
          (held_from, downloaded, buffered) = (target, target, 0s)
        }

        expect chooser.throughput() == forecast
      }
      :set_cap(quality) => if quality < 0 {
        expect chooser.set_cap(quality) fails :no_such_quality
      } else {
        forecast = chooser.throughput()
        chooser.set_cap(quality)
        cap = quality
        expect chooser.throughput() == forecast
      }
    }

    if running != before and running is some(request) and step is not :start_at(_) {
      expect request.quality <= cap
        or chunks[next].sizes[..cap + 1].all(size => request.size < size)
    }

    if running != before { (bytes, elapsed) = (0, 0s) }
    held_from = max(held_from, downloaded - buffered - options.keep_behind)
    expect chooser.buffered() == buffered
    expect chooser.downloaded() == downloaded and chooser.consumed() == downloaded - buffered
    if running is some(request) {
      expect request.chunk == next and request.size == chunks[next].sizes[request.quality]
    }
  }
}
