// This file is only here for its proofs, which are about any calls that could be made.

import ./chooser { Chooser, Chunk, Options, Request }
import ./outlook { Outlook }
import ./planner { score }

pub type Call =
  | start
  | start_at(Int)
  | report(Int, Duration, Request?)
  | abandon_if_slow
  | finish(Int, Duration, Request?)
  | cancel(Request?)
  | consume(Duration)
  | seek(Duration)
  | set_cap(Int)

// Makes any calls at all, and keeps its own account from nothing but their answers, as a caller
// would. Each chunk that arrives joins on where that account's buffer ends, none is left to ask for
// only once it reaches the stream's end, and the chooser's buffer always agrees with it.
pub fn buffer_is_accounted_for(chunks: List<Chunk>, options: Options, calls: [Call]) -> Bool {
  claim result

  var picker = Chooser(chunks, options) catch _ { return true }
  var running: Request? = none, downloaded: i128 = 0, consumed: i128 = 0

  // The chunk that has to arrive next. It's none from a jump until a chunk has arrived.
  var due: Int? = 0
  for call in calls {
    invariant picker.is_fetching(chunks, running)
    invariant picker.downloaded().micros() == downloaded and picker.consumed().micros() == consumed
    invariant if due is some(chunk) { picker.needs_all_of(chunk) }

    match call {
      :start => running = picker.start() catch _ { continue }
      :start_at(quality) => running = picker.start_at(quality) catch _ { continue }
      :report(bytes, elapsed, named) => picker.report(bytes, elapsed, named) catch _ { continue }
      :abandon_if_slow => running = picker.abandon_if_slow() else running
      :cancel(named) => {
        picker.cancel(named) catch _ { continue }
        running = none
      }
      :finish(bytes, elapsed, named) => {
        picker.finish(bytes, elapsed, named) catch _ { continue }
        arrived = running.take()?.chunk else return false

        // A finish never buffers a chunk other than the one that it names.
        if named is some(request) and request.chunk != arrived { return false }
        begins = micros_in(chunks[..arrived])
        ends = begins + chunks[arrived].duration.micros()

        // Only the first chunk after a jump may begin before the buffer's end, which is the target.
        if due is some(chunk) and (arrived != chunk or begins != downloaded) { return false }
        if not (begins == downloaded or begins < downloaded < ends) { return false }
        (downloaded, due) = (ends, arrived + 1)
      }
      :consume(time) => {
        picker.consume(time) catch _ { continue }
        consumed += time.micros()
      }
      :seek(target) => {
        seek = picker.seek(target) catch _ { continue }
        consumed = target.micros()
        if seek.jumped { (downloaded, due) = (consumed, none) }
        if seek.dropped_download { running = none }
      }
      :set_cap(quality) => picker.set_cap(quality) catch _ { continue }
    }
  }

  if picker.is_downloaded() and downloaded != micros_in(chunks) { return false }
  picker.buffered().micros() == downloaded - consumed and consumed <= downloaded
}

fn micros_in(chunks: [Chunk]) -> i128 { chunks.sum(chunk => i128(chunk.duration.micros())) }

// Makes any calls at all, and counts the chunks that have finished unmeasured since a download last
// went into the forecast. Once there are `history` of them, no old download holds the forecast
// down.
pub fn forecast_recovers(chunks: List<Chunk>, options: Options, calls: [Call]) -> Bool {
  claim result

  var picker = Chooser(chunks, options) catch _ { return true }
  var unmeasured = 0, reported = 0s
  for call in calls {
    invariant picker.has_counted(options, unmeasured, reported)

    match call {
      :start => {
        _ = picker.start() catch _ { continue }
        reported = 0s
      }
      :start_at(quality) => {
        _ = picker.start_at(quality) catch _ { continue }
        reported = 0s
      }
      :report(bytes, elapsed, named) => {
        picker.report(bytes, elapsed, named) catch _ { continue }
        reported = elapsed
      }
      :abandon_if_slow => if picker.abandon_if_slow() is not none {
        (unmeasured, reported) = (0, 0s)
      }
      :cancel(named) => {
        picker.cancel(named) catch _ { continue }
        if reported > 0s { unmeasured = 0 }
      }
      :finish(bytes, elapsed, named) => {
        picker.finish(bytes, elapsed, named) catch _ { continue }
        unmeasured = if bytes == 0 or elapsed == 0s { unmeasured + 1 } else { 0 }
      }
      :consume(time) => picker.consume(time) catch _ { continue }
      :seek(target) => _ = picker.seek(target) catch _ { continue }
      :set_cap(quality) => picker.set_cap(quality) catch _ { continue }
    }
  }

  unmeasured < options.history or picker.throughput() >= options.first_guess
}

// The other claims only cover calls that return. This makes any call of any chooser, and then asks
// it everything. The two exceptions have sums that could overflow, but only for a plan that's
// larger than any memory.
pub fn no_call_panics(edit picker: Chooser, call: Call) {
  claim never panics except [score, Outlook.predict]

  match call {
    :start => _ = picker.start() catch _ {}
    :start_at(quality) => _ = picker.start_at(quality) catch _ {}
    :report(bytes, elapsed, named) => picker.report(bytes, elapsed, named) catch _ {}
    :abandon_if_slow => _ = picker.abandon_if_slow()
    :finish(bytes, elapsed, named) => picker.finish(bytes, elapsed, named) catch _ {}
    :cancel(named) => picker.cancel(named) catch _ {}
    :consume(time) => picker.consume(time) catch _ {}
    :seek(target) => _ = picker.seek(target) catch _ {}
    :set_cap(quality) => picker.set_cap(quality) catch _ {}
  }

  _ = (picker.plan(), picker.advice(), picker.wait(), picker.throughput())
  _ = (picker.buffered(), picker.downloaded(), picker.consumed(), picker.is_downloaded())
}
