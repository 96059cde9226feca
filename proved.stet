// This file is only here for its proofs, which are about any calls that could be made.

import ./chooser { Chooser, Chunk, Options }
import ./outlook { Outlook }
import ./planner { score }

pub type Call =
  | start
  | start_at(Int)
  | report(Int, Duration)
  | abandon_if_slow
  | finish(Int, Duration)
  | cancel
  | consume(Duration)

// Makes any calls at all, and keeps its own account from the ones that were accepted. The chooser's
// buffer always agrees with it.
pub fn buffer_is_accounted_for(chunks: List<Chunk>, options: Options, calls: [Call]) -> Bool {
  claim result

  var picker = Chooser(chunks, options) catch _ { return true }
  var finished: Size = 0, downloaded: i128 = 0, consumed: i128 = 0
  for call in calls {
    invariant picker.has_fetched(chunks, finished)

    match call {
      :start => _ = picker.start() catch _ { continue }
      :start_at(quality) => _ = picker.start_at(quality) catch _ { continue }
      :report(bytes, elapsed) => picker.report(bytes, elapsed) catch _ { continue }
      :abandon_if_slow => _ = picker.abandon_if_slow()
      :cancel => picker.cancel() catch _ { continue }
      :finish(bytes, elapsed) => {
        picker.finish(bytes, elapsed) catch _ { continue }
        downloaded += chunks[finished].duration.micros()
        finished += 1
      }
      :consume(time) => {
        picker.consume(time) catch _ { continue }
        consumed += time.micros()
      }
    }
  }

  picker.buffered().micros() == downloaded - consumed and consumed <= downloaded
}

// The other claims only cover calls that return. This makes any call of any chooser, and then asks
// it everything. The two exceptions have sums that could overflow, but only for a plan that's
// larger than any memory.
pub fn no_call_panics(edit picker: Chooser, call: Call) {
  claim never panics except [score, Outlook.predict]

  match call {
    :start => _ = picker.start() catch _ {}
    :start_at(quality) => _ = picker.start_at(quality) catch _ {}
    :report(bytes, elapsed) => picker.report(bytes, elapsed) catch _ {}
    :abandon_if_slow => _ = picker.abandon_if_slow()
    :finish(bytes, elapsed) => picker.finish(bytes, elapsed) catch _ {}
    :cancel => picker.cancel() catch _ {}
    :consume(time) => picker.consume(time) catch _ {}
  }

  _ = (picker.plan(), picker.advice(), picker.wait(), picker.throughput())
  _ = (picker.buffered(), picker.downloaded(), picker.consumed(), picker.is_downloaded())
}
