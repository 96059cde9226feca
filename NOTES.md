# Notes

## Rules that must always hold
1. I'm never given a plan that's predicted to stall when another plan would avoid stalling. That
   goes for the plan behind a replacement too. The spec's "short sequences of choices" are those
   that change quality at most once, and the baseline, which takes each chunk at its smallest, since
   all of them would be qualities^horizon. No sequence at all stalls less than the baseline. With a
   cap, it takes each chunk's smallest within the cap, so long as that's as safe (rule 8).
2. The time until my first chunk arrives counts as a stall, so my stream always begins with that
   chunk's smallest size, unless I name a quality.
3. My download is abandoned only for a smaller one that's predicted to finish sooner.
4. Whatever seeks I make, my buffered time is the time downloaded minus the time consumed, and is
   never negative. Those are places in the stream: where my buffer ends, and where playback stands.
   A chunk counts only once I say that it has finished, and if I jumped into it, only from the
   target on.
5. I'm asked for every chunk, in order, at a quality that exists. After a jump, that starts again
   from the first chunk that begins at the target or ends after it. So after any seek, what's
   buffered and the chunks that I'm then asked for cover the stream from the target to its end, with
   no gap and no time counted twice.
6. My forecast is at most the average of the downloads that it remembers, and never lower than the
   slowest of them. For both, a download's time leaves out its latency. Larger errors for the same
   downloads never give a higher forecast.
7. Once `history` chunks have finished unmeasured, with no download going into the forecast since
   the first, my forecast isn't under `first_guess`. A chunk is unmeasured if it finishes with no
   time or no bytes.
8. Plans, requests and replacements keep to my cap whenever some plan within it is as safe as any:
   it stalls no longer, and if nothing is buffered, its first chunk is no larger. Going above it
   never costs me bytes: such a quality is its chunk's smallest size, and is smaller than any that
   the cap allows. A quality that I name myself isn't capped, and a cap at or above the best quality
   is the same as none.
9. Neither a seek nor setting a cap changes my forecast. Setting a cap doesn't change my buffer or
   my running download either.
10. A call that's refused changes nothing, and one that names a download that isn't running is
    always refused.

## Other rules that a user would notice
- Predictions take playback to run in real time, and to resume as soon as a late chunk arrives. A
  chunk that arrives just as the buffer empties isn't a stall. Download times round up to a
  microsecond.
- The reserve shrinks to the length of the stream that's left after the plan, so the last chunks may
  spend it.
- Empty streams, empty chunks and chunks with no duration are accepted.
- The size in a request that I name is ignored. A call that names one that isn't running gets that
  failure even if its totals are wrong too.
- A download may end with more or fewer bytes than were listed.
- A forecast that was too low counts as an error, just as one that was too high does. `first_guess`
  counts as neither.
- Throughput is never taken to be under a byte a second. A plan's stall that's too long for a
  Duration is shown as the longest one.
- A download that has had no bytes is never abandoned until `restart_delay` has passed, even if
  `grace` is shorter.
- A download that `start_at` began can be advised against like any other.
- Playback has stood at a seek's target, even if I play nothing there. So a seek forward within my
  buffer lets go of all that's more than `keep_behind` before it.
- After a jump to the stream's very end, I'm still asked for any chunks of no duration that are
  there. A seek that isn't a jump never asks for one again.
