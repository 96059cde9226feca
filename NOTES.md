# Notes

## Open questions
The spec is silent on these, so each is as it was built.
1. Should the reserve hold all through a plan? It applies at the end, which each new plan puts off.
   With the demo's sizes and the defaults, a steady 540 kB/s link runs the buffer down to 0.2s. The
   alternative keeps more in the buffer, and switches more.
2. Should a plan count on what's buffered above `max_buffer`? With 40s buffered, a replacement that
   takes 35s is passed over for a lower one. With 60s buffered and a chunk that takes at least 40s,
   `wait` says 30s, and obeying it stalls for 10s. The alternative is to use the whole buffer, and
   to shorten `wait` when that avoids a stall, so that `max_buffer` no longer limits memory.
3. Should a download that's past its listed size ever be abandoned? It's taken to be about to
   finish, even after an hour of silence. The alternative is to guess at what's left, or to let the
   caller correct the size.

## Rules that must always hold
1. I'm never given a plan that's predicted to stall when another plan would avoid stalling. That
   goes for the plan behind a replacement too.
2. My download is abandoned only for a smaller one that's predicted to finish sooner.
3. My buffered time is always the time that I've downloaded minus the time that I've consumed, and
   is never negative.
4. Past errors never raise my throughput forecast: it's at most the average of the downloads that it
   remembers, and larger errors for the same downloads never give a higher one. This is about the
   forecast, and not the next chunk's quality: a lower forecast may lead to a plan that starts
   higher.
5. I'm asked for every chunk, in order, at a quality that exists.
6. A call that's refused changes nothing.
7. My plan is chosen from those that change quality at most once, and the one that takes each chunk
   at its smallest. These are the spec's "short sequences of choices", since all of them would be
   qualities^horizon. No sequence at all stalls less than that last one.
8. My wait for the first chunk counts as a stall, so my stream always begins with its first chunk's
   smallest size, unless I name a quality.
9. Part of a chunk doesn't count as downloaded. A chunk's time is buffered when I say that its
   download has finished.
10. My forecast is never lower than the slowest download that it remembers.

## Other rules that a user would notice
- Predictions take playback to run in real time, and to resume as soon as a late chunk arrives. A
  chunk that arrives just as the buffer empties isn't a stall. Download times round up to a
  microsecond, but with nothing buffered, `start` always takes the smallest size.
- The reserve applies at a plan's end, so the buffer can dip below it on the way. It shrinks to the
  length of the stream that's left after the plan, so the last chunks may spend it.
- If plans tie, the smallest plan wins, and then the one with the lower first quality.
- A better quality may be smaller than a worse one. Empty streams, empty chunks and chunks with no
  duration are accepted. Negative numbers, uneven lists of sizes and a stream that's longer than a
  Duration are refused.
- A download may end with more or fewer bytes than were listed. Once it's past its listed size, it's
  never abandoned.
- A forecast that was too low counts as an error, just as one that was too high does. `first_guess`
  counts as neither.
- Canceled and abandoned downloads go into the forecast. One that took no time, or finished with no
  bytes, doesn't.
- Throughput is never taken to be under a byte a second. A predicted time that's too long for a
  Duration is shown as the longest one.
- A download that has had no bytes is never abandoned until `restart_delay` has passed, even if
  `grace` is shorter. The forecast does count that wait, since each new download will have one.
- A download that `start_at` began can be advised against like any other. Starting before `wait` is
  over is allowed, but a plan never counts on more than `max_buffer` to cover a download.
