# Notes

## Open questions
1. Should unmeasured chunks make the forecast forget a long wait too? They leave any forecast that
   isn't under `first_guess`, as the ticket says, and its waits stay with it. Take 150 chunks of
   500 ms with sizes [20,000, 80,000], a `reserve` of 2 s, a `max_buffer` of 5 s and a
   `restart_delay` of 6 s. Chunk 0 is silent for 6 s and finishes at 6.02 s, and the rest are cached.
   The forecast stays at 1,000,000, but its wait keeps all 149 of those at quality 0.

## Rules that must always hold
1. I'm never given a plan that's predicted to stall when another plan would avoid stalling. That
   goes for the plan behind a replacement too.
2. My download is abandoned only for a smaller one that's predicted to finish sooner.
3. Whatever seeks I make, my buffered time is the time downloaded minus the time consumed, and is
   never negative. Those are places in the stream: where my buffer ends, and where playback stands.
4. Past errors never raise my throughput forecast: it's at most the average of the downloads that it
   remembers, and larger errors for the same downloads never give a higher one. This is about the
   forecast, and not the next chunk's quality: a lower forecast may lead to a plan that starts
   higher.
5. I'm asked for every chunk, in order, at a quality that exists. After a jump, that starts again
   from the first chunk that begins at the target or ends after it.
6. A call that's refused changes nothing.
7. My plan is chosen from those that change quality at most once, and the one that takes each chunk
   at its smallest. These are the spec's "short sequences of choices", since all of them would be
   qualities^horizon. No sequence at all stalls less than that last one. With a cap, that's each
   chunk's smallest within the cap, so long as that's as safe (rule 14).
8. My wait for the first chunk counts as a stall, so my stream always begins with its first chunk's
   smallest size, unless I name a quality.
9. Part of a chunk doesn't count as downloaded. A chunk's time is buffered when I say that its
   download has finished. If I jumped into it, that's only its time from the target on.
10. My forecast is never lower than the slowest download that it remembers. Here and in rule 4, a
    download's time leaves out its wait.
11. After any seek, what's buffered and the chunks that I'm then asked for cover the stream from the
    target to its end, in order, with no gap and no time counted twice.
12. A seek never changes my forecast.
13. With a cap set, the chooser's choices never cost me extra bytes for quality above it. One that's
    above it is its chunk's smallest size, and is smaller than any that the cap allows.
14. Plans, requests and replacements keep to my cap whenever some plan within it is as safe as any:
    it stalls no longer, and if nothing is buffered, its first chunk is no larger. A quality that I
    name myself isn't capped.
15. Setting a cap never changes my buffer, my forecast or my running download.
16. With no cap, or one at or above the best quality, my answers are those of a chooser that never
    had one.
17. Once `history` chunks have finished unmeasured, with no download going into the forecast since
    the first, my forecast isn't under `first_guess`. A chunk is unmeasured if it finishes with no
    time or no bytes.
18. A call that names a download that isn't running changes nothing.

## Other rules that a user would notice
- Predictions take playback to run in real time, and to resume as soon as a late chunk arrives. A
  chunk that arrives just as the buffer empties isn't a stall. Download times round up to a
  microsecond, but with nothing buffered, `start` always takes the smallest size.
- The reserve shrinks to the length of the stream that's left after the plan, so the last chunks may
  spend it.
- If plans tie, the smallest plan wins, and then the one with the lower first quality.
- A better quality may be smaller than a worse one. Empty streams, empty chunks and chunks with no
  duration are accepted. Negative numbers, uneven lists of sizes and a stream that's longer than a
  Duration are refused.
- The size in a request that I name is ignored. A call that names one that isn't running gets that
  failure even if its totals are wrong too.
- A download may end with more or fewer bytes than were listed.
- A forecast that was too low counts as an error, just as one that was too high does. `first_guess`
  counts as neither.
- Canceled and abandoned downloads go into the forecast. One that took no time, or finished with no
  bytes, doesn't, and nor does one that a jump dropped.
- A download that's canceled with no time, or dropped by a jump, neither counts as an unmeasured
  chunk nor starts their count again.
- Throughput is never taken to be under a byte a second. A predicted time that's too long for a
  Duration is shown as the longest one.
- A download that has had no bytes is never abandoned until `restart_delay` has passed, even if
  `grace` is shorter.
- A canceled or abandoned download has a wait like any other, if some bytes came. A plan adds the
  wait to an empty chunk too. A forecast that forgets its downloads forgets their waits.
- A download that `start_at` began can be advised against like any other.
- Playback has stood at a seek's target, even if I play nothing there. So a seek forward within my
  buffer lets go of all that's more than `keep_behind` before it.
- After a jump to the stream's very end, I'm still asked for any chunks of no duration that are
  there. A seek that isn't a jump never asks for one again.
- Plans that are equally safe are ranked by how few of their chunks are above the cap, before the
  reserve and the quality. So the reserve is never a reason to go above it.
