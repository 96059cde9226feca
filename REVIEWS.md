# Reviews

## 2027-01-07, after the cap was added
**No bug was found.**

### What was tried
All of it went through a separate program that imports the package.
- 480,000 random calls on 8,000 small streams, against a model in another language that tries every
  sequence of qualities. They had ties, empty chunks, better qualities that are smaller, calls out
  of turn, seeks a microsecond either side of each edge, and caps changed during downloads. Every
  request, plan, piece of advice, forecast and buffer level agreed.
- 150 steady links, from 50,000 to 700,000 bytes a second and with up to 300 ms of latency, with the
  usual sizes below. None stalled after the first chunk, or abandoned a download.
- The largest sizes, times and options, bad streams, the README's three examples and the demo.
- Speed. 100,000 chunks took 0.7 s, or 24 s with a `history` of 65,535. 450 chunks with a `horizon`
  of 450 took 7 s.

### For the owner to decide
None of these breaks a rule, but each could hurt a user. Options are the defaults, and "the usual
sizes" are chunks of 4 s at 150,000, 375,000, 600,000, 1,200,000 and 2,200,000 bytes.

1. **Should the cap give way to save a single byte?** This is the open question in NOTES.md. With
   sizes of 150,001, 375,000, 600,000, 1,200,000 and 150,000 and a cap of 2, the first request is
   for quality 4. It never costs bytes, but it would hurt someone who caps what a device can't play.
2. **Should a chunk go above the cap when only a later one has to?** Take 18 chunks of 4 s with
   sizes [200,000, 250,000], but [200,000, 150,000] for chunk 8 and [31,000,000, 29,000,000] for
   chunk 10. Set a cap of 0, finish chunks 0 to 7 in 200 ms each, and consume 2 s. The plan is
   [1, 0, 1, 0, 0], and chunk 8 is asked for at quality 1, though [0, 0, 1, 0, 0] doesn't stall
   either. Rules 13 and 14 allow that, but the comment on `set_cap` says that it only happens if it
   "saves stalling".
3. **Should `plan` describe the download that's running?** It plans that chunk afresh. In the
   ticket's "Playing", start chunk 5, which is at quality 4, report 2,000,000 of its 2,200,000
   bytes at 2 s, consume 2 s, and set a cap of 1. The plan is [1, 1, 1, 1, 1], though chunk 5
   carries on at 4. Its stall leaves out the bytes that have arrived, too.
4. **Should a cached chunk still crush the forecast once a download has been silent?** With the
   usual sizes, finish chunk 0 in 100 µs, and cancel chunk 1 after 1 s with no bytes. Then fetch at
   1,000,000 bytes a second. For the next four chunks the forecast is 52, 103, 165 and 149 bytes a
   second. Rule 10 holds, since the silent download is the slowest.
5. **Should advice allow for bytes that are counted in blocks?** Take chunks of 2.8 s with sizes
   [50,000, 200,000], on a steady link of 100,000 bytes a second that answers in 100 ms. Finish
   chunk 0, and start chunk 1 at quality 1. Every 100 ms, consume that time, and report the bytes
   in whole reads of 65,536. At 1.4 s the advice is to abandon it, as needing 2.05 s more. It needs
   0.7 s, and 1.4 s is buffered. With exact counts there's no advice.
6. **Is the caller's own timeout enough for a download that dies near its end?** With the usual
   sizes and nothing buffered, one at quality 4 that stops at 2,100,000 or at 2,200,001 bytes has
   no advice after ten minutes. The README says so.
7. **Should obeying `wait` be able to cause a stall?** With 60 s buffered and a chunk that takes
   40 s, `wait` says 30 s, and the plan stalls for 10 s. The README says so.

## 2027-01-07, a second look: whole streams, and other targets
**No bug was found.** Gaps 8 and 9 come nearest. Each answer in them follows the README's rules, but
together they keep a stream at its worst quality on a link that could carry its best.

### What was tried
All of it went through separate programs that import the package.
- 12,000 random streams of 80 calls each, with numbers of up to 62 bits. Native code, JavaScript and
  Wasm gave the same answers and messages, and so did a JavaScript release.
- 1,296 whole streams on steady links, with chunks of 0.5 to 10 s and sizes that vary by up to 60%.
  One stalled after its first chunk, for 9 ms. One abandoned a download, which really was late.
- 150 links that vary by up to 25%, none of which stalled, and 2,880 with an outage of 1 or 2 s.
- Long latencies, wide gaps between sizes, an empty or cached lowest quality, and late calls.
- The README's other gaps: a heavy stretch past the horizon, a cached chunk's high forecast,
  `start_at`, starting early, and an option that's outside its type. Each does what it says.

### For the owner to decide
The numbers go on from the review above, and so do the default options and "the usual sizes".

8. **Should latency be able to hold a fast link at the worst quality?** Take 150 chunks of 4 s with
   sizes [20,000, 2,200,000], on a link of 100,000,000 bytes a second that answers in 300 ms. The
   better quality would take 322 ms. All 150 are fetched at quality 0, and the forecast ends at
   66,622. Closer sizes do it too, with the README's `reserve: 2s, max_buffer: 5s`. Of 200 chunks of
   500 ms with sizes [20,000, 80,000, 320,000], the first 193 are at quality 0. If I name quality 2
   for the first one, all the rest are at 2.
9. **Should the forecast recover when the worst quality is never measured?** Take 150 chunks of the
   usual sizes, with quality 0 cached, and so finished with `0s` as the README advises. Chunk 4 is
   the first to be asked for above 0. Cancel it after 1 s with no bytes. The other 146 are then all
   at quality 0, and the forecast stays at 1, on a link of 1,000,000. Without that cancel, all from
   chunk 5 on are at 4. An empty worst quality, as in [0, 600,000, 2,200,000], does the same, and
   there a 40 s outage in mid-stream is enough.
10. **Should a steady link run the buffer almost dry?** The README says that it can. With the usual
    sizes, 500,000 bytes a second and 100 ms of latency, it falls to 150 ms every 96 s. So an outage
    of 1 s, at 108 s, stalls playback for 850 ms, though `reserve` is 10 s. With a cap of 3 it
    doesn't stall.
11. **Should a late call about a download that's gone be refused?** Nothing says which download a
    call is about, and the README doesn't warn of it. In the ticket's "Playing", start chunk 5, seek
    to 100 s, and start chunk 25. If chunk 5's `finish` then arrives, chunk 25 counts as buffered,
    though it hasn't come. Or start chunk 5, consume 11 s, report 750,000 bytes at 3.1 s, and
    abandon it. One late report, of 760,000 at 3.15 s, is taken as the replacement's, whose own
    `finish(600_000, 2500ms)` is then refused.
12. **Should a plan keep promising a switch that doesn't come?** Take 150 chunks of 4 s with sizes
    [150,000, 2,200,000], at 250,000 bytes a second. The plan is [0, 1, 1, 1, 1] for 136 chunks in a
    row, and each is fetched at 0. That would mislead anyone who shows the plan or prepares by it.
13. **Should a small step back cost the whole buffer?** The README says that it does. With 30 s
    buffered, a seek 1 ms back, inside the chunk that's playing, throws all of it away.
14. **Should `advice` be quick when no size could be sooner?** With 100 qualities and a `horizon` of
    50, a late download that's already at its smallest took 0.37 s a call, so 10 s of reports took
    37 s. With 10 qualities it took 5 ms a call, and with 5 and the default `horizon`, 12 µs.

## 2027-01-07, the owner's decisions
Gaps 8, 9, 11 and 14 were faults, and have been mended. The others stay as built, and so does the
cap's exception.
