# Reviews

## 2027-01-07, after the cap was added
**No bug was found.**

### What was tried
All of it went through a separate program that imports the package.
- 480,000 random calls on 8,000 small streams, against a model in another language that tries every
  sequence of qualities. They had ties, empty chunks, better qualities that are smaller, calls out
  of turn, seeks a microsecond either side of each edge, and caps changed during downloads. Every
  request, plan, piece of advice, forecast and buffer level agreed.
- 150 steady links, from 50,000 to 700,000 bytes a second and with up to 300 ms of latency, with the
  usual sizes below. None stalled after the first chunk, or abandoned a download.
- The largest sizes, times and options, bad streams, the README's three examples and the demo.
- Speed. 100,000 chunks took 0.7 s, or 24 s with a `history` of 65,535. 450 chunks with a `horizon`
  of 450 took 7 s.

### For the owner to decide
None of these breaks a rule, but each could hurt a user. Options are the defaults, and "the usual
sizes" are chunks of 4 s at 150,000, 375,000, 600,000, 1,200,000 and 2,200,000 bytes.

1. **Should the cap give way to save a single byte?** This is the open question in NOTES.md. With
   sizes of 150,001, 375,000, 600,000, 1,200,000 and 150,000 and a cap of 2, the first request is
   for quality 4. It never costs bytes, but it would hurt someone who caps what a device can't play.
2. **Should a chunk go above the cap when only a later one has to?** Take 18 chunks of 4 s with
   sizes [200,000, 250,000], but [200,000, 150,000] for chunk 8 and [31,000,000, 29,000,000] for
   chunk 10. Set a cap of 0, finish chunks 0 to 7 in 200 ms each, and consume 2 s. The plan is
   [1, 0, 1, 0, 0], and chunk 8 is asked for at quality 1, though [0, 0, 1, 0, 0] doesn't stall
   either. Rules 13 and 14 allow that, but the comment on `set_cap` says that it only happens if it
   "saves stalling".
3. **Should `plan` describe the download that's running?** It plans that chunk afresh. In the
   ticket's "Playing", start chunk 5, which is at quality 4, report 2,000,000 of its 2,200,000
   bytes at 2 s, consume 2 s, and set a cap of 1. The plan is [1, 1, 1, 1, 1], though chunk 5
   carries on at 4. Its stall leaves out the bytes that have arrived, too.
4. **Should a cached chunk still crush the forecast once a download has been silent?** With the
   usual sizes, finish chunk 0 in 100 µs, and cancel chunk 1 after 1 s with no bytes. Then fetch at
   1,000,000 bytes a second. For the next four chunks the forecast is 52, 103, 165 and 149 bytes a
   second. Rule 10 holds, since the silent download is the slowest.
5. **Should advice allow for bytes that are counted in blocks?** Take chunks of 2.8 s with sizes
   [50,000, 200,000], on a steady link of 100,000 bytes a second that answers in 100 ms. Finish
   chunk 0, and start chunk 1 at quality 1. Every 100 ms, consume that time, and report the bytes
   in whole reads of 65,536. At 1.4 s the advice is to abandon it, as needing 2.05 s more. It needs
   0.7 s, and 1.4 s is buffered. With exact counts there's no advice.
6. **Is the caller's own timeout enough for a download that dies near its end?** With the usual
   sizes and nothing buffered, one at quality 4 that stops at 2,100,000 or at 2,200,001 bytes has
   no advice after ten minutes. The README says so.
7. **Should obeying `wait` be able to cause a stall?** With 60 s buffered and a chunk that takes
   40 s, `wait` says 30 s, and the plan stalls for 10 s. The README says so.
