# Notes

## Open questions
- **Which plans are examined?** The spec says "short sequences of choices". All of them would be
  qualities^horizon, so the chooser examines those that change quality at most once, and the one
  that takes each chunk at its smallest. No sequence at all stalls less than that last one.
- **Does the wait for the first chunk count as a stall?** It does here, so a stream always begins
  with its first chunk's smallest size, unless the caller names a quality.
- **Does part of a chunk count as downloaded?** Not here. A chunk's time is buffered when the
  caller says that its download has finished.

## Rules that must always hold
1. I'm never given a plan that's predicted to stall when another plan would avoid stalling.
2. My download is abandoned only for a smaller one that's predicted to finish sooner.
3. My buffered time is always the time that I've downloaded minus the time that I've consumed, and
   is never negative.
4. Wrong forecasts only ever make the chooser more careful, and never more hopeful.
5. I'm asked for every chunk, in order, at a quality that exists.
6. A call that's refused changes nothing.
