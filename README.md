# chooser
Picks the quality of each chunk of a stream, for anything that fetches chunks while it consumes them, such as a player or a map flyover. It forecasts throughput, discounts the forecast by its recent errors, compares plans for the next few chunks, and advises when to abandon a slow download for a smaller one. It does no fetching and reads no clock: you do the downloads, one at a time and in order, and report what happens.

Add it to a Stet program with `stet add PATH local/chooser`, where PATH is this folder.

```stet
import local/chooser { Chooser, Chunk }

fn main() {
  // Each chunk has a duration, and a size in bytes at each quality, from the worst to the best.
  chunk = Chunk { duration: 4s, sizes: [150_000, 600_000, 2_200_000] }
  var picker = Chooser(List.filled(4, chunk))

  while picker.start() is some(request) {
    elapsed = 1s * request.size / 500_000  // Fetch request.chunk at request.quality here.
    picker.consume(min(elapsed, picker.buffered()))
    picker.finish(request.size, elapsed)
    Console.print("chunk {request.chunk}: quality {request.quality}, {picker.buffered()} buffered")

    picker.consume(picker.wait())  // If the buffer is full, play for this long first.
  }
}
```
```text
chunk 0: quality 0, 4s buffered
chunk 1: quality 1, 6.8s buffered
chunk 2: quality 2, 6.4s buffered
chunk 3: quality 2, 6s buffered
```
demo/player.stet has the whole loop, with progress reports and abandoning. To watch it play through a tunnel, build it with `stet build demo/main.stet -o tmp/demo`, and run `tmp/demo`.

| Call | What it does |
|-|-|
| `start()` | Picks the next chunk's quality, and returns what to fetch, or none at the end. |
| `start_at(quality)` | The same, at a quality of your own. |
| `report(bytes, elapsed)` | Gives the download's totals so far. Call it on a timer too, so that silence is noticed. |
| `advice()` | Returns a smaller download to switch to, if there should be one, and both predicted times. |
| `abandon_if_slow()` | Follows that advice, and returns what to fetch instead, or none to carry on. |
| `finish(bytes, elapsed)` | Gives the final totals, and buffers the chunk. |
| `cancel()` | Drops a download that failed. `start` then asks for that chunk again. |
| `consume(time)` | Takes played time out of the buffer. It fails if that much isn't there. |
| `wait()` | How much to consume before the next `start`. |
| `plan()` | The qualities that it has in mind for the next few chunks, and their predicted stall. |
| `throughput()` | The discounted forecast, in bytes per second. |
| `buffered()`, `downloaded()`, `consumed()`, `is_downloaded()` | Where the stream stands. |

To seek, make a new Chooser from the chunks that are left.

## How it chooses
The forecast is the last few downloads' bytes over their time. It's divided by 1 + e, where e is its recent errors as a share of the bytes that arrived.

It examines each plan that switches quality at most once, and the plan that takes every chunk at its smallest. The least stall wins, then the nearest to keeping the reserve, and then the most quality less the cost of switching. Every step of quality counts the same, weighted by the chunk's duration. The work grows as (qualities × horizon)². With 10 qualities, a choice took about 35 µs, and with 100 and a horizon of 50, about 0.3 s.

A download is judged once it has had its grace, and has run for as long as what's left in the buffer. If its own recent throughput says that it will stall, the chooser plans again at that throughput, and advises the new choice if that would finish sooner.

Pass options as in `Chooser(chunks, Options { reserve: 2s, max_buffer: 5s })`. The defaults suit video.

| Option | Default | Meaning |
|-|-|-|
| `horizon` | 5 | How many chunks a plan covers. |
| `history` | 5 | How many downloads the forecast remembers, up to 65,535. |
| `reserve` | 10s | What a plan should leave in the buffer. It can't be more than `max_buffer`. |
| `max_buffer` | 30s | The level that you let the buffer drain to before you start a download. |
| `switch_cost` | 100 | What a switch of one step costs, as a percentage of what that step gains for one chunk. It has to be under 100 × `horizon`. |
| `first_guess` | 125,000 | The bytes per second to assume until some have been measured. |
| `grace` | 500ms | How long a download runs before it can be judged. |
| `restart_delay` | 100ms | How long a replacement takes to begin arriving. |

## What's proved
- `start` follows a plan that's predicted to stall no longer than any other choice of qualities for those chunks, examined or not. So if any plan avoids stalling, that one does.
- A download is advised against or abandoned only if it's predicted to stall, and its replacement to finish sooner. The whole replacement is always smaller than what was left of the listed size. Measuring the throughput for those predictions is only tested.
- After any series of calls, buffered time is exactly the time downloaded minus the time consumed, and is never negative.
- The discount never raises the forecast, and doesn't lower it if no errors were recorded. Working out the forecast and its errors is only tested.
- Every request is for the first chunk that isn't downloaded, at a quality that it has. A call that's refused changes nothing.

## What's only tested
- That the plan is the best of those examined for reserve, quality and switching, against a model that plays plans out second by second.
- That a late download does get replaced when a smaller one would be in time.
- Whole streams on steady, jittery, collapsing and silent links, all of them simulated.
- That extreme sizes and times don't overflow. Some indexes and sums are checked at run time.
