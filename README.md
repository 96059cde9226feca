# chooser
Picks the quality of each chunk of a stream, for anything that fetches chunks while it consumes them, such as a player or a map flyover. It forecasts throughput, discounts the forecast by its recent errors, compares plans for the next few chunks, and advises when to abandon a slow download for a smaller one. It does no fetching and reads no clock: you do the downloads, one at a time and in order, and report what happens.

Add it to a Stet program with `stet add PATH local/chooser`, where PATH is this folder.

```stet
import local/chooser { Chooser, Chunk }

fn main() {
  // Each chunk has a duration, and a size in bytes at each quality, from the worst to the best.
  chunk = Chunk { duration: 4s, sizes: [150_000, 600_000, 2_200_000] }
  var picker = Chooser(List.filled(4, chunk))

  while picker.start() is some(request) {
    elapsed = 1s * request.size / 500_000  // Fetch request.chunk at request.quality here.
    picker.consume(min(elapsed, picker.buffered()))
    picker.finish(request.size, elapsed, request)
    Console.print("chunk {request.chunk}: quality {request.quality}, {picker.buffered()} buffered")

    picker.consume(picker.wait())  // If the buffer is full, play for this long first.
  }
}
```
```text
chunk 0: quality 0, 4s buffered
chunk 1: quality 1, 6.8s buffered
chunk 2: quality 2, 6.4s buffered
chunk 3: quality 2, 6s buffered
```
demo/player.stet has the whole loop, with progress reports and abandoning. To watch it play through a tunnel, build it with `stet build demo/main.stet -o tmp/demo`, and run `tmp/demo`.

| Call | What it does |
|-|-|
| `start()` | Picks the next chunk's quality, and returns what to fetch, or none at the end. |
| `start_at(quality)` | The same, at a quality of your own, which isn't capped. |
| `set_cap(quality)` | Sets the highest quality to choose from now on. |
| `report(bytes, elapsed, request)` | Gives the download's totals so far. Call it on a timer too, so that silence and latency are noticed. |
| `advice()` | Returns a smaller download to switch to, if there should be one, and both predicted times. |
| `abandon_if_slow()` | Follows that advice, and returns what to fetch instead, or none to carry on. |
| `finish(bytes, elapsed, request)` | Gives the final totals, and buffers the chunk. |
| `cancel(request)` | Gives up a download that failed. `start` then asks for that chunk again. |
| `consume(time)` | Takes played time out of the buffer. It fails if that much isn't there. |
| `seek(target)` | Moves playback, and says whether that was a jump, and whether it dropped your download. |
| `wait()` | How much to consume before the next `start`. |
| `plan()` | The qualities that it has in mind for the next few chunks, and their predicted stall. |
| `throughput()` | The discounted forecast, in bytes per second. |
| `buffered()`, `downloaded()`, `consumed()`, `is_downloaded()` | How much is buffered, where the buffer ends, where playback stands, and whether no chunk is left to fetch. |

Name the request that each `report`, `finish` or `cancel` is about, since one may reach you after a jump has dropped its download, or after you've abandoned it. Unless a download of that chunk at that quality is running, the call fails with `:request_not_running` and changes nothing, so you can ignore it with `catch :request_not_running {}`. A retry of the same chunk at the same quality can't be told from the first try. If you leave the request out, the call is taken to be about whichever download is running.

A download that goes silent with no more left than the smallest size is never advised against, since no replacement would be sooner. A download that's past its listed size is never abandoned either, however long it's silent, since what's left of it would be a guess. So keep a timeout of your own, and `cancel` when it runs out.

`max_buffer` is your limit on memory, so no plan counts on more, and `wait` is never shortened. Obeying `wait` can therefore lead to a stall: with 60s buffered and a chunk that takes at least 40s to fetch, `wait` says 30s, and playback then stalls for 10s. `plan` shows that stall beforehand, and you may call `start` early.

The reserve applies only at a plan's end, since holding it all the way costs many more switches. Each new plan puts that end off, so even on a steady link the buffer can run far below the reserve, almost to nothing.

Only a plan's first choice is acted on, so a switch that it shows later may never come.

## Seeking
You may seek at any moment, to a time from zero to the stream's length. Any other fails with `OutsideStream { target, length }`.

```stet
var picker = Chooser(List.filled(40, chunk), Options { keep_behind: 10s })
_ = picker.start()

seek = picker.seek(103s)
if seek.dropped_download { Console.print("stop the download") }
if seek.jumped { Console.print("throw away all that's held") }

if picker.start() is some(request) {
  picker.finish(request.size, 150ms, request)
  Console.print("chunk {request.chunk}: {picker.buffered()} buffered")
}
```
```text
stop the download
throw away all that's held
chunk 25: 1s buffered
```

What you hold begins `keep_behind` before the furthest place that playback has stood since the last jump, but never before that jump's target. It ends at `downloaded()`, and includes both ends. A new chooser is as if it had jumped to zero. A seek to a place that you hold only moves playback, and a running download carries on.

Any other seek is a jump. Only one unbroken stretch is ever held, so a jump discards all of it, and going back fetches those chunks again.
- Requests go on from the first chunk that begins at the target or ends after it. If there's none, the stream counts as downloaded until you jump back.
- That chunk is fetched whole, but only its part from the target on is buffered, or counted in a plan.
- A running download carries on if it's for that chunk, so don't `start` another. Any other is dropped, and stays out of the forecast, so don't `cancel` it.

A jump searches from the stream's start, which took about 2 ms for a million chunks.

## Capping the quality
To save data, call `set_cap` with the highest quality that you want, at any moment. The cap lasts until you change it, through seeks too. A new chooser has none. To lift it, pass the best quality or anything higher. A negative one fails with `:no_such_quality`.

```stet
var picker = Chooser(List.filled(40, chunk))
_ = picker.start()
picker.finish(150_000, 150ms)

picker.set_cap(1)  // The viewer turned on "save data".
if picker.plan() is some(plan) { Console.print("capped: {plan.qualities}") }

picker.set_cap(2)  // That's the best quality, so this lifts the cap.
if picker.plan() is some(plan) { Console.print("lifted: {plan.qualities}") }
```
```text
capped: [1, 1, 1, 1, 1]
lifted: [2, 2, 2, 2, 2]
```

Plans, requests and replacements keep to the cap and the qualities under it. What's buffered stays, and a running download carries on and is judged as usual, even above the cap. Switches still count from the last chunk that finished, whatever its quality.

There's one exception, which can only arise if a better quality is smaller than a worse one. If every plan within the cap would stall for longer, or would begin with a larger chunk with nothing buffered, the chooser may take a chunk's smallest size from above the cap. That's always fewer bytes than any quality within the cap. So be ready to fetch any quality that you listed, and leave out of `sizes` one that you can't play.

## How it chooses
The forecast is the last few downloads' bytes over their time. It's divided by 1 + e, where e is its recent errors as a share of the bytes that arrived.

Latency is kept apart from throughput. A download's latency is the time of its last report with no bytes, but at most `restart_delay`. It has none if there was no such report, if it ends with no bytes, or if that would be its whole time. The forecast takes each download's time less its latency, and a plan adds the longest latency of the remembered downloads to each chunk's predicted time. So latency is seen only if you report the silence, and only up to `restart_delay`. The rest is taken for a slow link.

Errors never take the forecast below the slowest of those downloads. For that limit, a download's throughput is its bytes over its time less its latency, in bytes a second, rounded down, and at least 1. Canceled and abandoned downloads count, so one that was silent sets the limit at 1. One that has been forgotten sets none, and nor does `first_guess`.

The chooser can't tell a cache from a fast link, so the forecast straight after a cached chunk may be too high. If you know that a chunk was cached, finish it with no elapsed time, as in `finish(bytes, 0s)`, which keeps it out of the forecast. Don't `report` any time for it first, since a download's totals can't go down.

A chunk that finishes with no time or no bytes is unmeasured. If your worst quality is cached or empty, a low forecast would ask for nothing else, and never be corrected. So the chooser counts such chunks since a download last went into the forecast, through seeks too. When that reaches `history`, a forecast that's under `first_guess` forgets all its downloads, as in a new chooser. Any other forecast stays. On a link that really is slower than `first_guess`, this retries a better quality now and then. It can't help if `first_guess` is too low for any better one.

It examines each plan that switches quality at most once, and the plan that takes every chunk at its smallest. With a cap, those keep within it, apart from the exception above. The least stall wins, then the smallest first chunk if nothing is buffered, then the fewest chunks above the cap, then the nearest to keeping the reserve, and then the most quality less the cost of switching. Every step of quality counts the same, weighted by the chunk's duration. The work grows as (qualities × horizon)². With 10 qualities, a choice took about 35 µs, and with 100 and a horizon of 50, about 0.3 s.

A download is judged once it has had its grace, and has run for as long as what's left in the buffer. If its own recent throughput says that it will stall, the chooser plans again at that throughput, and advises the new choice if that would finish sooner. That throughput leaves out the time before the first byte, which is taken to be `restart_delay`. Neither advice nor the plan behind it uses the remembered latency. If no size could finish sooner, it doesn't plan, so it's cheap to ask after every report.

Pass options as in `Chooser(chunks, Options { reserve: 2s, max_buffer: 5s })`. The defaults suit video.

| Option | Default | Meaning |
|-|-|-|
| `horizon` | 5 | How many chunks a plan covers. |
| `history` | 5 | How many downloads the forecast remembers, up to 65,535, and how many unmeasured chunks a low one lasts for. |
| `reserve` | 10s | What a plan should leave in the buffer at its end. It can't be more than `max_buffer`. |
| `max_buffer` | 30s | The level that you let the buffer drain to before you start a download. |
| `switch_cost` | 100 | What a switch of one step costs, as a percentage of what that step gains for one chunk. It has to be under 100 × `horizon`. |
| `first_guess` | 125,000 | The bytes per second to assume until some have been measured. |
| `grace` | 500ms | How long a download runs before it can be judged. |
| `restart_delay` | 100ms | How long a download or its replacement takes to begin arriving, and the most of a silence that's taken for latency. |
| `keep_behind` | 0s | How much played time you keep, and can seek back into. It doesn't count toward `max_buffer`. |

## What's proved
These hold for any stream, options and calls.

**Plans**
- `start` follows a plan that's predicted to stall no longer than any other choice of qualities for those chunks, examined or not. So if any plan avoids stalling, that one does.
- That plan is the best of those examined, in the order under "How it chooses". A tie goes to the plan that takes every chunk at its smallest, and otherwise to the one with the lower first quality.
- Switches are counted from the last chunk that finished, and never from one that was canceled, abandoned or dropped.
- `start` asks for the smallest size for a stream's first chunk, and whenever nothing is buffered.
- Plans, including a replacement's, count only the part of a chunk that's from a jump's target on.
- A plan adds the longest latency of the remembered downloads to each chunk's predicted time. A replacement's plan adds none.

**The cap**
- A plan, including the one behind a request or a replacement, keeps to the cap whenever some plan within it is as safe as any: it stalls no longer, and if nothing is buffered, its first chunk is no larger.
- Otherwise any of the plan's chunks may be above the cap, even one that didn't cause the stall. But a quality above it is only ever planned, chosen by `start` or advised if it's that chunk's smallest size, and is smaller than any within the cap.
- `set_cap` changes nothing but the cap, so your buffer, forecast and running download stay as they were. No other call changes the cap, and a new chooser has none.
- The rules about plans and abandoning hold with any cap. So a cap never makes a plan's predicted stall longer, or decides whether there's advice.

**Abandoning**
- There's advice exactly when a download has run long enough to be judged, is predicted to stall, and has a size that's predicted to finish sooner. `abandon_if_slow` follows that advice, and otherwise changes nothing.
- When there's no advice, no plan is made to find that out.
- The replacement is predicted to finish sooner, and the whole of it is smaller than what was left of the listed size. The advice's two times are those predictions, or the longest Duration if they're longer.
- The replacement begins the best plan at the download's recent throughput, with `restart_delay` taken out of the buffer, and no other plan would stall less. If any size is predicted to arrive in time, so is the replacement. If none is, none would be quicker.
- Recent throughput is the bytes over the time since the last checkpoint but one, or since the start if there's none. A report becomes a checkpoint when the download's age has doubled since the last checkpoint. If no bytes had come when that stretch began, any of it that's within the download's first `restart_delay` is left out.
- On a steady link that answers within `restart_delay`, recent throughput is never under the real rate, so long as the bytes that you report grow at exactly that rate.

**The forecast**
- It's the last `history` downloads' bytes over their time, divided by 1 + e, and rounded down, or the throughput of the slowest of them if that's higher. While it remembers none, it's `first_guess`. Every download that ends goes into it, unless it took no time, finished with no bytes or was dropped by a jump.
- For the average, the errors and the slowest alike, a download's time leaves out its latency, as "How it chooses" defines that.
- A seek never changes it.
- Once `history` chunks have finished unmeasured, with no download going into it since the first, it isn't under `first_guess`. If it was, the last of those chunks makes it forget all its downloads. No other unmeasured chunk changes what it remembers.
- It's never lower than the slowest download that it remembers.
- Errors never raise it: it's at most that average, it's the average if there were no errors, and larger errors for the same downloads never give a higher one. That's about the forecast, and not the next chunk's quality. A lower forecast may lead to a plan that starts higher, as [1, 1, 1, 1, 1] does against [0, 0, 2, 2, 2].

**The buffer and the calls**
- After any series of calls, seeks included, buffered time is exactly the time downloaded minus the time consumed, and is never negative. `wait` is how far that's over `max_buffer`.
- The time downloaded is the end of the last chunk that finished, or the last jump's target if none has since. The time consumed is the last seek's target, or zero, plus what you've consumed since.
- Requests go in order from the first chunk, or after a jump, from the first that begins at its target or ends after it. Each is at a quality that its chunk has. `start` returns none only when no chunk is left.
- After any seek, what's buffered and the chunks that you're then asked for cover the stream from the target to its end, in order, with no gap and no time counted twice.
- A seek is a jump exactly when you don't hold its target, and otherwise only moves playback. A jump drops a download exactly when it's for another chunk, and otherwise leaves it as it was. The answer says which happened.
- A call is refused exactly when it's out of turn or out of range, and then changes nothing. Once no chunk is left, `start_at` returns none for any quality.
- A `report`, `finish` or `cancel` fails with `:request_not_running` exactly when it names a request, and no download of that chunk at that quality is running. It then changes nothing.
- The options that you pass are the ones that all of these rules use, and no call changes them.
- No call panics, apart from an overflow that would take a plan larger than any memory (see below).

## Where the proofs stop
- They're about predictions. A real link can be slower than its forecast, and a heavy stretch beyond the horizon can still stall.
- A quality that you give `start_at` may stall.
- `plan` ignores a running download, and plans that chunk as if it hadn't begun. So its first quality and its stall may not be that download's. Use `advice` to judge that.
- If bytes arrive in bursts, or you count them in large reads, even a steady link can look slower than it is. A download that would have been in time may then be abandoned. And if you report no bytes while some are arriving, that time is taken for latency, so the forecast may be too high.
- Unmeasured chunks never clear the latency of a forecast that isn't under `first_guess`. With a `restart_delay` that's long beside your buffer, one long latency can hold a cached stream at its worst quality.
- A plan, even a replacement's, counts on no more than `max_buffer`, whatever is really buffered.
- Building `Options` with a value that's outside its type, such as a `horizon` of 0 or a negative time, panics in your own code. Check one that comes from outside first.
- The guards in `score` and `Outlook.predict`, which add up a plan's quality and its stall, are checked at run time. Overflowing those sums would take a plan that's larger than any memory.
- Nothing is proved about how much time or memory a call takes, or about the demo.

## What's only tested
- That with reports on a timer, a download's recent throughput covers its last half to three quarters, and so forgets a fast start.
- That with exact reports on a steady link that answers within `restart_delay`, an abandoned download really was late, and its replacement really is sooner.
- That on a steady link whose silence is reported up to its first byte, and lasts no longer than `restart_delay`, the forecast is the real rate, and a plan's stall is the real one.
- That a cap at or above the best quality gives exactly the answers of a chooser that never had one, and that a plan that can safely keep to a cap is exactly that of a stream with no higher qualities.
- That having no advice is quick, even with 100 qualities and a horizon of 50.
- The options' defaults, and which failure a refused call gives, apart from `:request_not_running`.
- That the proofs' arithmetic for stalls and ranking agrees with a model that plays plans out second by second.
- Whole streams on steady, jittery, collapsing and silent links, all of them simulated.
