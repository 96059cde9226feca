# chooser
This package picks the quality of each chunk of a stream. It's for any Stet program that fetches chunks while it consumes them, such as a video player or a map flyover, and so has to trade detail against running dry. It also advises when to abandon a slow download for a smaller one.

It does no fetching and reads no clock. You download the chunks, one at a time and in order, and report what happens.

## Choosing qualities
Run `stet add PATH local/chooser` in your program's folder, where PATH is this folder. Each example here is a whole program, which you can save as src/main.stet and run with `stet run`.

```stet
import local/chooser { Chooser, Chunk }

fn main() {
  // Each chunk has a duration, and a size in bytes at each quality, from the worst to the best.
  chunk = Chunk { duration: 4s, sizes: [150_000, 600_000, 2_200_000] }
  var picker = Chooser(List.filled(4, chunk))

  while picker.start() is some(request) {
    elapsed = 1s * request.size / 500_000  // Fetch request.chunk at request.quality here.
    picker.consume(min(elapsed, picker.buffered()))
    picker.finish(request.size, elapsed, request)
    Console.print("chunk {request.chunk}: quality {request.quality}, {picker.buffered()} buffered")

    picker.consume(picker.wait())  // If the buffer is full, play for this long first.
  }
}
```
```text
chunk 0: quality 0, 4s buffered
chunk 1: quality 1, 6.8s buffered
chunk 2: quality 2, 6.4s buffered
chunk 3: quality 2, 6s buffered
```

demo/player.stet has the whole loop, with progress reports and abandoning. To watch it play through a tunnel, run `stet run demo/main.stet` in this folder.

| Call | What it does |
|-|-|
| `start()` | Picks the next chunk's quality, and returns what to fetch. |
| `start_at(quality)` | Does the same at a quality of your own, which isn't capped. |
| `report(bytes, elapsed, request)` | Gives the download's totals so far. Call it on a timer too, so that silence is noticed. |
| `advice()` | Returns a smaller download to switch to, if there should be one. Ask after each report. |
| `abandon_if_slow()` | Follows that advice, and returns what to fetch instead, or none to carry on. |
| `finish(bytes, elapsed, request)` | Gives the final totals, and buffers the chunk. |
| `cancel(request)` | Gives up a download that failed. `start` then asks for that chunk again. |
| `consume(time)` | Takes played time out of the buffer. |
| `wait()` | Says how much to consume before the next `start`. |
| `seek(target)` | Moves playback. |
| `set_cap(quality)` | Sets the highest quality to choose. |
| `plan()` | Returns the qualities that it has in mind for the next few chunks, and their predicted stall. |
| `throughput()` | Returns the forecast, in bytes a second. |
| `buffered()`, `downloaded()`, `consumed()`, `is_downloaded()` | Say how much is buffered, where the buffer ends, where playback stands, and whether no chunk is left to fetch. |

### Failures
| Failure | When you get it |
|-|-|
| `BadChunk` | `Chooser(…)` is given a chunk with no sizes, with more or fewer than the first, with a negative size or duration, or that ends later than a Duration can count. |
| `Misuse.reserve_above_max_buffer`, `.switch_costs_too_much` | `Chooser(…)` is given an option that's over its limit. |
| `Misuse.already_downloading` | You start a download while one is running. |
| `Misuse.not_downloading` | You report, finish or cancel while none is running, and name no request. |
| `Misuse.request_not_running` | You name a request that isn't running. |
| `Misuse.progress_went_back` | A download's bytes or time are negative, or less than you last reported. |
| `Misuse.no_such_quality` | You start at a quality that doesn't exist, or set a negative cap. |
| `NotBuffered { time, buffered }` | You consume a negative time, or more than is buffered. |
| `OutsideStream { target, length }` | You seek to before zero, or past the stream's length. |

A `report`, `finish` or `cancel` may reach you late, after a jump has dropped its download or you've abandoned it. So name its request, and ignore the late ones with `catch :request_not_running {}`. If you leave the request out, the call is taken to be about whichever download is running.

### Options
Pass options as in `Chooser(chunks, Options { reserve: 2s, max_buffer: 5s })`. The defaults suit video.

| Option | Default | Meaning |
|-|-|-|
| `horizon` | 5 | How many chunks a plan covers. |
| `history` | 5 | How many downloads the forecast remembers, up to 65,535, and how many unmeasured chunks a low one lasts for. |
| `reserve` | 10s | What a plan should leave in the buffer at its end. It can't be more than `max_buffer`. |
| `max_buffer` | 30s | The level that you let the buffer drain to before you start a download. |
| `switch_cost` | 100 | What a switch of one step costs, as a percentage of what that step gains for one chunk. It has to be under 100 × `horizon`. |
| `first_guess` | 125,000 | The bytes a second to assume until some have been measured. |
| `grace` | 500ms | How long a download runs before it can be judged. |
| `restart_delay` | 100ms | How long a download or its replacement takes to begin arriving. |
| `keep_behind` | 0s | How much played time you keep, and can seek back into. It doesn't count toward `max_buffer`. |

## Seeking
You may seek at any moment. A seek to a place that you don't hold is a *jump*, after which you throw away all that you hold. A jump may also *drop* your running download. If so, stop fetching it, but don't `cancel` it. If not, it carries on, so don't `start` another.

```stet
import local/chooser { Chooser, Chunk, Options }

fn main() {
  chunk = Chunk { duration: 4s, sizes: [150_000, 600_000, 2_200_000] }
  var picker = Chooser(List.filled(40, chunk), Options { keep_behind: 10s })
  _ = picker.start()

  seek = picker.seek(103s)
  if seek.dropped_download { Console.print("stop the download") }
  if seek.jumped { Console.print("throw away all that's held") }

  if picker.start() is some(request) {
    picker.finish(request.size, 150ms, request)
    Console.print("chunk {request.chunk}: {picker.buffered()} buffered")
  }
}
```
```text
stop the download
throw away all that's held
chunk 25: 1s buffered
```

## Capping the quality
To save data, call `set_cap` at any moment with the highest quality that you want. To lift the cap, pass the best quality or anything higher.

```stet
import local/chooser { Chooser, Chunk }

fn main() {
  chunk = Chunk { duration: 4s, sizes: [150_000, 600_000, 2_200_000] }
  var picker = Chooser(List.filled(40, chunk))
  _ = picker.start()
  picker.finish(150_000, 150ms)

  picker.set_cap(1)  // The viewer turned on "save data".
  if picker.plan() is some(plan) { Console.print("capped: {plan.qualities}") }

  picker.set_cap(2)  // That's the best quality, so this lifts the cap.
  if picker.plan() is some(plan) { Console.print("lifted: {plan.qualities}") }
}
```
```text
capped: [1, 1, 1, 1, 1]
lifted: [2, 2, 2, 2, 2]
```

## What's proved
These are the rules that the chooser follows. Each is proved for any stream, options and calls.

### The forecast
- The forecast is the last `history` downloads' bytes over their transfer time, divided by 1 + e and rounded down. Here e is its recent errors, as a share of the bytes that arrived. While it remembers no download, it's `first_guess`.
- Every download that ends goes into it, even if it's canceled or abandoned, unless it took no time, finished with no bytes or was dropped by a jump.
- A download's *latency* is the time of its last report with no bytes, but at most `restart_delay`. It has none if there was no such report, if it ends with no bytes, or if that would be its whole time. The rest is its *transfer time*, which the errors are taken from too.
- Errors never raise the forecast. It's the plain average if there were none, and larger errors for the same downloads never give a higher one.
- Errors only take it as low as the slowest download that it remembers. That download's throughput is its bytes over its transfer time, rounded down, and at least 1. `first_guess` sets no such floor.
- A chunk that finishes with no time or no bytes is *unmeasured*. The chooser counts those since a download last went into the forecast, through seeks too. When the count reaches `history`, a forecast that's under `first_guess` forgets all its downloads, so a worst quality that's cached or empty can't keep it under that. Unmeasured chunks change it in no other way.

### Plans
- `start` takes the first quality of a plan for the next `horizon` chunks. That plan is predicted to stall no longer than any other choice of qualities for them, examined or not. So if any plan avoids stalling, that one does.
- A chunk's predicted time is its size over the forecast, plus the longest latency of the downloads that the forecast remembers.
- The chooser examines the *baseline* plan, which takes every chunk at its smallest size, and each plan that switches quality at most once. It passes over a plan with a quality above the cap, unless the baseline has the same one there.
- The least stall wins, then the smallest first chunk if nothing is buffered, then the fewest chunks above the cap, then the nearest to keeping the reserve, and then the most quality less the cost of switching. Every step of quality counts the same, weighted by the chunk's duration. A tie goes to the baseline, and otherwise to the lower first quality.
- `start` asks for the smallest size for a stream's first chunk, and whenever nothing is buffered.
- Switches are counted from the last chunk that finished, even if it was above the cap, and never from one that was canceled, abandoned or dropped.

### Abandoning
- A download is judged once it has run for `grace`, and for as long as what's left in the buffer. There's advice exactly when its recent throughput then says that it will stall, and that some size would finish sooner. No plan is made unless there's advice, and without any, `abandon_if_slow` changes nothing.
- The replacement is predicted to finish sooner, and the whole of it is smaller than what was left of the listed size. The advice gives both predicted times, or the longest Duration if they're longer.
- The replacement begins the best plan at that throughput, and no other plan would stall less. That plan takes `restart_delay` out of the buffer, and neither it nor the advice uses any remembered latency. If any size is predicted to arrive in time, so is the replacement. If none is, none would be quicker.
- Recent throughput is the bytes over the time since the last checkpoint but one, or since the start if there's none. A report becomes a checkpoint when the download's age has doubled since the last. If no bytes had come when that stretch began, any of it that's within the download's first `restart_delay` is left out.
- On a steady link that answers within `restart_delay`, recent throughput is never under the real rate, so long as the bytes that you report grow at exactly that rate.

### The cap
- A plan, including the one behind a request or a replacement, keeps to the cap whenever some plan within it is as safe as any: it stalls no longer, and if nothing is buffered, its first chunk is no larger. The baseline then takes each chunk's smallest size within the cap.
- Otherwise the plan may go above the cap, but only for a chunk's smallest size, and only if that's smaller than any within the cap.
- So a cap never makes a plan's predicted stall longer, or decides whether there's advice.
- `set_cap` changes nothing but the cap. Your buffer and forecast stay, and a running download carries on, even above it. A new chooser has no cap, and no other call changes it.

### The buffer and seeks
- Buffered time is exactly the time downloaded minus the time consumed, and is never negative. `wait` is how far it's over `max_buffer`.
- The time downloaded is the end of the last chunk that finished, or the last jump's target if none has since. The time consumed is the last seek's target, or zero, plus what you've consumed since.
- What you hold begins `keep_behind` before the furthest place that playback has stood since the last jump, but never before that jump's target. It ends at `downloaded()`, and includes both ends. A new chooser is as if it had jumped to zero.
- A seek to a place that you hold only moves playback, and any other is a jump. A jump drops a download exactly when it isn't for the chunk that's now next, and otherwise leaves it as it was. The answer says which happened, and no seek changes the forecast.
- Requests go in order from the first chunk, or after a jump, from the first that begins at its target or ends after it. Each is at a quality that its chunk has. `start` returns none only when no chunk is left, and the stream then counts as downloaded until you jump back.
- A chunk that you jump into is fetched whole, but only its part from the target on is buffered, or counted in any plan.
- So after any seek, what's buffered and the chunks that you're then asked for cover the stream from the target to its end, with no gap and no time counted twice.

### Calls
- A call is refused exactly when it's out of turn or out of range, and then changes nothing. Once no chunk is left, `start_at` returns none for any quality.
- A call fails with `:request_not_running` exactly when it names a request, and no download of that chunk at that quality is running.
- The options that you pass are the ones that all of these rules use, and no call changes them.
- No call panics, with one exception. The sums of a plan's quality and its stall, in `score` and `Outlook.predict`, are checked at run time. Overflowing them would take a plan that's larger than any memory.

## What's only tested
- With reports on a timer, a download's recent throughput covers its last half to three quarters, and so forgets a fast start.
- With exact reports on a steady link that answers within `restart_delay`, an abandoned download really was late, and its replacement really is sooner.
- On such a link, if its silence is reported up to its first byte, the forecast is the real rate, and a plan's stall is the real one.
- A cap at or above the best quality gives exactly the answers of a chooser that never had one. A plan that can safely keep to a cap is exactly that of a stream with no higher qualities.
- Having no advice is quick, even with 100 qualities and a horizon of 50.
- The options have the defaults above. A refused call gives the failure above, which is only proved of `:request_not_running`.
- The proofs' arithmetic for stalls and ranking agrees with a model that plays plans out second by second.
- The demo plays whole streams on steady, jittery, collapsing and silent links, all of them simulated. Nothing is proved about it.

## Limits
### Playback can still stall
- The proofs are about predictions. A real link can be slower than its forecast, a heavy stretch may lie beyond the horizon, and a quality that you give `start_at` may be too large.
- `max_buffer` is your limit on memory, so `wait` is never shortened, and no plan counts on more, even a replacement's. With 60s buffered and a chunk that takes at least 40s to fetch, `wait` says 30s, and playback then stalls for 10s. `plan` shows that stall beforehand, and you may call `start` early.
- The reserve applies only at a plan's end, since holding it all the way costs many more switches. Each new plan puts that end off, so even on a steady link the buffer can run almost to nothing.
- A silent download is never advised against if it has no more left than the smallest size, since no replacement would be sooner. Nor is one that's past its listed size, since what's left would be a guess. So keep a timeout of your own, and `cancel` when it runs out.

### The link can be misjudged
- The chooser can't tell a cache from a fast link, so the forecast straight after a cached chunk may be too high. If you know that a chunk was cached, call `finish(bytes, 0s)`, and don't `report` any time for it first.
- A silent download that's canceled or abandoned sets the forecast's floor at 1. While that's remembered, the errors from a cached chunk that was measured can take the forecast to almost nothing.
- Latency is seen only if you report the silence, and only up to `restart_delay`. The rest is taken for a slow link.
- If bytes arrive in bursts, or you count them in large reads, even a steady link can look slower than it is, and a download that would have been in time may be abandoned. If you report no bytes while some are arriving, that's taken for latency, and the forecast may be too high.
- Forgetting a low forecast retries a better quality now and then, even on a link that really is slower than `first_guess`. It can't help if `first_guess` is too low for any better one.
- Unmeasured chunks never clear the latency of a forecast that isn't under `first_guess`. With a `restart_delay` that's long beside your buffer, one long latency can hold a cached stream at its worst quality.

### A plan may surprise you
- Only a plan's first choice is acted on, so a switch that it shows later may never come.
- `plan` ignores a running download, and plans that chunk as if it hadn't begun. So its first quality and its stall may not be that download's. Use `advice` to judge that.
- A lower forecast may lead to a plan that starts higher, as [1, 1, 1, 1, 1] does against [0, 0, 2, 2, 2].
- If a better quality is smaller than a worse one, the cap may give way, even to save one byte, and even for a chunk that didn't cause the stall. So be ready to fetch any quality that you listed, and leave out of `sizes` one that you can't play.

### Calls and their cost
- Only one unbroken stretch is ever held. So even a small step back, to just before what you hold, discards the whole buffer, and those chunks are fetched again.
- A retry of the same chunk at the same quality can't be told from the first try, so a late call about that is accepted.
- Building `Options` with a value that's outside its type, such as a `horizon` of 0 or a negative time, panics in your own code. Check one that comes from outside first.
- Nothing is proved about how much time or memory a call takes. A plan's work grows as (qualities × horizon)². With 10 qualities it took about 35 µs, and with 100 and a horizon of 50, about 0.3 s. A jump searches from the stream's start, which took about 2 ms for a million chunks.
