// Picks the quality of each chunk of a stream, from measured throughput and the buffer's level.
//
// It does no fetching and reads no clock. The caller downloads one chunk at a time, in order, and
// reports what arrives, what's consumed and where it seeks to.

pub module

part advice, definitions

import ./download { Download }
import ./forecast { Forecast }
import ./outlook { Outlook, is_within, saves_bytes }
import ./planner { Goals, best_plan, is_best }
import ./stream { Cap, Stream, are_playable, no_cap, total_micros }
import ./throughput { longest_micros, micros_to_fetch, to_duration, transfer_micros }

pub type ByteCount = throughput.ByteCount

pub type Chunk = stream.Chunk
pub type Quality = stream.Quality
pub type BadChunk = stream.BadChunk
pub type NotBuffered = stream.NotBuffered
pub type OutsideStream = stream.OutsideStream
pub type Request = download.Request
pub type Span = throughput.Span
pub type Throughput = throughput.Throughput
pub type History = forecast.History
pub type Horizon = Int where it >= 1

pub data Options {
  // How many chunks a plan covers.
  horizon: Horizon = 5,

  // How many downloads the forecast and its errors are taken from. It's also how many unmeasured
  // chunks it takes for a forecast that's under `first_guess` to be forgotten.
  history: History = 5,

  // What a plan should leave in the buffer at its end. If none can, the nearest to it is chosen.
  reserve: Span = 10s,

  // The level that the caller lets the buffer drain to before it starts a download.
  max_buffer: Span = 30s,

  // What a switch of one step costs, as a percentage of what one step gains for an average chunk.
  // It has to be under 100 times the horizon, or no plan could earn it back.
  switch_cost: u16 = 100,

  // The throughput to assume until some has been measured.
  first_guess: Throughput = 125_000,

  // How long a download runs before it can be judged too slow.
  grace: Span = 500ms,

  // How long a download or its replacement takes to begin arriving, which is about one round trip.
  // Up to this much of a silence that's reported is taken for latency, and not for a slow link.
  restart_delay: Span = 100ms,

  // How much played time the caller keeps, and can seek back into. It doesn't count toward
  // `max_buffer`.
  keep_behind: Span = 0s,
}

// The qualities for the next few chunks, and how long they're predicted to leave the buffer empty.
pub data Plan { qualities: List<Quality>, stall: Duration }

// A smaller download to switch to, with the predicted time from now until it would finish, and
// until the running one would.
pub data Advice { replacement: Request, finishes_in: Duration, instead_of: Duration }

// What a seek did. After a jump, throw away all that you hold. If it dropped your download, stop
// that too. Only a jump can drop one.
pub data Seek { jumped: Bool, dropped_download: Bool }

pub type Misuse =
  | reserve_above_max_buffer
  | switch_costs_too_much
  | already_downloading
  | not_downloading
  | no_such_quality
  | progress_went_back
  | request_not_running

Misuse is Shown {
  fn text(self) -> Text {
    match self {
      :reserve_above_max_buffer => "the reserve is more than max_buffer lets the buffer hold"
      :switch_costs_too_much => "switch_cost has to be under 100 for each chunk of the horizon"
      :already_downloading => "a download is already running"
      :not_downloading => "no download is running"
      :no_such_quality => "the stream has no such quality"
      :progress_went_back => "a download's bytes and time are totals, and can't go down"
      :request_not_running => "the download that the call names isn't running"
    }
  }
}

pub type Chooser {
  options: Options,
  stream: Stream,
  forecast: Forecast,

  // The quality of the last chunk that finished.
  previous: Quality? = none,
  download: Download? = none,
  cap: Cap = no_cap,
}
  claim if @download is some(running) { is_next(@stream, running.request) }
  claim @forecast.has_settings(@options.first_guess, @options.history)
  claim every method { @options == old @options }

  // A forecast can't stay low for want of anything to measure.
  claim if @forecast.unmeasured == @options.history {
    @forecast.discounted() >= @options.first_guess
  }

  // A cap lasts until it's changed.
  claim every method except [set_cap] { @cap == old @cap }

  // Switches are never counted from a chunk that wasn't played.
  claim every method except [finish] { @previous == old @previous }

  // Only playing and seeking change where what's held begins.
  claim every method except [consume, seek] {
    @stream.jumped_to == old @stream.jumped_to and @stream.furthest == old @stream.furthest
  }

  // Only the end of a download changes the forecast.
  claim every method except [finish, cancel, abandon_if_slow] {
    identical(@forecast, old @forecast)
  }

pub fn Chooser.new(take chunks: List<Chunk>, options: Options = Options {}) -> Chooser
    fails Misuse | BadChunk {
  claim never panics
  claim if succeeds {
    result.stream.chunks == old chunks and result.stream.next == 0
  }

  claim if succeeds { result.consumed() == 0s and result.downloaded() == 0s }
  claim if succeeds {
    result.download is none and result.previous is none and result.cap == no_cap
  }

  claim if succeeds {
    result.options == options and result.forecast.is_unused() and result.forecast.unmeasured == 0
  }

  claim succeeds
    == (are_playable(old chunks)
      and options.reserve <= options.max_buffer
      and options.switch_cost < 100 * options.horizon)

  // Plans would give up quality for a reserve that `wait` then tells the caller to drain.
  if options.reserve > options.max_buffer { fail Misuse.reserve_above_max_buffer }

  // Quality would be stuck at its lowest however fast the link was.
  if options.switch_cost / 100 >= options.horizon { fail Misuse.switch_costs_too_much }

  forecast = Forecast(options.first_guess, options.history)
  Chooser { options, stream: Stream(chunks), forecast }
}

// Where the buffer ends, as a time from the stream's start.
pub fn Chooser.downloaded(self) -> Duration {
  claim result.micros() == total_micros(@stream.chunks[..@stream.next]) + @stream.skipped.micros()

  @stream.downloaded
}

// Where playback stands, as a time from the stream's start.
pub fn Chooser.consumed(self) -> Duration { @stream.consumed }

pub fn Chooser.buffered(self) -> Duration {
  claim result >= 0s and result.micros() == @downloaded().micros() - @consumed().micros()

  @stream.buffered()
}

// Whether no chunk is left to fetch. A jump back can change that.
pub fn Chooser.is_downloaded(self) -> Bool {
  claim result == (@stream.next == @stream.chunks.size)

  @stream.is_downloaded()
}

// How much should be consumed before the next download starts.
pub fn Chooser.wait(self) -> Duration {
  claim @buffered().micros() - result.micros() == min(@buffered(), @options.max_buffer).micros()

  max(@buffered() - @options.max_buffer, 0s)
}

// The discounted forecast that plans are made with, in bytes per second.
pub fn Chooser.throughput(self) -> Throughput {
  claim result == @forecast.discounted() and result <= @forecast.average()
  claim not @forecast.is_under_every_download(result)
  claim if @forecast.is_unused() { result == @options.first_guess }

  @forecast.discounted()
}

// Returns the plan that `start` would follow, or none if no chunk is left to fetch.
pub fn Chooser.plan(self) -> Plan? {
  claim (result is none) == @is_downloaded()
  claim if result is some(plan) { @is_safest(plan.qualities) }
  claim if result is some(plan) { is_best(@outlook(), @goals(), plan.qualities) }
  claim if result is some(plan) { @outlook().saves_bytes_above(plan.qualities, @cap) }
  claim if result is some(plan) and @outlook().is_safe_to_keep_to(@cap) {
    is_within(plan.qualities, @cap)
  }

  claim if result is some(plan) {
    plan.stall.micros() == min(@outlook().stall_of(plan.qualities), longest_micros)
  }

  if @is_downloaded() { return none }
  ahead = @outlook()
  qualities = best_plan(ahead, @goals())
  Plan { qualities, stall: to_duration(ahead.predict(qualities).stall) }
}

// Begins the next chunk's download at the best quality, and returns what to fetch. Returns none if
// no chunk is left to fetch.
pub fn Chooser.start(edit self) -> Request? fails Misuse {
  claim fails == (old @download is not none)
  claim if fails { identical(self, old self) }
  claim @stream == old @stream
  claim if succeeds {
    (result is none) == @is_downloaded() and @has_just_begun(result)
  }

  claim if succeeds and result is some(request) {
    is_next(@stream, request)
      and (old self).plan() is some(plan)
      and request.quality == plan.qualities[0]
  }

  claim if succeeds and result is some(request) { @costs_nothing_extra(request) }

  // The stall for the first chunk is as short as it can be, and so is the one after a jump.
  claim if succeeds and result is some(request) and (request.chunk == 0 or @buffered() == 0s) {
    every size in @stream.chunks[request.chunk].sizes { request.size <= size }
  }

  if @download is not none { fail :already_downloading }
  plan = try @plan()
  @begin(plan.qualities[0])
}

// Does what `start` does, but at a quality that the caller has chosen. It isn't capped, and it may
// stall.
pub fn Chooser.start_at(edit self, quality: Int) -> Request? fails Misuse {
  claim succeeds
    == (old @download is none and (@is_downloaded() or 0 <= quality < @stream.quality_count))
  claim if succeeds {
    (result is none) == @is_downloaded() and @has_just_begun(result)
  }

  claim if fails { identical(self, old self) }
  claim @stream == old @stream
  claim if succeeds and result is some(request) {
    is_next(@stream, request) and request.quality == quality
  }

  if @download is not none { fail :already_downloading }
  if @is_downloaded() { return none }
  if not (0 <= quality < @stream.quality_count) { fail :no_such_quality }
  @begin(quality)
}

// Reports the running download's totals: all the bytes that have arrived, and the time since it was
// requested. Call it on a timer too, or a link that has gone silent won't be noticed.
//
// Name the request that this is about, here and in `finish` and `cancel`. A late call then fails
// with `:request_not_running`, and isn't taken as another download's.
pub fn Chooser.report(edit self, bytes: Int, elapsed: Duration, request: Request? = none)
    fails Misuse {
  claim succeeds == ((old self).can_report(bytes, elapsed) and not (old self).is_stale(request))
  claim (fails :request_not_running) == (old self).is_stale(request)
  claim if succeeds {
    @download is some(running)
      and running.latest.bytes == bytes
      and running.latest.elapsed == elapsed
      and old @download is some(before)
      and running.request == before.request
      and running.follows(before)
      and running.silence == if bytes == 0 { elapsed } else { before.silence }
  }

  claim if fails { identical(self, old self) }
  claim @stream == old @stream

  @check_running(request)
  edit running = @download else fail :not_downloading
  if bytes < running.latest.bytes or elapsed < running.latest.elapsed { fail :progress_went_back }
  running.report(bytes, elapsed)
}

// Reports the download's final totals, and adds its chunk to the buffer. The bytes needn't match
// the listed size, which is often an estimate.
//
// With no time, as for a cached chunk, or with no bytes, the chunk is buffered but unmeasured. It
// stays out of the forecast, and counts toward forgetting a low one (see `Options.history`).
pub fn Chooser.finish(edit self, bytes: Int, elapsed: Duration, request: Request? = none)
    fails Misuse {
  claim succeeds == ((old self).can_report(bytes, elapsed) and not (old self).is_stale(request))
  claim (fails :request_not_running) == (old self).is_stale(request)
  claim if fails { identical(self, old self) } else { @stream.next == old @stream.next + 1 }
  claim @stream.chunks == old @stream.chunks and @consumed() == (old self).consumed()
  claim if succeeds {
    @downloaded().micros() == total_micros(@stream.chunks[..@stream.next])
  }

  claim if succeeds {
    @download is none and @previous == (old @download)?.request.quality
  }

  claim if succeeds {
    if bytes > 0 and elapsed > 0s {
      @has_measured(old self, bytes, elapsed)
    } else {
      @forecast.has_counted_unmeasured(old @forecast)
    }
  }

  @report(bytes, elapsed, request)
  finished = @download.take() else panic("report succeeds only while a download is running")

  // An empty chunk's time is all latency, so it says nothing about throughput.
  if bytes > 0 and finished.measurement(@options.restart_delay) is some(measurement) {
    @forecast.record(measurement)
  } else {
    @forecast.count_unmeasured()
  }

  @previous = finished.request.quality
  @stream.finish_chunk()
}

// Gives up the running download, as after a network error. What was reported of it goes into the
// forecast, and `start` asks for the same chunk again.
pub fn Chooser.cancel(edit self, request: Request? = none) fails Misuse {
  claim fails == (old @download is none or (old self).is_stale(request))
  claim (fails :request_not_running) == (old self).is_stale(request)
  claim if fails { identical(self, old self) } else { @download is none }
  claim @stream == old @stream
  claim if succeeds { @has_measured_download_of(old self) }

  @check_running(request)
  canceled = @download.take() else fail :not_downloading
  if canceled.measurement(@options.restart_delay) is some(measurement) {
    @forecast.record(measurement)
  }
}

// Takes time out of the buffer. Time that's spent paused or stalled isn't consumed.
pub fn Chooser.consume(edit self, time: Duration) fails NotBuffered {
  claim succeeds == (0s <= time <= (old self).buffered())
  claim if fails { identical(self, old self) } else { @consumed() == (old self).consumed() + time }
  claim @stream.chunks == old @stream.chunks and @stream.next == old @stream.next
  claim @stream.has_moved(old @stream, @consumed())
  claim identical(@download, old @download)

  @stream.consume(time)
}

// Moves playback to a time from the stream's start. If that place isn't held, it's a jump: the
// buffer is emptied, and requests go on from the chunk that's there.
pub fn Chooser.seek(edit self, target: Duration) -> Seek fails OutsideStream {
  claim succeeds == (0 <= target.micros() <= total_micros(@stream.chunks))
  claim if fails { identical(self, old self) } else { @consumed() == target }
  claim @stream.chunks == old @stream.chunks and @throughput() == (old self).throughput()
  claim if succeeds {
    if (old @stream).holds(target, @options.keep_behind) {
      not result.jumped and not result.dropped_download and @stream.has_moved(old @stream, target)
    } else {
      result.jumped and @stream.has_just_jumped(target)
    }
  }

  claim if succeeds {
    if old @download is some(running) and running.request.chunk != @stream.next {
      result.dropped_download and @download is none
    } else {
      not result.dropped_download and identical(@download, old @download)
    }
  }

  jumped = @stream.seek(target, @options.keep_behind)

  // This isn't a `cancel`, since a seek says nothing about the link.
  dropped_download = @download is some(running) and running.request.chunk != @stream.next
  if dropped_download { @download = none }
  Seek { jumped, dropped_download }
}

// Sets the highest quality to choose from now on. To lift the cap, pass the best quality or more.
// A plan only goes above it if no plan within it is as safe. It may then do so for any chunk whose
// smallest size is smaller than all those within the cap, even where that saves no stalling.
pub fn Chooser.set_cap(edit self, quality: Int) fails Misuse {
  claim fails == (quality < 0)
  claim if fails { identical(self, old self) } else { @cap == quality }
  claim identical(self, Chooser { ..old self, cap: @cap })

  if quality < 0 { fail :no_such_quality }
  @cap = quality
}

// Refuses a call that names some other download than the running one. A request's size follows from
// its chunk and its quality, so it isn't compared.
fn Chooser.check_running(self, request: Request?) fails Misuse {
  named = request else return
  is_running = @download is some(running)
    and running.request.chunk == named.chunk
    and running.request.quality == named.quality
  if not is_running { fail :request_not_running }
}

fn Chooser.begin(edit self, quality: Quality) -> Request {
  proved require not @is_downloaded() and quality < @stream.quality_count

  request = @request_at(quality)
  @download = Download(request)
  request
}

fn Chooser.request_at(self, quality: Quality) -> Request {
  Request { chunk: @stream.next, quality, size: @stream.chunks[@stream.next].sizes[quality] }
}

// The chunks that a plan covers.
fn Chooser.window(self) -> [Chunk] { @stream.chunks[@stream.next..].first_items(@options.horizon) }

fn Chooser.outlook(self) -> Outlook {
  claim result.chunks
    == @stream.chunks[@stream.next..min(@stream.next + @options.horizon, @stream.chunks.size)]
  claim result.buffered == @buffered() and result.max_buffer == @options.max_buffer
  claim result.throughput == @forecast.discounted()
    and result.latency == @forecast.longest_latency()
  claim result.skipped.micros()
    == @downloaded().micros() - total_micros(@stream.chunks[..@stream.next])

  Outlook {
    chunks: @window(),
    throughput: @throughput(),
    buffered: @buffered(),
    max_buffer: @options.max_buffer,
    skipped: @stream.skipped,
    latency: @forecast.longest_latency(),
  }
}

fn Chooser.goals(self) -> Goals {
  spec after_plan = min(@stream.next + @options.horizon, @stream.chunks.size)

  claim result.reserve.micros()
    == min(@options.reserve.micros(), total_micros(@stream.chunks[after_plan..]))
  claim result.previous == @previous and result.switch_cost == @options.switch_cost
  claim result.cap == @cap

  // The reserve is for what comes after the plan. Without this, a short stream could never build
  // one, and would stay at its lowest quality.
  var beyond = @stream.length - @stream.downloaded + @stream.skipped
  for at, chunk in @window() {
    invariant beyond.micros() == total_micros(@stream.chunks[@stream.next + at..])

    beyond -= chunk.duration
  }

  Goals {
    reserve: min(@options.reserve, beyond),
    previous: @previous,
    switch_cost: @options.switch_cost,
    cap: @cap,
  }
}
