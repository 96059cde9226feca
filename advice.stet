// Decides when the running download should be abandoned, and what to fetch in its place.

part of chooser

// Returns advice to abandon the running download, or none if it's best left alone or there isn't
// one. Ask after each `report`.
pub fn Chooser.advice(self) -> Advice? {
  claim (result is not none)
    == (@has_run_long_enough() and @pace() is some(pace) and @has_better_size(pace))

  claim if result is some(advice) {
    @pace() is some(pace)
      and @is_worth_switching_to(advice.replacement, pace)
      and @has_true_times(advice, pace)
      and @begins_best_plan(advice.replacement, pace)
      and @is_in_time_or_soonest(advice.replacement, pace)
  }

  claim if result is some(advice) { @costs_nothing_extra(advice.replacement) }

  // Whatever the throughput turns out to be, there's less to fetch than there was.
  claim if result is some(advice) {
    @download is some(running)
      and advice.replacement.size < running.request.size - running.latest.bytes
  }

  // It's asked for after every report, so it only looks ahead when it has advice to give.
  claim if result is none {
    best_plan never called and Chooser.outlook never called and Chooser.goals never called
  }

  running = try @download
  if not @is_ready_to_judge(running) { return none }

  recent = try running.recent_throughput(@options.restart_delay)
  micros_left = transfer_micros(running.bytes_left(), recent)
  if not @is_late(micros_left) or not @is_any_size_sooner(micros_left, recent) { return none }

  replacement = @best_replacement(recent)
  Advice {
    replacement,
    finishes_in: to_duration(@replacement_micros(replacement.size, recent)),
    instead_of: to_duration(micros_left),
  }
}

// Follows `advice`, if there is any: cancels the running download, begins its replacement, and
// returns what to fetch. The replacement's reports count from zero. With no advice it changes
// nothing, and returns none.
pub fn Chooser.abandon_if_slow(edit self) -> Request? {
  claim result == (old self).advice()?.replacement
  claim if result is some(request) {
    (old self).pace() is some(pace)
      and (old self).is_worth_switching_to(request, pace)
      and @download == Download(request)
      and @has_measured_download_of(old self)
  } else {
    identical(self, old self)
  }

  claim @stream == old @stream

  advice = try @advice()
  @cancel() catch _ { panic("there's advice only while a download is running") }
  @begin(advice.replacement.quality)
}

// A slow spell may pass, so a download can spend half of the buffer before it's judged.
fn Chooser.is_ready_to_judge(self, running: Download) -> Bool {
  running.latest.elapsed >= max(@buffered(), @options.grace)
}

fn Chooser.is_late(self, micros_left: i128) -> Bool { micros_left > @buffered().micros() }

// Planning is slow. Its choice is sooner whenever any size is, so the smallest settles that.
// It's inline because it may run after every report.
inline fn Chooser.is_any_size_sooner(self, micros_left: i128, recent: Throughput) -> Bool {
  proved require not @is_downloaded()

  smallest = @stream.chunks[@stream.next].sizes.min() else panic("every chunk has a size")
  @replacement_micros(smallest, recent) < micros_left
}

// Plans again at the download's recent throughput. The replacement's latency is `restart_delay`,
// which comes out of the buffer.
fn Chooser.best_replacement(self, recent: Throughput) -> Request {
  proved require not @is_downloaded()

  buffered = max(@buffered() - @options.restart_delay, 0s)
  slowed = Outlook { ..@outlook(), throughput: recent, buffered, latency: 0s }
  @request_at(best_plan(slowed, @goals())[0])
}

// How long from now a replacement of this size would take to finish.
fn Chooser.replacement_micros(self, size: ByteCount, recent: Throughput) -> i128 {
  transfer_micros(size, recent) + @options.restart_delay.micros()
}

// The claims are written in terms of these definitions. Their times are in microseconds.

spec fn Chooser.has_run_long_enough(self) -> Bool {
  running = @download else return false
  running.latest.elapsed >= @options.grace and running.latest.elapsed >= @buffered()
}

// The running download's recent throughput, and how long the rest of it would take at that rate.
spec data Pace { rate: Throughput, micros_left: Int }

spec fn Chooser.pace(self) -> Pace? {
  running = try @download
  rate = try running.recent_throughput(@options.restart_delay)
  Pace { rate, micros_left: micros_to_fetch(running.request.size - running.latest.bytes, rate) }
}

// Whether the running download is predicted to stall, and one of this size to finish sooner, even
// though it starts late and from nothing.
spec fn Chooser.is_better_size(self, size: Int, pace: Pace) -> Bool {
  pace.micros_left > @buffered().micros() and @micros_to_replace(size, pace) < pace.micros_left
}

spec fn Chooser.has_better_size(self, pace: Pace) -> Bool {
  chunk = @stream.chunks.get(@stream.next) else return false
  any size in chunk.sizes { @is_better_size(size, pace) }
}

spec fn Chooser.is_worth_switching_to(self, replacement: Request, pace: Pace) -> Bool {
  is_next(@stream, replacement) and @is_better_size(replacement.size, pace)
}

spec fn Chooser.has_true_times(self, advice: Advice, pace: Pace) -> Bool {
  new_time = @micros_to_replace(advice.replacement.size, pace)
  advice.finishes_in.micros() == min(new_time, longest_micros)
    and advice.instead_of.micros() == min(pace.micros_left, longest_micros)
}

// Whether a replacement is the first choice of the best plan, which no other would stall less than,
// at the running download's throughput, once `restart_delay` has been played out of the buffer.
// That plan keeps to the cap if it's safe to.
spec fn Chooser.begins_best_plan(self, replacement: Request, pace: Pace) -> Bool {
  left = if @buffered() > @options.restart_delay {
    @buffered() - @options.restart_delay
  } else {
    0s
  }

  ahead = Outlook { ..@outlook(), throughput: pace.rate, buffered: left, latency: 0s }
  any plan: List<Quality> {
    plan.first() == replacement.quality
      and ahead.is_safest(plan)
      and is_best(ahead, @goals(), plan)
      and if ahead.is_safe_to_keep_to(@cap) { is_within(plan, @cap) }
  }
}

// Whether a replacement is predicted to arrive before the buffer is empty, or else as soon as any
// size could. This is the harm that a bad plan would do, so it's stated without one.
spec fn Chooser.is_in_time_or_soonest(self, replacement: Request, pace: Pace) -> Bool {
  chunk = @stream.chunks.get(@stream.next) else return false
  arrival = @micros_to_replace(replacement.size, pace)
  arrival <= @buffered().micros()
    or every size in chunk.sizes { arrival <= @micros_to_replace(size, pace) }
}

spec fn Chooser.micros_to_replace(self, size: Int, pace: Pace) -> Int {
  @options.restart_delay.micros() + micros_to_fetch(size, pace.rate)
}
