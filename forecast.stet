// Forecasts throughput from the last few downloads, and discounts it by how wrong it has been.

import ./download { Measurement }
import ./throughput { ByteCount, Span, Throughput, bytes_in, measure, micros_per_second, rate_of }

// How many downloads are remembered. The upper limit keeps their totals inside an i128.
pub type History = Int where 1 <= it <= 65_535

// More bytes than the fastest link could carry in the longest time.
const largest_error = i128(1) << 104

// A download's Measurement, and two things that are worked out from it.
// `error` is how far `bytes` was from what the forecast had expected in that time, either way.
// `throughput` is kept so that a long history isn't divided out again for every forecast.
type Sample {
  bytes: ByteCount,
  transfer_time: Duration,
  latency: Span,
  throughput: Throughput,
  error: i128,
} where transfer_time > 0s, 0 <= error <= largest_error
  claim @throughput == rate_of(@bytes, @transfer_time.micros())

pub type Forecast {
  first_guess: Throughput,
  history: History,
  samples: List<Sample> = [],

  // How many chunks have finished unmeasured since the last sample. It stops at `history`.
  pub readonly unmeasured: Size = 0,
} where samples.size <= history, unmeasured <= history

pub fn Forecast.new(first_guess: Throughput, history: History) -> Forecast {
  claim result.is_unused() and result.unmeasured == 0 and result.has_settings(first_guess, history)

  Forecast { first_guess, history }
}

// The recent bytes over the time that they took. That's the harmonic mean of the downloads'
// throughputs, weighted by size, so a tiny download that's all latency hardly moves it.
pub fn Forecast.expected(self) -> Throughput {
  claim result == @average()

  if @samples.is_empty() { return @first_guess }
  measure(@total_bytes(), @total_micros())
}

// The expected throughput divided by 1 + e, where e is the recent errors as a share of the bytes
// that really arrived. So a forecast that has been out by 25% is cut to 80%.
//
// The cut stops at the slowest download. One very fast download, as from a cache, makes the errors
// after it huge, and that's no sign that the link is slow.
pub fn Forecast.discounted(self) -> Throughput {
  claim result <= @average() and not @is_under_every_download(result)
  claim if @samples.all(sample => sample.error == 0) { result == @average() }

  // It's rounded down.
  spec arrived = @samples.sum(sample => sample.bytes)
  spec padded = arrived + @samples.sum(sample => sample.error)
  claim if padded > 0 {
    result == max((@average() * arrived).floor_div(padded), @slowest())
  }

  prove @slowest() <= @average()
  proof sum_bounds(@samples, sample => sample.error, 0, largest_error)
  error = @samples.sum(sample => sample.error)
  if error == 0 { return @expected() }
  bytes = @total_bytes()
  share = i128(measure(bytes, @total_micros())).mul_div(bytes, bytes + error, :floor)
    else panic("a share of a throughput is no larger than it")

  max(Int(share), @slowest())
}

// The lowest throughput of the downloads that are remembered, or the first guess if there are none.
fn Forecast.slowest(self) -> Throughput {
  claim every sample in @samples { result <= sample.throughput }
  claim @is_unused() or any sample in @samples { result == sample.throughput }
  claim result <= @average()

  slowest = @samples.min_by(sample => sample.throughput) else return @first_guess
  proof together_no_slower(@samples, slowest.throughput)
  slowest.throughput
}

// The longest latency of the downloads that are remembered, or zero if there are none.
pub fn Forecast.longest_latency(self) -> Span {
  claim every sample in @samples { sample.latency <= result }
  claim result == 0s or any sample in @samples { result == sample.latency }

  @samples.max_by(sample => sample.latency)?.latency else 0s
}

// Takes in a download that has ended.
pub fn Forecast.record(edit self, measurement: Measurement) {
  claim @has_recorded(old self, measurement.bytes, measurement.transfer_time, measurement.latency)

  Measurement { bytes, transfer_time, latency } = measurement

  // The first guess wasn't a forecast, so it isn't held against the ones that follow.
  error = if @samples.is_empty() { 0 } else { (bytes_in(transfer_time, @expected()) - bytes).abs() }
  if @samples.size == @history { _ = @samples.remove(0) }
  throughput = measure(bytes, transfer_time.micros())
  @samples.push(Sample { bytes, transfer_time, latency, throughput, error })
  @unmeasured = 0
}

// Counts a chunk that finished with no time or no bytes. A low forecast may only ever ask for such
// chunks, and then nothing would correct it. So it's forgotten after `history` of them.
pub fn Forecast.count_unmeasured(edit self) {
  claim @has_counted_unmeasured(old self)

  if @unmeasured == @history { return }
  if @unmeasured + 1 == @history and @discounted() < @first_guess { @samples.clear() }
  @unmeasured += 1
}

fn Forecast.total_bytes(self) -> i128 { @samples.sum(sample => i128(sample.bytes)) }

fn Forecast.total_micros(self) -> i128 {
  @samples.sum(sample => i128(sample.transfer_time.micros()))
}

// The claims are written in terms of these definitions.

pub spec fn Forecast.is_unused(self) -> Bool { @samples.size == 0 }

pub spec fn Forecast.has_settings(self, first_guess: Throughput, history: History) -> Bool {
  @first_guess == first_guess and @history == history
}

// The bytes of the downloads that are remembered, over their time.
pub spec fn Forecast.average(self) -> Int {
  if @samples.size == 0 { return @first_guess }
  rate_of(
    @samples.sum(sample => sample.bytes),
    @samples.sum(sample => sample.transfer_time.micros()),
  )
}

// Whether downloads are remembered, and even the slowest of them was faster than this.
pub spec fn Forecast.is_under_every_download(self, rate: Int) -> Bool {
  not @is_unused()
    and every sample in @samples { rate < rate_of(sample.bytes, sample.transfer_time.micros()) }
}

// Whether this is `before` with one more download, and no more than `history` in all.
pub spec fn Forecast.has_recorded(
  self,
  before: Forecast,
  bytes: Int,
  transfer_time: Duration,
  latency: Duration,
) -> Bool {
  newest = @samples.last() else return false
  foreseen = (before.average() * transfer_time.micros()).floor_div(micros_per_second)
  @has_settings(before.first_guess, before.history)
    and @samples.size == min(before.samples.size + 1, @history)
    and @samples[..@samples.size - 1] == before.samples.last_items(@samples.size - 1)
    and @unmeasured == 0
    and newest.bytes == bytes
    and newest.transfer_time == transfer_time
    and newest.latency == latency
    and newest.error == if before.is_unused() { 0 } else { max(foreseen - bytes, bytes - foreseen) }
}

// Whether this is `before` with one more unmeasured chunk, and with the same downloads, unless that
// one is the last of `history` and the forecast was under the first guess.
pub spec fn Forecast.has_counted_unmeasured(self, before: Forecast) -> Bool {
  @has_settings(before.first_guess, before.history)
    and @unmeasured == min(before.unmeasured + 1, @history)
    and if before.unmeasured + 1 == @history and before.discounted() < @first_guess {
      @is_unused()
    } else {
      @samples == before.samples
    }
}

// Downloads that each reach a rate reach it together, so the slowest is never above the average.
proof fn together_no_slower(samples: [Sample], rate: Throughput) {
  require samples.size > 0, every sample in samples { rate <= sample.throughput }

  spec bytes = samples.sum(sample => sample.bytes)
  spec micros = samples.sum(sample => sample.transfer_time.micros())
  claim rate == 1 or rate * micros <= bytes * micros_per_second
  claim rate <= rate_of(bytes, micros)

  if samples.size > 1 { together_no_slower(samples[..samples.size - 1], rate) }
}

// For the same downloads, larger errors never give a higher forecast.
pub proof fn errors_only_lower_it(calm: Forecast, erratic: Forecast) {
  require calm.first_guess == erratic.first_guess, calm.samples.size == erratic.samples.size
  require every at, sample in calm.samples {
    erratic.samples[at].bytes == sample.bytes
      and erratic.samples[at].transfer_time == sample.transfer_time
      and erratic.samples[at].error >= sample.error
  }

  claim erratic.discounted() <= calm.discounted()

  prove erratic.slowest() == calm.slowest()
}
