// Forecasts throughput from the last few downloads, and discounts it by how wrong it has been.

import ./throughput { ByteCount, Span, Throughput, bytes_in, measure }

// How many downloads are remembered. The upper limit keeps their totals inside an i128.
pub type History = Int where 1 <= it <= 65_535

// `error` is how far `bytes` was from what the forecast had expected in that time, either way.
type Sample { bytes: ByteCount, elapsed: Duration, error: i128 }
  where elapsed > 0s, 0 <= error <= i128(1) << 104

pub type Forecast { first_guess: Throughput, history: History, samples: List<Sample> = [] }
  where samples.size <= history

pub fn Forecast.new(first_guess: Throughput, history: History) -> Forecast {
  Forecast { first_guess, history }
}

// The recent bytes over the time that they took. That's the harmonic mean of the downloads'
// throughputs, weighted by size, so a tiny download that's all latency hardly moves it.
pub fn Forecast.expected(self) -> Throughput {
  if @samples.is_empty() { return @first_guess }
  measure(@total_bytes(), @samples.sum(sample => i128(sample.elapsed.micros())))
}

// The expected throughput divided by 1 + e, where e is the recent errors as a share of the bytes
// that really arrived. So a forecast that has been out by 25% is cut to 80%.
pub fn Forecast.discounted(self) -> Throughput {
  claim result <= @expected()
  claim if @samples.all(sample => sample.error == 0) { result == @expected() }

  error = @samples.sum(sample => sample.error)
  if error == 0 { return @expected() }
  bytes = @total_bytes()
  share = i128(@expected()).mul_div(bytes, bytes + error, :floor)
    else panic("a share of a throughput is no larger than it")

  max(Int(share), 1)
}

pub fn Forecast.record(edit self, bytes: ByteCount, elapsed: Span) {
  // What took no time came from a cache, and says nothing about the link.
  if elapsed == 0s { return }

  // The first guess wasn't a forecast, so it isn't held against the ones that follow.
  error = if @samples.is_empty() { 0 } else { (bytes_in(elapsed, @expected()) - bytes).abs() }
  if @samples.size == @history { _ = @samples.remove(0) }
  @samples.push(Sample { bytes, elapsed, error })
}

fn Forecast.total_bytes(self) -> i128 { @samples.sum(sample => i128(sample.bytes)) }
