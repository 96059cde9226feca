// Converts between bytes, time and throughput, in exact integers.

pub const micros_per_second = 1_000_000

// The longest Duration, which is about 36,000 years.
pub const longest_micros = 1 << 60

// Bytes per second. It's never 0, so that even on a dead link a smaller download is predicted to
// finish before a larger one.
pub type Throughput = Int where it >= 1

pub type ByteCount = Int where it >= 0
pub type Span = Duration where it >= 0s

// Returns the throughput that moves `bytes` in `micros`, or the nearest that the type has below it.
// A link that's slower than a byte a second is taken to be that fast.
pub fn measure(bytes: i128, micros: i128) -> Throughput {
  require 0 <= bytes <= i128(1) << 100, micros > 0

  claim result == rate_of(bytes, micros)

  Int((bytes * micros_per_second / micros).clamp(1, Int.max_value()))
}

// Returns how many microseconds a download takes. It rounds up, so that rounding can't hide a
// stall. The answer may not fit in a Duration, where all such downloads would seem to take equally
// long.
pub fn transfer_micros(bytes: ByteCount, throughput: Throughput) -> i128 {
  claim (result - 1) * throughput < bytes * micros_per_second <= result * throughput
  claim 0 <= result <= bytes * micros_per_second
  claim result == micros_to_fetch(bytes, throughput)

  (i128(bytes) * micros_per_second + throughput - 1) / throughput
}

// Returns how many whole bytes arrive in this time.
pub fn bytes_in(time: Span, throughput: Throughput) -> i128 {
  claim result * micros_per_second <= time.micros() * throughput < (result + 1) * micros_per_second

  i128(time.micros()) * throughput / micros_per_second
}

// Shows a predicted time, as the longest Duration if it's longer. Compare such times before this.
pub fn to_duration(micros: i128) -> Duration {
  require micros >= 0

  Int(min(micros, longest_micros)) * 1us
}

// The claims are written in terms of these definitions.

pub spec fn rate_of(bytes: Int, micros: Int) -> Int {
  if micros <= 0 or bytes * micros_per_second < micros { return 1 }
  min((bytes * micros_per_second).floor_div(micros), Int.max_value())
}

pub spec fn micros_to_fetch(bytes: Int, throughput: Throughput) -> Int {
  (bytes * micros_per_second).ceil_div(throughput)
}
