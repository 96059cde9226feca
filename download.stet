// The download that's running, and how fast it has been going lately.

import ./stream { Quality }
import ./throughput { ByteCount, Span, Throughput, measure, micros_per_second, rate_of }

// What to fetch: a chunk's position in the stream, the quality, and the size that was listed for
// it.
pub data Request { chunk: Size, quality: Quality, size: ByteCount }

// A download's totals at some time.
pub data Progress { bytes: ByteCount = 0, elapsed: Span = 0s }

// What an ended download showed about the link. Its two times add up to its elapsed time.
pub data Measurement { bytes: ByteCount, transfer_time: Duration, latency: Span }
  where transfer_time > 0s

pub type Download {
  pub readonly request: Request,
  pub readonly latest: Progress = Progress {},

  // The time of the last report with no bytes, or zero if there was none.
  pub readonly silence: Span = 0s,

  // Two earlier reports, which move up each time that the download's age doubles. So the time since
  // `older` is always at least the later half of the download, and no list of reports is needed.
  older: Progress = Progress {},
  newer: Progress = Progress {},
}
  claim @silence <= @latest.elapsed
  claim @older.bytes <= @newer.bytes <= @latest.bytes
  claim @older.elapsed <= @newer.elapsed <= @latest.elapsed
  claim 2 * @older.elapsed.micros() <= @newer.elapsed.micros()
  claim @latest == @newer or @latest.elapsed.micros() < 2 * @newer.elapsed.micros()

pub fn Download.new(request: Request) -> Download {
  claim result.request == request and result.latest.bytes == 0 and result.latest.elapsed == 0s

  Download { request }
}

pub fn Download.report(edit self, bytes: ByteCount, elapsed: Span) {
  require bytes >= @latest.bytes, elapsed >= @latest.elapsed

  claim @request == old @request and @latest.bytes == bytes and @latest.elapsed == elapsed
  claim @silence == if bytes == 0 { elapsed } else { old @silence }

  // Throughput is only ever measured from the start, or from something that was reported.
  claim @follows(old self)

  @latest = Progress { bytes, elapsed }
  if bytes == 0 { @silence = elapsed }
  if elapsed - @newer.elapsed >= @newer.elapsed { (@older, @newer) = (@newer, @latest) }
}

// Measures a download that has ended. One that took no time says nothing about the link.
pub fn Download.measurement(self, restart_delay: Span) -> Measurement? {
  if @latest.elapsed == 0s { return none }
  latency = @latency(restart_delay)
  Measurement { bytes: @latest.bytes, transfer_time: @latest.elapsed - latency, latency }
}

// How much of an ended download's time was latency. A silence that's longer than `restart_delay`,
// or that no bytes came after, is the link's fault, and has to count against its throughput.
fn Download.latency(self, restart_delay: Span) -> Span {
  latency = min(@silence, restart_delay)
  if @latest.bytes == 0 or latency == @latest.elapsed { 0s } else { latency }
}

// The throughput of the download's later part, or none if there's no time to measure yet. An
// average of all of it would hide a link that has collapsed after a fast start.
//
// `restart_delay` is how long a request takes to begin arriving. That time is left out, since the
// bytes that are left won't need it again, and counting it would make starting over look better
// than it is.
pub fn Download.recent_throughput(self, restart_delay: Span) -> Throughput? {
  spec micros = @latest.elapsed.micros()
    - max(@older.elapsed.micros(), if @older.bytes == 0 { restart_delay.micros() } else { 0 })

  claim (result is none) == (micros <= 0)
  claim if @latest.elapsed > restart_delay { result is not none }
  claim if result is some(rate) { rate == rate_of(@latest.bytes - @older.bytes, micros) }

  since = if @older.bytes == 0 { max(@older.elapsed, restart_delay) } else { @older.elapsed }
  time = @latest.elapsed - since
  if time <= 0s { none } else { measure(@latest.bytes - @older.bytes, time.micros()) }
}

// A download that has outgrown its listed size is taken to be about to finish.
pub fn Download.bytes_left(self) -> ByteCount { max(@request.size - @latest.bytes, 0) }

// Whether the two earlier reports are those of `before`, or have both moved up by one.
pub spec fn Download.follows(self, before: Download) -> Bool {
  (@older == before.older and @newer == before.newer)
    or (@older == before.newer and @newer == @latest)
}

// Whether these totals are from a link that's silent for `latency`, and then runs at `rate`.
spec fn Progress.is_from_link(self, latency: Span, rate: Throughput) -> Bool {
  @bytes * micros_per_second == rate * max(@elapsed.micros() - latency.micros(), 0)
}

// A steady link that answers within `restart_delay` is never taken to be slower than it is.
pub proof fn latency_is_not_slowness(
  download: Download,
  restart_delay: Span,
  latency: Span,
  rate: Throughput,
) {
  require latency <= restart_delay
  require download.older.is_from_link(latency, rate), download.latest.is_from_link(latency, rate)

  claim if download.recent_throughput(restart_delay) is some(measured) { measured >= rate }
}
