// The download that's running, and how fast it has been going lately.

import ./stream { Quality }
import ./throughput { ByteCount, Span, Throughput, measure, micros_per_second, rate_of }

// What to fetch: a chunk's position in the stream, the quality, and the size that was listed for
// it.
pub data Request { chunk: Size, quality: Quality, size: ByteCount }

// A download's totals at some time.
pub data Progress { bytes: ByteCount = 0, elapsed: Span = 0s }

pub type Download {
  pub readonly request: Request,
  pub readonly latest: Progress = Progress {},

  // The time of the last report with no bytes, or zero if there was none.
  pub readonly silence: Span = 0s,

  // Two earlier reports, which move up each time that the download's age doubles. So the time since
  // `older` is always at least the later half of the download, and no list of reports is needed.
  older: Progress = Progress {},
  newer: Progress = Progress {},
}
  claim @silence <= @latest.elapsed
  claim @older.bytes <= @newer.bytes <= @latest.bytes
  claim @older.elapsed <= @newer.elapsed <= @latest.elapsed
  claim 2 * @older.elapsed.micros() <= @newer.elapsed.micros()
  claim @latest == @newer or @latest.elapsed.micros() < 2 * @newer.elapsed.micros()

pub fn Download.new(request: Request) -> Download {
  claim result.request == request and result.latest.bytes == 0 and result.latest.elapsed == 0s

  Download { request }
}

pub fn Download.report(edit self, bytes: ByteCount, elapsed: Span) {
  require bytes >= @latest.bytes, elapsed >= @latest.elapsed

  claim @request == old @request and @latest.bytes == bytes and @latest.elapsed == elapsed
  claim @silence == if bytes == 0 { elapsed } else { old @silence }

  // Throughput is only ever measured from the start, or from something that was reported.
  claim @follows(old self)

  @latest = Progress { bytes, elapsed }
  if bytes == 0 { @silence = elapsed }
  if elapsed - @newer.elapsed >= @newer.elapsed { (@older, @newer) = (@newer, @latest) }
}

// How much of an ended download's time was latency. A silence that's longer than `delay`, or that
// no bytes came after, is the link's fault, and has to count against its throughput.
pub fn Download.wait(self, delay: Span) -> Span {
  wait = min(@silence, delay)
  if @latest.bytes == 0 or wait == @latest.elapsed { 0s } else { wait }
}

// The throughput of the download's later part, or none if there's no time to measure yet. An
// average of all of it would hide a link that has collapsed after a fast start.
//
// `delay` is how long a request takes to begin arriving. That wait is left out, since the bytes
// that are left won't wait again, and counting it would make starting over look better than it is.
pub fn Download.recent_throughput(self, delay: Span) -> Throughput? {
  spec micros = @latest.elapsed.micros()
    - max(@older.elapsed.micros(), if @older.bytes == 0 { delay.micros() } else { 0 })

  claim (result is none) == (micros <= 0)
  claim if @latest.elapsed > delay { result is not none }
  claim if result is some(rate) { rate == rate_of(@latest.bytes - @older.bytes, micros) }

  since = if @older.bytes == 0 { max(@older.elapsed, delay) } else { @older.elapsed }
  time = @latest.elapsed - since
  if time <= 0s { none } else { measure(@latest.bytes - @older.bytes, time.micros()) }
}

// A download that has outgrown its listed size is taken to be about to finish.
pub fn Download.bytes_left(self) -> ByteCount { max(@request.size - @latest.bytes, 0) }

// Whether the two earlier reports are those of `before`, or have both moved up by one.
pub spec fn Download.follows(self, before: Download) -> Bool {
  (@older == before.older and @newer == before.newer)
    or (@older == before.newer and @newer == @latest)
}

// Whether these totals are from a link that's silent for `wait`, and then runs at `rate`.
spec fn Progress.is_from_link(self, wait: Span, rate: Throughput) -> Bool {
  @bytes * micros_per_second == rate * max(@elapsed.micros() - wait.micros(), 0)
}

// A steady link that answers within the delay is never taken to be slower than it is.
pub proof fn waiting_is_not_slowness(
  download: Download,
  delay: Span,
  wait: Span,
  rate: Throughput,
) {
  require wait <= delay
  require download.older.is_from_link(wait, rate), download.latest.is_from_link(wait, rate)

  claim if download.recent_throughput(delay) is some(measured) { measured >= rate }
}
