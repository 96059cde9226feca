// The download that's running, and how fast it has been going lately.

import ./stream { Quality }
import ./throughput { ByteCount, Span, Throughput, measure }

// What to fetch: a chunk's position in the stream, the quality, and the size that was listed for
// it.
pub data Request { chunk: Size, quality: Quality, size: ByteCount }

// A download's totals at some time.
pub data Progress { bytes: ByteCount = 0, elapsed: Span = 0s }

pub type Download {
  pub readonly request: Request,
  pub readonly latest: Progress = Progress {},

  // Two earlier reports, which move up each time that the download's age doubles. So the time since
  // `older` is always at least the later half of the download, and no list of reports is needed.
  older: Progress = Progress {},
  newer: Progress = Progress {},
}
  claim @older.bytes <= @newer.bytes <= @latest.bytes
  claim @older.elapsed <= @newer.elapsed <= @latest.elapsed

pub fn Download.new(request: Request) -> Download { Download { request } }

pub fn Download.report(edit self, bytes: ByteCount, elapsed: Span) {
  require bytes >= @latest.bytes, elapsed >= @latest.elapsed

  @latest = Progress { bytes, elapsed }
  if elapsed - @newer.elapsed >= @newer.elapsed { (@older, @newer) = (@newer, @latest) }
}

// The throughput of the download's later part, or none if no time has passed. An average of all of
// it would hide a link that has collapsed after a fast start.
pub fn Download.recent_throughput(self) -> Throughput? {
  time = @latest.elapsed - @older.elapsed
  if time == 0s { none } else { measure(@latest.bytes - @older.bytes, time.micros()) }
}

// A download that has outgrown its listed size is taken to be about to finish.
pub fn Download.bytes_left(self) -> ByteCount { max(@request.size - @latest.bytes, 0) }
