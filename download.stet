// The download that's running.

import ./stream { Quality }
import ./throughput { ByteCount, Span }

// What to fetch: a chunk's position in the stream, the quality, and the size that was listed for
// it.
pub data Request { chunk: Size, quality: Quality, size: ByteCount }

// A download's totals at some time.
pub data Progress { bytes: ByteCount = 0, elapsed: Span = 0s }

pub type Download { pub readonly request: Request, pub readonly latest: Progress = Progress {} }

pub fn Download.new(request: Request) -> Download { Download { request } }

pub fn Download.report(edit self, bytes: ByteCount, elapsed: Span) {
  require bytes >= @latest.bytes, elapsed >= @latest.elapsed

  @latest = Progress { bytes, elapsed }
}
