// The definitions that the chooser's claims are written in. None of them is ever run.

part of chooser

// Plans and requests.

// Whether a request is for the chunk that the buffer needs next, at one of its sizes.
spec fn is_next(from: Stream, request: Request) -> Bool {
  request.chunk == from.next
    and from.chunks.get(from.next) is some(chunk)
    and chunk.sizes.get(request.quality) == request.size
}

// Whether a request is within the cap, or else is for fewer bytes than any that is.
spec fn Chooser.costs_nothing_extra(self, request: Request) -> Bool {
  chunk = @stream.chunks.get(request.chunk) else return false
  request.quality <= @cap or saves_bytes(chunk, request.quality, @cap)
}

// Whether these qualities are a plan for the next `horizon` chunks, or all that are left, and no
// other is predicted to stall for less.
spec fn Chooser.is_safest(self, qualities: [Quality]) -> Bool {
  qualities.size == min(@options.horizon, @stream.chunks.size - @stream.next)
    and @outlook().is_safest(qualities)
}

// Whether this request is running with nothing reported, or it's none and nothing is running.
spec fn Chooser.has_just_begun(self, request: Request?) -> Bool {
  running = @download else return request is none
  request == running.request and running.latest.bytes == 0 and running.latest.elapsed == 0s
}

// Reports, and the end of a download.

// Whether a request is named, and no download of that chunk at that quality is running.
spec fn Chooser.is_stale(self, request: Request?) -> Bool {
  named = request else return false
  running = @download else return true
  named.chunk != running.request.chunk or named.quality != running.request.quality
}

spec fn Chooser.can_report(self, bytes: Int, elapsed: Duration) -> Bool {
  @download is some(running) and bytes >= running.latest.bytes and elapsed >= running.latest.elapsed
}

// Whether the forecast has taken in what was reported of the download that `before` was running.
spec fn Chooser.has_measured_download_of(self, before: Chooser) -> Bool {
  ended = before.download else return false
  @has_measured(before, ended.latest.bytes, ended.latest.elapsed)
}

// Whether the forecast has taken in the download that `before` was running, with these final
// totals and its latency. One that took no time leaves the forecast as it was.
spec fn Chooser.has_measured(self, before: Chooser, bytes: Int, elapsed: Duration) -> Bool {
  ended = before.download else return false
  if elapsed == 0s { return identical(@forecast, before.forecast) }
  silence = min(ended.silence, @options.restart_delay)
  latency = if bytes > 0 and silence < elapsed { silence } else { 0s }
  @forecast.has_recorded(before.forecast, bytes, elapsed - latency, latency)
}

// These three are only for proved.stet, whose loops have to speak of the chooser's private fields.
// They're `pub` so that it can name them, and a caller has no need of them.

// Whether this is the stream, and this is the request that's running, or none if none is.
pub spec fn Chooser.is_fetching(self, chunks: [Chunk], request: Request?) -> Bool {
  @stream.chunks == chunks and @download?.request == request
}

// Whether this chunk is the next, and none of it has been skipped.
pub spec fn Chooser.needs_all_of(self, chunk: Int) -> Bool {
  @stream.next == chunk and @stream.skipped == 0s
}

// Whether these are the options, this many unmeasured chunks have been counted, and any running
// download has this time reported.
pub spec fn Chooser.has_counted(
  self,
  options: Options,
  unmeasured: Int,
  reported: Duration,
) -> Bool {
  @options == options
    and @forecast.unmeasured == min(unmeasured, options.history)
    and if @download is some(running) { running.latest.elapsed == reported }
}
