import ./download { Download, Request }
import ./throughput { longest_micros }

// Takes in a download that ended with these totals, and had no latency.
fn Forecast.end_download(edit self, bytes: ByteCount, elapsed: Span) {
  var download = Download(Request { chunk: 0, quality: 0, size: bytes })
  download.report(bytes, elapsed)
  if download.measurement(0s) is some(measurement) { @record(measurement) }
}

fn after(downloads: [(ByteCount, Span)], history: History = 5) -> Forecast {
  var forecast = Forecast(77, history)
  for (bytes, elapsed) in downloads { forecast.end_download(bytes, elapsed) }
  forecast
}

test "the first guess lasts until something is measured" {
  expect after([]).discounted() == 77
  expect after([(5_000, 0s)]).discounted() == 77
  expect after([(5_000, 1s)]).discounted() == 5_000
}

test "a steady link isn't discounted" {
  expect after([(1_000, 1s), (3_000, 3s), (500, 500ms)]).discounted() == 1_000
}

test "a link that slows down is discounted by the shortfall" {
  // 2,000 bytes were expected in the second download's time, so the error is 1,000 in 4,000.
  forecast = after([(3_000, 3s), (1_000, 2s)])
  expect forecast.expected() == 800 and forecast.discounted() == 640
}

test "the discount stops at the slowest download" {
  // An error of 1,000 in 2,000 would take it to 444.
  forecast = after([(1_000, 1s), (1_000, 2s)])
  expect forecast.expected() == 666 and forecast.discounted() == 500
}

test "a link that speeds up is discounted too, since it's as hard to predict" {
  forecast = after([(1_000, 1s), (3_000, 1s)])
  expect forecast.expected() == 2_000 and forecast.discounted() == 1_333
}

test "old downloads and their errors are forgotten" {
  var forecast = after([(9_000, 1s), (1_000, 1s), (3_000, 1s), (1_000, 1s)], history: 2)
  expect forecast.expected() == 2_000 and forecast.discounted() == 1_142

  // That leaves just the errors of a link that swings by 1,000 either side of its average.
  forecast.end_download(3_000, 1s)
  expect forecast.expected() == 2_000 and forecast.discounted() == 1_333
}

test "a tiny download that's all latency costs little" {
  expect after([(1_000_000, 1s), (1_000_000, 1s), (100, 50ms)]).discounted() > 950_000
}

test "a dead link has the lowest throughput" {
  expect after([(0, 5s)]).discounted() == 1
  expect after([(1_000, 1s), (0, 5s)], history: 1).discounted() == 1
}

test "after `history` unmeasured chunks, just a forecast that's under the first guess is forgotten" {
  // The last of these averages 100, and is only under the first guess once it's discounted.
  (first, second, kept) = each((76, 76, false), (77, 77, true), (78, 78, true), (150, 50, false))
  var forecast = after([(first, 1s), (second, 1s)], history: 2)
  before = forecast.discounted()
  forecast.count_unmeasured()
  expect forecast.discounted() == before
  forecast.count_unmeasured()
  expect forecast.samples.size == if kept { 2 } else { 0 }
  expect forecast.discounted() == if kept { before } else { 77 }
}

test "the largest numbers don't overflow" {
  var forecast = after([(Int.max_value(), 1us)])
  expect forecast.discounted() == Int.max_value()
  forecast.end_download(0, longest_micros * 1us)
  expect forecast.expected() == 7_999_999 and forecast.discounted() == 1
}

test "a forecast is never faster than the fastest download" (downloads: List<(ByteCount, Span)>) {
  rates = downloads
    .filter(((_, elapsed)) => elapsed > 0s)
    .map(((bytes, elapsed)) => i128(bytes) * 1_000_000 / elapsed.micros())

  forecast = after(downloads)
  expect forecast.discounted() <= forecast.expected() <= max(rates.max() else 77, 1)
}
