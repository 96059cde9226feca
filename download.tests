fn started() -> Download { Download(Request { chunk: 0, quality: 0, size: 100_000 }) }

test "there's no throughput until time has passed" {
  var download = started()
  expect download.recent_throughput(0s) is none
  download.report(500, 0s)
  expect download.recent_throughput(0s) is none and download.bytes_left() == 99_500
}

test "one report is measured from the start" {
  var download = started()
  download.report(500, 250ms)
  expect download.recent_throughput(0s) == 2_000
}

test "the time before the first byte isn't measured" {
  var download = started()
  download.report(0, 100ms)
  expect download.recent_throughput(100ms) is none
  download.report(500, 350ms)
  expect download.recent_throughput(100ms) == 2_000 and download.recent_throughput(250ms) == 5_000
}

test "bytes that come before they were due can be measured" {
  var download = started()
  download.report(100, 100ms)
  download.report(500, 300ms)
  expect download.recent_throughput(1s) == 2_000
}

test "a fast start is forgotten, and a short hiccup isn't taken for a dead link" {
  var download = started()
  for second in 1..=40 {
    download.report(50_000 + 100 * second, second * 1s)
    if second > 1 { expect download.recent_throughput(0s) == 100 }
  }

  download.report(54_000, 41s)
  expect download.recent_throughput(0s) == 96
}

test "a download that's over its listed size has nothing left" {
  var download = started()
  download.report(100_001, 1s)
  expect download.bytes_left() == 0
}

test "with steady reports, from a half to three quarters of the time is measured" {
  var download = started()
  for second in 1..=130 {
    download.report(second * second, second * 1s)

    // The link speeds up, so that from second a to second b it averages a + b bytes a second.
    rate = download.recent_throughput(0s) else panic("time has passed")
    since = rate - second
    expect second / 4 <= since <= second / 2
  }
}
