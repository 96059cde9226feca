fn chunk(duration: Duration) -> Chunk { Chunk { duration, sizes: [10, 20] } }

test "the buffer gains each chunk's time, and loses what's consumed" {
  var stream = Stream([chunk(2s), chunk(500ms)])
  expect stream.buffered() == 0s and stream.length == 2.5s
  stream.finish_chunk()
  stream.consume(1.25s)
  expect stream.buffered() == 750ms and not stream.is_downloaded()
  stream.finish_chunk()
  expect stream.buffered() == 1.25s and stream.is_downloaded()
  stream.consume(1.25s)
  expect stream.buffered() == 0s
}

test "time that isn't buffered can't be consumed" {
  var stream = Stream([chunk(2s), chunk(2s)])
  stream.finish_chunk()
  time = each(-1us, 2s + 1us)
  expect stream.consume(time) fails NotBuffered { time, buffered: 2s }
  expect stream.buffered() == 2s
}

test "a bad chunk is named" {
  expect Stream([Chunk { duration: 1s, sizes: [] }]) fails :no_sizes(0)
  expect Stream([chunk(1s), Chunk { duration: 1s, sizes: [1] }]) fails :different_qualities(1)
  expect Stream([chunk(1s), Chunk { duration: 1s, sizes: [1, -1] }]) fails :negative_size(1)
  expect Stream([chunk(1s), chunk(-1us)]) fails :negative_duration(1)
  expect Stream([chunk(longest_micros * 1us), chunk(1us)]) fails :ends_too_late(1)
}

test "odd streams that have a meaning are accepted" {
  expect Stream([]).is_downloaded()
  expect Stream([Chunk { duration: 0s, sizes: [5, 0, 3] }]).quality_count == 3
  expect Stream([chunk(longest_micros * 1us)]).length.micros() == longest_micros
}

expect "{BadChunk.no_sizes(0)}" == "chunk 0 has no sizes"

expect "{BadChunk.different_qualities(2)}"
  == "chunk 2 doesn't have as many sizes as the first chunk"

expect "{BadChunk.negative_size(3)}" == "chunk 3 has a negative size"
expect "{BadChunk.negative_duration(4)}" == "chunk 4 has a negative duration"
expect "{BadChunk.ends_too_late(5)}" == "chunk 5 ends later than a Duration can count"
expect "{NotBuffered { time: 3s, buffered: 2s }}" == "can't consume 3s when 2s is buffered"
expect "{OutsideStream { target: 3s, length: 2s }}" == "can't seek to 3s in a stream that lasts 2s"
