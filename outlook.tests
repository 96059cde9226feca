import ./stream { no_cap }

// At 1,000 bytes a second, these take 1, 2 and 5 seconds.
const chunks: List<Chunk> = List.filled(3, Chunk { duration: 2s, sizes: [1_000, 2_000, 5_000] })

fn predicted(qualities: [Quality], buffered: Span, max_buffer: Span = 1h) -> (Duration, Duration) {
  outlook = Outlook { chunks, throughput: 1_000, buffered, max_buffer }
  prediction = outlook.predict(qualities)
  (Int(prediction.stall) * 1us, Int(prediction.buffered) * 1us)
}

expect predicted([0, 0, 0], 3s) == (0s, 6s)
expect predicted([2, 2, 2], 3s) == (8s, 2s)
expect predicted([0, 0, 2], 0s) == (3s, 2s)

test "a chunk that arrives just as the buffer empties isn't a stall" {
  expect predicted([0, 0, 2], 3s) == (0s, 2s)
  expect predicted([0, 0, 2], 3s - 1us) == (1us, 2s)
}

test "a full buffer can't save up for a large chunk" {
  expect predicted([0, 0, 2], 3s, max_buffer: 4s) == (1s, 2s)
}

test "a chunk that's partly skipped takes as long to fetch, and buffers less" {
  outlook = Outlook { chunks, throughput: 1_000, buffered: 0s, max_buffer: 1h, skipped: 1.5s }
  expect outlook.predict([0, 0, 0]) == Prediction { stall: 1_500_000, buffered: 3_000_000 }
}

test "the smallest plan goes by size, and takes the better quality in a tie" {
  uneven =
    [[1, 2, 3], [5, 4, 6], [7, 7, 7]].map(sizes => Chunk { duration: 1s, sizes: copy sizes[..] })
  outlook = Outlook { chunks: uneven, throughput: 1, buffered: 0s, max_buffer: 1h }
  expect outlook.smallest_at_any_quality(no_cap) == [0, 1, 2]

  // A tie never takes it above the cap, but a smaller size does.
  expect outlook.smallest_at_any_quality(1) == [0, 1, 1]
    and outlook.smallest_at_any_quality(0) == [0, 1, 0]
  expect outlook.smallest_within_cap(1) == [0, 1, 1]
  expect outlook.smallest_within_cap(0) == [0, 0, 0]
}
