// Plays two minutes of video on a train, whose link all but dies in a tunnel.

import chooser { Chunk }
import ./player { Spell, play }

const labels = ["240p", "360p", "480p", "720p", "1080p"]

fn main() {
  chunk = Chunk { duration: 4s, sizes: [150_000, 375_000, 600_000, 1_200_000, 2_200_000] }
  link = [
    Spell { until: 30s, bytes_per_second: 700_000 },
    Spell { until: 60s, bytes_per_second: 45_000 },
    Spell { until: 2m, bytes_per_second: 400_000 },
  ]

  Console.print("  time  chunk  quality  buffer")
  for arrival in play(List.filled(30, chunk), link) {
    var line = seconds(arrival.time) + "{arrival.request.chunk}".pad_start(7)
    line += labels[arrival.request.quality].pad_start(9) + "  " + seconds(arrival.buffered)
    for quality in arrival.abandoned { line += "  abandoned {labels[quality]}" }
    if arrival.stalled > 0s { line += "  waited {arrival.stalled}" }
    Console.print(line)
  }
}

fn seconds(time: Duration) -> Text { "{time.float_seconds().to_fixed(1)}s".pad_start(6) }
