// Picks the quality of each chunk of a stream, from measured throughput and the buffer's level.

pub module

import ./stream

pub type Chunk = stream.Chunk
pub type Quality = stream.Quality
pub type BadChunk = stream.BadChunk
pub type NotBuffered = stream.NotBuffered
