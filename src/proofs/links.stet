// Lemmas about looking up identifiers.
part of links

proof fn chunks_are_whole(batches: [Batch], chunks: [[u64]]) {
  require batches.size == chunks.size, every k, batch in batches { batch.hashes == chunks[k] }
  claim hashes_in(batches) == chunks.flat_map(chunk => chunk)
}
