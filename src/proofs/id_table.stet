// What a shard's buckets hold.
part of id_table

spec fn stores(buckets: [Bucket], tag: u32, position: u32) -> Bool {
  tag != empty and any bucket in buckets {
    any k in 0..bucket_size { bucket.tags[k] == tag and bucket.positions[k] == position }
  }
}

// Whether a probe that starts at `from` passes only full buckets on its way to `to`.
spec fn is_reached(buckets: [Bucket], from: Int, to: Int) -> Bool {
  every at, bucket in buckets {
    if (if from <= to { from <= at < to } else { at >= from or at < to }) { bucket.is_full() }
  }
}

// Whether every entry can be found from its tag.
spec fn is_probed(buckets: [Bucket]) -> Bool {
  buckets.size <= 1 << 48 and every at, bucket in buckets {
    every k in 0..bucket_size {
      bucket.tags[k] == empty or is_reached(buckets, home(buckets.size, bucket.tags[k]), at)
    }
  }
}

// Whether a shard has been given its share of the first `count` identifiers.
spec fn is_filled(
  buckets: [Bucket],
  first_namesake: Namesake?,
  hashes: [u64],
  ids: [[u8]],
  shard: Int,
  count: Int,
) -> Bool {
  if hashes.size != ids.size or not count <= ids.size <= u32.max_value() { return false }
  is_probed(buckets)
    and (every tag: u32 {
      every position: u32 {
        if stores(buckets, tag, position) { position < count and is_first(ids, position) }
      }
    })
    and (every at in 0..count {
      if shard_of(hashes[at]) == shard {
        if is_first(ids, at) {
          stores(buckets, tag_of(hashes[at]), u32(at))
        } else {
          first_namesake is some(namesake) and namesake.again <= at
        }
      }
    })
    and if first_namesake is some(namesake) {
      namesake.again < count and is_namesake(namesake, ids)
    }
}

proof fn batch_is_in_place(batches: [Batch], k: Int) {
  require 0 <= k < batches.size
  claim hashes_in(batches[..k + 1]).size
    == hashes_in(batches[..k]).size + batches[k].hashes.size
    <= hashes_in(batches).size
  claim every at, hash in batches[k].hashes {
    hashes_in(batches)[hashes_in(batches[..k]).size + at] == hash
  }
}

// Between a shard's entries, all the identifiers are in other shards.
proof fn skip_other_shards(entries: [Entry], at: Int, hashes: [u64], shard: Int) {
  require is_group(positions_of(entries), shards_of(hashes), shard), 0 <= at <= entries.size
  claim every position, hash in hashes {
    if (at == 0 or entries[at - 1].position < position)
        and (at == entries.size or position < entries[at].position) {
      shard_of(hash) != shard
    }
  }
}

proof fn chunks_are_whole(batches: [Batch], chunks: [[u64]]) {
  require batches.size == chunks.size, every k, batch in batches { batch.hashes == chunks[k] }
  claim hashes_in(batches) == chunks.flat_map(chunk => chunk)
}
