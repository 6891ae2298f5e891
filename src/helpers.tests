import ./tuning { Tuning }

// Ways to divide and hash the work, which all have to give the same results.
pub table Setup | tuning: Tuning {
  normal        | Tuning {}
  tiny_batches  | Tuning { piece_bytes: 1, batch_size: 1 }
  all_collide   | Tuning { piece_bytes: 40, batch_size: 3, hash_mask: 0 }
  some_collide  | Tuning { piece_bytes: 100, batch_size: 7, hash_mask: 0x7_0000_0001 }
}
