import ./helpers { Setup }

type Name = Int where 0 <= it < 30

fn table_of(ids: [Text], tuning: Tuning) -> IdTable {
  batches = ids.chunks(tuning.batch_size).map(batch => Batch(batch.map(id => tuning.hash(id))))
  IdTable(
    batches,
    proof_only(ids.map(id => id.bytes)),
    (first, second) => ids[first] == ids[second],
  )
}

fn position_of(id: Str, ids: [Text], index: IdTable, tuning: Tuning) -> Int? {
  index.start(tuning.hash(id))
    .finish(position => ids[position] == id)
    .map(position => Int(position))
}

test "it agrees with a search of the list" (names: List<Name>, setup: Setup) {
  ids = names.map(name => "id{name}")
  index = table_of(ids, setup.tuning)
  for name in 0..30 {
    expect position_of("id{name}", ids, index, setup.tuning) == names.find(name)
  }

  for again, name in names {
    first = names[..again].find(name) else continue
    expect index.first_namesake == Namesake { first: u32(first), again: u32(again) }
    return
  }

  expect index.first_namesake is none
}

test "every shard holds many identifiers" {
  ids = List.filled_by(20_000, n => "id{n}")
  index = table_of(ids, Tuning {})
  for position, id in ids { expect position_of(id, ids, index, Tuning {}) == position }
  expect position_of("id20000", ids, index, Tuning {}) is none and index.first_namesake is none
}
