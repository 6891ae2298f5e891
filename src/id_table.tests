import ./helpers { Setup }

type Name = Int where 0 <= it < 30

test "it agrees with a search of the list" (names: List<Name>, setup: Setup) {
  texts = names.map(name => "id{name}")
  ids = texts.map(text => text.bytes)
  index = IdTable(ids, setup.tuning)
  for name in 0..30 {
    expect index.find("id{name}").map(position => Int(position)) == names.find(name)
  }

  absent: List<[u8]> = ["absent"]
  expect index.find_all(ids + absent) == (ids + absent).map(id => index.find(id))

  for again, name in names {
    first = names[..again].find(name) else continue
    expect index.first_repeat() == Repeat { first: u32(first), again: u32(again) }
    return
  }

  expect index.first_repeat() is none
}

test "every shard holds many identifiers" {
  texts = List.filled_by(20_000, n => "id{n}")
  ids = texts.map(text => text.bytes)
  index = IdTable(ids, Tuning {})
  for position, id in ids { expect index.find(id) == u32(position) }
  expect index.find_all(ids) == ids.map(id => index.find(id))
  expect index.find("id20000") is none and index.first_repeat() is none
}
