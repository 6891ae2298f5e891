import ./helpers { output_of }
import ./tuning { Tuning }

fn made_up(count: Size, shape: Shape, seed: Int) -> List<u8> {
  var out = List<u8>()
  write(count, shape, seed, piece => out.extend(piece))
  out
}

fn summary_of(input: [u8]) -> Text { output_of(input, :list, Tuning {}).1 }

test "it makes a valid case with as many messages as were asked for" (
  count: u8,
  shape: Shape,
  seed: Int,
) {
  expect summary_of(made_up(count, shape, seed)).starts_with("{count} message")
}

test "a chain and a ring are each one conversation" {
  chain = summary_of(made_up(300, :chain, 1))
  expect chain.contains(" 1 conversation:") and chain.ends_with(" 0 missing, 0 loops cut")
  ring = summary_of(made_up(300, :ring, 1))
  expect ring.contains(" 1 conversation:") and ring.ends_with(" 0 missing, 1 loop cut")
}

test "the seed decides the case" {
  expect made_up(50, :office, 1) == made_up(50, :office, 1)
  expect made_up(50, :office, 1) != made_up(50, :office, 2)
}
