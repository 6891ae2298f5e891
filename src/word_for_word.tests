import ./helpers { Setup, case_of }

fn word_for_word_in(input: Str) -> List<Int> {
  tuning = each(Setup.all).tuning
  collection = Collection.of(input, tuning)
  is_word_for_word = find_word_for_word(collection, Copies(collection, tuning))
  List.filled_by(is_word_for_word.size, at => Int(at)).filter(at => is_word_for_word[at])
}

test "a message can have any number of word-for-word copies" {
  expect word_for_word_in(case_of("a:Pf@ann, b<a x:Q, c, b<a x:Q, a:Pf@ann, c, b<a x:Q"))
    == [3, 4, 5, 6]
}

test "a copy may have the wording of any earlier one of its email" {
  expect word_for_word_in(case_of("a:P, a:PQ, a:R, a:PQ, a:P")) == [3, 4]
}

test "a copy is found though something new follows it" {
  expect word_for_word_in(case_of("a:P, a:P, {each("b:P", "a:Q")}, a:P")) == [1, 3]
}

test "a copy that differs in anything isn't word for word" {
  other = each(
    "b<x y:PQ@ann",
    "a<y x:PQ@ann",
    "a<x y x:PQ@ann",
    "a<x y a:PQ@ann",
    "a<y:PQ@ann",
    "a:PQ@ann",
    "a<x y:QP@ann",
    "a<x y:PQQ@ann",
    "a<x y:PQf@ann",
    "a<x y:PQ@bo",
    "a<x y:PQ",
  )

  expect word_for_word_in(case_of("a<x y:PQ@ann, {other}")) == []
}

test "blanks, quote marks and repeated references make no difference" {
  original = "message a\nreferences x y\nsent ann\ntext P\n"
  expect word_for_word_in("{original}message a\r\nsent  ann \n>> P\nreferences y x \t x y\n") == [1]
}

test "an empty case has no copies" { expect word_for_word_in("") == [] }
