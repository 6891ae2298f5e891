import ./helpers { Setup, case_of }

fn count_in(input: Str) -> Int {
  tuning = each(Setup.all).tuning
  collection = Collection.of(input, tuning)
  count_before_repeats(collection, Copies(collection, tuning))
}

test "any number of word-for-word copies can end a case" {
  expect count_in(case_of("a:Pf@ann, b<a x:Q, c, b<a x:Q, a:Pf@ann, c, b<a x:Q")) == 3
}

test "a copy may repeat any earlier one of its email" {
  expect count_in(case_of("a:P, a:PQ, a:R, a:PQ, a:P")) == 3
}

test "a copy that's followed by something new doesn't end the case" {
  expect count_in(case_of("a:P, a:P, {each("b:P", "a:Q")}, a:P")) == 3
}

test "a copy that differs in anything isn't word for word" {
  other = each(
    "b<x y:PQ@ann",
    "a<y x:PQ@ann",
    "a<x y x:PQ@ann",
    "a<y:PQ@ann",
    "a:PQ@ann",
    "a<x y:QP@ann",
    "a<x y:PQQ@ann",
    "a<x y:PQf@ann",
    "a<x y:PQ@bo",
    "a<x y:PQ",
  )

  expect count_in(case_of("a<x y:PQ@ann, {other}")) == 2
}

test "blanks, quote marks and repeated references make no difference" {
  original = "message a\nreferences x y\nsent ann\ntext P\n"
  expect count_in("{original}message a\r\nsent  ann \n>> P\nreferences y x \t x y\n") == 1
}

test "an empty case has no messages before its end" { expect count_in("") == 0 }
