// Lemmas about the identifiers that gaps lack.
part of gaps

proof fn words_are_lines(ids: [[u8]]) {
  require every id in ids { is_word(id) }
  claim joined(ids).line_list() == ids

  if ids.size > 0 {
    words_are_lines(ids[1..])
    prove joined(ids) == ids[0] + ['\n'] + joined(ids[1..])
  }
}

proof fn gaps_are_joined(found: [RunGaps], missing: [List<List<u8>>], parentage: Parentage) {
  require found.size == missing.size
  require every k, run in found {
    run.are_right(parentage) and missing[k] == run.missing.line_list()
  }

  claim missing.flat_map(ids => ids) == missing_in(found.flat_map(run => run.gaps))
  decreases found.size

  if found.size > 0 {
    last = found.size - 1
    gaps_are_joined(found[..last], missing[..last], parentage)
    words_are_lines(missing_in(found[last].gaps))
  }
}
