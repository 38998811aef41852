part of crawler

proof fn spelled_first(names: [[u8]], spelling: Spelling) {
  require names.size > 0
  claim spelled(names, spelling)
    == spelled_name(names[0], spelling) + "/" + spelled(names[1..], spelling)

  prove names == [names[0]] + names[1..]
}

// A spelled name has no slash, and can be read back.
proof fn names_read_back(name: [u8], spelling: Spelling) {
  claim not spelled_name(name, spelling).has('/')
  claim spelled_name(name, spelling).percent_decoded(false) == some(system.unescaped_name(name))
}

proof fn first_segments_match(a: [u8], after_a: [u8], b: [u8], after_b: [u8]) {
  require not a.has('/'), not b.has('/'), (a + "/" + after_a).is_prefix_of(b + "/" + after_b)
  claim a == b and after_a.is_prefix_of(after_b)
}

// Whether the names of `short` stand for the same bytes as the first ones of `long`.
spec fn begins_names(short: [[u8]], long: [[u8]]) -> Bool {
  short.size <= long.size and every i in 0..short.size {
    system.unescaped_name(short[i]) == system.unescaped_name(long[i])
  }
}

proof fn bases_cancel(base: [[u8]], a: Spelling, after_a: [u8], b: Spelling, after_b: [u8]) {
  require (spelled(base, a) + after_a).is_prefix_of(spelled(base, b) + after_b)
  claim after_a.is_prefix_of(after_b)
  decreases base.size

  if base.size > 0 {
    spelled_first(base, a)
    first_segments_match(
      spelled_name(base[0], a),
      spelled(base[1..], a) + after_a,
      spelled_name(base[0], b),
      spelled(base[1..], b) + after_b,
    )
    bases_cancel(base[1..], a, after_a, b, after_b)
  }
}

proof fn names_match(short: [[u8]], a: Spelling, long: [[u8]], b: Spelling, file: [u8]) {
  require not file.has('/'), spelled(short, a).is_prefix_of(spelled(long, b) + file)
  claim begins_names(short, long)
  decreases short.size

  if short.size > 0 {
    spelled_first(short, a)
    prove spelled(short, a)[spelled_name(short[0], a).size] == '/'
    spelled_first(long, b)
    names_read_back(short[0], a)
    names_read_back(long[0], b)
    names_match(short[1..], a, long[1..], b, file)
  }
}

proof fn prefix_has_same_names(
  base: [[u8]],
  rule: [[u8]],
  rule_typed: Spelling,
  rule_listed: Spelling,
  names: [[u8]],
  typed: Spelling,
  listed: Spelling,
  file: [u8],
) {
  require not file.has('/')
  require asked_for(base, rule, rule_typed, rule_listed)
    .is_prefix_of(asked_for(base, names, typed, listed) + file)
  claim begins_names(rule, names)

  bases_cancel(base, rule_typed, spelled(rule, rule_listed), typed, spelled(names, listed) + file)
  names_match(rule, rule_listed, names, listed, file)
}

proof fn same_names_same_edges(edges: [Edge], short: [Int], long: [Int], step: Int) {
  require has_distinct_names(edges),
    is_crawl(edges, short),
    is_crawl(edges, long),
    0 <= step < short.size
  require begins_names(names_along(edges, short), names_along(edges, long))
  claim step < long.size and short[step] == long[step]
  decreases step

  if step > 0 { same_names_same_edges(edges, short, long, step - 1) }
}

proof fn spelled_is_literal(names: [[u8]], spelling: Spelling) {
  claim is_literal(spelled(names, spelling))
  decreases names.size

  if names.size > 0 {
    spelled_first(names, spelling)
    prove is_literal(spelled_name(names[0], spelling))
    spelled_is_literal(names[1..], spelling)
  }
}
