part of crawler

spec fn first_spelling(start: Start) -> Spelling {
  if start.depth > 0 { start.typed } else { start.listed }
}

// The same start, as it's seen from one folder further down.
spec fn further(start: Start) -> Start { Start { ..start, depth: start.depth - 1 } }

proof fn spelled_first(names: [[u8]], spelling: Spelling) {
  require names.size > 0
  claim spelled(names, spelling)
    == spelled_name(names[0], spelling) + "/" + spelled(names[1..], spelling)

  prove names == [names[0]] + names[1..]
}

proof fn asked_first(names: [[u8]], start: Start) {
  require names.size > 0
  claim asked_for(names, start)
    == "/" + spelled_name(names[0], first_spelling(start)) + asked_for(names[1..], further(start))

  spec depth = start.depth.clamp(0, names.size)
  if depth > 0 { spelled_first(names[..depth], start.typed) }
}

// The address of a folder begins with that of each folder on the way to it.
proof fn addresses_grow(names: [[u8]], size: Int, start: Start) {
  require 0 <= size <= names.size
  claim asked_for(names[..size], start).is_prefix_of(asked_for(names, start))
  decreases size

  if size > 0 { addresses_grow(names[1..], size - 1, further(start)) }
}

// A spelled name has no slash, and can be read back.
proof fn names_read_back(name: [u8], spelling: Spelling) {
  claim not spelled_name(name, spelling).has('/')
  claim spelled_name(name, spelling).percent_decoded(false) == some(system.unescaped_name(name))
}

proof fn first_segments_match(a: [u8], after_a: [u8], b: [u8], after_b: [u8]) {
  require not a.has('/'), not b.has('/'), ("/" + a + after_a).is_prefix_of("/" + b + after_b)
  require after_a.first() == '/', after_b.first() == '/'
  claim a == b and after_a.is_prefix_of(after_b)
}

// Whether the names of `short` stand for the same bytes as the first ones of `long`.
spec fn begins_names(short: [[u8]], long: [[u8]]) -> Bool {
  short.size <= long.size and every i in 0..short.size {
    system.unescaped_name(short[i]) == system.unescaped_name(long[i])
  }
}

proof fn prefix_has_same_names(short: [[u8]], a: Start, long: [[u8]], b: Start, file: [u8]) {
  require not file.has('/'), asked_for(short, a).is_prefix_of(asked_for(long, b) + file)
  claim begins_names(short, long)
  decreases short.size

  if short.size > 0 {
    asked_first(short, a)
    prove asked_for(short, a)[1 + spelled_name(short[0], first_spelling(a)).size] == '/'
    names_read_back(short[0], first_spelling(a))
    names_read_back(long[0], first_spelling(b))
    first_segments_match(
      spelled_name(short[0], first_spelling(a)),
      asked_for(short[1..], further(a)),
      spelled_name(long[0], first_spelling(b)),
      asked_for(long[1..], further(b)) + file,
    )
    prefix_has_same_names(short[1..], further(a), long[1..], further(b), file)
  }
}

proof fn same_names_same_edges(edges: [Edge], short: [Int], long: [Int], step: Int) {
  require has_distinct_names(edges),
    is_crawl(edges, short),
    is_crawl(edges, long),
    0 <= step < short.size
  require begins_names(names_along(edges, short), names_along(edges, long))
  claim step < long.size and short[step] == long[step]
  decreases step

  if step > 0 { same_names_same_edges(edges, short, long, step - 1) }
}

proof fn address_is_literal(names: [[u8]], start: Start) {
  claim is_literal(asked_for(names, start))
  decreases names.size

  if names.size > 0 {
    asked_first(names, start)
    prove is_literal(spelled_name(names[0], first_spelling(start)))
    address_is_literal(names[1..], further(start))
  }
}

// It makes no difference whether a name with only one spelling is typed or listed.
pub proof fn one_spelling_adds_nothing(paths: [[u8]], names: [[u8]], depth: Int) {
  require 0 < depth <= names.size
  require spelled_name(names[depth - 1], :plain) == spelled_name(names[depth - 1], :escaped)
  require every start: Start {
    if start.depth.clamp(0, names.size) < depth { paths.has(asked_for(names, start)) }
  }

  claim every start: Start {
    if start.depth.clamp(0, names.size) <= depth { paths.has(asked_for(names, start)) }
  } by {
    if start.depth.clamp(0, names.size) == depth {
      prove asked_for(names, start) == asked_for(names, Start { ..start, depth: depth - 1 })
    }
  }
}
