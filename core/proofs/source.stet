// Why each kind of input gives the terms of the number that it was made from.
part of source

proof fn list_gives(pattern: Frozen<Pattern>, position: Size, depth: Int) {
  spec terms = pattern.listed()
  spec value = Pair.of_terms(terms[position..])

  require pattern.is_finite(), are_canonical(terms), position < terms.size

  claim Source.pattern(pattern, position).may_be(value, depth)
  claim value.bottom > 0 and (position == 0 or value.top > value.bottom)

  decreases terms.size - position

  if position + 1 < terms.size { list_gives(pattern, position + 1, depth - 1) }
}

proof fn cycle_gives(pattern: Frozen<Pattern>, position: Size, value: Pair, last: Size) {
  require not pattern.is_finite(), position <= last
  require every at in 0..=last { value.has_term(at, pattern.term_value(at)) }
  claim Source.pattern(pattern, position).may_be(value.tail_at(position), last - position)
  decreases last - position

  if position < last {
    cycle_gives(pattern, position + 1, value, last)
    next_tail(value, position, pattern.term_value(position))
  }
}

proof fn rule_gives(source: Source, position: Size, value: Pair, last: Size) {
  require position <= last
  require source is :rule(rule, next)
    and next == position
    and every at in 0..=last { rule.agrees_with(value, at) }
  claim source.may_be(value.tail_at(position), last - position)
  decreases last - position

  if position < last and source.read() returns reading {
    rule_gives(reading.rest, position + 1, value, last)
    next_tail(value, position, reading.term.value())
  }
}

proof fn root_gives(surd: Surd, value: Pair, depth: Int) {
  spec number = surd.value()

  require number.is_tail(), value.is_between(number.end(depth, false), number.end(depth, true))

  claim Source.root(surd).may_be(value, depth)

  decreases max(depth, 0)

  if depth > 0 and Source.root(surd).read() returns reading and reading.rest is :root(rest) {
    (next, tail) = (number.next(), value.after(number.floor()))
    next_is_tail(number)
    ends_enclose(next, depth - 1)
    between_before(value, number.floor(), next.end(depth - 1, false), next.end(depth - 1, true))
    root_gives(rest, tail, depth - 1)
  }
}

// A value that's between two with the same whole part has it too, and a tail between theirs.
proof fn between_before(value: Pair, term: Int, low: Pair, high: Pair) {
  require low.top >= low.bottom > 0, high.top > 0, high.bottom > 0
  require value.is_between(high.before(term), low.before(term))
  claim value.has_floor(term) and value.after(term).is_between(low, high)

  // Taking the term off keeps the gap to each end, and swaps its side.
  tail = value.after(term)
  prove low.gap_to(tail) == value.gap_to(low.before(term))
  prove tail.gap_to(high) == high.before(term).gap_to(value)
}

// Some fractions on either side of the root enclose only values that the source may be.
pub proof fn root_is_enclosed(surd: Surd, square: Pair, depth: Int) {
  spec number = surd.value()
  spec (low, high) = (number.end(depth, false), number.end(depth, true))

  require square.bottom > 0, number.is_root_of(square), number.root * number.root != number.square

  claim square.has_root_between(low, high)
  claim every value: Pair {
    if value.is_between(low, high) { Source.root(surd).may_be(value, depth) }
  } by {
    root_gives(surd, value, depth)
  }

  ends_enclose(number, depth)
  prove number.gap_to(low) == square.bottom * square.gap_to(low.squared())
  prove number.gap_to(high) == square.bottom * square.gap_to(high.squared())
}
