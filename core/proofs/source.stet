// Why each kind of input gives the terms of the number that it was made from.
part of source

proof fn list_gives(pattern: Frozen<Pattern>, position: Size, depth: Int) {
  spec terms = pattern.listed()
  spec value = Pair.of_terms(terms[position..])

  require pattern.is_finite(), are_canonical(terms), position < terms.size

  claim Source.pattern(pattern, position).may_be(value, depth)
  claim value.bottom > 0 and (position == 0 or value.top > value.bottom)

  decreases terms.size - position

  tail = Pair.of_terms(terms[position + 1..])
  prove terms[position..][1..] == terms[position + 1..]
  prove value == tail.before(terms[position])
  if position + 1 < terms.size { list_gives(pattern, position + 1, depth - 1) }
  prove tail.top > tail.bottom >= 0
  prove value.after(terms[position]) == tail and value.has_floor(terms[position])
  prove pattern.term_value(position) == terms[position]
}

proof fn cycle_gives(pattern: Frozen<Pattern>, position: Size, value: Pair, last: Size) {
  require not pattern.is_finite(), position <= last
  require every at in 0..=last { value.has_term(at, pattern.term_value(at)) }
  claim Source.pattern(pattern, position).may_be(value.tail_at(position), last - position)
  decreases last - position

  if position < last {
    cycle_gives(pattern, position + 1, value, last)
    next_tail(value, position, pattern.term_value(position))
    prove value.has_term(position + 1, pattern.term_value(position + 1))
  }
}

proof fn rule_gives(rule: Rule, position: Size, value: Pair, last: Size) {
  require position <= last, every at in 0..=last { rule.agrees_with(value, at) }
  claim Source.rule(rule, position).may_be(value.tail_at(position), last - position)
  decreases last - position

  if position < last and Source.rule(rule, position).read() returns reading {
    rule_gives(rule, position + 1, value, last)
    prove rule.agrees_with(value, position) and rule.agrees_with(value, position + 1)
    next_tail(value, position, reading.term.value())
  }
}
