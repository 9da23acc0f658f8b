// The work that confrac.stet's calls share, and the proofs that would get in their way.
part of confrac

fn Number.from_source(take source: Source) -> Number {
  proved require source.has_more()

  Number { node: Node.reading(source) }
}

fn Number.root_of(square: Ratio) -> Number {
  proved require square.value().top >= 0
  claim result.is_root_of(square.value())

  root = Surd.root_of(square.point())
  if root.exact_value() is some(value) {
    spec fraction = value.value()
    exact = Number { node: Node.exact(value) }
    prove fraction.squared().gap_to(square.value()) == 0 and exact.is_exactly(fraction)
    return exact
  }

  spec surd = root
  number = Number.from_source(:root(root))
  prove every depth: Size {
    (low, high) = (surd.value().end(depth, false), surd.value().end(depth, true))
    square.value().has_root_between(low, high) and number.may_be_any_between(low, high, depth)
  } by {
    root_is_enclosed(surd, square.value(), depth)
  }

  number
}

fn Number.combine(take self, operator: Operator, take other: Number) -> Number {
  claim result.is_result_of(old self, operator, old other)

  Number { node: Node.combine(take @node, operator, take other.node) }
}

// Narrows the bounds until `settle` finds its answer in them, or a term uses up the work limit.
inline fn Number.read_until<Answer: Owned>(
  self,
  work_limit: Size,
  settle: fn(Bounds) -> Answer?,
) -> Answer fails DivisionByZero | Unsettled {
  var reader = Reader.new(@expand(), work_limit)
  loop {
    invariant @is_read_by(reader)

    look = reader.look()

    // The callers' claims rest on these facts.
    prove @stays_within(look.bounds, reader.terms_read()) and @is_within(look.bounds)
    prove if look.bounds is not :unbounded {
      not @may_divide_by_zero(reader.terms_read()) and @has_no_zero_divisor()
    }

    if settle(look.bounds) is some(answer) { return answer }
    if look.is_last { fail Unsettled { bounds: look.bounds } }
  }
}
