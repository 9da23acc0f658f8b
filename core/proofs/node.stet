// Knowing fewer of the inputs' terms rules out no value.
part of node

proof fn fewer_source_terms(source: Source, value: Pair, depth: Int) {
  require source.may_be(value, depth)
  claim source.may_be(value, depth - 1)
  decreases max(depth, 0)

  if depth > 1 and source.read() returns reading and not reading.is_last {
    fewer_source_terms(reading.rest, value.after(reading.term.value()), depth - 1)
  }
}

proof fn fewer_terms_in_parts(node: Node, parts: Parts, value: Pair, depth: Int) {
  require node.may_be_made_of(parts, value, depth)
  claim node.may_be_made_of(parts, value, depth - 1)

  match node.feed {
    :nothing => {}
    :source(source) => {
      tail = if node.is_waiting() { value.after(node.range.low().top) } else { value }
      fewer_source_terms(source, tail, depth)
    }
    :operation(operation) => if parts is :operands(x, x_parts, y, y_parts) {
      fewer_terms_in_parts(operation.left, x_parts, x, depth)
      fewer_terms_in_parts(operation.right, y_parts, y, depth)
    }
  }
}

pub proof fn fewer_terms(node: Node, value: Pair, depth: Int) {
  require node.may_be(value, depth)
  claim node.may_be(value, depth - 1)

  prove every parts: Parts {
    if node.may_be_made_of(parts, value, depth) { node.may_be_made_of(parts, value, depth - 1) }
  } by {
    fewer_terms_in_parts(node, parts, value, depth)
  }
}

proof fn fewer_terms_to_zero(node: Node, depth: Int) {
  claim if node.may_divide_by_zero(depth) { node.may_divide_by_zero(depth - 1) }

  if node.feed is :operation(operation) {
    fewer_terms_to_zero(operation.left, depth)
    fewer_terms_to_zero(operation.right, depth)
    prove every x: Pair, y: Pair {
      if operation.left.may_be(x, depth) and operation.right.may_be(y, depth) {
        operation.may_be(operation.form.value_at(x, y), depth - 1)
      }
    } by {
      // Both operands keep their values, and so the form keeps its own.
      fewer_terms(operation.left, x, depth)
      fewer_terms(operation.right, y, depth)
    }
  }
}

spec fn Operation.may_be_either_way(self, value: Pair, depth: Int) -> Bool {
  @may_be(value, depth) or @may_be(value.flipped(), depth)
}

// What `may_be` says about one node, in terms of what it says about the operands.
spec fn Node.may_be_here(self, value: Pair, depth: Int) -> Bool {
  if @feed is :operation(operation) {
    @range.holds(value)
      and value.bottom > 0
      and @range is not :exactly(_)
      and not operation.left.is_waiting()
      and not operation.right.is_waiting()
      and operation.may_be_either_way(value, depth)
  } else {
    @may_be_made_of(:single, value, depth)
  }
}

proof fn one_level(node: Node, value: Pair, depth: Int) {
  about node.may_be(value, depth)
  claim node.may_be(value, depth) == node.may_be_here(value, depth)

  prove every parts: Parts {
    if node.may_be_made_of(parts, value, depth) { node.may_be_here(value, depth) }
  }

  if node.feed is :operation(operation) and node.may_be_here(value, depth) {
    prove every x: Pair, x_parts: Parts, y: Pair, y_parts: Parts {
      if operation.left.may_be_made_of(x_parts, x, depth)
          and operation.right.may_be_made_of(y_parts, y, depth)
          and operation.form.value_at(x, y).upright() == value {
        node.may_be(value, depth)
      }
    } by {
      prove node.may_be_made_of(:operands(x, x_parts, y, y_parts), value, depth)
    }
  }
}

proof fn gives_term(before: Node, after: Node, term: Int, value: Pair, depth: Int) {
  require before.may_be(value, depth)
  require after.range is :between(_, _), after.range.holds(value.after(term))
  require before.feed is :operation(a)
    and after.feed is :operation(b)
    and identical(a.left, b.left)
    and identical(a.right, b.right)
    and every x: Pair, y: Pair { b.form.value_at(x, y) == a.form.value_at(x, y).after(term) }
  claim after.may_be(value.after(term), depth)

  prove before.may_be_here(value, depth)
  prove value.flipped().after(term) == value.after(term).flipped()
  prove after.feed is :operation(c) and c.may_be_either_way(value.after(term), depth)
}
