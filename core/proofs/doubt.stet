// Why a node's range leaves a term open only if the input terms read so far do.
part of node

proof fn range_follows_term(
  before: Operation,
  range: Range,
  after: Operation,
  tails: Range,
  term: Int,
) {
  require before.has_range(range), range is :between(_, _), tails is :between(_, _)
  require identical(before.left, after.left), identical(before.right, after.right)
  require every x: Pair, y: Pair {
    after.form.value_at(x, y) == before.form.value_at(x, y).after(term)
  }

  require every value: Pair {
    if range.holds(value) { tails.holds(value.after(term)) }
  }

  require every tail: Pair {
    if tails.holds(tail) { range.holds(tail.before(term)) }
  }

  claim after.has_range(tails)

  (left, right) = (after.left.range, after.right.range)
  prove every x: Pair, y: Pair {
    if left.holds(x) and right.holds(y) { tails.describes(after.form.value_at(x, y)) }
  } by {
    value = before.form.value_at(x, y)
    prove range.describes(value)
    tail = if range.holds(value) { value.after(term) } else { value.after(term).flipped() }
    prove tails.holds(tail)
    prove tail.bottom > 0
  }

  prove every probe: Pair {
    if tails.leaves_open(probe) { can_meet(after.form, left, right, probe) }
  } by {
    prove can_meet(before.form, left, right, probe.before(term))
    prove every x: Pair, y: Pair {
      probe.gap_to(after.form.value_at(x, y))
        == -probe.before(term).gap_to(before.form.value_at(x, y))
    }
  }
}

// The terms read so far allow this value, though perhaps written with other parts.
spec fn Node.can_equal(self, value: Pair) -> Bool {
  any same: Pair { @may_be(same, 0) and value.gap_to(same) == 0 }
}

spec fn Operation.can_meet(self, probe: Pair) -> Bool {
  any x: Pair, y: Pair {
    @left.may_be(x, 0) and @right.may_be(y, 0) and probe.gap_to(@form.value_at(x, y)) == 0
  }
}

// Each operand can equal any value in its range.
spec fn Operation.has_full_operands(self) -> Bool {
  (every x: Pair {
    if @left.range.holds(x) { @left.can_equal(x) }
  })
    and every y: Pair {
      if @right.range.holds(y) { @right.can_equal(y) }
    }
}

proof fn operands_meet(operation: Operation, probe: Pair) {
  require operation.has_full_operands()
  require can_meet(operation.form, operation.left.range, operation.right.range, probe)
  claim operation.can_meet(probe)

  (form, left, right) = (operation.form, operation.left, operation.right)
  prove every x: Pair, y: Pair, a: Pair, b: Pair {
    if left.range.holds(x)
        and right.range.holds(y)
        and probe.gap_to(form.value_at(x, y)) == 0
        and left.may_be(a, 0)
        and x.gap_to(a) == 0
        and right.may_be(b, 0)
        and y.gap_to(b) == 0 {
      operation.can_meet(probe)
    }
  } by {
    same_operands(form, x, y, a, b, probe)
  }
}

proof fn range_is_full(node: Node) {
  require node.range.is_known()
  claim every value: Pair {
    if node.range.holds(value) { node.can_equal(value) }
  }

  if node.feed is :operation(operation) {
    prove operation.has_range(node.range)
    range_is_full(operation.left)
    range_is_full(operation.right)
    prove every value: Pair {
      if node.range.holds(value) { node.can_equal(value) }
    } by {
      operands_meet(operation, value)
      prove every x: Pair, y: Pair {
        if operation.left.may_be(x, 0)
            and operation.right.may_be(y, 0)
            and value.gap_to(operation.form.value_at(x, y)) == 0 {
          node.can_equal(value)
        }
      } by {
        made = operation.form.value_at(x, y)
        prove node.range.describes(made) and operation.may_be(made, 0)
        prove node.may_be_here(made.upright(), 0)
        prove node.may_be(made.upright(), 0) and value.gap_to(made.upright()) == 0
      }
    }
  }
}

proof fn doubt_is_real(node: Node) {
  require node.range is :doubtful
  claim node.may_divide_by_zero(0)

  if node.feed is :operation(operation) {
    if operation.left.range is :doubtful {
      doubt_is_real(operation.left)
    } else if operation.right.range is :doubtful {
      doubt_is_real(operation.right)
    } else {
      prove operation.has_range(node.range) and node.range.leaves_open(Pair.lowest())
      range_is_full(operation.left)
      range_is_full(operation.right)
      operands_meet(operation, Pair.lowest())
      prove operation.may_be_infinite(0)
    }
  }
}

proof fn no_term_is_certain(node: Node) {
  require node.range is :doubtful or node.range.spans_whole_number()
  claim node.is_in_doubt()

  if node.range is :doubtful {
    doubt_is_real(node)
  } else {
    range_is_full(node)
    end = node.range.low()
    prove every whole: Pair {
      if whole.bottom == 1 and node.range.holds(whole) { node.is_in_doubt() }
    } by {
      below = Pair { top: end.top + whole.top, bottom: end.bottom + 1 }
      prove node.range.holds(below) and below.gap_to(whole) > 0
      prove every low: Pair {
        if node.may_be(low, 0) and below.gap_to(low) == 0 { low.gap_to(whole) > 0 }
      }
    }
  }
}
