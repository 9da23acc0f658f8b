import confrac { Number, Progression, Step }

pub fn root_two() -> Number { Number.repeating([1], [2]) }

// No number of terms can show which side of 2 this is on.
pub fn hidden_two(root: Number = root_two()) -> Number { root.mul(root) }

pub fn hidden_zero(root: Number = root_two()) -> Number { hidden_two(root).sub(Number.whole(2)) }

fn twos_up_to(position: Int, last: Int) -> confrac.Term {
  if position > last { panic("term {position} wasn't needed") }
  2
}

// The square root of 2, which panics if it's asked for a term after the one at this position.
pub fn root_two_up_to(last: Int) -> Number { Number.from_rule(1, twos_up_to(_, last)) }

pub fn e() -> Number {
  one = Progression { first: 1 }
  Number.patterned([2], [one, Progression { first: 2, step: 2 }, one])
}

pub fn steps(number: Number, count: Size) -> List<Step> {
  var taken = List<Step>(), rest = number.expand()
  for _ in 0..count {
    step = rest.step(work_limit: 100)
    rest = step.rest
    taken.push(step)
  }

  taken
}

// Writes a word for each step: its term, "." if it finished, or "?" if it was unsettled.
pub fn outcomes(number: Number, count: Size) -> Text {
  words = steps(number, count).map(step => match step.outcome {
    :term(term) => "{term}"
    :finished => "."
    :unsettled => "?"
  })

  words.join(" ")
}

pub fn ratios(number: Number, count: Size) -> Text {
  steps(number, count).filter_map(step => "{try step.ratio}").join(" ")
}
