// Checks long runs of steps through each kind of plain number, and how long they take.
import big { Integer }
import confrac { Number, Progression, Ratio, Step }
import /tests/support/script { Problem, Timer, check }

data Run { terms: List<Int>, last: Step }

// Takes this many steps, each of which has to give a term.
fn run(name: Str, number: Number, count: Int) -> Run {
  timer = Timer.start()
  var terms = List<Int>(), step = number.expand().step()
  loop {
    :term(term) = step.outcome else fail Problem.wrong_answer
    terms.push(term.to_int() else fail Problem.wrong_answer)
    timer.check()
    if terms.size == count { break }
    step = step.rest.step()
  }

  timer.finish("{count} steps of {name}")
  Run { terms, last: step }
}

fn check_root() {
  Run { terms, last } = run("√2", Number.sqrt(2), 50_000)
  ratio = last.ratio else fail Problem.wrong_answer
  check(terms.last() == 2)
  check(ratio.numerator.pow(2).sub(ratio.denominator.pow(2).mul_int(2)).to_int() == 1)
}

fn check_fraction() {
  value = Ratio.from_big(Integer.from_int(3).pow(40_000), Integer.from_int(2).pow(63_398))
  Run { terms, last } = run("a fraction", Number.from_ratio(value), 36_935)
  check(terms.first_items(8) == [1, 2, 2, 2, 2, 2, 4, 4] and terms.last_items(3) == [1, 11, 4])
  check(last.ratio == value and last.bounds == :exactly(value))
  check(last.rest.step().outcome == :finished)
}

fn check_lowest_terms(ratio: Ratio) {
  check(ratio == Ratio.from_big(ratio.numerator, ratio.denominator))
}

fn term_by_rule(position: Int) -> confrac.Term { 1 + position % 5 }

fn check_every_kind() {
  count = 30_000
  long = Ratio.from_big(Integer.from_int(7).pow(21_001), Integer.from_int(10).pow(17_750))
  one = Progression { first: 1 }
  kinds = [
    ("a list", Number.finite(List.filled(count, 3))),
    ("a cycle", Number.repeating([-4], [1, 2, 9])),
    ("a pattern", Number.patterned([2], [one, Progression { first: 2, step: 2 }, one])),
    ("a rule", Number.from_rule(0, term_by_rule)),
    ("a ratio's root", Number.sqrt_of_ratio(Ratio(61, 7))),
    ("a long ratio's root", Number.sqrt_of_ratio(long)),
    ("a quotient of ratios", Number.ratio(-3, 11).div(Number.from_ratio(long))),
  ]

  for (name, number) in kinds {
    last = run(name, number, count).last
    check_lowest_terms(last.ratio else fail Problem.wrong_answer)
    match last.bounds {
      :exactly(value) => check_lowest_terms(value)
      :between(low, high) => {
        check_lowest_terms(low)
        check_lowest_terms(high)
        check(low.compare(high) < 0)
      }
      :unbounded => fail Problem.wrong_answer
    }
  }
}

fn main() {
  check_every_kind()
  check_root()
  check_fraction()
}
