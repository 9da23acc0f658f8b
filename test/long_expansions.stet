// Checks long runs of steps through one plain number, and how long they take.
import big { Integer }
import confrac { Number, Ratio, Step }

type Problem = wrong_answer | too_slow

data Run { terms: List<Int>, last: Step }

// Takes this many steps, each of which has to give a term.
fn run(name: Str, number: Number, count: Int) -> Run {
  began = Clock.monotonic()
  var terms = List<Int>(), step = number.expand().step()
  loop {
    :term(term) = step.outcome else fail Problem.wrong_answer
    terms.push(term.to_int() else fail Problem.wrong_answer)
    if Clock.monotonic() - began > 10s { fail Problem.too_slow }
    if terms.size == count { break }
    step = step.rest.step()
  }

  Console.print("{count} steps of {name}, in {Clock.monotonic() - began}")
  Run { terms, last: step }
}

fn check(is_right: Bool) {
  if not is_right { fail Problem.wrong_answer }
}

fn check_root() {
  Run { terms, last } = run("√2", Number.sqrt(2), 50_000)
  ratio = last.ratio else fail Problem.wrong_answer
  check(terms.last() == 2)
  check(ratio.numerator.pow(2).sub(ratio.denominator.pow(2).mul_int(2)).to_int() == 1)
}

fn check_fraction() {
  value = Ratio.from_big(Integer.from_int(3).pow(40_000), Integer.from_int(2).pow(63_398))
  Run { terms, last } = run("a fraction", Number.from_ratio(value), 36_935)
  check(terms.first_items(8) == [1, 2, 2, 2, 2, 2, 4, 4] and terms.last_items(3) == [1, 11, 4])
  check(last.ratio == value and last.bounds == :exactly(value))
  check(last.rest.step().outcome == :finished)
}

fn main() {
  check_root()
  check_fraction()
}
