// Checks that the reads are well spent. Which input is read next can't make an answer wrong, but it
// decides how much work one takes.
import big { Integer }
import confrac { Bounds, Number }
import ./fraction { Fraction }

const input_count = 40
const even_depth = 12

type Term = Int where 1 <= it <= 3
type Operator = add | sub | mul | div

// Each link brings in an input of 1, term, term and so on. They're repeated to make a long chain.
data Link { operator: Operator, term: Term, goes_first: Bool }
type Links = List<Link> where 1 <= it.size <= 4
type GroupSize = Int where 1 <= it <= 8

// The ends are what schoolbook interval arithmetic makes of `even_depth` terms of every input.
data Sample { number: Number, low: Fraction, high: Fraction }

fn spanning(take number: Number, take ends: List<Fraction>) -> Sample {
  ends.sort_with((a, b) => a.compare(b) < 0)
  Sample { number, low: ends[0], high: ends[ends.size - 1] }
}

fn input(term: Term) -> Sample {
  ends = [term, term + 1].map(last => {
    terms = [1] + List.filled(even_depth - 2, Int(term)) + [last]
    Fraction.from_terms(terms.map(each_term => Integer.from_int(each_term)))
  })

  spanning(Number.repeating([1], [term]), ends)
}

// Returns none if the divisor could be zero.
fn combine(a: Sample, operator: Operator, b: Sample) -> Sample? {
  if operator == :div and b.low.top.sign() * b.high.top.sign() <= 0 { return none }
  number = match operator {
    :add => a.number.add(b.number)
    :sub => a.number.sub(b.number)
    :mul => a.number.mul(b.number)
    :div => a.number.div(b.number)
  }

  ends = [a.low, a.high].flat_map(x => [b.low, b.high].map(y => match operator {
    :add => x.add(y)
    :sub => x.sub(y)
    :mul => x.mul(y)
    :div => x.mul(y.inverse() else panic("the divisor isn't zero"))
  }))

  spanning(number, ends)
}

fn chain(parts: [Sample], links: Links) -> Sample? {
  var result = parts[0]
  for at, part in parts[1..] {
    link = links[at % links.size]
    (a, b) = if link.goes_first { (part, result) } else { (result, part) }
    result = try combine(a, link.operator, b)
  }

  result
}

fn bounds_after(number: Number, reads: Size) -> Bounds {
  var step = number.expand().step(reads)
  while step.outcome is :term(_) { step = step.rest.step(reads - step.rest.terms_read) }
  step.bounds
}

test "the bounds close in about as fast as if every input were read in turn" (
  links: Links,
  group_size: GroupSize,
) {
  inputs = List.filled_by(input_count, at => input(links[at % links.size].term))
  groups = inputs.chunks(group_size).filter_map(group => chain(group, links))
  if groups.is_empty() { return }
  sample = chain(groups, links) else return

  // The package gets two more terms for each input, since it only estimates what a read is worth.
  expect bounds_after(sample.number, input_count * (even_depth + 2)) is :between(low, high)
    and Fraction.of(high).distance(Fraction.of(low)).compare(sample.high.distance(sample.low)) <= 0
}
