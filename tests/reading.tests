// Checks that the reads are well spent. Which input is read next can't make an answer wrong, but it
// decides how much work one takes.
import ./support/fraction { Fraction }
import ./support/interval { Interval, endless_input, step_after }
import ./support/sample { Operator, Sample, combine }

const input_count = 40

// How many terms of every input the model reads.
const even_depth = 12

type Term = Int where 1 <= it <= 3

// Each link brings in an input of 1, term, term and so on. They're repeated to make a long chain.
data Link { operator: Operator, term: Term, goes_first: Bool }
type Links = List<Link> where 1 <= it.size <= 4
type GroupSize = Int where 1 <= it <= 8

// Returns none if some divisor could be zero.
fn chain(parts: [Sample<Interval>], links: Links) -> Sample<Interval>? {
  var result = parts[0]
  for at, part in parts[1..] {
    link = links[at % links.size]
    (a, b) = if link.goes_first { (part, result) } else { (result, part) }
    result = combine(a, link.operator, b)
    if result.model.known is not :within(_, _) { return none }
  }

  result
}

test "the bounds close in about as fast as if every input were read in turn" (
  links: Links,
  group_size: GroupSize,
) {
  inputs =
    List.filled_by(input_count, at => endless_input(1, links[at % links.size].term, even_depth))
  groups = inputs.chunks(group_size).filter_map(group => chain(group, links))
  if groups.is_empty() { return }
  sample = chain(groups, links) else return

  // The package gets two more terms for each input, since it only estimates what a read is worth.
  expect step_after(sample.number, input_count * (even_depth + 2)) is some(step)
    and step.bounds is :between(low, high)
    and sample.model.known is :within(least, most)
    and Fraction.of(high).distance(Fraction.of(low)).compare(most.distance(least)) <= 0
}
