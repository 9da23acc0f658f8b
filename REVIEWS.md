# Reviews

## 2027-01-09, at 0b260eb
No wrong term, ratio, bound, train or decimal was found. The two bugs are about the work that an
answer takes.

**What was tried,** from a separate project:
- 12,000 generated expressions against Python's fractions, through steps, `best_ratio`,
  `best_train`, `to_decimal` and `to_float`. They had every kind of input, the largest and smallest
  Ints, zero divisors and tied trains. Ratios and trains were checked by brute force.
- 378 three-stage requests on lopsided boxes of 50 gears and ranges of 256 sizes. The slowest took
  0.35 s.
- Invalid terms, places and requests, work limits of 0 and 2^56, swapped operands, long runs of
  operations, README.md's three examples, and the gaps below.

### Bug 1: a running total of plain ratios takes minutes
Input: 10,000 terms of the series 4 - 4/3 + 4/5 - … for π.
```stet
var sum = Number.whole(0)
for k in 0..10_000 { sum = sum.add(Number.ratio(if k % 2 == 0 { 4 } else { -4 }, 2 * k + 1)) }
Console.print("{sum.best_ratio(127)}")
```
Right answer: `333/106`, within seconds. The sum is one fraction, of under 9,000 digits a side. The
package gets that fraction in 0.25 s if the terms are added in pairs, and Python's running total
takes 0.1 s.

What it did: it printed `333/106` after 86 s. 2,500 terms take 2 s, 5,000 take 13 s and 15,000 take
280 s, and no work limit bounds that. Products do the same: multiplying by 7301/7300 3,650 times
takes a minute. README.md does advise pairs, but for nested roots, and it gives no such cost for
numbers that are made only of ratios.

### Bug 2: a short finite input can be left unread for good
Input: `z.mul(w)`, where z = √2 - √2 and w = t - t, with t = `Number.finite([4, 2, 6])`.

Right answer: the term 0 and `exactly 0/1`, as `w.mul(z)` gives after 9 reads. Reading each input in
turn would settle it in 12, and README.md says that bounds close in about that fast. SPEC.md keeps
"unsettled" for a term that can't be settled within the work limit.

What it did: it was unsettled after 1,000 reads, and after 20,000. The same happens with
z = √2 × √2 - 2, but not with t = [0; 3] or t = `Number.ratio(58, 13)`. It reaches other calls too:

| Call | With w × z | With z × w |
|-|-|-|
| A step of 1 over the product | `DivisionByZero` | Unsettled and unbounded |
| `best_train(1, :box([1, 2, 3]))` of the product plus 5/12 | `1/2 = 1/2` | `Unsettled` |

It needs two hidden zeros in one product, so few users will meet it.

### Named gaps, for the owner to decide
- **Should a very deep expression be refused?** Memory runs out long before the stack does. Adding
  1/3 to √2 40,000 times took 16 s and 1 GB for the first term, where README.md says 360 MB. Memory
  nearly quadruples as the depth doubles. At 300,000 the process was killed on a machine with 23 GB,
  with no panic or message, where README.md expects a panic for lack of stack.
- **Should a train for finite inputs ever be unsettled at the default limit?** With t a list of 750
  twos, `t.div(t).best_train(2, :range(12, 127))` fails with `Unsettled`, though its bounds agree to
  hundreds of places. NOTES.md allows that, and a larger `work_limit` is the way round it.

The other named gaps that were tried do as README.md and NOTES.md say, and mislead nobody: a zero
divisor behind a doubtful one, a hidden tie, the time for a very long finite input, and an exact
value that prints as `between` two decimals.
