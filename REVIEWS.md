# Reviews

## 2027-01-09, at 0b260eb
No wrong term, ratio, bound, train or decimal was found. The two bugs are about the work that an
answer takes.

**What was tried,** from a separate project:
- 12,000 generated expressions against Python's fractions, through steps, `best_ratio`,
  `best_train`, `to_decimal` and `to_float`. They had every kind of input, the largest and smallest
  Ints, zero divisors and tied trains. Ratios and trains were checked by brute force.
- 378 three-stage requests on lopsided boxes of 50 gears and ranges of 256 sizes. The slowest took
  0.35 s.
- Invalid terms, places and requests, work limits of 0 and 2^56, swapped operands, long runs of
  operations, README.md's three examples, and the gaps below.

### Bug 1: a running total of plain ratios takes minutes
Input: 10,000 terms of the series 4 - 4/3 + 4/5 - … for π.
```stet
var sum = Number.whole(0)
for k in 0..10_000 { sum = sum.add(Number.ratio(if k % 2 == 0 { 4 } else { -4 }, 2 * k + 1)) }
Console.print("{sum.best_ratio(127)}")
```
Right answer: `333/106`, within seconds. The sum is one fraction, of under 9,000 digits a side. The
package gets that fraction in 0.25 s if the terms are added in pairs, and Python's running total
takes 0.1 s.

What it did: it printed `333/106` after 86 s. 2,500 terms take 2 s, 5,000 take 13 s and 15,000 take
280 s, and no work limit bounds that. Products do the same: multiplying by 7301/7300 3,650 times
takes a minute. README.md does advise pairs, but for nested roots, and it gives no such cost for
numbers that are made only of ratios.

### Bug 2: a short finite input can be left unread for good
Input: `z.mul(w)`, where z = √2 - √2 and w = t - t, with t = `Number.finite([4, 2, 6])`.

Right answer: the term 0 and `exactly 0/1`, as `w.mul(z)` gives after 9 reads. Reading each input in
turn would settle it in 12, and README.md says that bounds close in about that fast. SPEC.md keeps
"unsettled" for a term that can't be settled within the work limit.

What it did: it was unsettled after 1,000 reads, and after 20,000. The same happens with
z = √2 × √2 - 2, but not with t = [0; 3] or t = `Number.ratio(58, 13)`. It reaches other calls too:

| Call | With w × z | With z × w |
|-|-|-|
| A step of 1 over the product | `DivisionByZero` | Unsettled and unbounded |
| `best_train(1, :box([1, 2, 3]))` of the product plus 5/12 | `1/2 = 1/2` | `Unsettled` |

It needs two hidden zeros in one product, so few users will meet it.

### Named gaps, for the owner to decide
- **Should a very deep expression be refused?** Memory runs out long before the stack does. Adding
  1/3 to √2 40,000 times took 16 s and 1 GB for the first term, where README.md says 360 MB. Memory
  nearly quadruples as the depth doubles. At 300,000 the process was killed on a machine with 23 GB,
  with no panic or message, where README.md expects a panic for lack of stack.
- **Should a train for finite inputs ever be unsettled at the default limit?** With t a list of 750
  twos, `t.div(t).best_train(2, :range(12, 127))` fails with `Unsettled`, though its bounds agree to
  hundreds of places. NOTES.md allows that, and a larger `work_limit` is the way round it.

The other named gaps that were tried do as README.md and NOTES.md say, and mislead nobody: a zero
divisor behind a doubtful one, a hidden tie, the time for a very long finite input, and an exact
value that prints as `between` two decimals.

## 2027-01-09, second review, at bbe67cd
Again no wrong answer was found. The two bugs are about work, and the second is small.

**What was tried,** from a separate project:
- 12,000 ratios through `Ratio.from_big`, `to_float` and `to_decimal`, against Python. They had
  large common factors, parts next to powers of 2^64 and of 10, and values at a float's ties and at
  both ends of its range. Also 1,500 roots, most of them at or next to a very large square.
- 20,000 trains for expressions that mix finite and endless inputs, terms of 10^18 and factors from
  10^-300 to 10^300. Reading each input in turn bounds each value within 1/10^15. All but one
  settled, and that one is under bug 2 of the first review, below.
- 3,000 such expressions at work limits of 0, 1 and 60. Resuming changed nothing, no bounds widened,
  and their ends were in lowest terms.
- A helical gear's sine by its series, Newton's cube root, long powers, π to 100,000 places, eight
  tasks stepping one number, and a rule that gives a term of 0.

### Bug 1: stepping through one plain number takes minutes
Input: π to 20,000 places as one fraction, by `Ratio.from_big` and `Number.from_ratio`, stepped
until it's `:finished`. Nothing is combined or printed. This needs no digits, and is as slow:
```stet
var rest = Number.sqrt(2).expand()
for _ in 0..50_000 { rest = rest.step().rest }
```
Right answer: the same steps, within seconds. Python works out all 38,729 terms of that fraction,
each with its ratio, in 0.3 s, and those of √2 with their bounds in 0.2 s.

What it did: π took 135 s, and √2 took 120 s. Twice the length takes over six times as long: 5,000
places take 3 s, and 10,000 take 21 s. The fraction reads no input term, so no work limit bounds it.
README.md does say that each term costs more than the last, but its figures for steps are all for
combined numbers. A designer who wants a few terms won't meet this.

### Bug 2: zero times a quotient reads the part that isn't a divisor
Input: `Number.whole(0).mul(Number.sqrt(3).div(Number.sqrt(2))).expand().step(work_limit: 1)`.

Right answer: the term 0 and `exactly 0/1`. NOTES.md says that zero times a number reads nothing,
except to see that its divisors aren't zero, and one term of √2 shows that. Written as
0 × (√3 × (1 ÷ √2)), it does give that answer.

What it did: it was unsettled and unbounded, and needs 2 reads. With a sum of 1,200 roots in place
of √3, it needs 1,201 where 1 would do, so it's unsettled at the default limit. Resuming gets there.

### More on bug 2 of the first review
It doesn't need a finite input, so try this against any fix. Let g be `Number.repeating([1], [1])`,
and c be the 2, 6, 10, 14, … of README.md. After 1,000 reads, the bounds on (g - g) × (c - c) are
about 1/10^207 apart. The swapped product's are 1/10^1635 apart, and reading each input in turn
would give about 1/10^1386. README.md says that they close in about that fast.

### For the owner to decide
- **Should a bad limit fail, as bad places and gears do?** A `max_denominator` of 0 or a
  `work_limit` of -1 that's only known at run time panics in the caller, since their types rule
  those out. README.md gives neither range, so a program that passes on what its user typed can stop.
