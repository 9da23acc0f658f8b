# confrac
This Stet package finds the best small ratio for a value such as √2 + 1/3. You might need one to
choose a pair of gears, or to set a timing divider. It works with exact numbers and never rounds
them, so the ratio that it gives you is certain to be the best.

This program finds the closest ratio whose two parts are each at most 127.

```stet
import local/confrac { Number }

fn main() {
  wanted = Number.sqrt(2).add(Number.ratio(1, 3))
  best = wanted.best_ratio(max_denominator: 127, max_numerator: 127)
  Console.print("{best}, which is {best.to_decimal(places: 6)}")
}
```
```text
124/71, which is 1.746479
```
To run it here, use `stet run demo/best_ratio.stet`. To run it in your own project, first add the
package with `stet add PATH local/confrac`, where PATH is this folder.

The package can also choose a whole [gear train](#gear-trains), give you ever better ratios a
[step](#steps) at a time, and show its answers as [decimals](#decimals).

## What you can rely on
These promises are proved:
- No ratio within your limits is closer to the value than the one that you get. The same goes for a
  train and the gears that you allowed.
- Any bounds that you get contain the true value, and no term is ever taken back.
- Stepping through fractions and finite lists ends with the exact answer.
- A division by zero never gives an answer.

**With an endless number such as √2, it's proved that an answer is right, and not that you get
one.** Some questions can't be settled, such as whether √2 × √2 is below 2. The package then stops
at a work limit, says so, and gives you its bounds. That it finds the answers that can be found, and
finds them quickly, is only tested. The full lists are under [What's proved](#whats-proved) and
[What's only tested](#whats-only-tested).

## Numbers
A number is held as a continued fraction, which is a list of whole numbers called *terms*. The terms
`[4, 2, 6]` mean 4 + 1 / (2 + 1 / 6). A fraction has a finite list, and a number such as √2 has an
endless one. The first term may be any Int, and the rest have to be at least 1, or the call fails
with `InvalidTerms`.

The numbers that you combine are the result's *inputs*. The package combines them by Gosper's
method, which reads their terms one at a time. Each read narrows the *bounds* on the result, and the
*work limit* says how many reads it may spend on one term of the result.

| Call | The number |
|-|-|
| `Number.whole(7)`, `Number.ratio(1, 3)`, `Number.from_ratio(ratio)` | A fraction. `Ratio.from_big` makes one of any size. |
| `Number.finite([4, 2, 6])` | Just those terms |
| `Number.repeating([1], [2])` | 1, 2, 2, 2, …, which is √2 |
| `Number.patterned([2], [Progression { first: 6, step: 4 }])` | 2, 6, 10, 14, …, which is (e + 1) / (e - 1). A cycle may have several progressions. |
| `Number.from_rule(0, f)` | 0, f(1), f(2), …, where `f` is your own `fn(Int) -> confrac.Term` |
| `Number.sqrt(61)`, `Number.sqrt_of_ratio(ratio)` | A square root |
| `a.add(b)`, `a.sub(b)`, `a.mul(b)`, `a.div(b)` | A result, which can be combined again |

## The best ratio
`number.best_ratio(max_denominator, max_numerator)` returns the closest of all the ratios within
those limits. The second limit is optional, and ignores the sign. A tie goes to the smaller
denominator, and then to the ratio nearer zero.

It needs only the bounds, so it gives 2/1 for √2 × √2. If the bounds still allow more than one ratio
at the work limit, it fails with `Unsettled`, which has them. That can't be resumed, but you can
pass a larger `work_limit`, which is for each term and is 1,000 by default. It reads at most twice
what its answer needs, so a large limit costs little unless it can't find one.

## Steps
You can also work out a number's own terms, one in each step. Each term gives a ratio that's closer
than the last, and bounds on the true value.

```stet
import local/confrac { Number }

fn main() {
  var rest = Number.sqrt(2).add(Number.ratio(1, 3)).expand()
  for _ in 0..5 {
    step = rest.step()
    match step.outcome {
      :term(term) => if step.ratio is some(ratio) { Console.print("{term}: {ratio}, {step.bounds}") }
      :finished => break
      :unsettled => Console.print("no term yet, but it's {step.bounds}")
    }

    rest = step.rest
  }
}
```
```text
1: 1/1, between 5/3 and 11/6
1: 2/1, between 5/3 and 11/6
2: 5/3, between 89/51 and 7/4
1: 7/4, between 89/51 and 7/4
24: 173/99, between 886/507 and 1253/717
```
For a longer example, use `stet run demo/main.stet`.

`number.expand()` returns an `Expansion`, and its `step()` returns the fields below. Terms and the
parts of a ratio are `big.Integer`s, so they never overflow.

| Field | What it holds |
|-|-|
| `outcome` | `:term(term)`, `:finished` once there are no more, or `:unsettled` |
| `ratio` | The value of the terms so far, in lowest terms. It's none before the first term. |
| `bounds` | `:between(low, high)`, which leaves out both ends, `:exactly(value)` or `:unbounded` |
| `rest` | The expansion to resume. The one that you stepped is unchanged. |

A step reads at most 1,000 input terms, or as many as you say in `step(work_limit: n)`. If the next
term still isn't certain, it's `:unsettled`, and you can resume it. **Some terms never settle.** No
number of terms shows whether √2 × √2 is below 2, so only its bounds improve. Give any loop that
resumes a limit of its own.

A step fails with `DivisionByZero` if a divisor is found to be zero. One that can't be told from
zero, such as √2 × √2 - 2, leaves the result unsettled and unbounded, but doesn't hide another that
is zero. If reading every input in turn would settle a term or show a division by zero, then
resuming does too.

Once a factor is known to be zero, the product reads only the inputs of its divisors. A zero that
has to be read, such as the list [0] or a list minus itself, may have the other factor read beside
it until then.

## Limits
You can pass on whatever your user types. A limit that's out of range fails with `InvalidLimit`
before a term is read, and the failure holds the number. That's so even if the answer needs no
reading, or is a division by zero.

| Limit | Its range | The failure |
|-|-|-|
| `max_denominator` | At least 1 | `:max_denominator(n)` |
| `max_numerator` | At least 1 | `:max_numerator(n)` |
| `work_limit`, of a step, a best ratio or a train | 0 to 2^56 | `:work_limit(n)` |

If several are wrong, it's the first in that table. A fault in a train's stages or gears comes
before one in its work limit.

## Gear trains
`number.best_train(stages, gears)` returns the train of 1 to 3 stages whose ratio is closest to the
number. Give it a range of sizes, or the box of gears that you own.

```stet
import local/confrac { Number }

fn main() {
  // Two stages, from as many gears as it takes with 12 to 127 teeth.
  wanted = Number.sqrt(2).add(Number.ratio(1, 3))
  Console.print("{wanted.best_train(stages: 2, gears: :range(12, 127))}")

  // Three stages, from the gears that came with a lathe.
  owned: List<Int> = [20, 20, 25, 30, 35, 40, 45, 50, 55, 60, 65, 70, 75]
  train = Number.ratio(40, 127).best_train(stages: 3, gears: :box(owned))
  Console.print("{train}, with an error of {train.error}")
  for stage in train.stages { Console.print("  {stage.driver} drives {stage.driven}") }
}
```
```text
14/23 x 89/31 = 1246/713
30/40 x 35/50 x 45/75 = 63/200, with an error of exactly 1/25400
  30 drives 40
  35 drives 50
  45 drives 75
```
To run that here, use `stet run demo/trains.stet`.

| Gears | What a train may use |
|-|-|
| `:range(least, most)` | Any number of each size, both ends included. At most 256 sizes. |
| `:box([20, 20, 35])` | Each listed gear once. At most 50 gears, and at least two for each stage. |

A gear has 1 to 1,000 teeth. Any other request fails with `InvalidRequest` before a term is read:
`:stage_count(n)`, `:tooth_count(n)`, `:reversed_range`, `:too_many_sizes`, `:too_many_gears` or
`:too_few_gears`.

| Field | What it holds |
|-|-|
| `stages` | Each `driver` and `driven` gear's teeth. The smallest of each mesh, and so on upward. |
| `ratio` | The product of the drivers over that of the driven gears, in lowest terms |
| `error` | Bounds on that ratio minus the true value. They're exact if the inputs are finite, and otherwise exact or at most 1/10^15 apart. |

A value out of reach, even a negative one, gets the closest train. A tie goes to the fewest teeth in
all, then to the smaller ratio, the smaller drivers and the smaller driven gears, compared in rising
order.

Like `best_ratio`, it needs only the bounds, and takes a `work_limit` for each term. If a term uses
that up before the train and its error are both settled, it fails with `Unsettled`, which has the
bounds on the value. No limit is enough for √2 × √2 × 5/8 if 5/4 is midway between the best two.

## Decimals
Ratios, bounds and trains print as fractions. To get a ratio or any bounds in decimals, call
`to_decimal(places)`.

```stet
import local/confrac { Number }

fn main() {
  wanted = Number.sqrt(2).add(Number.ratio(1, 3))
  train = wanted.best_train(stages: 3, gears: :range(12, 127))
  Console.print("{train}")
  Console.print("ratio: {train.ratio.to_decimal(places: 9)}")
  Console.print("error: {train.error.to_decimal(places: 15)}")
}
```
```text
95/67 x 121/104 x 125/118 = 1436875/822224
ratio: 1.747546897
error: between 0.000000001489469 and 0.000000001489470
```
To run that here, use `stet run demo/decimals.stet`.

A ratio is rounded to the nearest, and a half goes away from zero. **Bounds are rounded outward,**
so they still contain the true value, and they only say `exactly` if every digit fits. A decimal
has at least one digit before its point, and has no minus sign if all its digits are zero.

| As fractions | To 3 places |
|-|-|
| `2/3` | `0.667` |
| `between 2/3 and 5/6` | `between 0.666 and 0.834` |
| `exactly -1/4` | `exactly -0.250` |
| `exactly 1/25400` | `between 0.000 and 0.001` |
| `unbounded` | `unbounded` |

Places run from 0 to 1,000, and any other number fails with `InvalidPlaces`. No term is read, so
more places don't make the bounds themselves any closer.

## Speed
These figures are for an optimized build, on one core.

| The job | Its time |
|-|-|
| The best ratio in the first example | 0.02 ms |
| Three stages for √2 + 1/3, from 12 to 127 teeth | 12 ms |
| The same from 256 sizes | 0.15 s, and 70 MB |
| A train's exact error, for a list of 20,000 terms | 0.04 s |
| 50,000 steps of √2 | 0.23 s |
| Every step of a fraction with 19,000 digits a side | 0.13 s |
| A running total of 10,000 plain ratios | 0.06 s |
| 100 terms of √2 + √3 | 0.7 ms |
| 3,000 terms of √2 + √3 | 0.23 s |
| 20 terms of a sum of 100 square roots | 0.45 s |
| A ratio of 100,000 digits, to 1,000 places | 4 ms |

The work limit counts terms and not time, and each term costs more than the last. √2 × √2 takes
3.5 ms to read 1,000 terms, and 3.3 s to read 20,000.

A number that's used twice is copied and worked out twice, unless it's made only of ratios. So each
`x = x.add(x)` doubles the size. Starting from √2, the first term takes 8 s after 12 of them, and a
minute after 13.

Nesting is slow too, so combine many roots or lists in pairs, and then the pairs. The first term of
a sum of 400 roots takes 0.02 s that way, and 0.7 s as a running total. Adding 1/3 to √2 10,000
times takes 0.55 s, and 40,000 times takes 15 s and 1.4 GB. No expression is refused for its size or
its depth, so a far deeper one runs out of memory or stack.

## What's proved
With finite inputs, the proofs are about the true value. For an endless input, they hold for every
fraction that begins with enough of its terms. Those fractions close in on the true value, but the
prover doesn't check that last step.

Which input is read next (core/choice.stet) is only tested, and so is the rule that none which
matters is left unread. `stet prove` checks all the claims below.

**Numbers** (confrac.stet, whose claims use the definitions in meaning.stet)
- A whole number, a ratio or a finite list has the value that you asked for.
- A repeating list, a pattern or a rule stands for every fraction that begins with its terms.
- A square root is exact, or stands for every fraction that's near enough to the root.
- Each of those calls fails just when its arguments are invalid.
- The four operations follow the schoolbook rules.

**Steps,** for any expression, and any run of steps and work limits (proved.stet, expansion.stet)
- Every term that's given is the value's next term, so none is ever taken back.
- The bounds contain the value. They're only `:unbounded` while the terms read allow a division by
  zero or set no limit on one side. A step that gives a term always has bounds.
- The ratio is the value of the terms so far, in lowest terms, and closer than the one before.
- A step only says `:finished` when no terms are left.
- A division by zero never gives a term, a ratio or bounds. A number that has a value never fails
  with `DivisionByZero`.
- A step reads no more input terms than its work limit, and is only unsettled when it has read that
  many. `terms_read` counts them all.
- A step only reads, or is unsettled, while the input terms so far allow two different next terms
  or a division by zero. An input that's used twice counts as two unrelated ones, as in √2 - √2.
- If the inputs are fractions and finite lists, stepping with a work limit from 1 to 2^56 comes to
  an end. It gives the exact answer as its ratio and its bounds, or fails if it divides by zero.

**Limits** (confrac.stet, expansion.stet, with the ranges in core/limits.stet)
- A step or `best_ratio` fails with `InvalidLimit` just when a limit is out of range, and so does
  `best_train` if its stages and gears are allowed. They read no term then. Checking a limit never
  panics.

**Both `best_ratio` and `best_train`** (confrac.stet)
- A division by zero never gives an answer. A number that has a value never fails with
  `DivisionByZero`.
- Each term keeps to the work limit. They only fail with `Unsettled` when a term has used all of it,
  and the bounds in that failure contain the value.

**`best_ratio`** (confrac.stet, with the rules in core/limits.stet)
- Its answer is within the limits, and no ratio within them is closer or wins a tie.
- It's only unsettled if the bounds are `:unbounded`, or hold two values with different best ratios.

**`best_train`** (confrac.stet, with the rules in core/layout.stet)
- Its train has the stages that you asked for, in rising order, and can be built from your gears.
  No other such train is closer to the value or wins the tie.
- The train's ratio equals that of its gears, and the bounds on its error contain the true error.
  They're exact for finite inputs, and otherwise exact or at most 1/10^15 apart.
- It refuses just the requests that aren't allowed, and reads no term for them. Checking a request
  never panics.
- It's only unsettled if the bounds hold two values with different best trains, or are too wide for
  the error. For finite inputs, any bounds that aren't exact are too wide.

**`to_decimal`** (ratio.stet and bounds.stet, with the rules for the text in core/decimals.stet)
- Each decimal in the text has just the places that you asked for, at least one digit before them,
  and no needless zero or minus sign. It's less than one unit in its last place from its fraction.
- A ratio's decimal is the nearest, and a half goes away from zero.
- Bounds in decimals contain every value that the bounds do. They say `exactly` just when the value
  is exact and equals the decimal, and `unbounded` just when the bounds are.
- It fails just when the places are outside 0 to 1,000. Checking them never panics.

That `to_decimal` reads no term and changes no answer needs no proof. It only looks at a ratio or
bounds, and those hold no input.

## What's checked at run time
The proofs cover the calls that return, and rely on the claims of `big`. These are checked on every
call, and would panic:
- A common factor that's taken out of a fraction does divide, and `big`'s whole square root is
  right.
- The denominators of a step's ratio and bounds have the right sign.
- Your rule's terms are at least 1.
- A request that's allowed has some train, and the search's numbers fit their types.

Running out of stack on a very deep expression, or out of memory, isn't ruled out.

## What's only tested
Most of these are compared with schoolbook fractions on generated expressions (tests/model.tests),
and trains with a model that tries every one (tests/train_model.tests). `stet test --scripts` runs
all the tests.
- With endless inputs, the bounds close in and never widen.
- They close in about as fast as if every input were read in turn (tests/reading.tests).
- A term, an exact value or a division by zero that reading in turn would show is found too, either
  way round (tests/in_turn.tests).
- Once a factor is known to be zero, the product reads only the inputs of its divisors
  (core/node.tests).
- Long running totals of ratios, and long runs of steps through one number, take under ten seconds
  (test/totals_with_known_answers.stet, test/totals_against_fractions.stet,
  test/long_expansions.stet).
- Resuming in small steps gives what one large step does.
- The bounds' ends, a train's ratio and a `Ratio` that you make are in lowest terms.
- `best_ratio` comes to an end, and reads at most twice what its answer needs.
- `best_train` comes to an end, a large work limit costs it little, and its largest requests take
  under ten seconds (test/largest_trains.stet).
- The default work limit is 1,000, and a rule is only asked for the terms that are read.
- `to_decimal` gives its answer without a panic, even for a ratio of 100,000 digits
  (tests/decimal_model.tests, test/largest_decimals.stet).
- A call fails with the right case of `InvalidTerms`, `InvalidRequest`, `InvalidLimit` or
  `InvalidPlaces`, and each failure has the right message.
- `to_float` gives the nearest float, and ratios, bounds and trains print as the fractions shown
  above.
