# Notes

## Open questions
- **Does the work limit apply to finite inputs?** SPEC.md promises their exact answer, and also that
  terms are read only as needed. The limit applies: a long list of terms may take several steps to
  settle one term, and resuming always reaches the exact answer.
- **Which ratio does an unsettled step return?** The last one given, or none before the first term.
  A guess from the bounds could be better than the ratio after it, and ratios have to keep improving.
- **When is a term "certain"?** When the input terms read so far settle it, whatever terms follow.
  An input that's used twice counts as two, so √2 - √2 isn't known to be zero.
- **Should a zero divisor always be reported?** It may not be while another divisor can't be told
  from zero. With z = √2 × √2 - 2 and t = [0; 3], 1/z + 1/(t - t) stays unsettled and unbounded, but
  1/(t - t) + 1/z fails. Reading both sides in turn would find it, and spend more reads on other
  expressions with a divisor in doubt.
- **Should `best_ratio` answer from a limit on one side?** It goes by the bounds alone, so it never
  answers while they're `:unbounded`. One read shows that 1/[0; 2, 2, …] is above 1, and so 1/1 is
  the best with both limits at 1, but it takes a second. `Bounds` would need a case with one end.
- **How large may an expression be?** SPEC.md gives no size, and none is refused. A number that's
  used twice is copied, so a recurrence on earlier results grows exponentially, and a very deep
  expression runs out of memory or stack (README.md, Speed). Sharing those parts would take a
  different design, and a limit on size would refuse some work that can be done today.

## Rules that must always hold
1. A term that I'm given is the true next term of my number, so it's never taken back.
2. The bounds always contain the true value.
3. Finite inputs give the exact finite answer.
4. No input term is read once the next output term is certain.
5. A step stays within its work limit. If that isn't enough, it says so and gives its bounds, and I
   can resume it and lose nothing.
6. Each new ratio is in lowest terms, and closer to the true value than the one before.
7. A division by zero never gives me a term, a ratio or bounds.

## Other rules
- A list that ends in 1 is read in its shorter form, so [4, 2, 1] gives the terms 4, 3. A result
  never ends in 1 either, unless that's its only term.
- A negative number has a negative whole part and positive terms after it: -1/3 is [-1, 1, 2].
- A number made from a ratio is known exactly from the start, and costs none of the work limit.
- Stepping a finished expansion says `:finished` again, with the same ratio and bounds.
- A work limit of 0 reads nothing, and still gives a term that's already certain.
- Zero times a division by zero, and one over it, are still divisions by zero. So zero times a number
  reads nothing, except to see that the divisors in it aren't zero.
- In `best_ratio`, a tie goes to the smaller denominator, and then to the ratio nearer zero. The
  limit on the numerator ignores its sign.
