# Notes

## Open questions
None.

## Rules that must always hold
1. A term that I'm given is the true next term of my number, so it's never taken back.
2. The bounds always contain the true value.
3. Finite inputs give the exact finite answer.
4. No input term is read once the next output term is certain.
5. A step stays within its work limit. If that isn't enough, it says so and gives its bounds, and I
   can resume it and lose nothing.
6. Each new ratio is in lowest terms, and closer to the true value than the one before.
7. A division by zero never gives me a term, a ratio, bounds or a train.
8. A train that I'm given can be built from the gears that I allowed, and no other such train is
   closer to the true value or wins the tie.
9. A train's ratio is the ratio of its gears, and the bounds on its error contain the true error.
10. A decimal has just the places that I asked for, and is less than one unit in its last place from
    the fraction that it stands for.
11. Asking for decimals reads no term, and changes no answer.
12. If reading every input in turn would settle a term or show a division by zero, then resuming
    does too, whichever way round I write it.
13. Zero times a number reads only the inputs of its divisors.
14. A limit that's out of range is refused before any term is read, and never panics.

## Other rules
- The work limit applies to finite inputs too. A long list of terms may take several steps to settle
  one term, and resuming always reaches the exact answer.
- An unsettled step returns the last ratio that was given, or none before the first term.
- A term is certain when the input terms read so far settle it, whatever terms follow. An input
  that's used twice counts as two, so √2 - √2 isn't known to be zero.
- A divisor that's found to be zero fails even if what it divides has a divisor that can't be told
  from zero. With z = √2 - √2, (1 ÷ z) ÷ 0 is a division by zero.
- The order of the reads may depend on which way round an expression is written, and so may a step's
  bounds and its count of reads.
- `best_ratio` goes by the bounds alone, so it never answers while they're `:unbounded`, even if a
  limit on one side would settle it.
- No expression is refused for its size or its depth. A number that's used twice is copied, and a
  very deep expression runs out of memory or stack.
- A list that ends in 1 is read in its shorter form, so [4, 2, 1] gives the terms 4, 3. A result
  never ends in 1 either, unless that's its only term.
- A negative number has a negative whole part and positive terms after it: -1/3 is [-1, 1, 2].
- A number made from a ratio is known exactly from the start, and costs none of the work limit.
- The ends of a step's bounds are in lowest terms, as its ratio is.
- Stepping a finished expansion says `:finished` again, with the same ratio and bounds.
- A work limit of 0 reads nothing, and still gives a term that's already certain.
- Zero times a division by zero, and one over it, are still divisions by zero.
- Rule 13 starts once the zero is known. One that has to be read, such as the list [0], or a list
  minus itself, may have the other number read beside it until then.
- In `best_ratio`, a tie goes to the smaller denominator, and then to the ratio nearer zero. The
  limit on the numerator ignores its sign.
- A train has 1 to 3 stages, and each gear has 1 to 1,000 teeth. A range has at most 256 sizes,
  which may each be used any number of times. A box has at most 50 gears and at least two for each
  stage, and each may be used once. Any other request is refused before a term is read.
- A tie between trains goes to the fewest teeth in all, then to the smaller ratio, then to the
  smaller drivers, and then to the smaller driven gears, compared in rising order.
- A train's smallest driver meshes with its smallest driven gear, and so on upward.
- A train's error is its ratio minus the true value. It's exact with finite inputs, and otherwise
  exact or within bounds that are at most 1/10^15 apart. If a term uses up the work limit before the
  train and that error are both settled, the request fails as unsettled.
- So a train for finite inputs is unsettled until their exact value is reached, however close the
  bounds are. A part that's exact as soon as it's made, such as √4 or 0 × √2, counts as finite.
- A train for long finite inputs may be unsettled until I raise the work limit.
- A request for a train with several faults is refused for the first of these: the stages, a tooth
  count, the range's order or size, or the box's size, and then the work limit.
- A bad limit is refused even if the answer needs no reading, or is a division by zero.
- A train's ten seconds cover any stages and gears, and not the time that it takes to read a very
  long value.
- A decimal is a minus sign if it's below zero, a whole part of at least one digit, a point, and
  exactly the places asked for. With 0 places there's no point. If all its digits are zero, it has
  no minus sign.
- A ratio's decimal is the nearest, and a half goes away from zero.
- Rules 2 and 9 hold for bounds in decimals too. So the low end is rounded down and the high end up.
- An exact value that doesn't fit the places prints as `between` the decimals on either side of it.
- Places run from 0 to 1,000. Any other number fails, even for unbounded bounds, and never panics.
