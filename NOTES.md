# Notes

## Rules that must always hold
1. A term that I'm given is the true next term of my number, so it's never taken back.
2. The bounds always contain the true value.
3. Finite inputs give the exact finite answer.
4. No input term is read once the next output term is certain.
5. A step stays within its work limit. If that isn't enough, it says so and gives its bounds, and I
   can resume it and lose nothing.
6. Each new ratio is in lowest terms, and closer to the true value than the one before.
7. A division by zero never gives me a term, a ratio, bounds or a train.
8. A train that I'm given can be built from the gears that I allowed, and no other such train is
   closer to the true value or wins the tie.
9. A train's ratio is the ratio of its gears, and the bounds on its error contain the true error.
10. A decimal has just the places that I asked for, and is less than one unit in its last place from
    the fraction that it stands for.
11. Asking for decimals reads no term, and changes no answer.
12. If reading every input in turn would settle a term or show a division by zero, then resuming
    does too, whichever way round I write it.
13. Once a factor is known to be zero, the product reads only the inputs of its divisors. A zero
    that has to be read, such as the list [0], may have the other factor read beside it until then.
14. A limit that's out of range is refused before any term is read, and never panics.

## Other rules
These are the ones that neither SPEC.md nor README.md gives.

**Terms**
- A negative number has a negative whole part and positive terms after it: -1/3 is [-1, 1, 2].
- A list that ends in 1 is read in its shorter form, so [4, 2, 1] gives the terms 4, 3. A result
  never ends in 1 either, unless that's its only term.
- Zero times a division by zero, and one over it, are still divisions by zero.

**Steps**
- A finite list counts toward the work limit, so a long one may take several steps to settle one
  term. A number made from a ratio is known exactly from the start, and costs none of it.
- A work limit of 0 reads nothing, and still gives a term that's already certain.
- Stepping a finished expansion says `:finished` again, with the same ratio and bounds.
- The order of the reads may depend on which way round an expression is written, and so may a step's
  bounds and its count of reads.

**Best ratios, trains and decimals**
- `best_ratio` never answers while the bounds are `:unbounded`, even if a limit on one side would
  settle it.
- A train for finite inputs is unsettled until their exact value is reached, however close the
  bounds are, so long ones may need a larger work limit. A part that's exact as soon as it's made,
  such as √4 or 0 × √2, counts as finite.
- A request for a train with several faults is refused for the first of these: the stages, a tooth
  count, and then the range's order, the range's size or the box's size.
- The ten seconds that a train may take cover any stages and gears, and not the time that it takes
  to read a very long value.
- A decimal with 0 places has no point.
