# Notes

## Open questions
- **Does the work limit apply to finite inputs?** SPEC.md promises their exact answer, and also that
  terms are read only as needed. The limit applies: a long list of terms may take several steps to
  settle one term, and resuming always reaches the exact answer.
- **Which ratio does an unsettled step return?** The last one given, or none before the first term.
  A guess from the bounds could be better than the ratio after it, and ratios have to keep improving.

## Rules that must always hold
1. A term that I'm given is the true next term of my number, so it's never taken back.
2. The bounds always contain the true value.
3. Finite inputs give the exact finite answer.
4. No input term is read once the next output term is certain.
5. A step stays within its work limit. If that isn't enough, it says so and gives its bounds, and I
   can resume it and lose nothing.
6. Each new ratio is in lowest terms, and closer to the true value than the one before.
7. A division by zero never gives me a term, a ratio or bounds.
