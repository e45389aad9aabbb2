# Notes

## Open questions about the spec
- **What's the "best possible combination"?** Under independent segments, the best seedling is just
  the sum of what each parent can give, so it can't tell whether two parents complement each other.
  We report both that (`best`) and the best plant that later generations could reach (`potential`),
  and rank by `potential` unless asked otherwise.
- **Does giving pollen use up a bloom?** We assume so: a cross takes one bloom from each parent. A
  breeder who shares one bloom's pollen among several crosses could make more than we plan.
- **May pollen be used on the day that it's collected?** We assume so, with the collecting done first.
- **Can a pair be incompatible in just one direction?** We assume not: a mark rules out both.
- **What makes a plan good?** We take the best pair that can still be made, again and again, since a
  breeder is after one outstanding seedling. Another plan may have more crosses or a higher total.

## Rules that must always hold
1. The plan never uses more of a parent's blooms than I have.
2. The plan never includes a pair that I marked incompatible, whichever way round I wrote it.
3. Pollen is collected before it's used and is used within its storage life, and each parent is in
   flower on the day that I need it.
4. The score of the best possible offspring is exactly what I'd get by hand, segment by segment.
5. A pair that I could have crossed is only left out in favor of pairs that rank above it.
6. A mistake in my files is reported, and never quietly changes the plan.
