# Notes

## Open questions about the spec
- **What's the "best possible combination"?** Under independent segments, the best seedling is just
  the sum of what each parent can give, so it can't tell whether two parents complement each other.
  We report both that (`best`) and the best plant that later generations could reach (`potential`),
  and rank by `potential` unless asked otherwise.
- **Does giving pollen use up a bloom?** We assume so: a cross takes one bloom from each parent. A
  breeder who shares one bloom's pollen among several crosses could make more than we plan.
- **May pollen be used on the day that it's collected?** We assume so, with the collecting done
  first.
- **Can a pair be incompatible in just one direction?** We assume not: a mark rules out both.
- **What makes a plan good?** We take the best pair that can still be made, again and again, since a
  breeder is after one outstanding seedling. Another plan may have more crosses or a higher total.
- **Is a spread that's a hundredth off good enough?** We assume so. It only happens to spreads in
  the hundreds of thousands or more, where it could swap two pairs that all but tie on upside.
- **Will there be over 10,000 parents with only a few segments?** We assume not. Most pairs then
  tie, and memory grows with the square of the parents, even for a short plan (see README.md).
- **Is every other column of effects.csv a trait?** We assume so. A column of positions or standard
  errors would be added to the values without a warning, unless it's given a weight of 0.
- **May a season's file be a link to one outside its folder?** We assume not, and refuse it. So
  seasons can't share one genotypes.csv by a symbolic link.
- **Should `pairs` suit Excel more than other programs?** We assume not. It has no byte-order mark,
  and leaves a name such as 007 or 3-4 as it is, so Excel may change those names and garble accents.

## Rules that must always hold
1. The plan never uses more of a parent's blooms than I have.
2. The plan never includes a pair that I marked incompatible, whichever way round I wrote it.
3. Pollen is collected before it's used and is used within its storage life, and each parent is in
   flower on the day that I need it.
4. The score of the best possible offspring is exactly what I'd get by hand, segment by segment.
5. A pair that I could have crossed is only left out in favor of pairs that rank above it.
6. An entry in my files that can't be understood is reported, and never skipped or guessed at.

## Other rules
- Pairs that tie are ordered by expected value, and then by their parents' order in parents.csv.
- A pair is crossed at most once, and a parent is never crossed with itself.
- The parent that opens later bears the seed, and is pollinated on its first day. If both open on
  the same day, it's the one that's listed first. Pollen is collected as late as it can be.
- Both flowering dates are inclusive. Pollen with a life of 7 days can be used on the 7th day after
  it's collected, and with 0, only on the same day.
- A plan names each parent's five largest complementary segments, and counts the rest.
- A season with no possible cross has an empty plan, which isn't an error.
- In `pairs`, the status is `incompatible`, `pollen expires`, `no blooms` or `possible`, whichever
  applies first. It doesn't say whether the plan has the pair. A name that a spreadsheet would run
  as a formula gets a ' before it.
- Names are matched exactly, apart from spaces around them. They can't have control characters, and
  a version's can't have a slash.
- Columns and rows may be in any order, and empty rows are passed over. Extra columns are ignored in
  parents.csv and incompatible.csv, but no two columns can have the same name.
- In incompatible.csv, a quoted cell of several lines is refused if two of its parts, between commas
  or line breaks, are parents' names. A stray quote has probably swallowed a row.
- The files have to agree: every parent has one genotype row, every segment has one column, and no
  version is missing or unknown. To rest a parent for a season, give it 0 blooms.
- A `--weight` for a trait that effects.csv lacks counts as a mistake in that file, and exits with
  1.
- Marking a parent incompatible with itself is refused, as a likely slip for another pair.
- An effect, a weight and a version's value each have to fit in 32 bits, and there can be up to
  10,000,000 segments. That keeps the scores within 64 bits.
