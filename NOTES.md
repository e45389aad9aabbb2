# Notes

## Open questions about the spec
- **Is a row of incompatible.csv blank if all that it holds is a quoted line break?** We assume so,
  and pass over it, since it can't hide a mark.

## Rules that must always hold
1. No parent bears more crosses, or gives more pollen, than its blooms allow, or is in more crosses
   than `--per-parent`.
2. No cross runs in a direction that I ruled out, by a mark, `sets_seed` or a `pollen_per_bloom` of
   0. A mark that isn't `one_way` rules out both directions, whichever way round I wrote it.
3. Pollen is collected before it's used and is used within its storage life, and each parent is in
   flower on the day that I need it.
4. The score of the best possible offspring is exactly what I'd get by hand, segment by segment.
5. A pair is only left out if it can't be crossed either way, or if crosses that rank above it took
   what it needed.
6. An entry in my files that can't be understood is reported, and never skipped or guessed at.
7. A season without `pollen_per_bloom`, `sets_seed` and `one_way`, planned without `--per-parent`,
   gets the same answers as it did before I had those, and as fast, apart from what rules 8
   to 11 change.
8. The plan never has me collect pollen or pollinate on a day off.
9. Without `--day-off`, every answer is as it was before I had that option, and as fast, except that
   a misspelled optional column, a flowering of a year or more and a filled cell with no heading are
   refused, and apart from what rules 10 and 11 change.
10. Every row of incompatible.csv is obeyed, or the file is refused. No quote or missing heading can
    hide a mark.
11. A name in `pairs` reads back exactly as in parents.csv, unless a spreadsheet could run it, or
    part of it, as a formula.

## Other rules
- Pairs that tie are ordered by expected value, and then by their parents' order in parents.csv.
- A pair is crossed at most once, and a parent is never crossed with itself.
- The usual direction is tried first: the parent that opens later bears the seed, and is pollinated
  on its first day. If both open on the same day, it's the one that's listed first. Pollen is
  collected as late as it can be.
- If that's ruled out, or either parent has nothing left for its role, the other parent bears the
  seed. It gets fresh pollen on the day that the later one opens, if it's still in flower then. A
  cross that's been chosen is never turned round to make room for a later one.
- A pollination that would fall on a `--day-off` moves to the next working day, in a reversed cross
  too, and its pollen is collected on the latest working day that it can be. Which parent opens
  later still goes by parents.csv, and pollen ages on days off as well.
- If a parent would then be out of flower, or the pollen too old, that cross can't be made, and its
  blooms go to other pairs. The plan doesn't say which pairs that cost. With all seven weekdays off,
  it's empty.
- A day off is a date, or a weekday's full English name in any letter case, with no spaces around
  it. Repeats, and dates outside the season, do no harm.
- The plan takes the best pair that can still be made, again and again. Another plan may have more
  crosses or a higher total.
- Both flowering dates are inclusive. Pollen with a life of 7 days can be used on the 7th day after
  it's collected, and with 0, only on the same day, with the collecting done first.
- A plan names each parent's five largest complementary segments, and counts the rest.
- A season with no possible cross has an empty plan, which isn't an error.
- `pairs` and `explain` judge a pair on its own, with nothing used yet and no days off. Its status
  is the first that applies of `incompatible` (marks rule out both directions), `pollen expires`,
  `no blooms`, `neither way` (each direction fails on a mark, `sets_seed`, a `pollen_per_bloom` of 0
  or its dates) and `possible`. For a possible pair, `explain` gives the first direction that works.
- In `pairs`, a name that a spreadsheet would run as a formula gets a ' before it. So does such a
  part of a name, after a comma or a semicolon, as in `Gold,'@1`. A ' that's already there never
  gets another, so `=1` and `'=1` are printed alike.
- `pairs` has no byte-order mark, and a name such as 007 is left as it is, though Excel may change
  it.
- Names are matched exactly, apart from spaces around them. They can't have control characters, and
  a version's can't have a slash.
- Columns and rows may be in any order, and empty rows are passed over. No two columns can have the
  same name.
- In parents.csv and incompatible.csv, a heading or a cell of spaces alone counts as empty, with
  tabs, no-break and zero-width spaces too. Columns are numbered from 1.
- An empty cell of `pollen_per_bloom`, `sets_seed` or `one_way` means the same as a missing column.
  `yes` and `no` may be in any letter case.
- A heading that differs from one of its own file's optional columns only in letter case, and in
  what isn't a letter or digit of any script, is a mistake, even if the file has no rows, or has the
  right one too. A digit is a decimal one, so ² isn't.
- Rows of incompatible.csv add up. Two opposite one-way rows rule a pair out altogether, and no row
  weakens another.
- A season's file can't be a link to one outside its folder.
- A line break in a cell of incompatible.csv is reported on the line where its row begins.
- The files have to agree: every parent has one genotype row, every segment has one column, and no
  version is missing or unknown. To rest a parent for a season, give it 0 blooms.
- A `--weight` for a trait that effects.csv lacks counts as a mistake in that file, and exits with
  1.
- Marking a parent incompatible with itself is refused, as a likely slip for another pair.
- An effect, a weight and a version's value each have to fit in 32 bits, and there can be up to
  10,000,000 segments. That keeps the scores within 64 bits.
