# Notes

## Rules that must always hold
1. No parent bears more crosses, or gives more pollen, than its blooms allow, or is in more crosses
   than `--per-parent`.
2. No cross runs in a direction that I ruled out, by a mark, `sets_seed` or a `pollen_per_bloom` of
   0. A mark that isn't `one_way` rules out both directions, whichever way round I wrote it.
3. Pollen is collected before it's used and is used within its storage life. On each day that I
   need a parent, it's in flower, and it isn't a day off.
4. The score of the best possible offspring is exactly what I'd get by hand, segment by segment.
5. A pair is only left out if it can't be crossed either way, or if crosses that rank above it took
   what it needed.
6. An entry in my files that can't be understood is reported, and never skipped or guessed at. So
   every row of incompatible.csv is obeyed, or the file is refused, and no quote or missing heading
   can hide a mark.
7. A name in `pairs` reads back exactly as in parents.csv, unless a spreadsheet could run it, or
   part of it, as a formula.

## Other rules
These are the ones that neither SPEC.md nor README.md gives.

### The plan
- Pairs that tie are ordered by expected value, and then by their parents' order in parents.csv.
- The usual seed parent is pollinated on its first day. If both parents open on the same day, it's
  the one that's listed first. A reversed cross gets fresh pollen, on the day that the later one
  opens.
- A cross that's been chosen is never turned round to make room for a later one.
- Both flowering dates are inclusive. Pollen with a life of 7 days can be used on the 7th day after
  it's collected, and with 0, only on the same day, with the collecting done first.
- A plan names each parent's five largest complementary segments, and counts the rest.
- A season with no possible cross has an empty plan, which isn't an error.

### Days off
- A day off has no spaces around it. Repeats, and dates outside the season, do no harm.
- Days off move a reversed cross too. With all seven weekdays off, the plan is empty.
- Pollen ages on days off as well, and which parent opens later still goes by parents.csv.

### Names
- Names are matched exactly, apart from spaces around them. They can't have control characters, and
  a version's can't have a slash.
- In `pairs`, a formula after a comma or a semicolon in a name gets a ' too, as in `Gold,'@1`. A '
  that's already there never gets another, so `=1` and `'=1` are printed alike.
- `pairs` has no byte-order mark, and a name such as 007 is left as it is, though Excel may change
  it.

### The files
- The files have to agree: every parent has one genotype row, every segment has one column, and no
  version is missing or unknown. To rest a parent for a season, give it 0 blooms.
- Columns and rows may be in any order. No two columns can have the same name, and a message
  numbers them from 1.
- Blank rows are passed over. A row that holds only a quoted line break is blank, in
  incompatible.csv too. Any other line break (LF or CR) in a cell of that file is reported on the
  line where its row begins.
- In parents.csv and incompatible.csv, a column with no heading is fine if it's empty throughout.
  There, a heading or a cell of spaces alone counts as empty, with tabs, no-break and zero-width
  spaces too. The other two files refuse any column with no heading.
- A heading that differs from one of its own file's optional columns only in letter case, and in
  what isn't a letter or digit of any script, is refused with the right spelling, even if the file
  has no rows, or has the right one too. A digit is a decimal one, so ² isn't.
- A flowering may run across New Year. The limit of 364 days applies even with 0 blooms.
- Two opposite one-way marks rule a pair out altogether.
- Marking a parent incompatible with itself is refused, as a likely slip for another pair.
- A season's file can't be a link to one outside its folder.
- A `--weight` for a trait that effects.csv lacks counts as a mistake in that file, and exits with
  1.
- An effect, a weight and a version's value each have to fit in 32 bits, and there can be up to
  10,000,000 segments. That keeps the scores within 64 bits.
