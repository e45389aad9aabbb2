# Reviews

## 2027-01-09, at commit 9da5345

Two bugs, both on unusual text. No wrong score or date, and no panic, was seen.

**What I tried**
- All that `plan`, `pairs` and `explain` print, against a separate calculation in Python, on 4,000
  random seasons of up to 130 parents. They had days off, roles, one-way marks, caps, ties, huge
  effects and counts, years 1 to 9999, odd names, and CSV in many layouts. Only bug 2 showed.
- About 1,100 seasons of 200 to 10,000 parents, for panics and time, with families, rare versions,
  few seed or pollen parents, and dense marks. The slowest took about 10 s. On 240 large ones,
  weekends off took about as long, except in a season with one segment, at 0.2 s against 0.1 s.
  200,000 segments are quick too.
- Wrong `--day-off` values, misspelled headers, stray quotes, links, a pipe, a full disk, and files
  that were empty, cut short, doubled or in UTF-16.

### Bugs
Each starts from a copy of example/.

**1. A stray quote in the header of incompatible.csv hides marks, and the plan crosses a marked
pair.** Here a heading's quote is left open, and a later note is a ditto mark:

    parent,partner,"why
    Late Gold,Night Velvet,"
    Red Lantern,Ivory Bell,

- Right: a mistake in incompatible.csv, with exit code 1. NOTES.md refuses a quoted cell of several
  lines in that file if two of its parts are parents' names, and SPEC.md says that a plan never has
  a marked pair. The same slip is refused if the quote opens in a row.
- Seen: `plan` gives no warning, and its first cross is Late Gold x Night Velvet. `explain` gives
  dates for that pair.

**2. `pairs` changes a name that's in single quotes and has a digit.** Rename Late Gold to
`'Seedling 14'`, quoted as cultivars are, in parents.csv and genotypes.csv.
- Right: `'Seedling 14'`, as `plan` prints it. NOTES.md only adds a ' to a name that would run as a
  formula, and this one wouldn't. `'Late Gold'` is left as it is.
- Seen: `1,Night Velvet,"''Seedling 14'",…`. That's no parent's name, so it doesn't match
  parents.csv. The scores are right.

### For the owner to decide
README.md or NOTES.md allows each of these, but they could hurt.
- **Ditto marks still hide a mark that has a typo.** Under the header `parent,partner,why`, the rows
  `Red Lantern,Ivory Bell,"` and `Late Gold,Night velvet,"` are accepted, and the first cross is
  Late Gold x Night Velvet. Without the ditto marks, the typo is reported. Should every note of
  several lines be refused?
- **Days off can drop the best cross without a word.** Let Late Gold flower from 2027-05-08 to
  2027-05-09, and take weekends off. The top cross goes, and the plan still has three, so it's easy
  to miss. This is the open question in NOTES.md.
- **An extra column of whole numbers in effects.csv changes the plan without a warning.** A
  `position` column of 200, 300, 400 and so on moved the example's first cross to third. README.md
  suggests a weight of 0, but a column of standard errors such as 0.4 is refused even then.
- **Other slips in an optional header are still ignored.** With `set_seed` or `sets_seed?` and `no`
  in every row, the example still gets three crosses. The ticket asks for no more than this.
- **Many ties take gigabytes.** With 20,000 parents and 6 segments, `plan --crosses 10` took 10 s
  and 4.6 GB.
- **A file that's a link out of its folder is refused** with advice about package.stet, which a
  breeder can't act on.

## 2027-01-09, a second review, at commit db1950e

The code is the same as above, and bugs 1 and 2 are still there. Three more were seen, all on rare
text. No wrong score or date, and no panic, was seen.

**What I tried,** where the first review didn't look
- `plan`, `pairs` and the segments of `explain`, against a separate calculation, on 443 larger
  seasons: up to 700 parents, 20,000 segments, 257 versions of a segment, and 20,000 marks. They had
  shuffled columns, families, and effects at the edges of the fast paths, and ran on 1 to 4 cores.
  70 ran under valgrind, which has no AVX-512. All matched.
- One spoiled byte in a large genotypes.csv, about 1,100 times. Each was reported with its line.
- The limit of 10,000,000 segments, with the largest effects, which took about 20 s and 4.3 GB. Its
  `expected`, `best` and `potential` were right. For time and panics alone: a plan for 100,000
  parents (11 s), clones, 2,000 versions of a segment, 2 million marks and 3,000 days off.
- genotypes.csv replaced or rewritten during 600 runs. Each gave the old plan, the new one or exit
  code 1, and never a mixture.
- Output that was stalled, non-blocking, appended or closed, odd folder names, links inside the
  folder, repeated options, and names in other scripts.

### Bugs
Each starts from a copy of example/.

**3. Ditto marks hide a mark if the line between them ends in a lone CR,** and the plan crosses a
marked pair. It takes a file of mixed line endings, as when a row is pasted from an old Mac file:

    printf 'parent,partner,why\nRed Lantern,Ivory Bell,"\rLate Gold,Night Velvet,"\n' \
      > incompatible.csv

- Right: a mistake in incompatible.csv, with exit code 1. NOTES.md refuses a quoted cell of several
  lines if two of its parts are parents' names, and a lone CR outside quotes is refused too.
- Seen: `plan` gives no warning, and its first cross is Late Gold x Night Velvet.

**4. A misspelled optional column is ignored if its hyphen isn't the ASCII one.** Add a column to
parents.csv with `no` in every row, and head it `sets‑seed`, with a no-break hyphen (U+2011) or
U+2010, as text pasted from a document may have.
- Right: a mistake that gives the spelling `sets_seed`, as for `sets-seed`. The ticket and NOTES.md
  refuse a header that differs only in hyphens, and a no-break space already counts as a space.
- Seen: three crosses and no warning, though no parent sets seed. `one‑way` is ignored too, so the
  row `Night Velvet,Late Gold,yes` rules out both directions, and the best cross is lost.

**5. `pairs` can put a ' in the middle of a name.** Rename Late Gold to `"Gold,@1"` in parents.csv
and genotypes.csv.
- Right: `Gold,@1`. NOTES.md only allows a ' before a name.
- Seen: `1,Night Velvet,"Gold,'@1",…`, which is no parent's name. The scores are right. Bug 2 is
  wider than it says, too: `'t Zand 2`, with just the one ', is printed as `''t Zand 2`.

### For the owner to decide
Each of these could hurt, though it may be deliberate.
- **A plan can leave many blooms unused, and doesn't say so.** The example's has three crosses, uses
  6 of the 10 blooms, and leaves out Ivory Bell. Five crosses would use all ten: Ivory Bell with
  Late Gold, Night Velvet and Early Ember, and Red Lantern with Early Ember and Night Velvet.
  NOTES.md allows this, since the best pair goes first. Should a plan list the blooms left over?
- **A wrong year is never questioned.** With Early Ember's `last_flower` typed as 2028-04-08, the
  plan has its pollen collected fresh on 2027-04-15 and 2027-04-26, after it has really finished.
  With Late Gold's dates left in 2026, the best cross goes without a word.
- **Filled cells under an empty heading are ignored** in parents.csv and incompatible.csv. Under
  `parent,partner,` the row `Late Gold,Red Lantern,Night Velvet` marks only the first partner, and
  the first cross is Late Gold x Night Velvet. The other two files refuse a column with no name.
- **One huge effect makes `pairs` take more memory than README.md says.** With 10,000 parents and
  2,000 segments, and -1,000,000,000 for one version, to rule it out, it took 18 s and 2.2 GB.
  That's 44 bytes a pair, against README.md's 12. With -1,000,000, it took 2.5 s and 0.6 GB.
- **A link to a file in the same folder is refused if it goes by way of `..`,** as
  `../season/new.csv` does, with the same advice about package.stet. A direct or absolute one
  works.
