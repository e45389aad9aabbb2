# Reviews

## 2027-01-09, at commit 9da5345

Two bugs, both on unusual text. No wrong score or date, and no panic, was seen.

**What I tried**
- All that `plan`, `pairs` and `explain` print, against a separate calculation in Python, on 4,000
  random seasons of up to 130 parents. They had days off, roles, one-way marks, caps, ties, huge
  effects and counts, years 1 to 9999, odd names, and CSV in many layouts. Only bug 2 showed.
- About 1,100 seasons of 200 to 10,000 parents, for panics and time, with families, rare versions,
  few seed or pollen parents, and dense marks. The slowest took about 10 s. On 240 large ones,
  weekends off took about as long, except in a season with one segment, at 0.2 s against 0.1 s.
  200,000 segments are quick too.
- Wrong `--day-off` values, misspelled headers, stray quotes, links, a pipe, a full disk, and files
  that were empty, cut short, doubled or in UTF-16.

### Bugs
Each starts from a copy of example/.

**1. A stray quote in the header of incompatible.csv hides marks, and the plan crosses a marked
pair.** Here a heading's quote is left open, and a later note is a ditto mark:

    parent,partner,"why
    Late Gold,Night Velvet,"
    Red Lantern,Ivory Bell,

- Right: a mistake in incompatible.csv, with exit code 1. NOTES.md refuses a quoted cell of several
  lines in that file if two of its parts are parents' names, and SPEC.md says that a plan never has
  a marked pair. The same slip is refused if the quote opens in a row.
- Seen: `plan` gives no warning, and its first cross is Late Gold x Night Velvet. `explain` gives
  dates for that pair.

**2. `pairs` changes a name that's in single quotes and has a digit.** Rename Late Gold to
`'Seedling 14'`, quoted as cultivars are, in parents.csv and genotypes.csv.
- Right: `'Seedling 14'`, as `plan` prints it. NOTES.md only adds a ' to a name that would run as a
  formula, and this one wouldn't. `'Late Gold'` is left as it is.
- Seen: `1,Night Velvet,"''Seedling 14'",…`. That's no parent's name, so it doesn't match
  parents.csv. The scores are right.

### For the owner to decide
README.md or NOTES.md allows each of these, but they could hurt.
- **Ditto marks still hide a mark that has a typo.** Under the header `parent,partner,why`, the rows
  `Red Lantern,Ivory Bell,"` and `Late Gold,Night velvet,"` are accepted, and the first cross is
  Late Gold x Night Velvet. Without the ditto marks, the typo is reported. Should every note of
  several lines be refused?
- **Days off can drop the best cross without a word.** Let Late Gold flower from 2027-05-08 to
  2027-05-09, and take weekends off. The top cross goes, and the plan still has three, so it's easy
  to miss. This is the open question in NOTES.md.
- **An extra column of whole numbers in effects.csv changes the plan without a warning.** A
  `position` column of 200, 300, 400 and so on moved the example's first cross to third. README.md
  suggests a weight of 0, but a column of standard errors such as 0.4 is refused even then.
- **Other slips in an optional header are still ignored.** With `set_seed` or `sets_seed?` and `no`
  in every row, the example still gets three crosses. The ticket asks for no more than this.
- **Many ties take gigabytes.** With 20,000 parents and 6 segments, `plan --crosses 10` took 10 s
  and 4.6 GB.
- **A file that's a link out of its folder is refused** with advice about package.stet, which a
  breeder can't act on.
