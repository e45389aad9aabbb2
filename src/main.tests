// These tests run the real main on a simulated machine.
import csv
import random
import server/scenarios { CommandResult, read_file, run_command, write_file }
import ./end_to_end/helpers {
  failure, no_marks, replace_in_file, star_and_dawn, with_sample, with_trial,
}
import ./plain
import ./samples { Sample }

const example = embed "../example/"

// Runs a test's commands on a machine whose working folder has a copy of the example.
pub fn with_example(scene: fn()) { scenarios.run(main, autostart: false, files: example, scene) }

test "pairs lists every pair of the example" with scenarios {
  expected = """
    rank,parent,partner,expected,spread,best,potential,status
    1,Night Velvet,Late Gold,47.00,10.44,64,116,possible
    2,Early Ember,Night Velvet,44.50,7.76,57,114,possible
    3,Ivory Bell,Late Gold,42.00,12.12,65,110,possible
    4,Early Ember,Red Lantern,36.50,9.07,53,106,possible
    5,Ivory Bell,Night Velvet,47.00,10.49,65,102,possible
    6,Ivory Bell,Red Lantern,39.00,11.49,61,102,incompatible
    7,Early Ember,Ivory Bell,39.50,9.91,58,98,possible
    8,Red Lantern,Late Gold,39.00,11.45,60,88,possible
    9,Red Lantern,Night Velvet,44.00,9.70,60,84,possible
    10,Early Ember,Late Gold,39.50,9.86,57,82,pollen expires

    """
  with_example(() => {
    expect run_command("pairs .") == CommandResult { stdout: expected }
  })
}

test "pairs follows the weights and the criterion, and shows a lack of blooms" with scenarios {
  with_example(() => {
    replace_in_file("parents.csv", "04-27,2", "04-27,0")
    expect run_command("pairs . -w color=2 --rank-by upside").stdout.lines()[1]
      == "1,Red Lantern,Night Velvet,81.50,19.09,114,148,no blooms"
  })
}

test "a name can't break the table, or run as a formula" with scenarios {
  with_example(() => {
    for name in ["parents.csv", "genotypes.csv"] { replace_in_file(name, "Late Gold", `"=A1,b"`) }
    expect run_command("pairs .").stdout.contains(`"'=A1,b"`)
  })
}

test "each kind of failure has its message and exit code" with scenarios {
  with_example(() => {
    expect run_command("pairs x") == failure(2, `"x/parents.csv": no such file or folder`)
    expect run_command("pairs . -w color=1 -w color=2")
      == failure(2, "--weight names a trait twice (see --help)")

    replace_in_file("parents.csv", "Late Gold", "Late\u{1b}Gold")
    expect run_command("pairs .") == failure(
      1,
      `parents.csv, line 6: parent is "Late\x1bGold", but should be a name, with no control characters`,
    )
  })
}

test "plan prints the example's crosses, pollen calendar and segments" with scenarios {
  expected = """
    3 crosses from 10 pairs, ranked by potential

    Cross  Seed parent   Pollen parent  Pollinate   Expected  Spread  Best  Potential
        1  Late Gold     Night Velvet   2027-05-04     47.00   10.44    64        116
        2  Night Velvet  Early Ember    2027-04-26     44.50    7.76    57        114
        3  Red Lantern   Early Ember    2027-04-15     36.50    9.07    53        106

    Collect     Pollen parent  Cross  Use         Storage
    2027-04-08  Early Ember        2  2027-04-26  18 of 21 days
    2027-04-08  Early Ember        3  2027-04-15  7 of 21 days
    2027-05-04  Night Velvet       1  2027-05-04  fresh

    Complementary segments
    1. Late Gold x Night Velvet
       Late Gold is better by 26 at 2 segments: 1b (B) +16, 2a (B) +10
       Night Velvet is better by 26 at 2 segments: 4a (B) +14, 1a (B) +12
    2. Night Velvet x Early Ember
       Night Velvet is better by 32 at 3 segments: 4a (B) +14, 1a (B) +12, 3b (B) +6
       Early Ember is better by 25 at 2 segments: 1b (B) +16, 3a (B) +9
    3. Red Lantern x Early Ember
       Red Lantern is better by 28 at 3 segments: 1a (B) +12, 2a (B) +10, 3b (B) +6
       Early Ember is better by 25 at 2 segments: 1b (B) +16, 3a (B) +9

    """
  with_example(() => {
    expect run_command("plan .") == CommandResult { stdout: expected }
  })
}

test "plan follows the limit and the criterion" with scenarios {
  with_example(() => {
    lines = run_command("plan . -n 1 --rank-by best").stdout.lines().map(line => Text(line))
    expect lines[0] == "1 cross from 10 pairs, ranked by best"
    expect lines[3].starts_with("    1  Night Velvet  Ivory Bell ") and lines[4].is_empty()
  })
}

test "--per-parent takes and refuses the same values as --crosses" with scenarios {
  value = each("0", "+1", "72057594037927936", "72057594037927937", "-1", "1.5", "many", `""`, "")
  with_example(() => {
    (capped, limited) =
      (run_command("plan . --per-parent {value}"), run_command("plan . --crosses {value}"))
    expect capped.exit_code == limited.exit_code
    expect capped.stderr == limited.stderr.replace("--crosses", "--per-parent")
  })
}

test "a season with no parents has an empty plan" with scenarios {
  with_example(() => {
    for name in ["parents.csv", "genotypes.csv", "incompatible.csv"] {
      write_file(name, (read_file(name) else panic("the example has that file")).cut('\n').0)
    }

    expect run_command("plan .")
      == CommandResult { stdout: "0 crosses from 0 pairs, ranked by potential\n" }
  })
}

test "a plan names five segments for each parent, and counts the rest" with scenarios {
  with_example(() => {
    replace_in_file("genotypes.csv", "Night Velvet,A/B,A/A,A/A,A/A", "Night Velvet,B/B,B/B,B/B,B/B")
    replace_in_file(
      "genotypes.csv",
      "Late Gold,A/A,A/B,B/B,A/A,A/B",
      "Late Gold,A/A,A/A,A/A,A/A,A/A",
    )
    replace_in_file("parents.csv", "05-08,2", "05-08,4")
    expect run_command("plan .").stdout.contains("""
         Late Gold is better at no segment
         Night Velvet is better by 67 at 6 segments: 1b (B) +16, 4a (B) +14, 1a (B) +12, 2a (B) +10, 3a (B) +9, and 1 more
      """)
  })
}

test "explain describes any pair" with scenarios {
  expected = """
    Expected 42.00, spread 12.12, best 65, potential 110
    Collect pollen from Ivory Bell on 2027-04-22, and pollinate Late Gold on 2027-05-04.

    Ivory Bell is better by 23 at 2 segments
    Segment  Version  Margin
    4a       B           +14
    3a       B            +9

    Late Gold is better by 22 at 2 segments
    Segment  Version  Margin
    1b       B           +16
    3b       B            +6

    """
  with_example(() => {
    expect run_command(`explain . "Ivory Bell" "Late Gold"`) == CommandResult { stdout: expected }
  })
}

test "explain says so if a parent is better nowhere" with scenarios {
  with_example(() => {
    expect run_command(`explain . "Ivory Bell" "Late Gold" -w color=0 -w virus_resistance=0`).stdout
      .ends_with("\n\nIvory Bell is better at no segment\n\nLate Gold is better at no segment\n")
  })
}

test "explain needs two of the season's parents" with scenarios {
  with_example(() => {
    expect run_command(`explain . "Late Gold" Nobody`)
      == failure(2, `"Nobody" isn't in parents.csv`)
    expect run_command(`explain . "Late Gold" "Late Gold"`)
      == failure(2, "name two different parents")
  })
}

test "spaces around a name on the command line make no difference" with scenarios {
  command = each(
    `explain . "<Ivory Bell>" "Late Gold"`,
    `explain . "Ivory Bell" "<Late Gold>"`,
    `explain . "<Late Gold>" "Late Gold"`,
    `pairs . -w "<color>=2"`,
    `pairs . -w "<color>=2" -w color=3`,
  )

  (before, after) = each((" ", ""), ("", "  "))
  with_example(() => {
    expect run_command(command.replace("<", before).replace(">", after))
      == run_command(command.replace("<", "").replace(">", ""))
  })
}

test "a damaged file is either read or refused with one line" (
  file: u8,
  position: u16,
  new_byte: u8?,
) with scenarios {
  (name, original) = example[file % example.size]
  var damaged = copy original
  at = Int(position) % damaged.size
  if new_byte is some(byte) { damaged[at] = byte } else { damaged.truncate(at) }

  with_example(() => {
    write_file(name, damaged)
    outcome = run_command("plan .")
    if outcome.exit_code == 0 {
      expect outcome.stderr == "" and outcome.stdout.contains("from 10 pairs")
    } else {
      expect outcome.exit_code == if damaged.utf8() is none { 2 } else { 1 }
      expect outcome.stdout == "" and outcome.stderr.lines().size == 1
    }
  })
}

test "plan prints what the plain version does" (
  seed: u64,
  criterion: Criterion,
  limit: u8?,
  cap: u8?,
  has_days_off: Bool,
) with scenarios {
  var sample = Sample.of(seed, samples.any_shape(seed, 40))
  given = if has_days_off { samples.any_days_off(seed) } else { [] }
  sample.season.days_off = DaysOff.of(given)
  limits = Limits { crosses: limit.map(n => Size(n)), per_parent: cap.map(n => Size(n % 8)) }
  var options = "--rank-by {criterion.name}"
  if limits.crosses is some(most) { options += " --crosses {most}" }
  if limits.per_parent is some(most) { options += " --per-parent {most}" }
  for day in given { options += " --day-off {day}" }
  with_sample(sample, () => {
    expect run_command("plan . {options}")
      == CommandResult { stdout: plain.plan_output(sample, criterion, limits) }
  })
}

test "pairs prints what the plain version does" (seed: u64, criterion: Criterion) with scenarios {
  sample = Sample.of(seed, samples.any_shape(seed, 20))
  with_sample(sample, () => {
    expect run_command("pairs . --rank-by {criterion.name}")
      == CommandResult { stdout: plain.pairs_output(sample, criterion) }
  })
}

const name_pieces = [
  "'",
  "'",
  "'",
  `"`,
  ",",
  ";",
  "=",
  "@",
  "+",
  "-",
  "＝",
  " ",
  "14",
  "true",
  "Gold",
  "é",
]

// With 17 parents, some rows come after the first 99, and so are written by other code.
test "a name reads back from pairs, with a ' added only where a formula could run" (seed: u64)
    with scenarios {
  var rng = random.new(seed), names = Set<Text>()
  while names.size < 17 {
    pieces = List.filled_by(1 + rng.below(5), _ => name_pieces[rng.below(name_pieces.size)])
    name = pieces.join("").repeat(if rng.chance(0.1) { 20 } else { 1 })
    if not name.is_blank() { names.add(name.trim()) }
  }

  var sample = Sample.of(seed, samples.Shape { parents: names.size })
  for index, name in names.keys() { sample.season.parents[index].name = name }
  expected = names.map(name => plain.guarded(name))
  with_sample(sample, () => {
    printed = run_command("pairs .").stdout
    rows = csv.rows(printed, ',')
    for rank, pair in plain.ranking(sample, :potential) {
      expect rows[rank + 1][1..3] == [expected[pair.first], expected[pair.second]]
    }

    expect printed == plain.pairs_output(sample, :potential)
  })
}

test "empty rows change nothing, in any file or place" (seed: u64) with scenarios {
  var rng = random.new(seed)
  sample = Sample.of(seed, samples.any_shape(seed, 6))
  with_sample(sample, () => {
    for (name, _) in example {
      var lines = (read_file(name) else panic("it was written")).lines().map(line => Text(line))
      for _ in 0..rng.below(3) {
        cells = List.filled_by(1 + rng.below(6), _ => ["", " ", "\t", `""`][rng.below(4)])
        lines.insert(rng.below(lines.size + 1), cells.join(","))
      }

      write_file(name, lines.join("\n"))
    }

    expect run_command("pairs .")
      == CommandResult { stdout: plain.pairs_output(sample, :potential) }
  })
}

fn expect_every_command_to_refuse(message: Str) {
  for command in ["plan .", "pairs .", `explain . "Late Gold" "Night Velvet"`] {
    expect run_command(command) == failure(1, message)
  }
}

test "a stray quote in incompatible.csv is a mistake, in a heading or a note" with scenarios {
  (marks, line) = each(
    ("parent,partner,\"why\nLate Gold,Night Velvet,\"\nRed Lantern,Ivory Bell,\n", 1),
    ("parent,partner,why\nRed Lantern,Ivory Bell,\"\rLate Gold,Night Velvet,\"\n", 2),
    ("parent,partner,why\nRed Lantern,Ivory Bell,\"\nLate Gold,Night velvet,\"\n", 2),
  )

  with_example(() => {
    write_file("incompatible.csv", marks)
    expect_every_command_to_refuse(
      "incompatible.csv, line {line}: a cell has a line break, so check for a stray quote"
    )
  })
}

test "a second partner under an empty heading is a mistake" with scenarios {
  with_example(() => {
    write_file("incompatible.csv", "parent,partner,\nLate Gold,Red Lantern,Night Velvet\n")
    expect_every_command_to_refuse(
      `incompatible.csv, line 2: column 3 has "Night Velvet", but no heading`
    )
  })
}

test "a last_flower in the wrong year is a mistake" with scenarios {
  last_flower = each("2028-04-08", "2028-03-27", "9999-12-31")
  with_example(() => {
    replace_in_file("parents.csv", "2027-04-08", last_flower)
    expect_every_command_to_refuse(
      "parents.csv, line 2: last_flower is 365 days or more after first_flower, so check the year"
    )
  })
}

test "a pasted heading with another kind of hyphen is a mistake" with scenarios {
  (file, column) = each(("parents.csv", "sets_seed"), ("incompatible.csv", "one_way"))
  pasted = column.replace("_", each("\u{2011}", "\u{2010}"))
  with_example(() => {
    text = read_file(file) else panic("the example has that file")
    lines = text.lines()
    write_file(file, "{lines[0]},{pasted}\n{lines[1..].map(row => "{row},no\n").join("")}")
    expect_every_command_to_refuse(
      "{file}, line 1: the column \"{pasted}\" should be spelled \"{column}\""
    )
  })
}

test "pairs puts no second ' before a cultivar's name" with scenarios {
  parents = """
    parent,first_flower,last_flower,blooms,pollen_days
    'Seedling 14',2027-04-10,2027-04-18,1,7
    't Zand 2,2027-04-06,2027-04-16,1,7
    "Gold,@1",2027-04-12,2027-04-20,1,7

    """
  expected = """
    rank,parent,partner,expected,spread,best,potential,status
    1,"'Seedling 14'","'t Zand 2","14.00","10.77","28","56","possible"
    2,"'Seedling 14'","Gold,'@1","12.00","10.20","24","48","possible"
    3,"'t Zand 2","Gold,'@1","6.00","4.47","12","24","possible"

    """
  with_trial(parents, no_marks, () => {
    expect run_command("pairs .") == CommandResult { stdout: expected }
  })
}

test "a misspelled column of parents.csv is a mistake" with scenarios {
  parents = """
    parent,first_flower,last_flower,blooms,pollen_days,Sets Seed
    Star,2027-04-13,2027-04-20,1,10,no
    Dawn,2027-04-06,2027-04-16,1,7,yes

    """
  with_trial(parents, no_marks, () => {
    expect run_command("plan .")
      == failure(1, `parents.csv, line 1: the column "Sets Seed" should be spelled "sets_seed"`)
  })
}

test "so is one of incompatible.csv, whatever the command" with scenarios {
  command = each("pairs .", "plan .", "explain . Star Dawn")
  with_trial(star_and_dawn, "parent,partner,one-way\nStar,Dawn,yes\n", () => {
    expect run_command(command)
      == failure(1, `incompatible.csv, line 1: the column "one-way" should be spelled "one_way"`)
  })
}
