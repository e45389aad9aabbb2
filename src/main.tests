// These tests run the real main on a simulated machine.
import server/scenarios { CommandResult, read_file, run_command, write_file }
import ./end_to_end/helpers { failure, replace_in_file, with_sample }
import ./plain
import ./samples { Sample }

pub const example = embed "../example/"

// Runs a test's commands on a machine whose working folder has a copy of the example.
pub fn with_example(scene: fn()) { scenarios.run(main, autostart: false, files: example, scene) }

test "pairs lists every pair of the example" with scenarios {
  expected = """
    rank,parent,partner,expected,spread,best,potential,status
    1,Night Velvet,Late Gold,47.00,10.44,64,116,possible
    2,Early Ember,Night Velvet,44.50,7.76,57,114,possible
    3,Ivory Bell,Late Gold,42.00,12.12,65,110,possible
    4,Early Ember,Red Lantern,36.50,9.07,53,106,possible
    5,Ivory Bell,Night Velvet,47.00,10.49,65,102,possible
    6,Ivory Bell,Red Lantern,39.00,11.49,61,102,incompatible
    7,Early Ember,Ivory Bell,39.50,9.91,58,98,possible
    8,Red Lantern,Late Gold,39.00,11.45,60,88,possible
    9,Red Lantern,Night Velvet,44.00,9.70,60,84,possible
    10,Early Ember,Late Gold,39.50,9.86,57,82,pollen expires

    """
  with_example(() => {
    expect run_command("pairs .") == CommandResult { stdout: expected }
  })
}

test "pairs follows the weights and the criterion, and shows a lack of blooms" with scenarios {
  with_example(() => {
    replace_in_file("parents.csv", "04-27,2", "04-27,0")
    expect run_command("pairs . -w color=2 --rank-by upside").stdout.lines()[1]
      == "1,Red Lantern,Night Velvet,81.50,19.09,114,148,no blooms"
  })
}

test "each kind of failure has its message and exit code" with scenarios {
  with_example(() => {
    expect run_command("pairs x") == failure(2, `"x/parents.csv": no such file or folder`)
    expect run_command("pairs . -w color=1 -w color=2")
      == failure(2, "--weight names a trait twice (see --help)")

    replace_in_file("parents.csv", "Late Gold", "Late\u{1b}Gold")
    expect run_command("pairs .") == failure(
      1,
      `parents.csv, line 6: parent is "Late\x1bGold", but should be a name, with no control characters`,
    )
  })
}

test "plan prints the example's crosses, pollen calendar and segments" with scenarios {
  expected = """
    3 crosses from 10 pairs, ranked by potential

    Cross  Seed parent   Pollen parent  Pollinate   Expected  Spread  Best  Potential
        1  Late Gold     Night Velvet   2027-05-04     47.00   10.44    64        116
        2  Night Velvet  Early Ember    2027-04-26     44.50    7.76    57        114
        3  Red Lantern   Early Ember    2027-04-15     36.50    9.07    53        106

    Collect     Pollen parent  Cross  Use         Storage
    2027-04-08  Early Ember        2  2027-04-26  18 of 21 days
    2027-04-08  Early Ember        3  2027-04-15  7 of 21 days
    2027-05-04  Night Velvet       1  2027-05-04  fresh

    Complementary segments
    1. Late Gold x Night Velvet
       Late Gold is better by 26 at 2 segments: 1b (B) +16, 2a (B) +10
       Night Velvet is better by 26 at 2 segments: 4a (B) +14, 1a (B) +12
    2. Night Velvet x Early Ember
       Night Velvet is better by 32 at 3 segments: 4a (B) +14, 1a (B) +12, 3b (B) +6
       Early Ember is better by 25 at 2 segments: 1b (B) +16, 3a (B) +9
    3. Red Lantern x Early Ember
       Red Lantern is better by 28 at 3 segments: 1a (B) +12, 2a (B) +10, 3b (B) +6
       Early Ember is better by 25 at 2 segments: 1b (B) +16, 3a (B) +9

    """
  with_example(() => {
    expect run_command("plan .") == CommandResult { stdout: expected }
  })
}

test "plan follows the limit and the criterion" with scenarios {
  with_example(() => {
    lines = run_command("plan . -n 1 --rank-by best").stdout.lines().map(line => Text(line))
    expect lines[0] == "1 cross from 10 pairs, ranked by best"
    expect lines[3].starts_with("    1  Night Velvet  Ivory Bell ") and lines[4].is_empty()
  })
}

test "--per-parent takes and refuses the same values as --crosses" with scenarios {
  value = each("0", "+1", "72057594037927936", "72057594037927937", "-1", "1.5", "many", `""`, "")
  with_example(() => {
    (capped, limited) =
      (run_command("plan . --per-parent {value}"), run_command("plan . --crosses {value}"))
    expect capped.exit_code == limited.exit_code
    expect capped.stderr == limited.stderr.replace("--crosses", "--per-parent")
  })
}

test "a season with no parents has an empty plan" with scenarios {
  with_example(() => {
    for name in ["parents.csv", "genotypes.csv", "incompatible.csv"] {
      write_file(name, (read_file(name) else panic("the example has that file")).cut('\n').0)
    }

    expect run_command("plan .")
      == CommandResult { stdout: "0 crosses from 0 pairs, ranked by potential\n" }
  })
}

test "a plan names five segments for each parent, and counts the rest" with scenarios {
  with_example(() => {
    replace_in_file("genotypes.csv", "Night Velvet,A/B,A/A,A/A,A/A", "Night Velvet,B/B,B/B,B/B,B/B")
    replace_in_file(
      "genotypes.csv",
      "Late Gold,A/A,A/B,B/B,A/A,A/B",
      "Late Gold,A/A,A/A,A/A,A/A,A/A",
    )
    replace_in_file("parents.csv", "05-08,2", "05-08,4")
    expect run_command("plan .").stdout.contains("""
         Late Gold is better at no segment
         Night Velvet is better by 67 at 6 segments: 1b (B) +16, 4a (B) +14, 1a (B) +12, 2a (B) +10, 3a (B) +9, and 1 more
      """)
  })
}

test "explain describes any pair" with scenarios {
  expected = """
    Expected 42.00, spread 12.12, best 65, potential 110
    Collect pollen from Ivory Bell on 2027-04-22, and pollinate Late Gold on 2027-05-04.

    Ivory Bell is better by 23 at 2 segments
    Segment  Version  Margin
    4a       B           +14
    3a       B            +9

    Late Gold is better by 22 at 2 segments
    Segment  Version  Margin
    1b       B           +16
    3b       B            +6

    """
  with_example(() => {
    expect run_command(`explain . "Ivory Bell" "Late Gold"`) == CommandResult { stdout: expected }
  })
}

test "explain says so if a parent is better nowhere" with scenarios {
  with_example(() => {
    expect run_command(`explain . "Ivory Bell" "Late Gold" -w color=0 -w virus_resistance=0`).stdout
      .ends_with("\n\nIvory Bell is better at no segment\n\nLate Gold is better at no segment\n")
  })
}

test "explain needs two of the season's parents" with scenarios {
  with_example(() => {
    expect run_command(`explain . "Late Gold" Nobody`)
      == failure(2, `"Nobody" isn't in parents.csv`)
    expect run_command(`explain . "Late Gold" "Late Gold"`)
      == failure(2, "name two different parents")
  })
}

test "spaces around a name on the command line make no difference" with scenarios {
  command = each(
    `explain . "<Ivory Bell>" "Late Gold"`,
    `explain . "Ivory Bell" "<Late Gold>"`,
    `explain . "<Late Gold>" "Late Gold"`,
    `pairs . -w "<color>=2"`,
    `pairs . -w "<color>=2" -w color=3`,
  )

  (before, after) = each((" ", ""), ("", "  "))
  with_example(() => {
    expect run_command(command.replace("<", before).replace(">", after))
      == run_command(command.replace("<", "").replace(">", ""))
  })
}

test "plan prints what the plain version does" (
  seed: u64,
  criterion: Criterion,
  limit: u8?,
  cap: u8?,
  has_days_off: Bool,
) with scenarios {
  var sample = Sample.of(seed, samples.any_shape(seed, 40))
  given = if has_days_off { samples.any_days_off(seed) } else { [] }
  sample.season.days_off = DaysOff.of(given)
  limits = Limits { crosses: limit.map(n => Size(n)), per_parent: cap.map(n => Size(n % 8)) }
  var options = "--rank-by {criterion.name}"
  if limits.crosses is some(most) { options += " --crosses {most}" }
  if limits.per_parent is some(most) { options += " --per-parent {most}" }
  for day in given { options += " --day-off {day}" }
  with_sample(sample, () => {
    expect run_command("plan . {options}")
      == CommandResult { stdout: plain.plan_output(sample, criterion, limits) }
  })
}

test "pairs prints what the plain version does" (seed: u64, criterion: Criterion) with scenarios {
  sample = Sample.of(seed, samples.any_shape(seed, 20))
  with_sample(sample, () => {
    expect run_command("pairs . --rank-by {criterion.name}")
      == CommandResult { stdout: plain.pairs_output(sample, criterion) }
  })
}
