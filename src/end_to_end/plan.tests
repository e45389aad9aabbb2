// What `plan` prints. roles.tests and days_off.tests have more.
import server/scenarios { CommandResult, read_file, run_command, write_file }
import ../days_off { DaysOff }
import ../main { with_example }
import ../plain
import ../plan { Limits }
import ../ranking { Criterion }
import ../samples { Sample }
import ./helpers { replace_in_file, with_sample }

test "plan prints the example's crosses, pollen calendar and segments" with scenarios {
  expected = """
    3 crosses from 10 pairs, ranked by potential

    Cross  Seed parent   Pollen parent  Pollinate   Expected  Spread  Best  Potential
        1  Late Gold     Night Velvet   2027-05-04     47.00   10.44    64        116
        2  Night Velvet  Early Ember    2027-04-26     44.50    7.76    57        114
        3  Red Lantern   Early Ember    2027-04-15     36.50    9.07    53        106

    Collect     Pollen parent  Cross  Use         Storage
    2027-04-08  Early Ember        2  2027-04-26  18 of 21 days
    2027-04-08  Early Ember        3  2027-04-15  7 of 21 days
    2027-05-04  Night Velvet       1  2027-05-04  fresh

    Complementary segments
    1. Late Gold x Night Velvet
       Late Gold is better by 26 at 2 segments: 1b (B) +16, 2a (B) +10
       Night Velvet is better by 26 at 2 segments: 4a (B) +14, 1a (B) +12
    2. Night Velvet x Early Ember
       Night Velvet is better by 32 at 3 segments: 4a (B) +14, 1a (B) +12, 3b (B) +6
       Early Ember is better by 25 at 2 segments: 1b (B) +16, 3a (B) +9
    3. Red Lantern x Early Ember
       Red Lantern is better by 28 at 3 segments: 1a (B) +12, 2a (B) +10, 3b (B) +6
       Early Ember is better by 25 at 2 segments: 1b (B) +16, 3a (B) +9

    """
  with_example(() => {
    expect run_command("plan .") == CommandResult { stdout: expected }
  })
}

test "plan follows the limit and the criterion" with scenarios {
  with_example(() => {
    lines = run_command("plan . -n 1 --rank-by best").stdout.lines().map(line => Text(line))
    expect lines[0] == "1 cross from 10 pairs, ranked by best"
    expect lines[3].starts_with("    1  Night Velvet  Ivory Bell ") and lines[4].is_empty()
  })
}

test "a season with no parents has an empty plan" with scenarios {
  with_example(() => {
    for name in ["parents.csv", "genotypes.csv", "incompatible.csv"] {
      write_file(name, (read_file(name) else panic("the example has that file")).cut('\n').0)
    }

    expect run_command("plan .")
      == CommandResult { stdout: "0 crosses from 0 pairs, ranked by potential\n" }
  })
}

test "a plan names five segments for each parent, and counts the rest" with scenarios {
  with_example(() => {
    replace_in_file("genotypes.csv", "Night Velvet,A/B,A/A,A/A,A/A", "Night Velvet,B/B,B/B,B/B,B/B")
    replace_in_file(
      "genotypes.csv",
      "Late Gold,A/A,A/B,B/B,A/A,A/B",
      "Late Gold,A/A,A/A,A/A,A/A,A/A",
    )
    replace_in_file("parents.csv", "05-08,2", "05-08,4")
    expect run_command("plan .").stdout.contains("""
         Late Gold is better at no segment
         Night Velvet is better by 67 at 6 segments: 1b (B) +16, 4a (B) +14, 1a (B) +12, 2a (B) +10, 3a (B) +9, and 1 more
      """)
  })
}

test "plan prints what the plain version does" (
  seed: u64,
  criterion: Criterion,
  limit: u8?,
  cap: u8?,
  has_days_off: Bool,
) with scenarios {
  var sample = Sample.of(seed, samples.any_shape(seed, 40))
  given = if has_days_off { samples.any_days_off(seed) } else { [] }
  sample.season.days_off = DaysOff.of(given)
  limits = Limits { crosses: limit.map(n => Size(n)), per_parent: cap.map(n => Size(n % 8)) }
  var options = "--rank-by {criterion.name}"
  if limits.crosses is some(most) { options += " --crosses {most}" }
  if limits.per_parent is some(most) { options += " --per-parent {most}" }
  for day in given { options += " --day-off {day}" }
  with_sample(sample, () => {
    expect run_command("plan . {options}")
      == CommandResult { stdout: plain.plan_output(sample, criterion, limits) }
  })
}
