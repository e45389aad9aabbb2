// What `plan` prints. roles.tests and days_off.tests have more.
import server/scenarios { CommandResult, read_file, run_command, write_file }
import ../days_off { DaysOff }
import ../main { with_example }
import ../plain
import ../plan { Limits }
import ../ranking { Criterion }
import ../samples { Sample }
import ./helpers { no_marks, replace_in_file, with_sample, with_season }

test "plan prints the example's crosses, pollen calendar and segments" with scenarios {
  expected = """
    3 crosses from 10 pairs, ranked by potential

    Cross  Seed parent   Pollen parent  Pollinate   Expected  Spread  Best  Potential
        1  Late Gold     Night Velvet   2027-05-04     47.00   10.44    64        116
        2  Night Velvet  Early Ember    2027-04-26     44.50    7.76    57        114
        3  Red Lantern   Early Ember    2027-04-15     36.50    9.07    53        106

    Collect     Pollen parent  Cross  Use         Storage
    2027-04-08  Early Ember        2  2027-04-26  18 of 21 days
    2027-04-08  Early Ember        3  2027-04-15  7 of 21 days
    2027-05-04  Night Velvet       1  2027-05-04  fresh

    Complementary segments
    1. Late Gold x Night Velvet
       Late Gold is better by 26 at 2 segments: 1b (B) +16, 2a (B) +10
       Night Velvet is better by 26 at 2 segments: 4a (B) +14, 1a (B) +12
    2. Night Velvet x Early Ember
       Night Velvet is better by 32 at 3 segments: 4a (B) +14, 1a (B) +12, 3b (B) +6
       Early Ember is better by 25 at 2 segments: 1b (B) +16, 3a (B) +9
    3. Red Lantern x Early Ember
       Red Lantern is better by 28 at 3 segments: 1a (B) +12, 2a (B) +10, 3b (B) +6
       Early Ember is better by 25 at 2 segments: 1b (B) +16, 3a (B) +9

    """
  with_example(() => {
    expect run_command("plan .") == CommandResult { stdout: expected }
  })
}

test "plan follows the limit and the criterion" with scenarios {
  with_example(() => {
    lines = run_command("plan . -n 1 --rank-by best").stdout.lines().map(line => Text(line))
    expect lines[0] == "1 cross from 10 pairs, ranked by best"
    expect lines[3].starts_with("    1  Night Velvet  Ivory Bell ") and lines[4].is_empty()
  })
}

test "plan ranks by upside, with a weight for each trait, one of them negative" with scenarios {
  expected = """
    2 crosses from 10 pairs, ranked by upside

    Cross  Seed parent   Pollen parent  Pollinate   Expected  Spread  Best  Potential
        1  Night Velvet  Red Lantern    2027-04-26     68.50   19.45   102        118
        2  Late Gold     Red Lantern    2027-05-04     49.50   22.34    94        118

    Collect     Pollen parent  Cross  Use         Storage
    2027-04-26  Red Lantern        1  2027-04-26  fresh
    2027-04-27  Red Lantern        2  2027-05-04  7 of 14 days

    Complementary segments
    1. Night Velvet x Red Lantern
       Night Velvet is better at no segment
       Red Lantern is better by 16 at 2 segments: 2a (B) +11, 4a (A) +5
    2. Late Gold x Red Lantern
       Late Gold is better at no segment
       Red Lantern is better by 24 at 1 segment: 1a (B) +24

    """
  options = "--crosses 2 --rank-by upside --weight color=2 --weight virus_resistance=-1"
  with_example(() => {
    expect run_command("plan . {options}") == CommandResult { stdout: expected }
  })
}

test "ranked by best, the example's plan uses all ten blooms" with scenarios {
  expected = """
    5 crosses from 10 pairs, ranked by best

    Cross  Seed parent   Pollen parent  Pollinate   Expected  Spread  Best  Potential
        1  Night Velvet  Ivory Bell     2027-04-26     47.00   10.49    65        102
        2  Late Gold     Ivory Bell     2027-05-04     42.00   12.12    65        110
        3  Night Velvet  Red Lantern    2027-04-26     44.00    9.70    60         84
        4  Ivory Bell    Early Ember    2027-04-10     39.50    9.91    58         98
        5  Red Lantern   Early Ember    2027-04-15     36.50    9.07    53        106

    Collect     Pollen parent  Cross  Use         Storage
    2027-04-08  Early Ember        4  2027-04-10  2 of 21 days
    2027-04-08  Early Ember        5  2027-04-15  7 of 21 days
    2027-04-22  Ivory Bell         1  2027-04-26  4 of 14 days
    2027-04-22  Ivory Bell         2  2027-05-04  12 of 14 days
    2027-04-26  Red Lantern        3  2027-04-26  fresh

    Complementary segments
    1. Night Velvet x Ivory Bell
       Night Velvet is better by 18 at 2 segments: 1a (B) +12, 3b (B) +6
       Ivory Bell is better by 19 at 2 segments: 2a (B) +10, 3a (B) +9
    2. Late Gold x Ivory Bell
       Late Gold is better by 22 at 2 segments: 1b (B) +16, 3b (B) +6
       Ivory Bell is better by 23 at 2 segments: 4a (B) +14, 3a (B) +9
    3. Night Velvet x Red Lantern
       Night Velvet is better by 14 at 1 segment: 4a (B) +14
       Red Lantern is better by 10 at 1 segment: 2a (B) +10
    4. Ivory Bell x Early Ember
       Ivory Bell is better by 24 at 2 segments: 4a (B) +14, 2a (B) +10
       Early Ember is better by 16 at 1 segment: 1b (B) +16
    5. Red Lantern x Early Ember
       Red Lantern is better by 28 at 3 segments: 1a (B) +12, 2a (B) +10, 3b (B) +6
       Early Ember is better by 25 at 2 segments: 1b (B) +16, 3a (B) +9

    """
  with_example(() => {
    expect run_command("plan . --rank-by best") == CommandResult { stdout: expected }
  })
}

test "a season with no parents has an empty plan" with scenarios {
  with_example(() => {
    for name in ["parents.csv", "genotypes.csv", "incompatible.csv"] {
      write_file(name, (read_file(name) else panic("the example has that file")).cut('\n').0)
    }

    expect run_command("plan .")
      == CommandResult { stdout: "0 crosses from 0 pairs, ranked by potential\n" }
  })
}

test "a plan names five segments for each parent, and counts the rest" with scenarios {
  with_example(() => {
    replace_in_file("genotypes.csv", "Night Velvet,A/B,A/A,A/A,A/A", "Night Velvet,B/B,B/B,B/B,B/B")
    replace_in_file(
      "genotypes.csv",
      "Late Gold,A/A,A/B,B/B,A/A,A/B",
      "Late Gold,A/A,A/A,A/A,A/A,A/A",
    )
    replace_in_file("parents.csv", "05-08,2", "05-08,4")
    expect run_command("plan .").stdout.contains("""
         Late Gold is better at no segment
         Night Velvet is better by 67 at 6 segments: 1b (B) +16, 4a (B) +14, 1a (B) +12, 2a (B) +10, 3a (B) +9, and 1 more
      """)
  })
}

test "a plan names segments with equal margins in their order in effects.csv" with scenarios {
  parents = """
    parent,first_flower,last_flower,blooms,pollen_days
    Star,2027-04-10,2027-04-18,1,1
    Dawn,2027-04-02,2027-04-09,1,1

    """
  genotypes = """
    parent,1a,2a,3a,4a,5a,6a,7a
    Star,A/B,A/B,A/B,A/B,A/B,A/B,A/B
    Dawn,A/A,A/A,A/A,A/A,A/A,A/A,A/A

    """
  var effects = "segment,version,color\n"
  for at, value in [3, 9, 5, 9, 1, 5, 2] { effects += "{at + 1}a,A,0\n{at + 1}a,B,{value}\n" }
  expected = """
    1 cross from 1 pair, ranked by potential

    Cross  Seed parent  Pollen parent  Pollinate   Expected  Spread  Best  Potential
        1  Star         Dawn           2027-04-10     17.00    7.52    34         68

    Collect     Pollen parent  Cross  Use         Storage
    2027-04-09  Dawn               1  2027-04-10  1 of 1 day

    Complementary segments
    1. Star x Dawn
       Star is better by 34 at 7 segments: 2a (B) +9, 4a (B) +9, 3a (B) +5, 6a (B) +5, 1a (B) +3, and 2 more
       Dawn is better at no segment

    """
  with_season(parents, genotypes, effects, no_marks, () => {
    expect run_command("plan .") == CommandResult { stdout: expected }
  })
}

test "plan prints what the plain version does" (
  seed: u64,
  criterion: Criterion,
  limit: u8?,
  cap: u8?,
  has_days_off: Bool,
) with scenarios {
  var sample = Sample.of(seed, samples.any_shape(seed, 40))
  given = if has_days_off { samples.any_days_off(seed) } else { [] }
  sample.season.days_off = DaysOff.of(given)
  limits = Limits { crosses: limit.map(n => Size(n)), per_parent: cap.map(n => Size(n % 8)) }
  var options = "--rank-by {criterion.name}"
  if limits.crosses is some(most) { options += " --crosses {most}" }
  if limits.per_parent is some(most) { options += " --per-parent {most}" }
  for day in given { options += " --day-off {day}" }
  with_sample(sample, () => {
    expect run_command("plan . {options}")
      == CommandResult { stdout: plain.plan_output(sample, criterion, limits) }
  })
}
