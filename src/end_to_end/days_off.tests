// Plans with --day-off.
import server/scenarios { CommandResult, run_command }
import ./helpers { failure, no_marks, printed_plan, star_and_dawn, with_trial }

test "--day-off takes only a date or a weekday" with scenarios {
  value = each("2027-02-30", "sun", `""`)
  with_trial(star_and_dawn, no_marks, () => {
    expect run_command("plan . --day-off {value}") == failure(
      2,
      "--day-off must be a date, like 2027-04-27, or a weekday, like sunday (see --help)",
    )
  })
}

test "pairs and explain don't take --day-off" with scenarios {
  command = each("pairs .", "explain . Star Dawn")
  with_trial(star_and_dawn, no_marks, () => {
    expect run_command("{command} --day-off sunday")
      == failure(2, "unknown option --day-off (see --help)")
  })
}

test "fresh pollen moves past a day off along with its pollination" with scenarios {
  expected = """
    1 cross from 1 pair, ranked by potential

    Cross  Seed parent  Pollen parent  Pollinate   Expected  Spread  Best  Potential
        1  Star         Dawn           2027-04-14     14.00   10.77    28         56

    Collect     Pollen parent  Cross  Use         Storage
    2027-04-14  Dawn               1  2027-04-14  fresh

    Complementary segments
    1. Star x Dawn
       Star is better by 20 at 1 segment: 1a (B) +20
       Dawn is better by 8 at 1 segment: 2a (B) +8

    """
  with_trial(star_and_dawn, no_marks, () => {
    expect run_command("plan . --day-off 2027-04-13") == CommandResult { stdout: expected }
  })
}

test "with weekends off, a collection moves back, and the calendar follows the new dates"
    with scenarios {
  parents = """
    parent,first_flower,last_flower,blooms,pollen_days
    Star,2027-04-17,2027-04-26,2,10
    Dawn,2027-04-02,2027-04-11,2,14
    Flame,2027-04-14,2027-04-22,2,9
    Dusk,2027-04-23,2027-04-30,1,5

    """
  expected = """
    3 crosses from 6 pairs, ranked by potential

    Cross  Seed parent  Pollen parent  Pollinate   Expected  Spread  Best  Potential
        1  Star         Dawn           2027-04-19     14.00   10.77    28         56
        2  Star         Flame          2027-04-19     12.00   10.20    24         48
        3  Flame        Dawn           2027-04-14      6.00    4.47    12         24

    Collect     Pollen parent  Cross  Use         Storage
    2027-04-09  Dawn               1  2027-04-19  10 of 14 days
    2027-04-09  Dawn               3  2027-04-14  5 of 14 days
    2027-04-19  Flame              2  2027-04-19  fresh

    Complementary segments
    1. Star x Dawn
       Star is better by 20 at 1 segment: 1a (B) +20
       Dawn is better by 8 at 1 segment: 2a (B) +8
    2. Star x Flame
       Star is better by 20 at 1 segment: 1a (B) +20
       Flame is better by 4 at 1 segment: 3a (B) +4
    3. Flame x Dawn
       Flame is better by 4 at 1 segment: 3a (B) +4
       Dawn is better by 8 at 1 segment: 2a (B) +8

    """
  with_trial(parents, no_marks, () => {
    expect run_command("plan . --day-off saturday --day-off sunday")
      == CommandResult { stdout: expected }
  })
}

test "storage counts days off too, and repeats and dates outside the season do no harm"
    with scenarios {
  parents = """
    parent,first_flower,last_flower,blooms,pollen_days
    Star,2027-04-10,2027-04-18,1,10
    Dawn,2027-04-02,2027-04-10,1,7

    """
  expected = """
    1 cross from 1 pair, ranked by potential

    Cross  Seed parent  Pollen parent  Pollinate   Expected  Spread  Best  Potential
        1  Star         Dawn           2027-04-13     14.00   10.77    28         56

    Collect     Pollen parent  Cross  Use         Storage
    2027-04-09  Dawn               1  2027-04-13  4 of 7 days

    Complementary segments
    1. Star x Dawn
       Star is better by 20 at 1 segment: 1a (B) +20
       Dawn is better by 8 at 1 segment: 2a (B) +8

    """
  options = "--day-off Saturday --day-off SUNDAY --day-off 2027-04-12"
    + " --day-off 2027-04-11 --day-off sunday --day-off 2026-12-25"
  with_trial(parents, no_marks, () => {
    expect run_command("plan . {options}") == CommandResult { stdout: expected }
  })
}

test "with days off, which parent opens later still goes by parents.csv" with scenarios {
  parents = """
    parent,first_flower,last_flower,blooms,pollen_days
    Star,2027-04-10,2027-04-18,1,10
    Dawn,2027-04-11,2027-04-20,1,7

    """
  expected = """
    1 cross from 1 pair, ranked by potential

    Cross  Seed parent  Pollen parent  Pollinate   Expected  Spread  Best  Potential
        1  Dawn         Star           2027-04-12     14.00   10.77    28         56

    Collect     Pollen parent  Cross  Use         Storage
    2027-04-12  Star               1  2027-04-12  fresh

    Complementary segments
    1. Dawn x Star
       Dawn is better by 8 at 1 segment: 2a (B) +8
       Star is better by 20 at 1 segment: 1a (B) +20

    """
  with_trial(parents, no_marks, () => {
    expect run_command("plan . --day-off saturday --day-off sunday")
      == CommandResult { stdout: expected }
  })
}

test "a reversed cross moves past days off, as the usual direction does" with scenarios {
  parents = """
    parent,first_flower,last_flower,blooms,pollen_days,pollen_per_bloom,sets_seed,seed set
    Star,2027-04-11,2027-04-20,1,10,6,no,good
    Dawn,2027-04-06,2027-04-16,1,7,6,,good
    Flame,2027-04-08,2027-04-19,1,7,6,,good
    Snow,2027-04-14,2027-04-22,1,7,6,,good

    """
  expected = """
    3 crosses from 6 pairs, ranked by potential

    Cross  Seed parent  Pollen parent  Pollinate   Expected  Spread  Best  Potential
        1  Dawn         Star           2027-04-12     14.00   10.77    28         56
        2  Flame        Star           2027-04-12     12.00   10.20    24         48
        3  Snow         Dawn           2027-04-14      5.00    4.12    10         20

    Collect     Pollen parent  Cross  Use         Storage
    2027-04-12  Star               1  2027-04-12  fresh
    2027-04-12  Star               2  2027-04-12  fresh
    2027-04-14  Dawn               3  2027-04-14  fresh

    Complementary segments
    1. Dawn x Star
       Dawn is better by 8 at 1 segment: 2a (B) +8
       Star is better by 20 at 1 segment: 1a (B) +20
    2. Flame x Star
       Flame is better by 4 at 1 segment: 3a (B) +4
       Star is better by 20 at 1 segment: 1a (B) +20
    3. Snow x Dawn
       Snow is better by 2 at 1 segment: 4a (B) +2
       Dawn is better by 8 at 1 segment: 2a (B) +8

    """
  with_trial(parents, no_marks, () => {
    expect run_command("plan . --per-parent 2 --day-off sunday --day-off 2027-04-08")
      == CommandResult { stdout: expected }
  })
}

test "a cross that days off rule out leaves its blooms for the next pair" with scenarios {
  // In turn, Dawn's pollen would be a day too old, and Dawn flowers only at the weekend.
  dawn = each("2027-04-06,2027-04-11,1,2", "2027-04-10,2027-04-11,1,9")
  parents = "parent,first_flower,last_flower,blooms,pollen_days\n"
    + "Star,2027-04-11,2027-04-20,1,10\nDawn,{dawn}\nFlame,2027-04-14,2027-04-22,1,9\n"
  with_trial(parents, no_marks, () => {
    expect printed_plan(run_command("plan .").stdout) == ["Star Dawn 2027-04-11 2027-04-11 28"]
    expect printed_plan(run_command("plan . --day-off saturday --day-off sunday").stdout)
      == ["Flame Star 2027-04-14 2027-04-14 24"]
  })
}

test "with every weekday off, the plan is empty" with scenarios {
  week = ["monday", "tuesday", "wednesday", "thursday", "friday", "saturday", "sunday"]
  with_trial(star_and_dawn.replace("2027-04-20", "2028-04-11"), no_marks, () => {
    expect run_command("plan . --day-off {week.join(" --day-off ")}")
      == CommandResult { stdout: "0 crosses from 1 pair, ranked by potential\n" }
  })
}
