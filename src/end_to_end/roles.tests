// Whole seasons that plan seed and pollen separately, with the answers that the breeder gave.
import server/scenarios { CommandResult, run_command }
import ./helpers { failure, no_marks, with_trial }

const shared_pollen = """
  parent,first_flower,last_flower,blooms,pollen_days,pollen_per_bloom
  Star,2027-04-10,2027-04-14,1,10,2
  Dawn,2027-04-02,2027-04-08,1,7,
  Flame,2027-04-12,2027-04-20,1,5,6
  Dusk,2027-04-20,2027-04-28,2,5,
  Snow,2027-04-13,2027-04-22,1,5,6

  """

test "one bloom bears a cross, and gives pollen for several" with scenarios {
  expected = """
    5 crosses from 10 pairs, ranked by potential

    Cross  Seed parent  Pollen parent  Pollinate   Expected  Spread  Best  Potential
        1  Star         Dawn           2027-04-10     14.00   10.77    28         56
        2  Flame        Star           2027-04-12     12.00   10.20    24         48
        3  Dusk         Star           2027-04-20     11.00   10.05    22         44
        4  Dusk         Flame          2027-04-20      3.00    2.24     6         12
        5  Snow         Flame          2027-04-13      2.50    2.06     5         10

    Collect     Pollen parent  Cross  Use         Storage
    2027-04-08  Dawn               1  2027-04-10  2 of 7 days
    2027-04-12  Star               2  2027-04-12  fresh
    2027-04-13  Flame              5  2027-04-13  fresh
    2027-04-14  Star               3  2027-04-20  6 of 10 days
    2027-04-20  Flame              4  2027-04-20  fresh

    Complementary segments
    1. Star x Dawn
       Star is better by 20 at 1 segment: 1a (B) +20
       Dawn is better by 8 at 1 segment: 2a (B) +8
    2. Flame x Star
       Flame is better by 4 at 1 segment: 3a (B) +4
       Star is better by 20 at 1 segment: 1a (B) +20
    3. Dusk x Star
       Dusk is better by 2 at 1 segment: 4a (B) +2
       Star is better by 20 at 1 segment: 1a (B) +20
    4. Dusk x Flame
       Dusk is better by 2 at 1 segment: 4a (B) +2
       Flame is better by 4 at 1 segment: 3a (B) +4
    5. Snow x Flame
       Snow is better by 1 at 1 segment: 5a (B) +1
       Flame is better by 4 at 1 segment: 3a (B) +4

    """
  with_trial(shared_pollen, no_marks, () => {
    expect run_command("plan .") == CommandResult { stdout: expected }
  })
}

test "--per-parent keeps a star from filling the plan" with scenarios {
  expected = """
    4 crosses from 10 pairs, ranked by potential

    Cross  Seed parent  Pollen parent  Pollinate   Expected  Spread  Best  Potential
        1  Star         Dawn           2027-04-10     14.00   10.77    28         56
        2  Flame        Star           2027-04-12     12.00   10.20    24         48
        3  Dusk         Flame          2027-04-20      3.00    2.24     6         12
        4  Dusk         Snow           2027-04-20      1.50    1.12     3          6

    Collect     Pollen parent  Cross  Use         Storage
    2027-04-08  Dawn               1  2027-04-10  2 of 7 days
    2027-04-12  Star               2  2027-04-12  fresh
    2027-04-20  Flame              3  2027-04-20  fresh
    2027-04-20  Snow               4  2027-04-20  fresh

    Complementary segments
    1. Star x Dawn
       Star is better by 20 at 1 segment: 1a (B) +20
       Dawn is better by 8 at 1 segment: 2a (B) +8
    2. Flame x Star
       Flame is better by 4 at 1 segment: 3a (B) +4
       Star is better by 20 at 1 segment: 1a (B) +20
    3. Dusk x Flame
       Dusk is better by 2 at 1 segment: 4a (B) +2
       Flame is better by 4 at 1 segment: 3a (B) +4
    4. Dusk x Snow
       Dusk is better by 2 at 1 segment: 4a (B) +2
       Snow is better by 1 at 1 segment: 5a (B) +1

    """
  with_trial(shared_pollen, no_marks, () => {
    expect run_command("plan . --per-parent 2") == CommandResult { stdout: expected }
  })
}

const one_bloom_each = """
  parent,first_flower,last_flower,blooms,pollen_days,pollen_per_bloom
  Star,2027-04-10,2027-04-18,1,10,6
  Dawn,2027-04-02,2027-04-12,1,7,6
  Flame,2027-04-04,2027-04-10,1,5,6
  Mist,2027-04-01,2027-04-09,1,9,6

  """

test "a cross is reversed once the later parent's pods are taken" with scenarios {
  expected = """
    4 crosses from 6 pairs, ranked by potential

    Cross  Seed parent  Pollen parent  Pollinate   Expected  Spread  Best  Potential
        1  Star         Dawn           2027-04-10     14.00   10.77    28         56
        2  Flame        Star           2027-04-10     12.00   10.20    24         48
        3  Dawn         Flame          2027-04-04      6.00    4.47    12         24
        4  Mist         Dawn           2027-04-02      5.00    4.12    10         20

    Collect     Pollen parent  Cross  Use         Storage
    2027-04-02  Dawn               4  2027-04-02  fresh
    2027-04-04  Flame              3  2027-04-04  fresh
    2027-04-10  Dawn               1  2027-04-10  fresh
    2027-04-10  Star               2  2027-04-10  fresh

    Complementary segments
    1. Star x Dawn
       Star is better by 20 at 1 segment: 1a (B) +20
       Dawn is better by 8 at 1 segment: 2a (B) +8
    2. Flame x Star
       Flame is better by 4 at 1 segment: 3a (B) +4
       Star is better by 20 at 1 segment: 1a (B) +20
    3. Dawn x Flame
       Dawn is better by 8 at 1 segment: 2a (B) +8
       Flame is better by 4 at 1 segment: 3a (B) +4
    4. Mist x Dawn
       Mist is better by 2 at 1 segment: 4a (B) +2
       Dawn is better by 8 at 1 segment: 2a (B) +8

    """
  with_trial(one_bloom_each, no_marks, () => {
    expect run_command("plan .") == CommandResult { stdout: expected }
  })
}

pub const one_sided = """
  parent,first_flower,last_flower,blooms,pollen_days,pollen_per_bloom,sets_seed
  Star,2027-04-10,2027-04-18,4,10,,No
  Dawn,2027-04-02,2027-04-12,2,7,0,yes
  Flame,2027-04-06,2027-04-14,3,5,,
  Mist,2027-04-01,2027-04-09,3,9,,
  Dusk,2027-04-20,2027-04-28,1,5,,

  """

pub const one_way_marks = """
  parent,partner,one_way
  Dusk,Mist,
  Star,Flame,yes
  Dawn,Flame,yes
  Flame,Mist,yes

  """

test "no cross runs in a direction that's ruled out" with scenarios {
  expected = """
    5 crosses from 10 pairs, ranked by potential

    Cross  Seed parent  Pollen parent  Pollinate   Expected  Spread  Best  Potential
        1  Dawn         Star           2027-04-10     14.00   10.77    28         56
        2  Flame        Star           2027-04-10     12.00   10.20    24         48
        3  Dusk         Star           2027-04-20     10.50   10.01    21         42
        4  Dawn         Mist           2027-04-02      5.00    4.12    10         20
        5  Mist         Flame          2027-04-06      3.00    2.24     6         12

    Collect     Pollen parent  Cross  Use         Storage
    2027-04-02  Mist               4  2027-04-02  fresh
    2027-04-06  Flame              5  2027-04-06  fresh
    2027-04-10  Star               1  2027-04-10  fresh
    2027-04-10  Star               2  2027-04-10  fresh
    2027-04-18  Star               3  2027-04-20  2 of 10 days

    Complementary segments
    1. Dawn x Star
       Dawn is better by 8 at 1 segment: 2a (B) +8
       Star is better by 20 at 1 segment: 1a (B) +20
    2. Flame x Star
       Flame is better by 4 at 1 segment: 3a (B) +4
       Star is better by 20 at 1 segment: 1a (B) +20
    3. Dusk x Star
       Dusk is better by 1 at 1 segment: 5a (B) +1
       Star is better by 20 at 1 segment: 1a (B) +20
    4. Dawn x Mist
       Dawn is better by 8 at 1 segment: 2a (B) +8
       Mist is better by 2 at 1 segment: 4a (B) +2
    5. Mist x Flame
       Mist is better by 2 at 1 segment: 4a (B) +2
       Flame is better by 4 at 1 segment: 3a (B) +4

    """
  with_trial(one_sided, one_way_marks, () => {
    expect run_command("plan .") == CommandResult { stdout: expected }
  })
}

test "explain gives the first direction that works" with scenarios {
  expected = """
    Expected 3.00, spread 2.24, best 6, potential 12
    Collect pollen from Flame on 2027-04-06, and pollinate Mist on 2027-04-06.

    Flame is better by 4 at 1 segment
    Segment  Version  Margin
    3a       B            +4

    Mist is better by 2 at 1 segment
    Segment  Version  Margin
    4a       B            +2

    """
  with_trial(one_sided, one_way_marks, () => {
    expect run_command("explain . Flame Mist") == CommandResult { stdout: expected }
  })
}

test "a one_way that isn't yes or no is a mistake" with scenarios {
  with_trial(one_sided, one_way_marks.replace("Mist,yes", "Mist,maybe"), () => {
    expect run_command("plan .")
      == failure(1, `incompatible.csv, line 5: one_way is "maybe", but should be yes or no`)
  })
}
