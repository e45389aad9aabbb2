// Whether a pair can be crossed, as `pairs` and `explain` give it.
import server/scenarios { CommandResult, run_command, write_file }
import ../main { with_example }
import ./helpers { replace_in_file, with_season, with_trial }
import ./roles { one_sided, one_way_marks }

test "explain says why a pair can't be crossed" with scenarios {
  (pair, reason) = each(
    (`"Ivory Bell" "Red Lantern"`, "They're marked incompatible."),
    (
      `"Late Gold" "Early Ember"`,
      "The earlier one's pollen would expire before the other flowers.",
    ),
    (`"Early Ember" "Red Lantern"`, "Red Lantern has no blooms."),
  )

  with_example(() => {
    replace_in_file("parents.csv", "04-27,2", "04-27,0")
    expect run_command("explain . {pair}").stdout.lines()[1] == reason
  })
}

test "pairs says which work neither way" with scenarios {
  expected = """
    rank,parent,partner,expected,spread,best,potential,status
    1,Star,Dawn,14.00,10.77,28,56,possible
    2,Star,Flame,12.00,10.20,24,48,possible
    3,Star,Mist,11.00,10.05,22,44,neither way
    4,Star,Dusk,10.50,10.01,21,42,possible
    5,Dawn,Flame,6.00,4.47,12,24,neither way
    6,Dawn,Mist,5.00,4.12,10,20,possible
    7,Dawn,Dusk,4.50,4.03,9,18,pollen expires
    8,Flame,Mist,3.00,2.24,6,12,possible
    9,Flame,Dusk,2.50,2.06,5,10,pollen expires
    10,Mist,Dusk,1.50,1.12,3,6,incompatible

    """
  with_trial(one_sided, one_way_marks, () => {
    expect run_command("pairs .") == CommandResult { stdout: expected }
  })
}

test "explain says so if neither direction works" with scenarios {
  expected = """
    Expected 11.00, spread 10.05, best 22, potential 44
    Neither can bear seed from the other's pollen.

    Star is better by 20 at 1 segment
    Segment  Version  Margin
    1a       B           +20

    Mist is better by 2 at 1 segment
    Segment  Version  Margin
    4a       B            +2

    """
  with_trial(one_sided, one_way_marks, () => {
    expect run_command("explain . Star Mist") == CommandResult { stdout: expected }
  })
}

test "a lack of blooms comes before neither way" with scenarios {
  with_trial(one_sided.replace("04-09,3", "04-09,0"), one_way_marks, () => {
    expect run_command("explain . Star Mist").stdout.lines()[1] == "Mist has no blooms."
    expect run_command("pairs .").stdout.lines()[3] == "3,Star,Mist,11.00,10.05,22,44,no blooms"
  })
}

test "explain names the parent that has no blooms, even if neither sets seed" with scenarios {
  parents = """
    parent,first_flower,last_flower,blooms,pollen_days,sets_seed
    Early Ember,2027-03-28,2027-04-08,2,21,
    Ivory Bell,2027-04-10,2027-04-22,3,14,
    Red Lantern,2027-04-15,2027-04-27,2,14,
    Night Velvet,2027-04-26,2027-05-08,0,14,no
    Late Gold,2027-05-04,2027-05-15,1,10,no

    """
  expected = """
    Expected 47.00, spread 10.44, best 64, potential 116
    Night Velvet has no blooms.

    Late Gold is better by 26 at 2 segments
    Segment  Version  Margin
    1b       B           +16
    2a       B           +10

    Night Velvet is better by 26 at 2 segments
    Segment  Version  Margin
    4a       B           +14
    1a       B           +12

    """
  with_example(() => {
    write_file("parents.csv", parents)
    expect run_command(`explain . "Late Gold" "Night Velvet"`) == CommandResult { stdout: expected }
  })
}

// The first 99 rows are written by pair_table.stet, and the rest by quick_rows.stet.
test "pairs gives every status, both in its first 99 rows and after them" with scenarios {
  parents = """
    parent,first_flower,last_flower,blooms,pollen_days,sets_seed
    T1,2027-04-12,2027-04-17,0,5,
    T2,2027-04-17,2027-04-24,2,2,
    T3,2027-04-10,2027-04-13,2,2,
    T4,2027-04-10,2027-04-15,2,5,
    T5,2027-04-21,2027-04-25,1,2,
    T6,2027-04-05,2027-04-10,3,5,no
    T7,2027-04-14,2027-04-20,2,2,
    T8,2027-04-06,2027-04-12,2,5,no
    T9,2027-04-07,2027-04-13,1,5,
    T10,2027-04-15,2027-04-23,3,2,
    T11,2027-04-13,2027-04-20,3,2,
    T12,2027-04-05,2027-04-08,2,2,
    T13,2027-04-15,2027-04-20,2,2,no
    'Seedling 14',2027-04-14,2027-04-21,1,5,
    T15,2027-04-10,2027-04-15,3,2,
    T16,2027-04-16,2027-04-21,3,2,
    T17,2027-04-06,2027-04-09,0,2,no

    """
  genotypes = """
    parent,1a,2a
    T1,A/A,A/A
    T2,C/C,B/B
    T3,C/B,B/A
    T4,C/B,C/B
    T5,B/A,C/B
    T6,A/B,B/C
    T7,B/B,A/A
    T8,B/A,C/A
    T9,A/B,B/C
    T10,A/A,C/A
    T11,B/A,B/B
    T12,C/C,B/A
    T13,B/C,C/A
    'Seedling 14',A/B,B/C
    T15,A/B,A/B
    T16,A/B,A/A
    T17,C/A,C/A

    """
  effects = "segment,version,color\n1a,A,0\n1a,B,7\n1a,C,-5\n2a,A,0\n2a,B,4\n2a,C,-2\n"
  incompatible = """
    parent,partner,one_way
    T4,T10,
    T8,T15,
    T11,T2,
    'Seedling 14',T7,
    T16,T7,
    T16,T8,
    T2,T8,yes
    T7,T2,yes
    T7,T16,yes
    T8,'Seedling 14',yes
    'Seedling 14',T15,yes
    'Seedling 14',T16,yes

    """
  expected = """
    rank,parent,partner,expected,spread,best,potential,status
    1,T7,T11,14.50,3.50,18,22,possible
    2,T11,T15,13.00,5.34,22,22,possible
    3,T7,T15,12.50,4.03,18,22,possible
    4,T5,T11,12.00,5.79,22,22,possible
    5,T6,T11,12.00,5.79,22,22,possible
    6,T9,T11,12.00,5.79,22,22,possible
    7,T11,"'Seedling 14'","12.00","5.79","22","22","possible"
    8,T5,T7,11.50,4.61,18,22,possible
    9,T6,T7,11.50,4.61,18,22,possible
    10,T7,T9,11.50,4.61,18,22,possible
    11,T7,"'Seedling 14'","11.50","4.61","18","22","incompatible"
    12,T11,T16,11.00,4.95,18,22,possible
    13,T3,T11,10.50,7.23,22,22,possible
    14,T7,T16,10.50,3.50,14,14,incompatible
    15,T3,T7,10.00,6.32,18,22,possible
    16,T5,T15,10.00,6.12,22,22,pollen expires
    17,T6,T15,10.00,6.12,22,22,possible
    18,T8,T11,10.00,5.05,18,22,possible
    19,T9,T15,10.00,6.12,22,22,possible
    20,"'Seedling 14'","T15","10.00","6.12","22","22","possible"
    21,T4,T11,9.50,7.57,22,22,possible
    22,T7,T8,9.50,3.64,14,14,possible
    23,T4,T7,9.00,6.71,18,22,possible
    24,T5,T6,9.00,6.52,22,22,pollen expires
    25,T5,T9,9.00,6.52,22,22,pollen expires
    26,T5,"'Seedling 14'","9.00","6.52","22","22","possible"
    27,T6,T9,9.00,6.52,22,22,possible
    28,T6,"'Seedling 14'","9.00","6.52","22","22","possible"
    29,T9,"'Seedling 14'","9.00","6.52","22","22","possible"
    30,T15,T16,9.00,5.34,18,22,possible
    31,T3,T15,8.50,7.50,22,22,possible
    32,T5,T16,8.00,5.79,18,22,possible
    33,T6,T16,8.00,5.79,18,22,pollen expires
    34,T8,T15,8.00,5.43,18,22,incompatible
    35,T9,T16,8.00,5.79,18,22,possible
    36,"'Seedling 14'","T16","8.00","5.79","18","22","possible"
    37,T1,T11,7.50,3.50,11,22,no blooms
    38,T3,T5,7.50,7.83,22,22,pollen expires
    39,T3,T6,7.50,7.83,22,22,possible
    40,T3,T9,7.50,7.83,22,22,possible
    41,T3,"'Seedling 14'","7.50","7.83","22","22","possible"
    42,T4,T15,7.50,7.83,22,22,possible
    43,T11,T13,7.50,7.02,18,22,possible
    44,T1,T7,7.00,0.00,7,14,no blooms
    45,T5,T8,7.00,5.87,18,22,pollen expires
    46,T6,T8,7.00,5.87,18,22,neither way
    47,T7,T13,7.00,6.08,14,14,possible
    48,T8,T9,7.00,5.87,18,22,possible
    49,T8,"'Seedling 14'","7.00","5.87","18","22","possible"
    50,T2,T11,6.50,3.50,10,22,incompatible
    51,T3,T16,6.50,7.23,18,22,pollen expires
    52,T4,T5,6.50,8.14,22,22,pollen expires
    53,T4,T6,6.50,8.14,22,22,possible
    54,T4,T9,6.50,8.14,22,22,possible
    55,T4,"'Seedling 14'","6.50","8.14","22","22","possible"
    56,T10,T11,6.50,3.64,11,22,possible
    57,T2,T7,6.00,0.00,6,22,possible
    58,T7,T10,6.00,1.00,7,14,possible
    59,T8,T16,6.00,5.05,14,14,incompatible
    60,T1,T15,5.50,4.03,11,22,no blooms
    61,T3,T8,5.50,7.30,18,22,possible
    62,T4,T16,5.50,7.57,18,22,possible
    63,T13,T15,5.50,7.30,18,22,possible
    64,T3,T4,5.00,9.22,22,22,possible
    65,T1,T5,4.50,4.61,11,22,no blooms
    66,T1,T6,4.50,4.61,11,22,no blooms
    67,T1,T9,4.50,4.61,11,22,no blooms
    68,T1,"'Seedling 14'","4.50","4.61","11","22","no blooms"
    69,T2,T15,4.50,4.03,10,22,possible
    70,T4,T8,4.50,7.63,18,22,possible
    71,T5,T13,4.50,7.63,18,22,possible
    72,T6,T13,4.50,7.63,18,22,neither way
    73,T9,T13,4.50,7.63,18,22,neither way
    74,T10,T15,4.50,4.15,11,22,possible
    75,T11,T12,4.50,4.03,10,22,pollen expires
    76,T13,"'Seedling 14'","4.50","7.63","18","22","possible"
    77,T7,T12,4.00,2.00,6,22,pollen expires
    78,T11,T17,4.00,4.42,11,22,pollen expires
    79,T1,T16,3.50,3.50,7,14,no blooms
    80,T2,T5,3.50,4.61,10,22,possible
    81,T2,T6,3.50,4.61,10,22,pollen expires
    82,T2,T9,3.50,4.61,10,22,possible
    83,T2,"'Seedling 14'","3.50","4.61","10","22","possible"
    84,T5,T10,3.50,4.72,11,22,possible
    85,T6,T10,3.50,4.72,11,22,possible
    86,T7,T17,3.50,2.69,7,14,pollen expires
    87,T9,T10,3.50,4.72,11,22,possible
    88,T10,"'Seedling 14'","3.50","4.72","11","22","possible"
    89,T13,T16,3.50,7.02,14,14,possible
    90,T1,T3,3.00,6.32,11,22,no blooms
    91,T3,T13,3.00,8.77,18,22,neither way
    92,T1,T8,2.50,3.64,7,14,no blooms
    93,T2,T16,2.50,3.50,6,22,possible
    94,T8,T13,2.50,7.09,14,14,neither way
    95,T10,T16,2.50,3.64,7,14,possible
    96,T12,T15,2.50,4.50,10,22,possible
    97,T1,T4,2.00,6.71,11,22,no blooms
    98,T2,T3,2.00,6.32,10,22,pollen expires
    99,T3,T10,2.00,6.40,11,22,possible
    100,T4,T13,2.00,9.06,18,22,possible
    101,T15,T17,2.00,4.85,11,22,no blooms
    102,T2,T8,1.50,3.64,6,22,neither way
    103,T5,T12,1.50,5.02,10,22,pollen expires
    104,T6,T12,1.50,5.02,10,22,possible
    105,T8,T10,1.50,3.77,7,14,possible
    106,T9,T12,1.50,5.02,10,22,possible
    107,T12,"'Seedling 14'","1.50","5.02","10","22","pollen expires"
    108,T2,T4,1.00,6.71,10,22,possible
    109,T4,T10,1.00,6.78,11,22,incompatible
    110,T5,T17,1.00,5.34,11,22,pollen expires
    111,T6,T17,1.00,5.34,11,22,no blooms
    112,T9,T17,1.00,5.34,11,22,no blooms
    113,"'Seedling 14'","T17","1.00","5.34","11","22","pollen expires"
    114,T12,T16,0.50,4.03,6,22,pollen expires
    115,T1,T13,0.00,6.08,7,14,no blooms
    116,T3,T12,0.00,6.63,10,22,possible
    117,T16,T17,0.00,4.42,7,14,pollen expires
    118,T3,T17,"-0.50","6.87","11","22","no blooms"
    119,T8,T12,"-0.50","4.15","6","22","possible"
    120,T1,T2,"-1.00","0.00","-1","8","no blooms"
    121,T1,T10,"-1.00","1.00","0","0","no blooms"
    122,T2,T13,"-1.00","6.08","6","22","possible"
    123,T4,T12,"-1.00","7.00","10","22","possible"
    124,T8,T17,"-1.00","4.53","7","14","no blooms"
    125,T10,T13,"-1.00","6.16","7","14","possible"
    126,T4,T17,"-1.50","7.23","11","22","no blooms"
    127,T2,T10,"-2.00","1.00","-1","8","possible"
    128,T1,T12,"-3.00","2.00","-1","8","pollen expires"
    129,T12,T13,"-3.00","6.40","6","22","pollen expires"
    130,T1,T17,"-3.50","2.69","0","0","pollen expires"
    131,T13,T17,"-3.50","6.65","7","14","pollen expires"
    132,T2,T12,"-4.00","2.00","-2","-2","pollen expires"
    133,T10,T12,"-4.00","2.24","-1","8","pollen expires"
    134,T2,T17,"-4.50","2.69","-1","8","pollen expires"
    135,T10,T17,"-4.50","2.87","0","0","pollen expires"
    136,T12,T17,"-6.50","3.35","-1","8","no blooms"

    """
  with_season(parents, genotypes, effects, incompatible, () => {
    expect run_command("pairs . --rank-by expected") == CommandResult { stdout: expected }
  })
}
