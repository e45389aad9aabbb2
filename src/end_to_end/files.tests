// What the commands make of mistakes and oddities in the four files.
import random
import server/scenarios { CommandResult, read_file, run_command, write_file }
import ../main { example, with_example }
import ../plain
import ../samples { Sample }
import ./helpers { failure, no_marks, replace_in_file, star_and_dawn, with_sample, with_trial }

fn expect_every_command_to_refuse(message: Str) {
  for command in ["plan .", "pairs .", `explain . "Late Gold" "Night Velvet"`] {
    expect run_command(command) == failure(1, message)
  }
}

test "a damaged file is either read or refused with one line" (
  file: u8,
  position: u16,
  new_byte: u8?,
) with scenarios {
  (name, original) = example[file % example.size]
  var damaged = copy original
  at = Int(position) % damaged.size
  if new_byte is some(byte) { damaged[at] = byte } else { damaged.truncate(at) }

  with_example(() => {
    write_file(name, damaged)
    outcome = run_command("plan .")
    if outcome.exit_code == 0 {
      expect outcome.stderr == "" and outcome.stdout.contains("from 10 pairs")
    } else {
      expect outcome.exit_code == if damaged.utf8() is none { 2 } else { 1 }
      expect outcome.stdout == "" and outcome.stderr.lines().size == 1
    }
  })
}

test "empty rows change nothing, in any file or place" (seed: u64) with scenarios {
  var rng = random.new(seed)
  sample = Sample.of(seed, samples.any_shape(seed, 6))
  with_sample(sample, () => {
    for (name, _) in example {
      var lines = (read_file(name) else panic("it was written")).lines().map(line => Text(line))
      for _ in 0..rng.below(3) {
        cells = List.filled_by(1 + rng.below(6), _ => ["", " ", "\t", `""`][rng.below(4)])
        lines.insert(rng.below(lines.size + 1), cells.join(","))
      }

      write_file(name, lines.join("\n"))
    }

    expect run_command("pairs .")
      == CommandResult { stdout: plain.pairs_output(sample, :potential) }
  })
}

test "a last_flower in the wrong year is a mistake" with scenarios {
  last_flower = each("2028-04-08", "2028-03-27", "9999-12-31")
  with_example(() => {
    replace_in_file("parents.csv", "2027-04-08", last_flower)
    expect_every_command_to_refuse(
      "parents.csv, line 2: last_flower is 365 days or more after first_flower, so check the year"
    )
  })
}

test "a stray quote in incompatible.csv is a mistake, in a heading or a note" with scenarios {
  (marks, line) = each(
    ("parent,partner,\"why\nLate Gold,Night Velvet,\"\nRed Lantern,Ivory Bell,\n", 1),
    ("parent,partner,why\nRed Lantern,Ivory Bell,\"\rLate Gold,Night Velvet,\"\n", 2),
    ("parent,partner,why\nRed Lantern,Ivory Bell,\"\nLate Gold,Night velvet,\"\n", 2),
  )

  with_example(() => {
    write_file("incompatible.csv", marks)
    expect_every_command_to_refuse(
      "incompatible.csv, line {line}: a cell has a line break, so check for a stray quote"
    )
  })
}

test "a second partner under an empty heading is a mistake" with scenarios {
  with_example(() => {
    write_file("incompatible.csv", "parent,partner,\nLate Gold,Red Lantern,Night Velvet\n")
    expect_every_command_to_refuse(
      `incompatible.csv, line 2: column 3 has "Night Velvet", but no heading`
    )
  })
}

test "a mark is obeyed under blank headings, and after a row with only a line break"
    with scenarios {
  marks = "parent,partner,\u{a0},\u{a0}\n\"\n\",,,\nLate Gold,Night Velvet, ,\n"
  expected = """
    1 cross from 10 pairs, ranked by potential

    Cross  Seed parent   Pollen parent  Pollinate   Expected  Spread  Best  Potential
        1  Night Velvet  Early Ember    2027-04-26     44.50    7.76    57        114

    Collect     Pollen parent  Cross  Use         Storage
    2027-04-08  Early Ember        1  2027-04-26  18 of 21 days

    Complementary segments
    1. Night Velvet x Early Ember
       Night Velvet is better by 32 at 3 segments: 4a (B) +14, 1a (B) +12, 3b (B) +6
       Early Ember is better by 25 at 2 segments: 1b (B) +16, 3a (B) +9

    """
  with_example(() => {
    write_file("incompatible.csv", marks)
    expect run_command("plan . -n 1") == CommandResult { stdout: expected }
  })
}

test "effects.csv and genotypes.csv refuse a column with no heading, even an empty one"
    with scenarios {
  (file, column) = each(("effects.csv", 5), ("genotypes.csv", 8))
  with_example(() => {
    replace_in_file(file, "\n", ",\n")
    expect_every_command_to_refuse("{file}, line 1: column {column} has no name")
  })
}

test "a misspelled column of parents.csv is a mistake" with scenarios {
  parents = """
    parent,first_flower,last_flower,blooms,pollen_days,Sets Seed
    Star,2027-04-13,2027-04-20,1,10,no
    Dawn,2027-04-06,2027-04-16,1,7,yes

    """
  with_trial(parents, no_marks, () => {
    expect run_command("plan .")
      == failure(1, `parents.csv, line 1: the column "Sets Seed" should be spelled "sets_seed"`)
  })
}

test "a misspelled column of incompatible.csv is a mistake, whatever the command" with scenarios {
  command = each("pairs .", "plan .", "explain . Star Dawn")
  with_trial(star_and_dawn, "parent,partner,one-way\nStar,Dawn,yes\n", () => {
    expect run_command(command)
      == failure(1, `incompatible.csv, line 1: the column "one-way" should be spelled "one_way"`)
  })
}

test "a pasted heading with another kind of hyphen is a mistake" with scenarios {
  (file, column) = each(("parents.csv", "sets_seed"), ("incompatible.csv", "one_way"))
  pasted = column.replace("_", each("\u{2011}", "\u{2010}"))
  with_example(() => {
    text = read_file(file) else panic("the example has that file")
    lines = text.lines()
    write_file(file, "{lines[0]},{pasted}\n{lines[1..].map(row => "{row},no\n").join("")}")
    expect_every_command_to_refuse(
      "{file}, line 1: the column \"{pasted}\" should be spelled \"{column}\""
    )
  })
}
