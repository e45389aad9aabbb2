import ./effects
import ./potential
import ./read_genotypes
import ./read_season { Roster }
import ./season { Parent }

const effects_text = "segment,version,color\nc1,A,5\nc1,B,1\nc1,C,5\nc2,A,0\nc2,B,7\nc2,C,-2\n"

fn read_two(text: Str) -> Genetics {
  parents = ["Ada", "Bo"].map(name => {
    Parent { name, first_flower: 0, last_flower: 0, blooms: 1, pollen_days: 0 }
  })

  catalog = Catalog.of(effects.read(effects_text, Map()))
  Genetics { genotypes: read_genotypes.read(text, Roster.of(parents), catalog), catalog }
}

test "an advantage names the better version, and a tie is nobody's" {
  genetics = read_two("parent,c1,c2\nAda,B/C,B/C\nBo,B/B,A/A\n")
  expect genetics.advantages(0, 1) == [
    Advantage { segment: "c2", version: "B", margin: 7 },
    Advantage { segment: "c1", version: "C", margin: 4 },
  ]
  expect genetics.advantages(1, 0).is_empty()
  expect read_two("parent,c1,c2\nAda,A/A,A/A\nBo,C/C,A/C\n").advantages(0, 1).is_empty()
}

test "a parent's advantages account for all that it adds to the potential" (picks: [u8; 8]) {
  names = picks.map(pick => ["A", "B", "C"][pick % 3])
  cells = [0, 2, 4, 6].map(at => "{names[at]}/{names[at + 1]}")
  genetics = read_two("parent,c1,c2\nAda,{cells[0]},{cells[1]}\nBo,{cells[2]},{cells[3]}\n")
  (ada, bo) = (genetics.better_values(0), genetics.better_values(1))
  expect 2 * genetics.advantages(0, 1).sum(advantage => advantage.margin)
    == potential.of_pair(ada, bo) - potential.of_pair(bo, bo)
}
