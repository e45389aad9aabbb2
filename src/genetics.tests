import ./potential
import ./read_genotypes { read_two }
import ./samples { Sample, Shape }

test "an advantage names the better version, and a tie is nobody's" {
  genetics = read_two("parent,c1,c2\nAda,B/C,B/C\nBo,B/B,A/A\n")
  expect genetics.advantages(0, 1) == [
    Advantage { segment: 1, version: 2, margin: 7 },
    Advantage { segment: 0, version: 2, margin: 4 },
  ]
  expect genetics.catalog.segments.map(segment => Text(segment.versions.key_at(2))) == ["C", "B"]
  expect genetics.advantages(1, 0).is_empty()
  expect read_two("parent,c1,c2\nAda,A/A,A/A\nBo,C/C,A/C\n").advantages(0, 1).is_empty()
}

test "a parent's advantages account for all that it adds to the potential" (picks: [u8; 8]) {
  names = picks.map(pick => ["A", "B", "C"][pick % 3])
  cells = [0, 2, 4, 6].map(at => "{names[at]}/{names[at + 1]}")
  genetics = read_two("parent,c1,c2\nAda,{cells[0]},{cells[1]}\nBo,{cells[2]},{cells[3]}\n")
  (ada, bo) = (genetics.better_values(0), genetics.better_values(1))
  expect 2 * genetics.advantages(0, 1).sum(advantage => Int(advantage.margin))
    == potential.of_pair(ada, bo) - potential.of_pair(bo, bo)
}

test "the leads that narrow lanes find are the plain ones" (seed: u64, segments: u8, bits: u8) {
  shape = Shape { parents: 2, segments: 1 + Int(segments), largest_value: (1 << (bits % 14)) - 1 }
  genetics = Sample.of(seed, shape).genetics()
  expect genetics.heights is not none
  expect genetics.leads(0, 1)
    == (Lead.of(genetics.advantages(0, 1)), Lead.of(genetics.advantages(1, 0)))
}

test "the largest margins may all be in one lane, or all be equal" {
  stride = each(1, 32)
  own = List.filled_by(300, s => i32(if s % stride == 0 { 16_383 - s / 64 } else { 1 }))
  flat = List.filled(300, i32(0))
  genetics =
    samples.genetics_of([Genome { left: own, right: flat }, Genome { left: flat, right: flat }])
  expect genetics.leads(1, 0) == (Lead.of([]), Lead.of(genetics.advantages(0, 1)))
}
