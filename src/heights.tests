import random
import ./effects
import ./genetics { Genotype }

// Every segment has versions at the bottom, the top and the top again, and one in between.
fn catalog_of(segment_count: Size, lowest: Int, tallest: Int) -> Catalog {
  rows = List.filled_by(segment_count, s => {
    "s{s},a,{lowest}\ns{s},b,{lowest + s % (tallest + 1)}\n"
      + "s{s},c,{lowest + tallest}\ns{s},d,{lowest + tallest}\n"
  })

  Catalog.of(effects.read("segment,version,color\n{rows.join("")}", Map()))
}

fn in_lanes(ranks: [u32]) -> List<Bytes64> {
  var lanes = List.filled(ranks.size.ceil_div(64), [u8(0); 64])
  for s, rank in ranks { lanes[s / 64][s % 64] = u8(rank) }
  lanes
}

fn expect_plain_summary(catalog: Catalog, left: [u32], right: [u32]) {
  heights = Heights.of(catalog) else panic("they fit")
  plain = Genotype.of(catalog, left, right)
  expect heights.sum_up(in_lanes(left), in_lanes(right)) == (plain.better, plain.share)
}

test "a parent is summed up as it is a segment at a time" (seed: u64, lowest: i16) {
  var rng = random.new(seed)
  count = 1 + rng.below(200)
  catalog = catalog_of(count, Int(lowest) * 65_000, rng.below(1 << rng.below(15)))
  left = List.filled_by(count, _ => u32(rng.below(4)))
  expect_plain_summary(catalog, left, left.map(_ => u32(rng.below(4))))
}

test "the tallest heights don't overflow, and taller ones are refused" {
  catalog = catalog_of(450, -5, each(13_377, 13_378, max_height))
  expect_plain_summary(catalog, List.filled(450, 0), List.filled(450, 3))
  expect Heights.of(catalog_of(1, -5, max_height + 1)) is none
}
