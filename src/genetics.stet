// What each parent can pass on, and the segments where one parent beats another.
import ./catalog { Catalog }
import ./ranks { Ranks }
import ./scores { Genome, Share }
import ./season { ParentIndex }

// All that the scores need to know about a parent. Of two equal versions, `better` has the first.
pub data Genotype { better: Ranks, share: Share }

// It takes the ranks of the parent's two versions of each segment.
pub fn Genotype.of(catalog: Catalog, left: [u32], right: [u32]) -> Genotype {
  genome = Genome {
    left: List.filled_by(left.size, s => catalog.values_at(s)[left[s]]),
    right: List.filled_by(right.size, s => catalog.values_at(s)[right[s]]),
  }

  better = List.filled_by(left.size, s => if genome.left[s] >= genome.right[s] {
    left[s]
  } else {
    right[s]
  })

  Genotype { better: Ranks.of(better, catalog.depth()), share: genome.share() }
}

// Parents are in the season's order.
pub data Genetics { catalog: Catalog, genotypes: List<Genotype> }

// A segment where a parent's better version is worth `margin` more than either of its partner's.
pub data Advantage { segment: Str, version: Str, margin: Int }

pub fn Genetics.share(self, parent: ParentIndex) -> Share { @genotypes[parent].share }

// The value of the parent's better version of each segment.
pub fn Genetics.better_values(self, parent: ParentIndex) -> List<i32> {
  @catalog.values_of(@genotypes[parent].better)
}

// The largest margins come first, and equal ones are in the order of the segments.
pub fn Genetics.advantages(self, parent: ParentIndex, partner: ParentIndex) -> List<Advantage> {
  own = @better_values(parent)
  other = @better_values(partner)
  var found = List<Advantage>()
  for s, segment in @catalog.segments {
    margin = Int(own[s]) - other[s]
    if margin <= 0 { continue }
    version = segment.versions.key_at(@genotypes[parent].better.get(s))
    found.push(Advantage { segment: segment.name, version, margin })
  }

  found.sort_by_int(advantage => -advantage.margin)
  found
}
