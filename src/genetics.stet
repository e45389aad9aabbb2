// What each parent can pass on, and the segments where one parent beats another.
import ./catalog { Catalog }
import ./heights { Heights }
import ./lead { Advantage, Lead }
import ./ranks { Ranks }
import ./scores { Genome, Share }
import ./season { ParentIndex }

// All that the scores need to know about a parent. Of two equal versions, `better` has the first.
pub data Genotype { better: Ranks, share: Share }

// It takes the ranks of the parent's two versions of each segment.
pub fn Genotype.of(catalog: Catalog, left: [u32], right: [u32]) -> Genotype {
  genome = Genome {
    left: List.filled_by(left.size, s => catalog.values_at(s)[left[s]]),
    right: List.filled_by(right.size, s => catalog.values_at(s)[right[s]]),
  }

  better = List.filled_by(left.size, s => if genome.left[s] >= genome.right[s] {
    left[s]
  } else {
    right[s]
  })

  Genotype { better: Ranks.of(better, catalog.depth()), share: genome.share() }
}

// Parents are in the season's order. `heights` is none if the catalog doesn't suit narrow lanes.
pub data Genetics { catalog: Catalog, heights: Heights?, genotypes: List<Genotype> }

pub fn Genetics.share(self, parent: ParentIndex) -> Share { @genotypes[parent].share }

// The value of the parent's better version of each segment.
pub fn Genetics.better_values(self, parent: ParentIndex) -> List<i32> {
  @catalog.values_of(@genotypes[parent].better)
}

// The largest margins come first, and equal ones are in the order of the segments.
pub fn Genetics.advantages(self, parent: ParentIndex, partner: ParentIndex) -> List<Advantage> {
  own = @better_values(parent)
  other = @better_values(partner)
  versions = @genotypes[parent].better
  var found = List<Advantage>()
  for s in 0..own.size {
    margin = Int(own[s]) - other[s]
    if margin > 0 {
      found.push(Advantage { segment: u32(s), version: versions.get(s), margin: u32(margin) })
    }
  }

  found.sort_by_int(advantage => -Int(advantage.margin))
  found
}

// Returns where `a` beats `b`, and where `b` beats `a`.
pub fn Genetics.leads(self, a: ParentIndex, b: ParentIndex) -> (Lead, Lead) {
  if @heights is some(narrow) {
    return narrow.leads(@genotypes[a].better, @genotypes[b].better)
  }

  (Lead.of(@advantages(a, b)), Lead.of(@advantages(b, a)))
}
