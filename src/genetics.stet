// What each parent can pass on, and the segments where one parent beats another.
import ./catalog { Catalog }
import ./heights { Bytes64, Heights, are_ranks_in, genome_in, lane }
import ./lead { Advantage, Lead }
import ./ranks { Ranks }
import ./scores { Genome, Share }
import ./season { ParentIndex }

// All that the scores need to know about a parent. Of two equal versions, `better` has the first.
// `genome` has the values of both its versions of each segment, which only the proofs keep.
pub type Genotype {
  pub readonly better: Ranks,
  pub readonly share: Share,
  pub readonly genome: ProofOnly<Genome>,
}
  claim @share.is_of(@genome)

pub spec fn Genotype.is_from(self, catalog: Catalog) -> Bool {
  opaque

  catalog.has(@better)
    and @genome.left.size == catalog.segments.size
    and every s in 0..catalog.segments.size {
      catalog.value(s, @better.at(s)) == max(@genome.left[s], @genome.right[s])
    }
}

// It takes the ranks of the parent's two versions of each segment.
pub fn Genotype.of(catalog: Catalog, left: [u32], right: [u32]) -> Genotype {
  require left.size == catalog.segments.size
  claim result.is_from(catalog)
  claim every s in 0..catalog.segments.size {
    result.genome.left[s] == catalog.value(s, left[s])
      and result.genome.right[s] == catalog.value(s, right[s])
  }

  genome = Genome {
    left: List.filled_by(left.size, s => catalog.values_at(s)[left[s]]),
    right: List.filled_by(right.size, s => catalog.values_at(s)[right[s]]),
  }

  better = List.filled_by(left.size, s => if genome.left[s] >= genome.right[s] {
    left[s]
  } else {
    right[s]
  })

  prove every s, rank in better { rank < catalog.version_count(s) }
  Genotype {
    better: Ranks.of(better, catalog.depth()),
    share: genome.share(),
    genome: proof_only(genome),
  }
}

// It does the same for ranks that are in lanes, and is far faster if there are `heights`.
pub fn Genotype.of_lanes(
  catalog: Catalog,
  heights: Heights?,
  left: [Bytes64],
  right: [Bytes64],
) -> Genotype {
  proved require are_ranks_in(catalog, left), are_ranks_in(catalog, right)
  proved require if heights is some(narrow) { narrow.are_of(catalog) }
  claim result.is_from(catalog)
  claim every s in 0..catalog.segments.size {
    result.genome.left[s] == catalog.value(s, lane(left, s))
      and result.genome.right[s] == catalog.value(s, lane(right, s))
  }

  if heights is some(narrow) {
    (better, share) = narrow.summarize(left, right, proof_only(catalog))
    return Genotype { better, share, genome: proof_only(genome_in(catalog, left, right)) }
  }

  count = catalog.segments.size
  Genotype.of(
    catalog,
    List.filled_by(count, s => u32(left[s / 64][s % 64])),
    List.filled_by(count, s => u32(right[s / 64][s % 64])),
  )
}

// Parents are in the season's order. `heights` is none if the catalog doesn't suit narrow lanes.
pub data Genetics { catalog: Catalog, heights: Heights?, genotypes: List<Genotype> }

pub fn Genetics.share(self, parent: ParentIndex) -> Share { @genotypes[parent].share }

// The value of the parent's better version of each segment.
pub fn Genetics.better_values(self, parent: ParentIndex) -> List<i32> {
  @catalog.values_of(@genotypes[parent].better)
}

// The largest margins come first, and equal ones are in the order of the segments.
pub fn Genetics.advantages(self, parent: ParentIndex, partner: ParentIndex) -> List<Advantage> {
  own = @better_values(parent)
  other = @better_values(partner)
  versions = @genotypes[parent].better
  var found = List<Advantage>()
  for s in 0..own.size {
    margin = Int(own[s]) - other[s]
    if margin > 0 {
      found.push(Advantage { segment: u32(s), version: versions.get(s), margin: u32(margin) })
    }
  }

  found.sort_by_int(advantage => -Int(advantage.margin))
  found
}

// Returns where `a` beats `b`, and where `b` beats `a`.
pub fn Genetics.leads(self, a: ParentIndex, b: ParentIndex) -> (Lead, Lead) {
  if @heights is some(narrow) {
    return narrow.leads(@genotypes[a].better, @genotypes[b].better)
  }

  (Lead.of(@advantages(a, b)), Lead.of(@advantages(b, a)))
}
