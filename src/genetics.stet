// What each parent can pass on, and the segments where one parent beats another.
part proofs/genetics

import ./catalog { Catalog }
import ./heights { Bytes64, Heights, are_ranks_in, genome_in, lane }
import ./lead { Advantage, Lead }
import ./scores { Genome, Share, plain_best, plain_expected, plain_potential }
import ./season { ParentIndex }
import ./version_ranks { VersionRanks }

// All that the scores need to know about a parent. Of two equal versions, `better` has the first.
// `genome` has the values of both its versions of each segment, which only the proofs keep.
pub type Genotype {
  pub readonly better: VersionRanks,
  pub readonly share: Share,
  pub readonly genome: ProofOnly<Genome>,
}
  claim @share.is_of(@genome)

pub spec fn Genotype.is_from(self, catalog: Catalog) -> Bool {
  opaque

  catalog.has(@better)
    and @genome.left.size == catalog.segments.size
    and every s in 0..catalog.segments.size {
      catalog.value(s, @better.at(s)) == max(@genome.left[s], @genome.right[s])
    }
}

// It takes the ranks of the parent's two versions of each segment.
pub fn Genotype.of(catalog: Catalog, left: [u32], right: [u32]) -> Genotype {
  require left.size == catalog.segments.size
  claim result.is_from(catalog)
  claim every s in 0..catalog.segments.size {
    result.genome.left[s] == catalog.value(s, left[s])
      and result.genome.right[s] == catalog.value(s, right[s])
  }

  genome = Genome {
    left: List.filled_by(left.size, s => catalog.values_at(s)[left[s]]),
    right: List.filled_by(right.size, s => catalog.values_at(s)[right[s]]),
  }

  better = List.filled_by(left.size, s => if genome.left[s] >= genome.right[s] {
    left[s]
  } else {
    right[s]
  })

  prove every s, rank in better { rank < catalog.version_count(s) }
  Genotype {
    better: VersionRanks.of(better, catalog.depth()),
    share: genome.share(),
    genome: proof_only(genome),
  }
}

// It does the same for ranks that are in lanes, and is far faster if there are `heights`.
pub fn Genotype.of_lanes(
  catalog: Catalog,
  heights: Heights?,
  left: [Bytes64],
  right: [Bytes64],
) -> Genotype {
  proved require are_ranks_in(catalog, left), are_ranks_in(catalog, right)
  proved require if heights is some(narrow) { narrow.are_of(catalog) }
  claim result.is_from(catalog)
  claim every s in 0..catalog.segments.size {
    result.genome.left[s] == catalog.value(s, lane(left, s))
      and result.genome.right[s] == catalog.value(s, lane(right, s))
  }

  if heights is some(narrow) {
    (better, share) = narrow.summarize(left, right, proof_only(catalog))
    return Genotype { better, share, genome: proof_only(genome_in(catalog, left, right)) }
  }

  count = catalog.segments.size
  Genotype.of(
    catalog,
    List.filled_by(count, s => u32(left[s / 64][s % 64])),
    List.filled_by(count, s => u32(right[s / 64][s % 64])),
  )
}

// Parents are in the season's order. `heights` is none if the catalog doesn't suit narrow lanes.
pub type Genetics {
  pub readonly catalog: Catalog,
  pub readonly heights: Heights?,
  pub readonly genotypes: List<Genotype>,
}
  claim if @heights is some(narrow) { narrow.are_of(@catalog) }
  claim every genotype in @genotypes { genotype.is_from(@catalog) }

pub fn Genetics.of(
  take catalog: Catalog,
  take heights: Heights?,
  take genotypes: List<Genotype>,
) -> Genetics {
  proved require if heights is some(narrow) { narrow.are_of(catalog) }
  proved require every genotype in genotypes { genotype.is_from(catalog) }

  Genetics { catalog, heights, genotypes }
}

// Two parents' scores as they'd be worked out by hand, from both their versions of each segment.
pub spec fn Genetics.best(self, a: Int, b: Int) -> Int {
  opaque

  claim if @has(a) and @has(b) {
    result == @genotypes[a].share.best + @genotypes[b].share.best
  }

  if not (@has(a) and @has(b)) { return 0 }
  proof shares_give_scores(self, a, b)
  plain_best(@genotypes[a].genome, @genotypes[b].genome)
}

pub spec fn Genetics.expected(self, a: Int, b: Int) -> Int {
  opaque

  claim if @has(a) and @has(b) {
    result == 50 * (@genotypes[a].share.twice_mean + @genotypes[b].share.twice_mean)
  }

  if not (@has(a) and @has(b)) { return 0 }
  proof shares_give_scores(self, a, b)
  plain_expected(@genotypes[a].genome, @genotypes[b].genome)
}

pub spec fn Genetics.potential(self, a: Int, b: Int) -> Int {
  opaque

  if not (@has(a) and @has(b)) { return 0 }
  proof shares_give_scores(self, a, b)
  plain_potential(@genotypes[a].genome, @genotypes[b].genome)
}

pub spec fn Genetics.spread(self, a: Int, b: Int) -> Int {
  if not (@has(a) and @has(b)) { return 0 }
  scores.spread_for(@genotypes[a].share.four_variances + @genotypes[b].share.four_variances)
}

pub spec fn Genetics.has(self, parent: Int) -> Bool { 0 <= parent < @genotypes.size }

// The rank of the parent's better version of a segment, and that version's value.
pub spec fn Genetics.better_rank(self, parent: Int, s: Int) -> Int {
  claim result >= 0

  if @has(parent) { @genotypes[parent].better.at(s) } else { 0 }
}

pub spec fn Genetics.better_value(self, parent: Int, s: Int) -> i32 {
  @catalog.value(s, @better_rank(parent, s))
}

// How much one parent's better versions beat another's by, where they do.
pub spec fn Genetics.margins(self, parent: Int, partner: Int) -> Int {
  range_list(0, @catalog.segments.size)
    .sum(s => max(Int(@better_value(parent, s)) - @better_value(partner, s), 0))
}

pub fn Genetics.share(self, parent: ParentIndex) -> Share { @genotypes[parent].share }

// The value of the parent's better version of each segment.
pub fn Genetics.better_values(self, parent: ParentIndex) -> List<i32> {
  claim @has(parent), result.size == @catalog.segments.size
  claim every s, value in result { value == @better_value(parent, s) }

  @catalog.values_of(@genotypes[parent].better)
}

// The largest margins come first, and equal ones are in the order of the segments.
pub fn Genetics.advantages(self, parent: ParentIndex, partner: ParentIndex) -> List<Advantage> {
  claim @has(parent), @has(partner)
  claim result.sum(advantage => advantage.margin) == @margins(parent, partner)

  own = @better_values(parent)
  other = @better_values(partner)
  versions = @genotypes[parent].better
  var found = List<Advantage>()
  for s in 0..own.size {
    margin = Int(own[s]) - other[s]
    if margin > 0 {
      found.push(Advantage { segment: u32(s), version: versions.get(s), margin: u32(margin) })
    }
  }

  found.sort_by_int(advantage => -Int(advantage.margin))
  found
}

// Returns where `a` beats `b`, and where `b` beats `a`.
pub fn Genetics.leads(self, a: ParentIndex, b: ParentIndex) -> (Lead, Lead) {
  claim @has(a), @has(b)
  claim result.0.total == @margins(a, b), result.1.total == @margins(b, a)

  if @heights is some(narrow) {
    (first, second) = (@genotypes[a].better, @genotypes[b].better)
    proof {
      has_versions(self, a)
      has_versions(self, b)
    }

    return narrow.leads(first, second, proof_only(@catalog))
  }

  (Lead.of(@advantages(a, b)), Lead.of(@advantages(b, a)))
}
