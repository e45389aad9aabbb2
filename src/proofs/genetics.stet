part of genetics

pub proof fn has_versions(genetics: Genetics, parent: Int) {
  require genetics.has(parent)

  genotype = genetics.genotypes[parent]
  claim genetics.catalog.has(genotype.better)
  claim genotype.genome.left.size == genetics.catalog.segments.size
  claim every s in 0..genetics.catalog.segments.size {
    genetics.better_value(parent, s) == max(genotype.genome.left[s], genotype.genome.right[s])
  }
}

proof fn shares_give_scores(genetics: Genetics, a: Int, b: Int) {
  require genetics.has(a), genetics.has(b)

  (own, other) = (genetics.genotypes[a], genetics.genotypes[b])
  claim own.genome.left.size == other.genome.left.size
  claim own.share.best + other.share.best == plain_best(own.genome, other.genome)
  claim 50 * (own.share.twice_mean + other.share.twice_mean)
    == plain_expected(own.genome, other.genome)
}

// A potential only takes each parent's better versions.
pub proof fn better_versions_give_potential(genetics: Genetics, a: Int, b: Int) {
  require genetics.has(a), genetics.has(b)
  claim genetics.potential(a, b)
    == 2 * range_list(0, genetics.catalog.segments.size)
      .sum(s => max(genetics.better_value(a, s), genetics.better_value(b, s)))

  has_versions(genetics, a)
  has_versions(genetics, b)
}

// The best plant has one parent's better versions, apart from where the other beats them.
pub proof fn margins_give_potential(genetics: Genetics, a: Int, b: Int) {
  require genetics.has(a), genetics.has(b)
  claim genetics.potential(a, b) == 2 * (genetics.genotypes[a].share.best + genetics.margins(b, a))

  has_versions(genetics, a)
  better_versions_give_potential(genetics, a, b)
  prove genetics.genotypes[a].share.best
    == range_list(0, genetics.catalog.segments.size).sum(s => genetics.better_value(a, s))
}

// The mean seedling is no better than the best, and that's no better than later ones could be.
pub proof fn scores_are_in_order(genetics: Genetics, a: Int, b: Int) {
  require genetics.has(a), genetics.has(b)
  claim genetics.expected(a, b) <= 100 * genetics.best(a, b)
  claim genetics.best(a, b) <= genetics.potential(a, b)

  has_versions(genetics, a)
}
