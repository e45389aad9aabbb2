part of backlog

pub spec fn Backlog.has(self, pair: Pair) -> Bool {
  @ready.has(pair) or is_in(@waiting, pair) or @late.items().has(pair)
}

pub spec fn is_in(lists: [List<Pair>], pair: Pair) -> Bool {
  any pairs in lists { pairs.has(pair) }
}

spec fn is_rising(pairs: [Pair]) -> Bool {
  every j in 0..pairs.size {
    every i in 0..j { pairs[i].merit <= pairs[j].merit }
  }
}

// It's what `next_merit` has just returned.
pub spec fn Backlog.is_next(self, merit: Int) -> Bool {
  @ready.last()?.merit == merit and every pair in @late.items() { pair.merit < merit }
}

// It has gained no pair, and only lost some whose stocks no longer suit each other.
pub spec fn Backlog.is_left_of(self, before: Backlog, stocks: [Stock]) -> Bool {
  every pair: Pair {
    if @has(pair) { before.has(pair) } else { not (before.has(pair) and is_live(pair, stocks)) }
  }
}

spec fn is_split(all: [Pair], high: [Pair], low: [Pair], end: Int, stocks: [Stock]) -> Bool {
  every pair: Pair {
    is_kept = all.has(pair) and is_live(pair, stocks)
    high.has(pair) == (is_kept and pair.merit >= end)
      and low.has(pair) == (is_kept and pair.merit < end)
  }
}
