// What a parent has left for a plan, in each role, and which partners that leaves it.
import ./ranking { Pair }
import ./season { Parent, Span }

// No plan has this many crosses.
pub const unlimited = 1 << 56

// It can be the seed parent of `pods` more crosses, and the pollen parent of `pollen` more, but of
// no more than `crosses` in all.
pub data Stock { pods: Size, pollen: Size, crosses: Size, span: Span }

pub fn Stock.of(parent: Parent, cap: Size? = none) -> Stock {
  pods = if parent.sets_seed { parent.blooms } else { 0 }
  (pollen, crosses) = match parent.pollen_per_bloom {
    some(each_bloom) => (Int(min(i128(parent.blooms) * each_bloom, unlimited)), unlimited)
    none => (parent.blooms, parent.blooms)
  }

  Stock { pods, pollen, crosses: min(crosses, cap else unlimited), span: parent.span() }
}

// The most crosses that it can still be in.
pub fn Stock.room(self) -> Size { min(@crosses, @pods + @pollen) }

pub inline fn Stock.can_bear(self) -> Bool { min(@pods, @crosses) > 0 }

pub inline fn Stock.can_give(self) -> Bool { min(@pollen, @crosses) > 0 }

pub inline fn Stock.is_spent(self) -> Bool { not (@can_bear() | @can_give()) }

// It's 1 if the parent can only bear seed, -1 if it can only give pollen, and otherwise 0.
pub fn Stock.leaning(self) -> Int { Int(@can_bear()) - Int(@can_give()) }

pub inline fn Stock.takes_pollen_from(self, donor: Stock) -> Bool {
  @can_bear() & donor.can_give() & @span.takes_pollen_from(donor.span)
}

// Says whether the two could still be crossed one way or the other, if no mark rules that out.
pub inline fn Stock.meets(self, other: Stock) -> Bool {
  @takes_pollen_from(other) | other.takes_pollen_from(self)
}

pub fn Stock.bear(edit self) {
  @pods -= 1
  @crosses -= 1
}

pub fn Stock.give(edit self) {
  @pollen -= 1
  @crosses -= 1
}

// Returns one that meets every partner that any of them does.
pub fn covering(stocks: [Stock]) -> Stock {
  claim every one in stocks { result.covers(one) }

  var whole = stocks[0]
  for at, one in stocks {
    invariant every done in 0..at { whole.covers(stocks[done]) }

    whole = Stock {
      pods: max(whole.pods, one.pods),
      pollen: max(whole.pollen, one.pollen),
      crosses: max(whole.crosses, one.crosses),
      span: Span {
        first: min(whole.span.first, one.span.first),
        last_flower: max(whole.span.last_flower, one.span.last_flower),
        last: max(whole.span.last, one.span.last),
      },
    }
  }

  whole
}

pub spec fn Stock.covers(self, other: Stock) -> Bool {
  @pods >= other.pods
    and @pollen >= other.pollen
    and @crosses >= other.crosses
    and @span.first <= other.span.first
    and @span.last_flower >= other.span.last_flower
    and @span.last >= other.span.last
}

pub spec fn has_stock(stocks: [Stock], parent: Int) -> Bool {
  stocks.get(parent) is some(own) and not own.is_spent()
}

pub spec fn can_meet(stocks: [Stock], a: Int, b: Int) -> Bool {
  stocks.get(a) is some(own) and stocks.get(b) is some(other) and own.meets(other)
}

pub spec fn is_live(pair: Pair, stocks: [Stock]) -> Bool {
  can_meet(stocks, pair.first, pair.second)
}

// No parent has got anything back.
pub spec fn are_left_of(stocks: [Stock], before: [Stock]) -> Bool {
  stocks.size == before.size and every parent, own in stocks { before[parent].covers(own) }
}
