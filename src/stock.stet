// What a parent has left for a plan, in each role.
import ./ranking { Pair }
import ./season { Parent }

// No plan has this many crosses.
pub const unlimited = 1 << 56

// It can be the seed parent of `pods` more crosses, or the pollen parent of `pollen` more, and can
// be in `crosses` more in all.
pub data Stock { pods: Size, pollen: Size, crosses: Size }

pub fn Stock.of(parent: Parent, cap: Size?) -> Stock {
  claim result.is_left(parent, cap, 0, 0)

  pods = if parent.sets_seed { parent.blooms } else { 0 }
  (pollen, most) = match parent.pollen_per_bloom {
    some(each_bloom) => (Int(min(i128(parent.blooms) * each_bloom, unlimited)), unlimited)
    none => (parent.blooms, parent.blooms)
  }

  crosses = min(most, cap else unlimited)
  Stock { pods: min(pods, crosses), pollen: min(pollen, crosses), crosses }
}

// The most crosses that it can still be in.
pub fn Stock.room(self) -> Size { min(@crosses, @pods + @pollen) }

pub inline fn Stock.is_spent(self) -> Bool { max(@pods, @pollen) == 0 }

// It's 1 if the parent can only bear seed, -1 if it can only give pollen, and otherwise 0.
pub fn Stock.leaning(self) -> Int { Int(@pods > 0) - Int(@pollen > 0) }

// One of the two has a pod left, and the other has pollen.
pub inline fn Stock.suits(self, other: Stock) -> Bool {
  max(min(@pods, other.pollen), min(@pollen, other.pods)) > 0
}

pub fn Stock.bear(edit self) {
  @crosses -= 1
  @pods -= 1
  @pollen = min(@pollen, @crosses)
}

pub fn Stock.give(edit self) {
  @crosses -= 1
  @pollen -= 1
  @pods = min(@pods, @crosses)
}

// It's what the parent has after bearing that many crosses, and giving pollen for that many.
pub spec fn Stock.is_left(self, parent: Parent, cap: Size?, borne: Int, sired: Int) -> Bool {
  pods = if parent.sets_seed { parent.blooms } else { 0 }
  pollen = parent.blooms * (parent.pollen_per_bloom else 1)
  most = if parent.pollen_per_bloom is none { parent.blooms } else { unlimited }
  @crosses == min(most, cap else unlimited) - borne - sired
    and @pods == min(pods - borne, @crosses)
    and @pollen == min(pollen - sired, @crosses)
}

pub spec fn has_stock(stocks: [Stock], parent: Int) -> Bool {
  stocks.get(parent) is some(own) and not own.is_spent()
}

pub spec fn can_pair(stocks: [Stock], a: Int, b: Int) -> Bool {
  stocks.get(a) is some(own) and stocks.get(b) is some(other) and own.suits(other)
}

pub spec fn is_live(pair: Pair, stocks: [Stock]) -> Bool {
  can_pair(stocks, pair.first, pair.second)
}

// No parent has got anything back.
pub spec fn are_left_of(stocks: [Stock], before: [Stock]) -> Bool {
  stocks.size == before.size and every parent, own in stocks {
    own.pods <= before[parent].pods and own.pollen <= before[parent].pollen
  }
}
