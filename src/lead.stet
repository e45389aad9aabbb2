// A summary of the segments where one parent beats another.

// A plan names this many segments for each parent of a cross.
pub const named_count = 5

// At `segment`, a parent's better version, which has the rank `version`, is worth `margin` more
// than either of its partner's.
pub data Advantage { segment: u32, version: u32, margin: u32 }

// `largest` has the largest margins first, and equal ones in the order of the segments. Only its
// first `count` mean anything.
pub data Lead { total: Int, count: Size, largest: [Advantage; named_count] }

// The advantages have to be in that order already.
pub fn Lead.of(advantages: [Advantage]) -> Lead {
  claim result.total == advantages.sum(advantage => advantage.margin)

  var largest = [Advantage { segment: 0, version: 0, margin: 0 }; named_count]
  for index, advantage in advantages.first_items(named_count) { largest[index] = advantage }
  Lead {
    total: advantages.sum(advantage => Int(advantage.margin)),
    count: advantages.size,
    largest,
  }
}

pub fn Lead.named(self) -> [Advantage] { @largest.first_items(@count) }
