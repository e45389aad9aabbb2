// When a parent could still take each role, so that a search can pass over pairs with no direction.
import ./season { Day, Parent, Season, Span }
import ./stock { Stock }

// The days when it can bear seed, and those when its pollen can be used.
pub data Openings { seed: Span, pollen: Span }

// It overlaps no parent's days.
const closed = Span { first: Int.max_value(), last: Int.min_value() }

pub fn Openings.of(season: Season, parent: Parent, stock: Stock) -> Openings {
  claim result.are_of(season, parent, stock)

  (first, last) = season.working_days(parent) else return Openings { seed: closed, pollen: closed }
  Openings {
    seed: if stock.pods > 0 { Span { first, last } } else { closed },
    pollen: if stock.pollen > 0 { Span { first, last: last + parent.pollen_days } } else { closed },
  }
}

pub inline fn Openings.meet(self, other: Openings) -> Bool {
  @seed.overlaps(other.pollen) | @pollen.overlaps(other.seed)
}

pub fn Openings.joined(self, other: Openings) -> Openings {
  claim result.cover(self), result.cover(other)

  Openings { seed: around(@seed, other.seed), pollen: around(@pollen, other.pollen) }
}

fn around(a: Span, b: Span) -> Span {
  Span { first: min(a.first, b.first), last: max(a.last, b.last) }
}

pub spec fn Openings.cover(self, other: Openings) -> Bool {
  covers(@seed, other.seed) and covers(@pollen, other.pollen)
}

spec fn covers(whole: Span, span: Span) -> Bool {
  whole.first <= span.first and span.last <= whole.last
}

pub spec fn can_meet(openings: [Openings], a: Int, b: Int) -> Bool {
  openings.get(a) is some(own) and openings.get(b) is some(other) and own.meet(other)
}

// They have each day when it could bear seed, or its pollen be used, if it has the stock for that.
pub spec fn Openings.are_of(self, season: Season, parent: Parent, stock: Stock) -> Bool {
  every day: Day {
    if season.can_work_on(parent, day) {
      (stock.pods == 0 or @seed.first <= day <= @seed.last)
        and (stock.pollen == 0 or @pollen.first <= day <= @pollen.last - parent.pollen_days)
    }
  }
}
