part of draft

// Its crosses keep the rules, and its counts agree with them.
pub spec fn Draft.adds_up(self, season: Season) -> Bool {
  plan.is_sound(season, @limits, @crosses)
    and @wanted + @crosses.size == (@limits.crosses else unlimited)
    and @stocks.size == season.parents.size
    and every index, parent in season.parents {
      is_left(
        @stocks[index],
        parent,
        @limits.per_parent,
        borne_by(@crosses, index),
        sired_by(@crosses, index),
      )
    }
}

spec fn is_left(stock: Stock, parent: Parent, cap: Size?, borne: Int, sired: Int) -> Bool {
  start = Stock.of(parent, cap)
  stock.span.is_of(parent)
    and stock.pods == start.pods - borne
    and stock.pollen == start.pollen - sired
    and stock.crosses == start.crosses - borne - sired
}

// No parent has got anything back.
pub spec fn Draft.follows(self, before: Draft) -> Bool {
  @limits == before.limits and are_left_of(@stocks, before.stocks)
}

// It has gained the pair's cross, or else there was no room for one in either direction.
pub spec fn Draft.is_offered(self, before: Draft, season: Season, pair: Pair) -> Bool {
  (@crosses.last() is some(made)
      and @crosses == before.crosses + [made]
      and joins(made, pair.first, pair.second))
    or (@crosses == before.crosses and every cross: Cross {
      if joins(cross, pair.first, pair.second) and is_allowed(season, cross) {
        not leave_room(season, @limits, @crosses, cross)
      }
    })
}
