part of draft

// Its crosses keep the rules, and its counts agree with them.
pub spec fn Draft.adds_up(self, season: Season) -> Bool {
  plan.is_sound(season, @limits, @crosses)
    and @wanted + @crosses.size == (@limits.crosses else unlimited)
    and @stocks.size == season.parents.size
    and every index, parent in season.parents {
      (borne, sired) = (borne_by(@crosses, index), sired_by(@crosses, index))
      @stocks[index].is_left(parent, @limits.per_parent, borne, sired)
        or (@stocks[index].is_spent() and every day: Day { not season.can_work_on(parent, day) })
    }
}

// The openings have all the days when each parent could take a role that it has stock for.
pub spec fn Draft.is_within(self, season: Season, openings: [Openings]) -> Bool {
  openings.size == @stocks.size and every index, own in @stocks {
    season.parents.get(index) is some(parent) and openings[index].are_of(season, parent, own)
  }
}

// No parent has got anything back.
pub spec fn Draft.follows(self, before: Draft) -> Bool {
  @limits == before.limits and are_left_of(@stocks, before.stocks)
}

// It has gained the pair's cross, or else there was no room for one in either direction.
pub spec fn Draft.is_offered(self, before: Draft, season: Season, pair: Pair) -> Bool {
  (@crosses.last() is some(made)
      and @crosses == before.crosses + [made]
      and joins(made, pair.first, pair.second))
    or (@crosses == before.crosses and every cross: Cross {
      if joins(cross, pair.first, pair.second) and is_allowed(season, cross) {
        not leave_room(season, @limits, @crosses, cross)
      }
    })
}
