// What the breeder has to work with this year, and which crosses that allows.
import time

pub type Day = time.DayNumber

// A parent's position in the season's list.
pub type ParentIndex = u32

pub data Parent {
  name: Text,
  first_flower: Day,
  last_flower: Day,
  blooms: Size,
  pollen_days: Size,  // How long its pollen keeps. With 0, it can only be used on the same day.
} where first_flower <= last_flower

// A pair may be marked incompatible in either order.
pub data Season { parents: List<Parent>, incompatible: Set<(ParentIndex, ParentIndex)> }

// Pollen is collected from the donor, and put on a bloom of the seed parent.
pub data Cross { seed: ParentIndex, donor: ParentIndex, collect_on: Day, pollinate_on: Day }

pub type Arrangement = possible(Cross) | incompatible | pollen_expires

// The days from a parent's first flower until its last pollen expires.
pub data Span { first: Int, last_flower: Int, last: Int }

pub fn Parent.span(self) -> Span {
  claim result.is_of(self)

  Span { first: @first_flower, last_flower: @last_flower, last: @last_flower + @pollen_days }
}

pub spec fn Span.is_of(self, parent: Parent) -> Bool {
  @first == parent.first_flower
    and @last_flower == parent.last_flower
    and @last == parent.last_flower + parent.pollen_days
}

pub spec fn Season.is_marked(self, a: ParentIndex, b: ParentIndex) -> Bool {
  @incompatible.has((a, b)) or @incompatible.has((b, a))
}

// It's in flower on a day when the donor has pollen.
pub inline fn Span.takes_pollen_from(self, donor: Span) -> Bool {
  (@first <= donor.last) & (donor.first <= @last_flower)
}

// So a search can pass over a pair if neither takes pollen from the other.
pub proof fn pollen_expires_just_if_spans_are_apart(
  season: Season,
  a: ParentIndex,
  b: ParentIndex,
) {
  require a < season.parents.size, b < season.parents.size
  require season.arrange(a, b) is not :incompatible

  (own, other) = (season.parents[a].span(), season.parents[b].span())
  claim (season.arrange(a, b) is :possible(_))
    == (own.takes_pollen_from(other) or other.takes_pollen_from(own))
}

// Chooses which parent bears the seed, and the earliest dates that store the pollen least.
pub fn Season.arrange(self, a: ParentIndex, b: ParentIndex) -> Arrangement {
  require a < @parents.size, b < @parents.size
  claim (result is :incompatible) == (@incompatible.has((a, b)) or @incompatible.has((b, a)))
  claim if result is :possible(cross) { joins(cross, a, b) and is_on_time(@parents, cross) }

  // A pair is only refused for its dates if none would do, in either direction.
  claim if result is :pollen_expires {
    every cross: Cross { not (joins(cross, a, b) and is_on_time(@parents, cross)) }
  }

  // No other dates would give fresher pollen.
  claim if result is :possible(chosen) {
    every cross: Cross {
      if joins(cross, a, b) and is_on_time(@parents, cross) {
        chosen.pollinate_on - chosen.collect_on <= cross.pollinate_on - cross.collect_on
      }
    }
  }

  if @incompatible.has((a, b)) or @incompatible.has((b, a)) { return :incompatible }

  // Pollen can wait for a flower, but a flower can't wait for pollen.
  (seed, donor) = if @parents[a].first_flower >= @parents[b].first_flower { (a, b) } else { (b, a) }
  pollinate_on = @parents[seed].first_flower
  collect_on = min(pollinate_on, @parents[donor].last_flower)
  if pollinate_on - collect_on > @parents[donor].pollen_days { return :pollen_expires }
  :possible(Cross { seed, donor, collect_on, pollinate_on })
}

pub spec fn joins(cross: Cross, a: ParentIndex, b: ParentIndex) -> Bool {
  (cross.seed == a and cross.donor == b) or (cross.seed == b and cross.donor == a)
}

// Each parent is in flower when it's needed, and the pollen is collected first and hasn't expired.
pub spec fn is_on_time(parents: [Parent], cross: Cross) -> Bool {
  seed = parents.get(cross.seed) else return false
  donor = parents.get(cross.donor) else return false
  donor.first_flower <= cross.collect_on <= donor.last_flower
    and seed.first_flower <= cross.pollinate_on <= seed.last_flower
    and cross.collect_on <= cross.pollinate_on <= cross.collect_on + donor.pollen_days
}
