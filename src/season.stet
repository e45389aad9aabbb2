// What the breeder has to work with this year, and which crosses that allows.
import time
import ./days_off { DaysOff }

pub type Day = time.DayNumber

// A parent's position in the season's list.
pub type ParentIndex = u32

pub data Parent {
  name: Text,
  first_flower: Day,
  last_flower: Day,
  blooms: Size,
  pollen_days: Size,  // How long its pollen keeps. With 0, it can only be used on the same day.
  // How many crosses each bloom gives pollen for, besides bearing one. With none, a cross takes a
  // whole bloom in either role.
  pollen_per_bloom: Size? = none,
  sets_seed: Bool = true,
} where first_flower <= last_flower

// A pair may be marked `incompatible` in either order. A mark in `one_way` only stops its first
// parent from bearing seed from the second's pollen.
pub data Season {
  parents: List<Parent>,
  incompatible: Set<(ParentIndex, ParentIndex)>,
  one_way: Set<(ParentIndex, ParentIndex)> = Set(),
  days_off: DaysOff = DaysOff {},
}

// Pollen is collected from the donor, and put on a bloom of the seed parent.
pub data Cross { seed: ParentIndex, donor: ParentIndex, collect_on: Day, pollinate_on: Day }

// Whether a pair can be crossed, and if not, why.
pub table Status | text: Str {
  possible       | "possible"
  neither_way    | "neither way"
  no_blooms      | "no blooms"
  pollen_expires | "pollen expires"
  incompatible   | "incompatible"
}

// All that stands in the way of crossing a pair.
pub data Obstacles {
  is_marked_both_ways: Bool = false,
  pollen_expires: Bool = false,
  lacks_blooms: Bool = false,
  has_no_direction: Bool = false,
}

// Only the first obstacle is reported, and this alone decides their order.
pub inline fn Status.of(obstacles: Obstacles) -> Status {
  if obstacles.is_marked_both_ways { return :incompatible }
  if obstacles.pollen_expires { return :pollen_expires }
  if obstacles.lacks_blooms { return :no_blooms }
  if obstacles.has_no_direction { :neither_way } else { :possible }
}

// Some days in a row, including the first and the last.
pub data Span { first: Int, last: Int }

pub fn Parent.flowering(self) -> Span { Span { first: @first_flower, last: @last_flower } }

// The days from its first flower until its last pollen expires.
pub fn Parent.span(self) -> Span {
  claim result.first == @first_flower, result.last == @last_flower + @pollen_days

  Span { first: @first_flower, last: @last_flower + @pollen_days }
}

pub spec fn Season.is_marked(self, seed: ParentIndex, donor: ParentIndex) -> Bool {
  @incompatible.has((seed, donor))
    or @incompatible.has((donor, seed))
    or @one_way.has((seed, donor))
}

pub fn Span.overlaps(self, other: Span) -> Bool { (@first <= other.last) & (other.first <= @last) }

// Returns the first and the last working day that it's in flower, if there are any.
pub inline fn Season.working_days(self, parent: Parent) -> (Day, Day)? {
  // `pairs` has no days off, and may ask this of most pairs.
  if @days_off.is_empty() { return (parent.first_flower, parent.last_flower) }
  @days_off.trim(parent.first_flower, parent.last_flower)
}

// Judges a pair on its own, with none of its blooms used yet.
pub fn Season.status(self, a: ParentIndex, b: ParentIndex) -> Status {
  require a < @parents.size, b < @parents.size
  claim (result is :incompatible) == (@is_marked(a, b) and @is_marked(b, a))
  claim if result is not :incompatible {
    (result is :pollen_expires) == not (@dates_agree(a, b) or @dates_agree(b, a))
  }

  claim if result is :pollen_expires {
    every cross: Cross { not (joins(cross, a, b) and is_on_time(@parents, cross)) }
  }

  claim if result is not :incompatible | :pollen_expires {
    (result is :no_blooms) == (@parents[a].blooms == 0 or @parents[b].blooms == 0)
  }

  claim if result is not :no_blooms { (result is :possible) == (@first_cross(a, b) is not none) }

  (seed, donor) = @usual_way(a, b)
  has_no_direction = @first_cross(a, b) is none
  Status.of(Obstacles {
    // Marks take longest to look up, and a pair that has a direction can't have both.
    is_marked_both_ways: has_no_direction and @has_mark_against(a, b) and @has_mark_against(b, a),
    pollen_expires: not @parents[seed].flowering().overlaps(@parents[donor].span()),
    lacks_blooms: @parents[a].blooms == 0 or @parents[b].blooms == 0,
    has_no_direction,
  })
}

// Returns the pair's cross in the first direction that works, whatever blooms they have.
pub inline fn Season.first_cross(self, a: ParentIndex, b: ParentIndex) -> Cross? {
  require a < @parents.size, b < @parents.size
  claim if result is some(cross) {
    joins(cross, a, b) and @allows(cross) and @has_best_dates(cross)
  }

  // A pair is only refused if it can't be crossed on any dates, in either direction.
  claim if result is none {
    every cross: Cross { not (joins(cross, a, b) and @allows(cross)) }
  }

  (seed, donor) = @usual_way(a, b)
  @cross(seed, donor) else @cross(donor, seed)
}

// Returns the seed parent and the donor to try first. Pollen can wait for a flower, but a flower
// can't wait for pollen, so the one that opens later bears the seed, whatever days are off.
pub fn Season.usual_way(self, a: ParentIndex, b: ParentIndex) -> (ParentIndex, ParentIndex) {
  if @parents[a].first_flower >= @parents[b].first_flower { (a, b) } else { (b, a) }
}

// Returns the cross in just that direction, on the earliest working days that store the pollen
// least.
pub fn Season.cross(self, seed: ParentIndex, donor: ParentIndex) -> Cross? {
  require seed < @parents.size, donor < @parents.size
  claim if result is some(cross) {
    cross.seed == seed and cross.donor == donor and @allows(cross) and @has_best_dates(cross)
  }

  claim if result is none {
    every cross: Cross {
      not (cross.seed == seed and cross.donor == donor and @allows(cross))
    }
  }

  (bearer, giver) = (@parents[seed], @parents[donor])
  if not bearer.sets_seed or giver.pollen_per_bloom == 0 { return none }
  (bears_from, bears_until) = try @working_days(bearer)
  (gives_from, gives_until) = try @working_days(giver)
  pollinate_on = max(bears_from, gives_from)
  collect_on = min(pollinate_on, gives_until)
  if pollinate_on > bears_until or pollinate_on - collect_on > giver.pollen_days { return none }

  // Marks take longest to look up, so they come last.
  if @has_mark_against(seed, donor) { return none }
  Cross { seed, donor, collect_on, pollinate_on }
}

// `is_marked` says the same for the claims, and is kept apart so that one slip can't change both.
pub fn Season.has_mark_against(self, seed: ParentIndex, donor: ParentIndex) -> Bool {
  @incompatible.has((seed, donor))
    or @incompatible.has((donor, seed))
    or @one_way.has((seed, donor))
}

// Nothing that the breeder wrote rules out its direction or its dates.
pub spec fn Season.allows(self, cross: Cross) -> Bool {
  seed = @parents.get(cross.seed) else return false
  donor = @parents.get(cross.donor) else return false
  seed.sets_seed
    and donor.pollen_per_bloom != 0
    and not @is_marked(cross.seed, cross.donor)
    and is_on_time(@parents, cross)
    and @is_on_working_days(cross)
}

// It's in flower that day, and somebody is there.
pub spec fn Season.can_work_on(self, parent: Parent, day: Day) -> Bool {
  parent.first_flower <= day <= parent.last_flower and not @days_off.has(day)
}

pub spec fn Season.is_on_working_days(self, cross: Cross) -> Bool {
  not @days_off.has(cross.collect_on) and not @days_off.has(cross.pollinate_on)
}

// No other working days would give those two parents fresher pollen, or an earlier day to use it.
pub spec fn Season.has_best_dates(self, chosen: Cross) -> Bool {
  every cross: Cross {
    if joins(cross, chosen.seed, chosen.donor)
        and is_on_time(@parents, cross)
        and @is_on_working_days(cross) {
      chosen.pollinate_on - chosen.collect_on <= cross.pollinate_on - cross.collect_on
        and chosen.pollinate_on <= cross.pollinate_on
    }
  }
}

// The seed parent is in flower on a day when the donor has pollen.
pub spec fn Season.dates_agree(self, seed: Int, donor: Int) -> Bool {
  bearer = @parents.get(seed) else return false
  giver = @parents.get(donor) else return false
  bearer.first_flower <= giver.last_flower + giver.pollen_days
    and giver.first_flower <= bearer.last_flower
}

pub spec fn joins(cross: Cross, a: ParentIndex, b: ParentIndex) -> Bool {
  (cross.seed == a and cross.donor == b) or (cross.seed == b and cross.donor == a)
}

// Each parent is in flower when it's needed, and the pollen is collected first and hasn't expired.
pub spec fn is_on_time(parents: [Parent], cross: Cross) -> Bool {
  seed = parents.get(cross.seed) else return false
  donor = parents.get(cross.donor) else return false
  donor.first_flower <= cross.collect_on <= donor.last_flower
    and seed.first_flower <= cross.pollinate_on <= seed.last_flower
    and cross.collect_on <= cross.pollinate_on <= cross.collect_on + donor.pollen_days
}
