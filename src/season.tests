import ./samples { new_parent }

fn season_of(a: Parent, b: Parent) -> Season { Season { parents: [a, b], incompatible: Set() } }

fn expect_possible(season: Season, cross: Cross) {
  expect season.status(0, 1) == :possible and season.first_cross(0, 1) == cross
}

test "parents that flower together are crossed with fresh pollen, on the first day that they can be" {
  expect_possible(season_of(new_parent(10, 20, 0), new_parent(15, 30, 0)), Cross {
    seed: 1,
    donor: 0,
    collect_on: 15,
    pollinate_on: 15,
  })
}

test "an early parent's pollen is collected on its last day, and keeps until its life is up" {
  late = new_parent(27, 30, 99)
  expect_possible(season_of(late, new_parent(10, 20, 7)), Cross {
    seed: 0,
    donor: 1,
    collect_on: 20,
    pollinate_on: 27,
  })

  expect season_of(late, new_parent(10, 20, 6)).status(0, 1) == :pollen_expires
}

test "of two parents that open on the same day, the one that's named first bears the seed" {
  expect_possible(season_of(new_parent(10, 10, 0), new_parent(10, 12, 0)), Cross {
    seed: 0,
    donor: 1,
    collect_on: 10,
    pollinate_on: 10,
  })
}

test "a mark rules out both directions" {
  var season = season_of(new_parent(10, 20, 0), new_parent(10, 20, 0))
  season.incompatible.add((1, 0))
  expect season.status(0, 1) == :incompatible and season.status(1, 0) == :incompatible
}

test "parents at the two ends of the calendar can be crossed" {
  season = season_of(new_parent(-719_528, -719_528, 1 << 56), new_parent(2_932_896, 2_932_896, 0))
  expect season.status(0, 1) == :possible and season.first_cross(0, 1)?.seed == 1
}

test "if the later one sets no seed, the earlier one bears it, while it's still in flower" {
  late = Parent { ..new_parent(20, 30, 9), sets_seed: false }
  expect_possible(season_of(late, new_parent(10, 20, 9)), Cross {
    seed: 1,
    donor: 0,
    collect_on: 20,
    pollinate_on: 20,
  })

  expect season_of(late, new_parent(10, 19, 9)).status(0, 1) == :neither_way
  expect season_of(late, new_parent(10, 19, 0)).status(0, 1) == :pollen_expires
}

test "parents that open on the same day swap roles, unless neither sets seed" {
  seedless = Parent { ..new_parent(10, 10, 0), sets_seed: false }
  expect_possible(season_of(seedless, new_parent(10, 10, 0)), Cross {
    seed: 1,
    donor: 0,
    collect_on: 10,
    pollinate_on: 10,
  })

  expect season_of(seedless, seedless).status(0, 1) == :neither_way
}

test "a one-way mark turns a cross round, and two opposite ones rule the pair out" {
  var season = season_of(new_parent(15, 20, 0), new_parent(10, 20, 0))
  season.one_way.add((0, 1))
  expect_possible(season, Cross { seed: 1, donor: 0, collect_on: 15, pollinate_on: 15 })
  season.one_way.add((1, 0))
  expect season.status(0, 1) == :incompatible
}

test "a lack of blooms is reported after marks and dates, and before a lack of directions" {
  bare = Parent { ..new_parent(10, 20, 0), blooms: 0, sets_seed: false }
  expect season_of(bare, new_parent(10, 20, 0)).status(0, 1) == :no_blooms
  expect season_of(bare, bare).status(0, 1) == :no_blooms

  var apart = season_of(bare, new_parent(21, 30, 0))
  expect apart.status(0, 1) == :pollen_expires
  apart.incompatible.add((0, 1))
  expect apart.status(0, 1) == :incompatible
}

fn cross_with(dates_off: [Day], seed: Parent, donor: Parent) -> (Day, Day)? {
  season = Season { ..season_of(seed, donor), days_off: DaysOff { dates: Set.of(dates_off) } }
  season.cross(0, 1).map(cross => (cross.collect_on, cross.pollinate_on))
}

test "days off move a pollination on, but not past the seed parent's last flower" {
  expect cross_with([15, 16], new_parent(15, 17, 0), new_parent(10, 20, 0)) == (17, 17)
  expect cross_with([15, 16], new_parent(15, 16, 0), new_parent(10, 20, 0)) is none
}

test "days off move a collection back, but not before the donor's first flower" {
  expect cross_with([11, 12], new_parent(15, 20, 0), new_parent(10, 12, 9)) == (10, 15)
  expect cross_with([11, 12], new_parent(15, 20, 0), new_parent(11, 12, 9)) is none
}

test "pollen that would have been fresh is stored over the days off, if it keeps that long" {
  expect cross_with([15, 16], new_parent(15, 20, 0), new_parent(10, 16, 3)) == (14, 17)
  expect cross_with([15, 16], new_parent(15, 20, 0), new_parent(10, 16, 2)) is none
}

test "days off move a reversed cross, while both parents are still in flower" {
  expect cross_with([15], new_parent(10, 16, 9), new_parent(15, 16, 9)) == (16, 16)
  expect cross_with([15], new_parent(10, 15, 9), new_parent(15, 16, 9)) is none
  expect cross_with([15], new_parent(10, 16, 9), new_parent(15, 15, 9)) is none
}
