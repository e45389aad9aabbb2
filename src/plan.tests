import ./samples { new_parent }
import ./scores { Genome }

fn with_blooms(counts: [Size]) -> List<Parent> { counts.map(count => new_parent(blooms: count)) }

// Every pair ties, so they rank in the parents' order.
fn tied_plan(season: Season, criterion: Criterion, limits: Limits) -> List<(u32, u32)> {
  genetics = samples.genetics_of(season.parents.map(_ => Genome { left: [1], right: [2] }))
  make(season, genetics, criterion, limits).map(cross => (cross.seed, cross.donor))
}

// Of three parents, (0, 1) has rank 0, (0, 2) has rank 1, and (1, 2) has rank 2.
fn ranks(parents: [Parent], incompatible: [(u32, u32)] = [], limit: Size? = none) -> List<Int> {
  season = Season { parents, incompatible: Set.of(incompatible) }
  tied_plan(season, :potential, Limits { crosses: limit })
    .map(((seed, donor)) => Int(seed) + donor - 1)
}

test "a cross takes a bloom from each parent, and the best pairs get them first" {
  expect ranks(with_blooms([2, 2, 2])) == [0, 1, 2]
  expect ranks(with_blooms([1, 2, 2])) == [0, 2]
  expect ranks(with_blooms([2, 1, 2])) == [0, 1]
  expect ranks(with_blooms([0, 9, 9])) == [2]
}

test "a pair that can't be crossed leaves its blooms for the next" {
  expect ranks(with_blooms([1, 1, 1]), incompatible: [(1, 0)]) == [1]
  expect ranks([new_parent(), new_parent(9, 14), new_parent()]) == [1]
}

test "the limit counts crosses, and not pairs that were passed over" {
  parents = with_blooms([9, 9, 9])
  expect ranks(parents, incompatible: [(0, 1)], limit: 1) == [1]
  expect ranks(parents, limit: 0).is_empty()
}

fn pairs_made(parents: [Parent], criterion: Criterion, limit: Size?) -> List<(u32, u32)> {
  tied_plan(Season { parents, incompatible: Set() }, criterion, Limits { crosses: limit })
}

test "if every pair ties and blooms are to spare, each is crossed once, in the parents' order" {
  limit = each(none, Size(3), Size(1 << 56))
  expect pairs_made(with_blooms([9, 9, 9]), each(Criterion.all), limit) == [(0, 1), (0, 2), (1, 2)]
}

test "a plan is empty with fewer than two parents that have blooms, or a limit of 0" {
  criterion = each(Criterion.all)
  expect pairs_made([], criterion, none).is_empty()
  expect pairs_made(with_blooms([9, 0]), criterion, none).is_empty()
  expect pairs_made(with_blooms([9, 9]), criterion, 0).is_empty()
}

fn sharing(blooms: Size, pollen_per_bloom: Size) -> Parent {
  Parent { ..new_parent(blooms: blooms), pollen_per_bloom }
}

test "2 blooms with 6 each bear 2 crosses, and give pollen for 12" {
  parents = [sharing(2, 6)].list() + List.filled(20, new_parent())
  made = pairs_made(parents, :potential, none).filter(((seed, donor)) => seed == 0 or donor == 0)
  expect made.map(((seed, _)) => seed == 0) == List.filled(2, true) + List.filled(12, false)
}

test "a cross that's been chosen isn't turned round to make room for a later one" {
  seedless = Parent { ..new_parent(), sets_seed: false }
  expect pairs_made([sharing(1, 1), sharing(1, 0), seedless], :potential, none) == [(1, 0), (0, 2)]
  expect pairs_made([sharing(1, 1), new_parent(), seedless], :potential, none) == [(0, 1)]
}

test "pollen needs a bloom, and the largest counts don't overflow" {
  expect pairs_made([sharing(0, 6), sharing(1, 6)], :potential, none).is_empty()
  most = sharing(1 << 56, 1 << 56)
  expect pairs_made([most, most, most], :potential, none) == [(0, 1), (0, 2), (1, 2)]
}

test "the cap counts both roles, and works together with the limit" {
  season = Season { parents: List.filled(4, sharing(1, 6)), incompatible: Set() }
  expect tied_plan(season, :potential, Limits {}) == [(0, 1), (2, 0), (3, 0), (1, 2)]
  expect tied_plan(season, :potential, Limits { per_parent: 2 }) == [(0, 1), (2, 0), (1, 2)]
  expect tied_plan(season, :potential, Limits { per_parent: 1 }) == [(0, 1), (2, 3)]
  expect tied_plan(season, :potential, Limits { per_parent: 1, crosses: 1 }) == [(0, 1)]
  expect tied_plan(season, :potential, Limits { per_parent: 0 }).is_empty()
}
