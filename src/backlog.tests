import random

fn stocks_of(blooms: [Size]) -> List<Stock> {
  blooms.map(count => Stock { pods: count, pollen: count, crosses: count })
}

test "a backlog hands out each pair that has blooms once, from the highest merit down" (seed: u64) {
  var rng = random.new(seed)
  stocks = stocks_of([1, 1, 0, 1])
  most = [1, 9, 1000][rng.below(3)]
  lists = List.filled_by(1 + rng.below(6), _ => List.filled_by(rng.below(150), _ => {
    Pair { first: 0, second: u32(1 + rng.below(3)), merit: rng.below(most) }
  }))

  // The first list is added late, once the highest merit has gone.
  var backlog = Backlog.of(lists[1..], 1), found = List<Pair>(), late = List<Pair>()
  if backlog.next_merit(stocks) is some(merit) {
    backlog.move_tied(merit, stocks, edit found)
    late = lists[0].filter(pair => pair.merit < merit)
    backlog.add(late)
  }

  while backlog.next_merit(stocks) is some(merit) { backlog.move_tied(merit, stocks, edit found) }
  wanted = (lists[1..].flatten() + late).filter(pair => pair.second != 2)
  expect found.is_sorted_by(pair => -pair.merit)
  expect found.map(pair => (pair.merit, pair.second)).sorted()
    == wanted.map(pair => (pair.merit, pair.second)).sorted()
}

// If each addition went through the tied pairs, this would take minutes.
test "pairs are added to a backlog quickly while very many others tie" {
  stocks = stocks_of([1, 1])
  pair = Pair { first: 0, second: 1, merit: 7 }
  var backlog = Backlog.of([List.filled(500_000, pair)]), found = List<Pair>()
  for _ in 0..100_000 {
    backlog.add([pair])
    expect backlog.next_merit(stocks) == 7
  }

  backlog.move_tied(7, stocks, edit found)
  expect found.size == 600_000
}

// A backlog is large, so there are only a few.
type Draw = u8 where it < 12

// The work of an addition mustn't grow with the backlog, or this would run out of steps.
test "a backlog keeps its order through very many additions, however the merits tie" (draw: Draw) {
  var rng = random.new(u64(draw))
  stocks = stocks_of([1, 1])
  most = [1, 2, 9, 1_000_000][draw % 4]
  pairs = List.filled_by(400_000, _ => Pair { first: 0, second: 1, merit: rng.below(most) })

  // The stages are as small as can be, or the usual size, or there's only one.
  var backlog = Backlog.of([pairs[..300_000].list()], [1, 1024, 1 << 20][draw / 4])
  var highest = pairs[..300_000].map(pair => pair.merit).max() else panic("there are pairs")
  for pair in pairs[300_000..] {
    backlog.add([pair])
    highest = max(highest, pair.merit)
    expect backlog.next_merit(stocks) == highest
  }

  var found = List<Pair>()
  while backlog.next_merit(stocks) is some(merit) { backlog.move_tied(merit, stocks, edit found) }
  expect found == pairs.sorted_by(pair => -pair.merit)
}
