import ./days_off { DaysOff }
import ./samples { new_parent }
import ./season { Day }

fn left(pods: Size, pollen: Size, first_flower: Day = 10, dates_off: [Day] = []) -> Openings {
  parent = new_parent(first_flower, first_flower + 2, 7)
  days_off = DaysOff { dates: Set.of(dates_off) }
  season = Season { parents: [parent], incompatible: Set(), days_off }
  Openings.of(season, parent, Stock { pods, pollen, crosses: 1 })
}

test "parents don't meet if they have only the same role left" {
  expect not left(1, 0).meet(left(1, 0)) and not left(0, 1).meet(left(0, 1))
}

test "pollen can wait for a flower, but a flower can't wait for pollen" {
  expect left(0, 1).meet(left(1, 0, 19)) and not left(0, 1).meet(left(1, 0, 20))
  expect left(1, 0).meet(left(0, 1, 12)) and not left(1, 0).meet(left(0, 1, 13))
}

test "a parent is open from its first working day, and its pollen keeps from its last" {
  expect left(1, 1, dates_off: [10, 12])
    == Openings { seed: Span { first: 11, last: 11 }, pollen: Span { first: 11, last: 18 } }
  expect not left(1, 1, dates_off: [10, 11, 12]).meet(left(1, 1, 11))
}
