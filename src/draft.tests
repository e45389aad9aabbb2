import ./days_off { DaysOff }
import ./samples { new_parent }

test "a parent that flowers only on days off starts with nothing, so the search drops it" {
  parents = [11, 12].map(last_flower => new_parent(10, last_flower, 7, blooms: 2))
  season = Season { parents, incompatible: Set(), days_off: DaysOff { dates: Set.of([10, 11]) } }
  expect Draft.new(season, Limits {}).stocks.map(own => own.room()) == [0, 2]
}
