// The fast way to add up the larger of two parents' values at each segment, for every pair.
//
// Each value is stored in 16 bits, as its height above the lowest at its segment. A panel holds 32
// parents side by side, so a vector maximum and a vector addition deal with one segment of 32
// pairs. The sums stay in 16 bits too, for a run of segments whose greatest heights fit there
// together, and are only widened at the end of the run.
import parallel

pub const panel_size = 32

// This many parents are compared with a panel at once, which keeps the sums in AVX2's registers.
const group_size = 4

pub type Panels {
  heights: List<List<[u16; panel_size]>>,  // By panel, segment and parent. Spare lanes hold 0.
  run_ends: List<Size>,
  floor_sum: Int,
  parent_count: Size,
}

// Returns none if there are no parents, or the values are too far apart for narrow lanes.
pub fn Panels.of(values: [List<i32>]) -> Panels? {
  var floors = copy (try values.first()), ceilings = copy floors
  for parent in values { widen_bounds(edit floors, edit ceilings, parent) }
  run_ends = try split_into_runs(List.filled_by(floors.size, s => Int(ceilings[s]) - floors[s]))

  heights = parallel.filled_by(values.size.ceil_div(panel_size), panel => {
    interleave(values[panel * panel_size..].first_items(panel_size), floors)
  })

  Panels {
    heights,
    run_ends,
    floor_sum: floors.sum(floor => Int(floor)),
    parent_count: values.size,
  }
}

// Returns a row for each parent in the panel, with twice its sum against each parent before it.
pub fn Panels.potentials(self, panel: Size) -> List<List<Int>> {
  start = panel * panel_size
  var rows =
    List.filled_by(min(panel_size, @parent_count - start), row => { List.filled(start + row, 0) })

  groups = List.filled_by(rows.size.ceil_div(group_size), group => {
    lanes_of_group(@heights[panel], group * group_size)
  })

  for other_panel in 0..=panel {
    for index, group in groups {
      sums = sums_of_maxima(group, @heights[other_panel], @run_ends)
      for member in 0..min(group_size, rows.size - index * group_size) {
        edit cells = rows[index * group_size + member][other_panel * panel_size..]
        for lane in 0..min(panel_size, cells.size) {
          cells[lane] = 2 * (@floor_sum + sums[member][lane])
        }
      }
    }
  }

  rows
}

// Returns where each run ends, or none if a height wouldn't fit in 16 bits, or a total in 32.
fn split_into_runs(greatest_heights: [Int]) -> List<Size>? {
  if greatest_heights.sum() > u32.max_value() { return none }

  var ends = List<Size>(), run_sum = 0
  for s, height in greatest_heights {
    if height > u16.max_value() { return none }
    if run_sum + height > u16.max_value() {
      ends.push(s)
      run_sum = 0
    }

    run_sum += height
  }

  ends.push(greatest_heights.size)
  ends
}

simd fn widen_bounds(edit floors: [i32], edit ceilings: [i32], values: [i32]) {
  require floors.size == values.size, ceilings.size == values.size

  for s, value in values {
    floors[s] = min(floors[s], value)
    ceilings[s] = max(ceilings[s], value)
  }
}

fn interleave(parents: [List<i32>], floors: [i32]) -> List<[u16; panel_size]> {
  var panel = List.filled(floors.size, [u16(0); panel_size])
  for lane, values in parents {
    for s, value in values { panel[s][lane] = u16(Int(value) - floors[s]) }
  }

  panel
}

fn lanes_of_group(panel: [[u16; panel_size]], first_lane: Size) -> List<[u16; group_size]> {
  var group = List.filled(panel.size, [u16(0); group_size])
  for s, lanes in panel {
    group[s].copy_from(lanes[first_lane..first_lane + group_size])
  }

  group
}

// The hot loop. Its additions never wrap, because of how `split_into_runs` chose the runs.
simd fn sums_of_maxima(
  group: [[u16; group_size]],
  panel: [[u16; panel_size]],
  run_ends: [Size],
) -> [[u32; panel_size]; group_size] {
  require group.size == panel.size

  var totals = [[u32(0); panel_size]; group_size], start: Size = 0
  for end in run_ends {
    if end > panel.size { panic("a run ends after the last segment") }
    var sums = [[u16(0); panel_size]; group_size]
    for s in start..end {
      for member in 0..group_size {
        height = group[s][member]
        for lane in 0..panel_size { sums[member][lane] +%= max(height, panel[s][lane]) }
      }
    }

    for member in 0..group_size {
      for lane in 0..panel_size { totals[member][lane] +%= u32(sums[member][lane]) }
    }

    start = end
  }

  totals
}
