import ./plain
import ./samples { Sample, Shape }

test "a tile has the plain potentials, and no row is left out that reaches the floors" (
  seed: u64,
  slack: u8,
  floor_at: u16,
) {
  shape = Shape { ..samples.any_shape(seed, 0), parents: 45, segments: 1 + Int(seed % 40) }
  sample = Sample.of(seed, Shape { ..shape, largest_value: min(shape.largest_value, 1 << 24) })
  genetics = sample.genetics()
  bits = Counter.of(genetics, F64(slack) / 32.0, 0) else panic("the heights fit")
  (first, second) = (List.filled_by(13, at => u32(32 + at)), List.filled_by(32, at => u32(at)))
  (rows, columns) = (bits.panel(genetics, first), bits.panel(genetics, second))
  wanted = first.map(a => second.map(b => plain.potential(sample.genome(a), sample.genome(b))))

  var tile = [[0; panel_size]; panel_size]
  bits.fill(rows, columns, edit tile)
  for row, potentials in wanted { expect tile[row] == potentials }

  // One pair's potential is exactly at the floor.
  floor = wanted[floor_at % 13][floor_at / 13 % 32]
  filled =
    bits.fill_promising(rows, columns, [floor; panel_size], [floor - 1; panel_size], edit tile)
  for row, potentials in wanted {
    if (filled >> row) & 1 == 1 {
      expect tile[row] == potentials
    } else {
      expect potentials.all(potential => potential < floor)
    }
  }
}

test "slack gives a tail, and the bound still rules out weak rows" {
  genetics = Sample.of(1, Shape { parents: 32, segments: 200 }).genetics()
  bits = Counter.of(genetics, 1.0, 0) else panic("the heights fit")
  expect not bits.head.weights.is_empty() and not bits.tail.weights.is_empty()

  panel = bits.panel(genetics, List.filled_by(32, at => u32(at)))
  var tile = [[0; panel_size]; panel_size]
  bits.fill(panel, panel, edit tile)
  floors = [tile.flat_map(row => row.list()).max() else 0; panel_size]
  expect 2 <= bits.fill_promising(panel, panel, floors, floors, edit tile).count_ones() < 16
}
