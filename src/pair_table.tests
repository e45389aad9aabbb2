import ./samples
import ./scores { Genome }
import ./season { Parent }

fn table_of(parent_count: Size, page_size: Size) -> List<u8> {
  parents = List.filled_by(parent_count, index => {
    Parent { name: "P{index}", first_flower: 0, last_flower: 0, blooms: 1, pollen_days: 0 }
  })

  genomes = List.filled_by(parent_count, index => Genome { left: [i32(index)], right: [0] })
  var table = List<u8>()
  season = Season { parents, incompatible: Set() }
  genetics = samples.genetics_of(genomes)
  write(season, genetics, Ranking.of(genetics, :best, page_size), piece => table.extend(piece))
  table
}

test "the table is the same however it's cut into pages" {
  whole = table_of(20, 190)
  expect whole.count(byte => byte == '\n') == 191
  expect table_of(20, each(1, 2, 3, 189, 191)) == whole
}
