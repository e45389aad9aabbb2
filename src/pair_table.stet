// Writes every pair's scores as CSV, for a spreadsheet.
import csv
import io
import parallel
import ./ranking { Pair, Ranking }
import ./season { Season }

const header = "rank,parent,partner,expected,spread,best,potential,status\n"

// Rows are formatted on all cores, a batch at a time, so the whole table is never in memory.
const pieces_per_batch = 64

pub fn write(
  season: Season,
  ranking: Ranking,
  add: fn([u8]) fails io.Error,
  rows_per_piece: Size = 2048,
) {
  require 1 <= rows_per_piece <= 1 << 20

  add(header)
  row_count = ranking.pairs.size
  for batch in 0..row_count by pieces_per_batch * rows_per_piece {
    piece_count = min(pieces_per_batch, (row_count - batch).ceil_div(rows_per_piece))
    pieces = parallel.filled_by(piece_count, piece => {
      start = batch + piece * rows_per_piece
      format_rows(season, ranking, start, min(start + rows_per_piece, row_count))
    })

    for piece in pieces { add(piece) }
  }
}

fn format_rows(season: Season, ranking: Ranking, start: Size, end: Size) -> Text {
  var writer = csv.Writer.for_people(',', line_ending: :lf)
  for rank in start..end {
    pair = ranking.pairs[rank]
    scores = ranking.scores(pair)
    writer.write_cell("{rank + 1}")
    writer.write_cell(season.parents[pair.first].name)
    writer.write_cell(season.parents[pair.second].name)
    writer.write_cell("{scores.expected}")
    writer.write_cell("{scores.spread}")
    writer.write_cell("{scores.best}")
    writer.write_cell("{scores.potential}")
    writer.write_cell(status(season, pair))
    writer.end_row()
  }

  writer.take_text()
}

fn status(season: Season, pair: Pair) -> Str {
  has_blooms = season.parents[pair.first].blooms > 0 and season.parents[pair.second].blooms > 0
  match season.arrange(pair.first, pair.second) {
    :incompatible => "incompatible"
    :pollen_expires => "pollen expires"
    :possible(_) => if has_blooms { "possible" } else { "no blooms" }
  }
}
