// Writes every pair's scores as CSV, for a spreadsheet.
import csv
import io
import ./ranking { Pair, Ranking }
import ./season { Season }

pub fn write(season: Season, ranking: Ranking, add: fn([u8]) fails io.Error) {
  var writer = csv.Writer.for_people(',', line_ending: :lf)
  writer.write_row([
    "rank", "parent", "partner", "expected", "spread", "best", "potential", "status",
  ])
  add(writer.take_text())

  for rank, pair in ranking.pairs {
    scores = ranking.scores(pair)
    writer.write_cell("{rank + 1}")
    writer.write_cell(season.parents[pair.first].name)
    writer.write_cell(season.parents[pair.second].name)
    writer.write_cell("{scores.expected}")
    writer.write_cell("{scores.spread}")
    writer.write_cell("{scores.best}")
    writer.write_cell("{scores.potential}")
    writer.write_cell(status(season, pair))
    add(writer.take_text())
  }
}

fn status(season: Season, pair: Pair) -> Str {
  has_blooms = season.parents[pair.first].blooms > 0 and season.parents[pair.second].blooms > 0
  match season.arrange(pair.first, pair.second) {
    :incompatible => "incompatible"
    :pollen_expires => "pollen expires"
    :possible(_) => if has_blooms { "possible" } else { "no blooms" }
  }
}
