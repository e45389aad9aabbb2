// Writes every pair's scores as CSV, for a spreadsheet.
import csv
import io
import parallel
import ./all_pairs { Page, Ranking }
import ./genetics { Genetics }
import ./ranking { Pair, Scores }
import ./season { Season }

const header = "rank,parent,partner,expected,spread,best,potential,status\n"

// Pages are sorted and formatted on all cores, so the whole table is never in memory.
pub fn write(season: Season, genetics: Genetics, ranked: Ranking, add: fn([u8]) fails io.Error) {
  add(header)
  for batch in ranked.pages.chunks(32) {
    for text in parallel.map(batch, page => format_page(season, genetics, ranked, page)) {
      add(text)
    }
  }
}

fn format_page(season: Season, genetics: Genetics, ranked: Ranking, page: Page) -> Text {
  var writer = csv.Writer.for_people(',', line_ending: :lf)
  for index, pair in ranked.pairs_on(genetics, page) {
    rank = page.rank + index
    scores =
      Scores.of(genetics.share(pair.first), genetics.share(pair.second), ranked.potential(pair))
    writer.write_cell("{rank + 1}")
    writer.write_cell(season.parents[pair.first].name)
    writer.write_cell(season.parents[pair.second].name)
    writer.write_cell("{scores.expected}")
    writer.write_cell("{scores.spread}")
    writer.write_cell("{scores.best}")
    writer.write_cell("{scores.potential}")
    writer.write_cell(status(season, pair))
    writer.end_row()
  }

  writer.take_text()
}

fn status(season: Season, pair: Pair) -> Str {
  has_blooms = season.parents[pair.first].blooms > 0 and season.parents[pair.second].blooms > 0
  match season.arrange(pair.first, pair.second) {
    :incompatible => "incompatible"
    :pollen_expires => "pollen expires"
    :possible(_) => if has_blooms { "possible" } else { "no blooms" }
  }
}
