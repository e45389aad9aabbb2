// Writes every pair's scores as CSV, for a spreadsheet.
import cores
import csv
import io
import ./all_pairs { Ranking }
import ./genetics { Genetics }
import ./quick_rows { Batch, have_potentials }
import ./ranking { Pair, Scores }
import ./row_parts { Parts, Status }
import ./season { Season }

const header = "rank,parent,partner,expected,spread,best,potential,status\n"

const usual_row_size = 96

// Writes to standard output. Pages are sorted and formatted on all cores while earlier ones are
// written, so the whole table is never in memory.
pub fn write(season: Season, genetics: Genetics, ranked: Ranking) {
  proved require ranked.is_of(genetics)

  io.write_stdout(header)
  parts = Parts.of(season, genetics)
  _ = cores.fold(
    ranked.pages,
    :in_order,
    0,
    page => format_rows(
      season,
      genetics,
      parts,
      page.rank + 1,
      ranked.potentials_on(genetics, page),
    ),
    (edit _unused, take text) => io.write_stdout(text),
  )
}

fn format_rows(
  season: Season,
  genetics: Genetics,
  parts: Parts,
  first_rank: Size,
  pairs: [Pair],
) -> List<u8> {
  proved require identical(parts.genetics, genetics), have_potentials(genetics, pairs)

  var out = List<u8>(), batch = Batch.new(), done = 0
  out.reserve(pairs.size * usual_row_size)
  while done < pairs.size {
    count = batch.add_rows(season, parts, first_rank + done, pairs[done..], edit out)
    if count == 0 {
      out.extend(plain_row(season, genetics, first_rank + done, pairs[done]))
    }

    done += max(count, 1)
  }

  out
}

fn plain_row(season: Season, genetics: Genetics, rank: Size, pair: Pair) -> Text {
  scores = Scores.of(genetics.share(pair.first), genetics.share(pair.second), pair.merit)
  var writer = csv.Writer.for_people(',', line_ending: :lf)
  writer.write_cell("{rank}")
  writer.write_cell(season.parents[pair.first].name)
  writer.write_cell(season.parents[pair.second].name)
  writer.write_cell("{scores.expected}")
  writer.write_cell("{scores.spread}")
  writer.write_cell("{scores.best}")
  writer.write_cell("{scores.potential}")
  writer.write_cell(status(season, pair).text)
  writer.end_row()
  writer.take_text()
}

fn status(season: Season, pair: Pair) -> Status {
  has_blooms = season.parents[pair.first].blooms > 0 and season.parents[pair.second].blooms > 0
  match season.arrange(pair.first, pair.second) {
    :incompatible => :incompatible
    :pollen_expires => :pollen_expires
    :possible(_) => if has_blooms { :possible } else { :no_blooms }
  }
}
