// Writes every pair's scores as CSV, for a spreadsheet.
import cores
import io
import ./all_pairs { Ranking }
import ./genetics { Genetics }
import ./quick_rows { Batch, have_potentials }
import ./ranking { Pair, Scores }
import ./row_parts { Parts }
import ./season { Season }
import ./spreadsheet

const header = "rank,parent,partner,expected,spread,best,potential,status\n"

const usual_row_size = 96

// Writes to standard output. Pages are sorted and formatted on all cores while earlier ones are
// written, so the whole table is never in memory.
pub fn write(season: Season, genetics: Genetics, ranked: Ranking) {
  proved require ranked.is_of(genetics)

  io.write_stdout(header)
  parts = Parts.of(season, genetics)
  _ = cores.fold(
    ranked.pages,
    :in_order,
    0,
    page => format_rows(
      season,
      genetics,
      parts,
      page.rank + 1,
      ranked.potentials_on(genetics, page),
    ),
    (edit _unused, take text) => io.write_stdout(text),
  )
}

fn format_rows(
  season: Season,
  genetics: Genetics,
  parts: Parts,
  first_rank: Size,
  pairs: [Pair],
) -> List<u8> {
  proved require identical(parts.genetics, genetics), have_potentials(genetics, pairs)

  var out = List<u8>(), batch = Batch.new(), done = 0
  out.reserve(pairs.size * usual_row_size)
  while done < pairs.size {
    count = batch.add_rows(season, parts, first_rank + done, pairs[done..], edit out)
    if count == 0 {
      out.extend(plain_row(season, genetics, first_rank + done, pairs[done]))
    }

    done += max(count, 1)
  }

  out
}

fn plain_row(season: Season, genetics: Genetics, rank: Size, pair: Pair) -> Text {
  proved require pair.is_rated_by_potential(genetics)

  spreadsheet.row(cells_of(season, genetics, rank, pair))
}

fn cells_of(season: Season, genetics: Genetics, rank: Size, pair: Pair) -> [Text; 8] {
  proved require pair.is_rated_by_potential(genetics)
  claim result[1] == season.parents[pair.first].name, result[2] == season.parents[pair.second].name
  claim result[5].bytes == signed_decimal(genetics.best(pair.first, pair.second))
  claim result[6].bytes == signed_decimal(genetics.potential(pair.first, pair.second))

  potential = pair.potential(proof_only(genetics))
  scores = Scores.between(genetics, pair.first, pair.second, potential)
  [
    "{rank}",
    season.parents[pair.first].name,
    season.parents[pair.second].name,
    "{scores.expected}",
    "{scores.spread}",
    "{scores.best}",
    "{scores.potential}",
    season.status(pair.first, pair.second).text,
  ]
}
