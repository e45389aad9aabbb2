// Reads the folder that describes a season.
import io
import parallel
import ./catalog { Catalog }
import ./effects { Weights, effects_file }
import ./genetics { Genetics }
import ./heights { Heights }
import ./quick_genotypes
import ./read_genotypes { genotypes_file }
import ./read_season { Roster, incompatible_file, parents_file }
import ./season { Season }

pub data Inputs { season: Season, roster: Roster, genetics: Genetics }

// All four files are required. If a missing one meant "no marks", then a slip in its name would put
// incompatible pairs in the plan.
pub fn Inputs.read(folder: Path, weights: Weights) -> Inputs {
  parents_text = io.read_text("{folder}/{parents_file}")
  incompatible_text = io.read_text("{folder}/{incompatible_file}")
  effects_text = io.read_text("{folder}/{effects_file}") catch error {
    // A mistake in an earlier file is reported first.
    _ = read_season.read(parents_text, incompatible_text)
    fail error
  }

  ((season, roster), catalog) = parallel.both_complete(
    () => read_season.read(parents_text, incompatible_text),
    () => Catalog.of(effects.read(effects_text, weights)),
  )

  heights = Heights.of(catalog)
  path: Path = "{folder}/{genotypes_file}"
  genotypes = quick_genotypes.read(path, roster, catalog, heights)
    else read_genotypes.read(io.read_text(path), roster, catalog)
  Inputs { season, roster, genetics: Genetics.of(catalog, heights, genotypes) }
}
