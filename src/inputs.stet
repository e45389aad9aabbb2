// Reads the folder that describes a season.
import io
import ./catalog { Catalog }
import ./effects { Weights, effects_file }
import ./genetics { Genetics }
import ./read_genotypes { genotypes_file }
import ./read_season { incompatible_file, parents_file }
import ./season { Season }

pub data Inputs { season: Season, genetics: Genetics }

// All four files are required. If a missing one meant "no marks", then a slip in its name would put
// incompatible pairs in the plan.
pub fn Inputs.read(folder: Path, weights: Weights) -> Inputs {
  season = read_season.read(
    io.read_text("{folder}/{parents_file}"),
    io.read_text("{folder}/{incompatible_file}"),
  )

  catalog = Catalog.of(effects.read(io.read_text("{folder}/{effects_file}"), weights))
  genotypes =
    read_genotypes.read(io.read_text("{folder}/{genotypes_file}"), season.parents, catalog)
  Inputs { season, genetics: Genetics { catalog, genotypes } }
}
