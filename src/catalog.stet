// The season's segments, and each one's versions in order of rank.
import ./effects { Effects, Versions }
import ./ranks { Depth, Ranks }

pub data Segment { name: Text, versions: Versions }

pub type Catalog {
  pub readonly segments: List<Segment>,  // In the order of effects.csv.
  pub readonly most_versions: Size,      // At any one segment.
  values: List<i32>,                     // Every segment's, one after another.
  starts: List<Size>,                    // Where each segment's values begin, and the last's end.
}

pub fn Catalog.of(take effects: Effects) -> Catalog {
  var segments = List<Segment>(), values = List<i32>(), starts: List<Size> = [0], most_versions = 0
  for (name, listed) in take effects.into_list() {
    versions = Map.of_pairs(listed.into_list().sorted_by(((_, value)) => value))
    for _, value in versions { values.push(value) }
    starts.push(values.size)
    most_versions = max(most_versions, versions.size)
    segments.push(Segment { name, versions })
  }

  Catalog { segments, most_versions, values, starts }
}

pub fn Catalog.depth(self) -> Depth { ranks.depth_for(@most_versions) }

// The values of a segment's versions, by rank.
pub fn Catalog.values_at(self, s: Size) -> [i32] { @values[@starts[s]..@starts[s + 1]] }

// The values of those versions, by segment.
pub fn Catalog.values_of(self, versions: Ranks) -> List<i32> {
  List.filled_by(@segments.size, s => @values[@starts[s] + versions.get(s)])
}
