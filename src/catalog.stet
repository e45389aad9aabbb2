// The season's segments, and each one's versions in order of rank.
import ./effects { Effects, Versions }
import ./ranks { Depth, Ranks }

pub data Segment { name: Text, versions: Versions }

pub type Catalog {
  pub readonly segments: List<Segment>,  // In the order of effects.csv.
  pub readonly most_versions: Size,  // At any one segment.
  values: List<i32>,  // Every segment's, one after another.
  keys: List<u64>,  // The `short_key` of each value's name, or 0 if it has none.
  starts: List<Size>,  // Where each segment's values begin, and the last's end.
}

pub fn Catalog.of(take effects: Effects) -> Catalog {
  var segments = List<Segment>(), values = List<i32>(), starts: List<Size> = [0], most_versions = 0
  var keys = List<u64>()
  for (name, listed) in take effects.into_list() {
    versions = Map.of_pairs(listed.into_list().sorted_by(((_, value)) => value))
    for version, value in versions {
      values.push(value)
      keys.push(short_key(version) else 0)
    }

    starts.push(values.size)
    most_versions = max(most_versions, versions.size)
    segments.push(Segment { name, versions })
  }

  Catalog { segments, most_versions, values, keys, starts }
}

pub fn Catalog.depth(self) -> Depth { ranks.depth_for(@most_versions) }

// Comparing a few numbers is much faster than looking in the segment's Map.
pub inline fn Catalog.rank_of(self, s: Size, name: Str) -> Size? {
  keys = @keys[@starts[s]..@starts[s + 1]]
  if keys.size > 32 { return @segments[s].versions.position(name) }
  wanted = short_key(name) else return @segments[s].versions.position(name)
  var found = -1
  for rank, key in keys { found += Int(key == wanted) * (rank + 1) }
  Size.of(found)
}

// A name of up to 7 bytes, as a number that no other name has, and that isn't 0.
inline fn short_key(name: Str) -> u64? {
  if name.size > 7 { return none }
  name.bytes.load_le64_padded() | (u64(name.size + 1) << 56)
}

// The values of a segment's versions, by rank.
pub fn Catalog.values_at(self, s: Size) -> [i32] { @values[@starts[s]..@starts[s + 1]] }

// The sums of each segment's lowest value, and of its highest.
pub fn Catalog.floor_sum(self) -> Int {
  @starts[..@segments.size].sum(start => Int(@values[start]))
}

pub fn Catalog.ceiling_sum(self) -> Int { @starts[1..].sum(end => Int(@values[end - 1])) }

// The values of those versions, by segment.
pub fn Catalog.values_of(self, versions: Ranks) -> List<i32> {
  List.filled_by(@segments.size, s => @values[@starts[s] + versions.get(s)])
}
