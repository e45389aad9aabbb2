// The season's segments, and each one's versions in order of rank.
import ./effects { Effects, Versions }
import ./scores { max_segments }
import ./version_ranks { Depth, VersionRanks }

pub data Segment { name: Text, versions: Versions }

pub type Catalog {
  pub readonly segments: List<Segment>,  // In the order of effects.csv.
  pub readonly most_versions: Size,  // At any one segment.
  values: List<i32>,  // Every segment's, one after another.
  keys: List<u64>,  // The `short_key` of each value's name, or 0 if it has none.
  starts: List<Size>,  // Where each segment's values begin, and the last's end.
}
  claim @segments.size <= max_segments, @starts.size == @segments.size + 1
  claim every s in 0..@segments.size {
    @starts[s] < @starts[s + 1] <= min(@values.size, @starts[s] + @most_versions)
  }
  // A higher rank is never worth less.
  claim every s in 0..@segments.size {
    every at in @starts[s] + 1..@starts[s + 1] { @values[at - 1] <= @values[at] }
  }

pub spec fn Catalog.version_count(self, s: Int) -> Int {
  claim 0 <= result <= @most_versions, (result > 0) == (0 <= s < @segments.size)

  if 0 <= s < @segments.size { @starts[s + 1] - @starts[s] } else { 0 }
}

// The value of the segment's version that has that rank.
pub spec fn Catalog.value(self, s: Int, rank: Int) -> i32 {
  if 0 <= s < @segments.size { @values.get(@starts[s] + rank) else 0 } else { 0 }
}

// How much more one version is worth than another, if it is.
pub spec fn Catalog.margin(self, s: Int, rank: Int, other: Int) -> Int {
  max(Int(@value(s, rank)) - @value(s, other), 0)
}

pub proof fn values_rise(catalog: Catalog, s: Int, low: Int, high: Int) {
  require 0 <= low <= high < catalog.version_count(s)
  decreases high
  claim catalog.value(s, low) <= catalog.value(s, high)

  if low < high { values_rise(catalog, s, low, high - 1) }
}

pub fn Catalog.of(take effects: Effects) -> Catalog {
  require effects.size <= max_segments

  var segments = List<Segment>(), values = List<i32>(), starts: List<Size> = [0], most_versions = 0
  var keys = List<u64>()
  for done, (name, listed) in take effects.into_list() {
    invariant segments.size == done, starts.size == done + 1, starts[done] == values.size

    ranked = listed.into_list().sorted_by(((_, value)) => value)
    if ranked.is_empty() { panic("a segment is only listed with a version") }
    spec before = values
    for rank, (version, value) in ranked {
      invariant values == before + ranked[..rank].map(entry => entry.1)

      values.push(value)
      keys.push(short_key(version) else 0)
    }

    starts.push(values.size)
    most_versions = max(most_versions, ranked.size)
    segments.push(Segment { name, versions: Map.of_pairs(ranked) })
  }

  Catalog { segments, most_versions, values, keys, starts }
}

pub fn Catalog.depth(self) -> Depth { version_ranks.depth_for(@most_versions) }

// The versions have a place for each segment, and are all in the catalog.
pub spec fn Catalog.has(self, versions: VersionRanks) -> Bool {
  (versions.depth == 1) == (@most_versions <= 16)
    and (versions.depth <= 2) == (@most_versions <= 256)
    and versions.blocks.size == @segments.size.ceil_div(version_ranks.block_size) * versions.depth
    and every s in 0..@segments.size { versions.at(s) < @version_count(s) }
}

// Comparing a few numbers is much faster than looking in the segment's Map.
pub inline fn Catalog.rank_of(self, s: Size, name: Str) -> Size? {
  keys = @keys[@starts[s]..@starts[s + 1]]
  if keys.size > 32 { return @segments[s].versions.position(name) }
  wanted = short_key(name) else return @segments[s].versions.position(name)
  var found = -1
  for rank, key in keys { found += Int(key == wanted) * (rank + 1) }
  Size.of(found)
}

// A name of up to 7 bytes, as a number that no other name has, and that isn't 0.
inline fn short_key(name: Str) -> u64? {
  if name.size > 7 { return none }
  name.bytes.load_le64_padded() | (u64(name.size + 1) << 56)
}

// The values of a segment's versions, by rank.
pub fn Catalog.values_at(self, s: Size) -> [i32] {
  claim result.size == @version_count(s)
  claim every rank, value in result { value == @value(s, rank) }

  @values[@starts[s]..@starts[s + 1]]
}

// The sums of each segment's lowest value, and of its highest.
pub fn Catalog.floor_sum(self) -> Int {
  claim result == range_list(0, @segments.size).sum(s => @value(s, 0))

  var sum = 0
  for s in 0..@segments.size { sum += @values[@starts[s]] }
  sum
}

pub fn Catalog.ceiling_sum(self) -> Int {
  claim result == range_list(0, @segments.size).sum(s => @value(s, @version_count(s) - 1))

  var sum = 0
  for s in 0..@segments.size { sum += @values[@starts[s + 1] - 1] }
  sum
}

// The values of those versions, by segment.
pub fn Catalog.values_of(self, versions: VersionRanks) -> List<i32> {
  claim result.size == @segments.size
  claim every s, value in result { value == @value(s, versions.at(s)) }

  List.filled_by(@segments.size, s => @values[@starts[s] + versions.get(s)])
}
