// Says whether a pair is marked incompatible, quickly enough to ask it of every pair.
import ./ranking { Pair }
import ./season { ParentIndex, Season }

// Each marked pair sets two bits in one word, so few others have to be looked up in the season.
pub type Marks { filter: List<u64> } where filter.size.is_power_of_two()

pub fn Marks.of(season: Season) -> Marks {
  var filter = List.filled(1 << (season.incompatible.size / 2).bit_width(), u64(0))
  for (a, b) in season.incompatible {
    (word, bits) = filter_bits(min(a, b), max(a, b), filter.size)
    filter[word] |= bits
  }

  Marks { filter }
}

pub inline fn Marks.has(self, season: Season, pair: Pair) -> Bool {
  (word, bits) = filter_bits(pair.first, pair.second, @filter.size)
  if @filter[word] & bits != bits { return false }
  season.arrange(pair.first, pair.second) is :incompatible
}

inline fn filter_bits(first: ParentIndex, second: ParentIndex, word_count: Size) -> (Int, u64) {
  hash = ((u64(second) << 32) | first) *% 0x9e37_79b9_7f4a_7c15
  word = Int((hash ^ (hash >> 32)) >> 16) & (word_count - 1)
  (word, (u64(1) << Int(hash >> 58)) | (u64(1) << Int((hash >> 52) & 63)))
}
