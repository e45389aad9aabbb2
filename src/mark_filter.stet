// Says whether a pair is marked in either direction, quickly enough to ask it of every pair.
import ./ranking { Pair }
import ./season { ParentIndex, Season }

// Each marked pair sets two bits in one word, so few others have to be looked up in the season.
pub type MarkFilter { words: List<u64> } where words.size.is_power_of_two()

pub spec fn MarkFilter.are_of(self, season: Season) -> Bool {
  all_pass(@words, season.incompatible) and all_pass(@words, season.one_way)
}

spec fn all_pass(filter: [u64], marked: Set<(ParentIndex, ParentIndex)>) -> Bool {
  every pair in marked { passes(filter, min(pair.0, pair.1), max(pair.0, pair.1)) }
}

spec fn passes(filter: [u64], first: ParentIndex, second: ParentIndex) -> Bool {
  if not (0 < filter.size <= 1 << 48) { return false }
  (word, bits) = filter_bits(first, second, filter.size)
  filter.get(word) is some(set) and set & bits == bits
}

pub fn MarkFilter.of(season: Season) -> MarkFilter {
  claim result.are_of(season)

  count = season.incompatible.size + season.one_way.size
  var filter = List.filled(1 << (count / 2).bit_width(), u64(0))
  set_bits(edit filter, season.incompatible)
  set_bits(edit filter, season.one_way)
  MarkFilter { words: filter }
}

fn set_bits(edit filter: [u64], marked: Set<(ParentIndex, ParentIndex)>) {
  require filter.size.is_power_of_two()
  claim all_pass(filter, marked), keeps_bits(filter, old filter)

  for (a, b) in marked {
    invariant keeps_bits(filter, old filter)
    invariant every pair in marked {
      _rest.has(pair) or passes(filter, min(pair.0, pair.1), max(pair.0, pair.1))
    }

    (word, bits) = filter_bits(min(a, b), max(a, b), filter.size)
    proof bits_stay_set(filter[word], bits)
    filter[word] |= bits
  }
}

spec fn keeps_bits(filter: [u64], before: [u64]) -> Bool {
  filter.size == before.size and every at, word in before {
    every bits: u64 {
      if word & bits == bits { filter[at] & bits == bits }
    }
  }
}

pub inline fn MarkFilter.has(self, season: Season, pair: Pair) -> Bool {
  claim if @are_of(season) {
    result
      == (season.is_marked(pair.first, pair.second) or season.is_marked(pair.second, pair.first))
  }

  (word, bits) = filter_bits(pair.first, pair.second, @words.size)
  if @words[word] & bits != bits { return false }
  season.has_mark_against(pair.first, pair.second)
    or season.has_mark_against(pair.second, pair.first)
}

inline fn filter_bits(first: ParentIndex, second: ParentIndex, word_count: Size) -> (Int, u64) {
  hash = ((u64(second) << 32) | first) *% 0x9e37_79b9_7f4a_7c15
  word = Int((hash ^ (hash >> 32)) >> 16) & (word_count - 1)
  (word, (u64(1) << Int(hash >> 58)) | (u64(1) << Int((hash >> 52) & 63)))
}

proof fn bits_stay_set(word: u64, added: u64) {
  claim (word | added) & added == added
  claim every bits: u64 {
    if word & bits == bits { (word | added) & bits == bits }
  }
}
