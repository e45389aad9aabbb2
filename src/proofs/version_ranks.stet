part of version_ranks

// The digits before that place of that segment are stored, and the rest are still 0.
spec fn has_digits_up_to(stored: VersionRanks, ranks: [u32], end: Int, end_place: Int) -> Bool {
  every s, rank in ranks {
    every place in 0..stored.depth {
      is_done = s < end or (s == end and place < end_place)
      stored.digit(s, place) == if is_done { (rank >> (4 * place)) & 15 } else { 0 }
    }
  }
}

proof fn one_digit_is_set(
  before: VersionRanks,
  after: VersionRanks,
  s: Size,
  place: Size,
  digit: u8,
) {
  index = s / block_size * before.depth + place

  require place < before.depth, index < before.blocks.size, digit < 16, after.depth == before.depth
  require before.digit(s, place) == 0
  require after.blocks.size == before.blocks.size
  require every i, block in after.blocks {
    every k in 0..64 {
      block[k]
        == if i == index and k == s % 64 {
          before.blocks[i][k] | (digit <<% (s / 64 % 2 * 4))
        } else {
          before.blocks[i][k]
        }
    }
  }

  claim every t: Size {
    every at in 0..before.depth {
      after.digit(t, at) == if t == s and at == place { digit } else { before.digit(t, at) }
    }
  } by {
    halves_are_apart(before.blocks[index][s % 64], digit)
  }
}

proof fn halves_are_apart(byte: u8, digit: u8) {
  require digit < 16
  claim if byte % 16 == 0 { byte | (digit <<% 0) == byte + digit }
  claim if byte / 16 == 0 { byte | (digit <<% 4) == byte + 16 * digit }
}

pub proof fn has_one_digit(stored: VersionRanks, s: Size) {
  require stored.depth == 1, s / block_size < stored.blocks.size

  byte = stored.blocks[s / block_size][s % 64]
  claim stored.at(s) == if s / 64 % 2 == 0 { byte % 16 } else { byte / 16 }
}

proof fn digits_add_up(stored: VersionRanks, s: Int, rank: u32) {
  require rank < 1 << (4 * stored.depth)
  require every place in 0..stored.depth { stored.digit(s, place) == (rank >> (4 * place)) & 15 }
  claim stored.at(s) == rank

  prove every end in 0..stored.depth + 1 {
    range_list(0, end).sum(place => stored.digit(s, place) << (4 * place))
      == rank % (1 << (4 * end))
  } by {
    cases end
  }
}
