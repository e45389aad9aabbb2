// A compact list with a version for each segment. A version is given by its rank, which is its
// position among the segment's versions, from the least valuable to the most.
//
// Ranks are stored as 4-bit digits. A block has one digit for each of 128 segments, with the first
// 64 in the low halves of its bytes, so that a mask or a shift turns it into a vector of digits.
part proofs/version_ranks

pub const block_size = 128

pub type Block = [u8; 64]

// The number of digits in each rank. It's 1 unless some segment has over 16 versions.
pub type Depth = Int where 1 <= it <= 8

pub data VersionRanks { blocks: List<Block>, depth: Depth }

// The rank that's stored for a segment.
pub spec fn VersionRanks.at(self, s: Int) -> Int {
  claim result >= 0

  range_list(0, @depth).sum(place => @digit(s, place) << (4 * place))
}

pub spec fn VersionRanks.digit(self, s: Int, place: Int) -> Int {
  claim 0 <= result < 16

  block = @blocks.get(s / block_size * @depth + place) else return 0
  if s < 0 { 0 } else if s / 64 % 2 == 0 { block[s % 64] % 16 } else { block[s % 64] / 16 }
}

pub fn depth_for(version_count: Size) -> Depth {
  claim version_count <= 1 << (4 * result)
  claim (result == 1) == (version_count <= 16), (result <= 2) == (version_count <= 256)

  max(1, max(version_count - 1, 0).bit_width().ceil_div(4))
}

pub fn VersionRanks.of(ranks: [u32], depth: Depth) -> VersionRanks {
  claim result.depth == depth, result.blocks.size == ranks.size.ceil_div(block_size) * depth
  claim every s, rank in ranks {
    if rank < 1 << (4 * depth) { result.at(s) == rank }
  }

  var blocks = List.filled(ranks.size.ceil_div(block_size) * depth, [u8(0); 64])
  for s, rank in ranks {
    invariant has_digits_up_to(VersionRanks { blocks, depth }, ranks, s, 0)

    for place in 0..depth {
      invariant has_digits_up_to(VersionRanks { blocks, depth }, ranks, s, place)

      spec before = VersionRanks { blocks, depth }
      digit = u8((rank >> (4 * place)) & 15)
      blocks[s / block_size * depth + place][s % 64] |= digit << shift_of(s)
      proof one_digit_is_set(before, VersionRanks { blocks, depth }, s, place, digit)
    }
  }

  prove every s, rank in ranks {
    if rank < 1 << (4 * depth) { VersionRanks { blocks, depth }.at(s) == rank }
  } by {
    digits_add_up(VersionRanks { blocks, depth }, s, rank)
  }

  VersionRanks { blocks, depth }
}

pub fn VersionRanks.get(self, s: Size) -> u32 {
  claim result == @at(s)

  var rank: u32 = 0
  for place in 0..@depth {
    invariant rank == range_list(0, place).sum(done => @digit(s, done) << (4 * done))
    invariant rank < 1 << (4 * place)

    digit = (@blocks[s / block_size * @depth + place][s % 64] >> shift_of(s)) & 15
    prove digit == @digit(s, place)
    prove rank | (u32(digit) << (4 * place)) == rank + (Int(digit) << (4 * place))

    rank |= u32(digit) << (4 * place)
  }

  rank
}

fn shift_of(s: Size) -> Int { s / 64 % 2 * 4 }
