// A compact list with a version for each segment. A version is given by its rank, which is its
// position among the segment's versions, from the least valuable to the most.
//
// Ranks are stored as 4-bit digits. A block has one digit for each of 128 segments, with the first
// 64 in the low halves of its bytes, so that a mask or a shift turns it into a vector of digits.
pub const block_size = 128

pub type Block = [u8; 64]

// The number of digits in each rank. It's 1 unless some segment has over 16 versions.
pub type Depth = Int where 1 <= it <= 8

pub data Ranks { blocks: List<Block>, depth: Depth }

pub fn depth_for(version_count: Size) -> Depth {
  max(1, max(version_count - 1, 0).bit_width().ceil_div(4))
}

pub fn Ranks.of(ranks: [u32], depth: Depth) -> Ranks {
  var blocks = List.filled(ranks.size.ceil_div(block_size) * depth, [u8(0); 64])
  for s, rank in ranks {
    for place in 0..depth {
      digit = u8((rank >> (4 * place)) & 15)
      blocks[s / block_size * depth + place][s % 64] |= digit << shift_of(s)
    }
  }

  Ranks { blocks, depth }
}

pub fn Ranks.get(self, s: Size) -> u32 {
  var rank: u32 = 0
  for place in 0..@depth {
    digit = (@blocks[s / block_size * @depth + place][s % 64] >> shift_of(s)) & 15
    rank |= u32(digit) << (4 * place)
  }

  rank
}

fn shift_of(s: Size) -> Int { s / 64 % 2 * 4 }
