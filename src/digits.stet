// Turns numbers into decimal text in vector lanes.

pub const lane_count = 16

pub const max_number = 99_999_999

pub type Lanes = [u32; lane_count]

// Eight digits in each lane, as text whose first byte is the lowest of `first`. `padding` counts
// the zeros at the start that aren't to be printed.
pub data Digits { first: Lanes, last: Lanes, padding: Lanes }

// Each number has to be at most `max_number`, and then nothing wraps.
pub inline fn of(numbers: Lanes) -> Digits {
  var first = [u32(0); lane_count], last = [u32(0); lane_count], padding = [u32(0); lane_count]
  for k in 0..lane_count {
    high = numbers[k] / 10_000
    (first[k], last[k]) = (four_of(high), four_of(numbers[k] -% (high *% 10_000)))
  }

  for power in [u32(10), 100, 1000, 10_000, 100_000, 1_000_000, 10_000_000] {
    for k in 0..lane_count {
      padding[k] +%= if numbers[k] < power { 1 } else { 0 }
    }
  }

  Digits { first, last, padding }
}

// Returns four bytes of text for a number under 10,000. It divides by 100 and then divides both
// halves by 10, each time by a multiplication, and moves the remainders above the quotients.
pub inline fn four_of(number: u32) -> u32 {
  hundreds = (number *% 5243) >> 19
  halves = (number <<% 16) -% (hundreds *% ((100 << 16) - 1))
  tens = ((halves *% 103) >> 10) & 0x000f_000f
  ((halves <<% 8) -% (tens *% ((10 << 8) - 1))) | 0x3030_3030
}
