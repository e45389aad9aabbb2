// Turns numbers into decimal text in vector lanes.
part proofs/digits

pub const lane_count = 16

pub const max_number = 99_999_999

pub type Lanes = [u32; lane_count]

// Eight digits in each lane, as text whose first byte is the lowest of `first`. `padding` counts
// the zeros at the start that aren't to be printed.
pub data Digits { first: Lanes, last: Lanes, padding: Lanes }

const powers: [u32; 7] = [10, 100, 1000, 10_000, 100_000, 1_000_000, 10_000_000]

// Each number has to be at most `max_number`, and then nothing wraps.
pub inline fn of(numbers: Lanes) -> Digits {
  claim every k in 0..lane_count {
    result.padding[k] < 8 and (numbers[k] > max_number or result.text(k) == decimal(numbers[k]))
  }

  var first = [u32(0); lane_count], last = [u32(0); lane_count], padding = [u32(0); lane_count]
  for k in 0..lane_count {
    high = numbers[k] / 10_000
    (first[k], last[k]) = (four_of(high), four_of(numbers[k] -% (high *% 10_000)))
  }

  for at, power in powers {
    invariant every k in 0..lane_count { padding[k] == zeros_among(numbers[k], at) }

    for k in 0..lane_count {
      padding[k] +%= if numbers[k] < power { 1 } else { 0 }
    }
  }

  prove every k in 0..lane_count {
    numbers[k] > max_number or Digits { first, last, padding }.text(k) == decimal(numbers[k])
  } by {
    if numbers[k] <= max_number {
      eight_digits_are_decimal(numbers[k], first[k], last[k], padding[k])
    }
  }

  Digits { first, last, padding }
}

// Returns four bytes of text for a number under 10,000. It divides by 100 and then divides both
// halves by 10, each time by a multiplication, and moves the remainders above the quotients.
pub inline fn four_of(number: u32) -> u32 {
  claim number >= 10_000 or result == four_digits(number)

  proof if number < 10_000 { quotients_are_exact(number) }
  hundreds = (number *% 5243) >> 19
  halves = (number <<% 16) -% (hundreds *% ((100 << 16) - 1))
  tens = ((halves *% 103) >> 10) & 0x000f_000f
  ((halves <<% 8) -% (tens *% ((10 << 8) - 1))) | 0x3030_3030
}
