part of digits

// The four bytes of a word, from the lowest.
pub spec fn bytes_of(word: u32) -> [u8] {
  [u8(word % 256), u8(word / 0x100 % 256), u8(word / 0x1_0000 % 256), u8(word / 0x100_0000)]
}

pub spec fn Digits.text(self, k: Int) -> [u8] {
  require 0 <= k < lane_count

  (bytes_of(@first[k]) + bytes_of(@last[k]))[min(@padding[k], 8)..]
}

pub spec fn four_digits(number: Int) -> Int {
  0x3030_3030
    + number / 1000
    + number / 100 % 10 * 0x100
    + number / 10 % 10 * 0x1_0000
    + number % 10 * 0x100_0000
}

spec fn zeros_among(number: Int, places: Int) -> Int {
  Int(places > 0 and number < 10)
    + Int(places > 1 and number < 100)
    + Int(places > 2 and number < 1000)
    + Int(places > 3 and number < 10_000)
    + Int(places > 4 and number < 100_000)
    + Int(places > 5 and number < 1_000_000)
    + Int(places > 6 and number < 10_000_000)
}

proof fn quotients_are_exact(number: u32) {
  require number < 10_000
  claim (number *% 5243) >> 19 == number / 100

  (high, low) = (number / 100, number % 100)
  claim (u32(103 * (high + (low << 16))) >> 10) & 0x000f_000f == high / 10 + ((low / 10) << 16)
}

proof fn eight_digits_are_decimal(number: u32, first: u32, last: u32, padding: u32) {
  require number <= max_number, padding == zeros_among(number, 7)
  require first == four_digits(number / 10_000), last == four_digits(number % 10_000)
  claim (bytes_of(first) + bytes_of(last))[padding..] == decimal(number)

  all = bytes_of(first) + bytes_of(last)
  bytes_are_digits(number / 10_000, first)
  bytes_are_digits(number % 10_000, last)
  prove all[padding..] == decimal(number) by {
    cases padding
    unfold decimal(number) 8
  }
}

pub proof fn bytes_are_digits(number: Int, word: u32) {
  require 0 <= number < 10_000, word == four_digits(number)
  claim bytes_of(word) == [
    u8(48 + number / 1000),
    u8(48 + number / 100 % 10),
    u8(48 + number / 10 % 10),
    u8(48 + number % 10),
  ]
}
