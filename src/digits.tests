fn expect_printed(numbers: Lanes) {
  found = of(numbers)
  for k, number in numbers {
    expect concat([found.first[k].le_bytes(), found.last[k].le_bytes()])[found.padding[k]..]
      == "{number}".bytes
  }
}

test "numbers are written as they're printed" (draws: Lanes, places: u8) {
  var numbers = [u32(0); lane_count]
  for k, draw in draws { numbers[k] = u32(Int(draw) % 10.pow(1 + places % 8)) }
  expect_printed(numbers)
}

test "numbers on both sides of each power of ten are written as they're printed" {
  var numbers = [u32(0); lane_count]
  for k in 0..lane_count { numbers[k] = u32(10.pow((k + 1) / 2) - k % 2) }
  expect_printed(numbers)
}

test "any four digits are written as they're printed" {
  for number in 0..10_000 {
    expect four_of(u32(number)).le_bytes() == number.zero_pad(4).bytes
  }
}
