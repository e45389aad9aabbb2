test "a run is as long as 16 bits allow" {
  expect split_into_runs([65_534, 1, 0, 1, 65_535]) is some(ends) and ends == [3, 4, 5]
}

test "narrow lanes are used for as long as the heights fit, however large the values are" {
  expect Panels.of([[2_000_000_000], [2_000_065_535]]) is not none
  expect Panels.of([[2_000_000_000], [2_000_065_536]]) is none
}

test "a total can fill 32 bits, and no more" {
  low = List.filled(65_537, i32(0))
  high = List.filled(65_537, i32(65_535))
  panels = Panels.of([low, high]) else panic("65,537 times 65,535 is the largest u32")
  expect panels.potentials(0) == [[], [2 * 0xffff_ffff]]
  expect Panels.of([low + [0], high + [1]]) is none
}
