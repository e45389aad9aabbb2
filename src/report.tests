test "counts are worded as with_noun words them" {
  count = each(0, 1, 2, 999, 1000, 1 << 56)
  var text = ""
  add_count(edit text, count, "day")
  expect text == count.with_noun("day", "days")
}

test "every item is written once and in order, across pieces and batches" {
  count = each(1, crosses_per_piece, pieces_per_batch * crosses_per_piece + 1)
  var written = List<u8>()
  write_each(count, piece => written.extend(piece), (at, edit text) => text.add("{at} "))
  expect written == List.filled_by(count, at => "{at} ").join("").bytes
}
