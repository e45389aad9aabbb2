import system { FakeDisk }

with Fs, Disk, FileInfo, FileControl = FakeDisk.new()

test "each line is in just one part, wherever they're cut" (breaks: [Bool], part: u8, buffer: u8) {
  text = breaks.map(is_break => if is_break { u8('\n') } else { u8('a') })
  io.save("lines", text)
  file = io.open("lines")

  var found = List<List<u8>>()
  part_size = 1 + Int(part % 9)
  for start in 0..text.size by part_size {
    each_starting_in(file, start, start + part_size, 1 + buffer % 9, line => found.push(line))
  }

  expect found == text.split_inclusive('\n').map(line => line.list())
  expect first(file) == (found.first() else [])
}
