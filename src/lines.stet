// Reads a part of a file by lines, through a buffer that's small enough to stay in the cache.
import io

// Returns the first line, with its line ending.
pub fn first(file: io.File) -> List<u8> {
  var found = List<u8>()
  each_starting_in(file, 0, 1, 4096, line => found.extend(line))
  found
}

// Calls `handle` with each line that starts at an offset from `start` up to `end`, with its line
// ending. The buffer grows if a line needs more than `buffer_size`.
pub fn each_starting_in<E>(
  file: io.File,
  start: Size,
  end: Size,
  buffer_size: Size,
  handle: fn([u8]) fails E | io.Error,
) fails E | io.Error {
  require buffer_size > 0

  // The line that has the byte before `start` is an earlier part's.
  var buffer = List.filled(buffer_size, u8(0)), at = max(start - 1, 0)
  while at < end {
    size = file.read_at(at, edit buffer)
    is_last = size < buffer.size
    var used = 0
    while at < end and used < size {
      line_end = used + buffer[used..size].find_or_end('\n') + 1
      if line_end > size and not is_last { break }
      line = buffer[used..min(line_end, size)]
      if at >= start { handle(line) }
      at += line.size
      used += line.size
    }

    if is_last { return }
    if used == 0 { buffer.grow_to(2 * buffer.size, 0) }
  }
}
