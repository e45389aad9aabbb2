// Describes a parent by bits, so that a pair's potential can be found by counting them.
//
// A segment's versions make a staircase, with a step up to each from the one below it. A parent has
// the bit for every step up to its better version. So the better of two parents' values is the
// lowest value, plus the height of each step that either parent has.
//
// Steps of the same height share a byte, whose bits can then be counted and multiplied once. A
// height is split into base-256 digits, and each place has its own bytes.
import ./catalog { Catalog }
import ./scores { max_segments }

// A parent has this step if its better version of `segment` has at least this rank.
pub data Step { segment: u32, rank: u8 }

// A spare bit stands for this step, which no parent has.
const unreachable = Step { segment: 0, rank: 255 }

pub const place_count = 4

// A sum with one value from each segment.
pub type Sum = Int where -(max_segments << 31) <= it <= max_segments << 31

// A vector lane holds a word of four bytes.
pub data Layout {
  steps: List<[[Step; 8]; 4]>,      // By word, byte and bit.
  weights: List<[u8; 4]>,           // What a bit is worth, by word and byte.
  place_ends: [Size; place_count],  // Where each place's words end, from the highest place.
  floor_sum: Sum,                   // The sum of each segment's lowest value.
}

// Returns none if a rank wouldn't fit in a byte, or a sum of heights in 32 bits.
pub fn Layout.of(catalog: Catalog) -> Layout? {
  if catalog.most_versions > unreachable.rank { return none }

  var by_digit = List.filled(place_count * 256, List<Step>()), floor_sum = 0, height_sum = 0
  for s in 0..catalog.segments.size {
    values = catalog.values_at(s)
    floor_sum += values[0]
    for rank in 1..values.size {
      height = Int(values[rank]) - values[rank - 1]
      height_sum += height
      for place in 0..place_count {
        digit = (height >> (8 * place)) & 255
        if digit > 0 {
          by_digit[256 * place + digit].push(Step { segment: u32(s), rank: u8(rank) })
        }
      }
    }
  }

  if height_sum > u32.max_value() { return none }
  var layout = Layout { steps: [], weights: [], place_ends: [0; place_count], floor_sum }
  for place in reverse 0..place_count {
    layout.add_place(edit by_digit.chunk(place, 256))
    layout.place_ends[place_count - 1 - place] = layout.weights.size
  }

  layout
}

fn Layout.add_place(edit self, edit by_digit: [List<Step>]) {
  var byte_count = 0
  for digit in reverse 1..256 {
    move_leftovers_down(edit by_digit, digit)
    for steps in by_digit[digit].chunks(8) {
      if byte_count % 4 == 0 {
        @steps.push([[unreachable; 8]; 4])
        @weights.push([0; 4])
      }

      @steps[@steps.size - 1][byte_count % 4][..steps.size].copy_from(steps)
      @weights[@weights.size - 1][byte_count % 4] = u8(digit)
      byte_count += 1
    }
  }
}

// A few steps would leave much of a byte empty, so each is split into two lower ones, at the digits
// whose own last bytes are nearest to full.
fn move_leftovers_down(edit by_digit: [List<Step>], digit: Size) {
  while digit > 1 and 1 <= by_digit[digit].size % 8 <= 4 {
    var part = 1, most = 0
    for low in 1..=digit / 2 {
      filled = by_digit[low].size % 8 + by_digit[digit - low].size % 8
      if filled > most { (part, most) = (low, filled) }
    }

    step = by_digit[digit].pop() else panic("there's a leftover")
    by_digit[part].push(step)
    by_digit[digit - part].push(step)
  }
}
