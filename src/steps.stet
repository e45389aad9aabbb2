// Describes a parent by bits, so that a pair's potential can be found by counting them.
//
// A segment's versions make a staircase, with a step up to each from the one below it. A parent has
// the bit for every step up to its better version. So the better of two parents' values is the
// lowest value, plus the height of each step that either parent has.
//
// Steps of the same height share a byte, whose bits can then be counted and multiplied once. A
// height is split into base-256 digits, and each place has its own bytes.
import ./catalog { Catalog }

// A parent has this step if its better version of `segment` has at least this rank.
pub data Step { segment: u32, rank: u8 }

// A spare bit stands for this step, which no parent has.
const unreachable = Step { segment: 0, rank: 255 }

// A step, and how much more its version is worth than the one below it.
pub data Rise { step: Step, height: u32 }

// A vector lane holds a word of four bytes.
pub data Layout {
  steps: List<[[Step; 8]; 4]>,  // By word, byte and bit.
  weights: List<[u8; 4]>,       // What a bit is worth, by word and byte.
  place_ends: List<Size>,       // Where each place's words end, from the highest place.
}

// Returns none if a rank wouldn't fit in a byte, or the sum of the heights in 32 bits.
pub fn rises_of(catalog: Catalog) -> List<Rise>? {
  if catalog.most_versions > unreachable.rank { return none }
  if catalog.ceiling_sum() - catalog.floor_sum() > u32.max_value() { return none }

  var rises = List<Rise>()
  for s in 0..catalog.segments.size {
    values = catalog.values_at(s)
    for rank in 1..values.size {
      height = u32(Int(values[rank]) - values[rank - 1])
      if height > 0 {
        rises.push(Rise { step: Step { segment: u32(s), rank: u8(rank) }, height })
      }
    }
  }

  rises
}

pub fn Layout.of(rises: [Rise]) -> Layout {
  tallest = rises.map(rise => rise.height).max() else 0
  var layout = Layout { steps: [], weights: [], place_ends: [] }
  for place in reverse 0..tallest.bit_width().ceil_div(8) {
    var by_digit = List.filled(256, List<Step>())
    for rise in rises {
      digit = (rise.height >> (8 * place)) & 255
      if digit > 0 { by_digit[digit].push(rise.step) }
    }

    layout.add_place(edit by_digit)
    layout.place_ends.push(layout.weights.size)
  }

  layout
}

fn Layout.add_place(edit self, edit by_digit: [List<Step>]) {
  var byte_count = 0
  for digit in reverse 1..256 {
    move_leftovers_down(edit by_digit, digit)
    for steps in by_digit[digit].chunks(8) {
      if byte_count % 4 == 0 {
        @steps.push([[unreachable; 8]; 4])
        @weights.push([0; 4])
      }

      @steps[@steps.size - 1][byte_count % 4][..steps.size].copy_from(steps)
      @weights[@weights.size - 1][byte_count % 4] = u8(digit)
      byte_count += 1
    }
  }
}

// A few steps would leave much of a byte empty, so each is split into two lower ones, at the digits
// whose own last bytes are nearest to full.
fn move_leftovers_down(edit by_digit: [List<Step>], digit: Size) {
  while digit > 1 and 1 <= by_digit[digit].size % 8 <= 4 {
    var part = 1, most = 0
    for low in 1..=digit / 2 {
      filled = by_digit[low].size % 8 + by_digit[digit - low].size % 8
      if filled > most { (part, most) = (low, filled) }
    }

    step = by_digit[digit].pop() else panic("there's a leftover")
    by_digit[part].push(step)
    by_digit[digit - part].push(step)
  }
}
