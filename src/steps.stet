// Describes a parent by bits, so that a pair's potential can be found by counting them.
//
// A segment's versions make a staircase, with a step up to each from the one below it. A parent has
// the bit for every step up to its better version. So the better of two parents' values is the
// lowest value, plus the height of each step that either parent has.
//
// Steps of the same height share a byte, whose bits can then be counted and multiplied once. A
// height is split into base-256 digits, and each place has its own bytes.
part proofs/steps

import ./catalog { Catalog }
import ./version_ranks { VersionRanks }

// A parent has this step if its better version of `segment` has at least this rank.
pub data Step { segment: u32, rank: u8 }

// A spare bit stands for this step, which no parent has.
pub const unreachable = Step { segment: 0, rank: 255 }

// A step, and how much more its version is worth than the one below it.
pub data Rise { step: Step, height: u32 }

// A vector lane holds a word of four bytes.
pub data Layout {
  steps: List<[[Step; 8]; 4]>,  // By word, byte and bit.
  weights: List<[u8; 4]>,       // What a bit is worth, by word and byte.
  place_ends: List<Size>,       // Where each place's words end, from the highest place.
}

// The better versions of two parents.
pub spec data Couple { a: VersionRanks, b: VersionRanks }

pub spec fn Couple.rank(self, s: Int) -> Int { max(@a.at(s), @b.at(s)) }

pub spec fn Couple.has(self, step: Step) -> Bool { @rank(step.segment) >= step.rank }

// The height of all the steps that either parent has.
pub spec fn Couple.gain(self, rises: [Rise]) -> Int {
  rises.sum(rise => if @has(rise.step) { Int(rise.height) } else { 0 })
}

// Counting any couple's bits by their weights gives the height of its steps.
pub spec fn Layout.is_of(self, rises: [Rise]) -> Bool {
  opaque

  @steps.size == @weights.size and every couple: Couple {
    if not couple.has(unreachable) { @worth(couple, @place_ends.size) == couple.gain(rises) }
  }
}

// Returns none if a rank wouldn't fit in a byte, or the sum of the heights in 32 bits.
pub fn rises_of(catalog: Catalog) -> List<Rise>? {
  claim if result is some(rises) {
    catalog.most_versions <= unreachable.rank
      and rises.sum(rise => rise.height) <= u32.max_value()
      and are_steps_of(catalog, rises, catalog.segments.size, 1)
  }

  if catalog.most_versions > unreachable.rank { return none }
  if catalog.ceiling_sum() - catalog.floor_sum() > u32.max_value() { return none }

  var rises = List<Rise>()
  for s in 0..catalog.segments.size {
    invariant rises.sum(rise => rise.height) == range_list(0, s)
      .sum(done => catalog.value(done, catalog.version_count(done) - 1) - catalog.value(done, 0))

    spec earlier = rises.sum(rise => rise.height)
    values = catalog.values_at(s)
    for rank in 1..values.size {
      invariant rises.sum(rise => rise.height) == earlier + values[rank - 1] - values[0]

      spec before = rises
      rise = Rise {
        step: Step { segment: u32(s), rank: u8(rank) },
        height: u32(Int(values[rank]) - values[rank - 1]),
      }

      if rise.height > 0 { rises.push(rise) }
      proof one_step_is_added(catalog, before, rises, rise)
    }

    proof one_segment_is_done(catalog, rises, s)
  }

  rises
}

pub fn Layout.of(rises: [Rise]) -> Layout {
  claim result.is_of(rises)

  tallest = rises.map(rise => rise.height).max() else 0
  place_count = tallest.bit_width().ceil_div(8)
  var layout = Layout { steps: [], weights: [], place_ends: [] }
  for place in reverse 0..place_count {
    invariant layout.is_whole()
    invariant every couple: Couple {
      if not couple.has(unreachable) {
        layout.worth(couple, layout.place_ends.size) == couple.gain_from(rises, place)
      }
    }

    layout.add_place(bytes_of(by_digit(rises, place)))
    prove every couple: Couple {
      couple.gain_from(rises, place)
        == 256 * couple.gain_from(rises, place + 1) + couple.gain_at(rises, place)
    } by {
      places_add_up(couple, rises, place)
    }
  }

  layout
}

// Sorts the steps by the digit that their heights have at one place.
fn by_digit(rises: [Rise], place: Size) -> List<List<Step>> {
  require place < 4
  claim result.size == 256
  claim every couple: Couple { couple.worth(result, 256) == couple.gain_at(rises, place) }

  var lists = List.filled(256, List<Step>())
  for at, rise in rises {
    invariant every couple: Couple {
      couple.worth(lists, 256) == couple.gain_at(rises[..at], place)
    }

    digit = (rise.height >> (8 * place)) & 255
    prove digit == digits_from(rise.height, place) % 256
    if digit > 0 { add_step(edit lists, digit, rise.step, proof_only(256)) }
  }

  lists
}

// `end` is how many of the lists count.
inline fn add_step(edit lists: [List<Step>], digit: Size, step: Step, end: ProofOnly<Int>) {
  proved require digit < end <= lists.size
  claim every couple: Couple {
    couple.worth(lists, end)
      == couple.worth(old lists, end) + if couple.has(step) { digit } else { 0 }
  } by {
    one_list_changes(couple, old lists, lists, digit, end)
  }

  lists[digit].push(step)
}

// Up to eight steps, and what each is worth.
data Byte { steps: [Step; 8] = [unreachable; 8], weight: u8 = 0 }

fn bytes_of(take lists: List<List<Step>>) -> List<Byte> {
  require lists.size == 256
  claim every couple: Couple {
    if not couple.has(unreachable) { couple.worth_of(result) == couple.worth(old lists, 256) }
  }

  var bytes = List<Byte>()
  for digit in reverse 1..256 {
    invariant lists.size == 256
    invariant every couple: Couple {
      if not couple.has(unreachable) {
        couple.worth_of(bytes) + couple.worth(lists, digit) == couple.worth(old lists, 256)
      }
    }

    move_leftovers_down(edit lists, digit)
    add_bytes(edit bytes, lists[digit], u8(digit))
  }

  bytes
}

fn add_bytes(edit bytes: List<Byte>, steps: [Step], weight: u8) {
  claim every couple: Couple {
    if not couple.has(unreachable) {
      couple.worth_of(bytes) == couple.worth_of(old bytes) + weight * couple.count(steps)
    }
  }

  var start: Size = 0
  while start < steps.size {
    invariant every couple: Couple {
      if not couple.has(unreachable) {
        couple.worth_of(bytes) == couple.worth_of(old bytes) + weight * couple.count(steps[..start])
      }
    }

    end = min(start + 8, steps.size)
    var byte = Byte { weight }
    byte.steps[..end - start].copy_from(steps[start..end])
    prove every couple: Couple {
      if not couple.has(unreachable) {
        couple.count(steps[..end]) == couple.count(steps[..start]) + couple.count(byte.steps)
      }
    } by {
      spare_bits_are_clear(couple, steps, start, end, byte.steps)
    }

    bytes.push(byte)
    start = end
  }
}

// A few steps would leave much of a byte empty, so each is split into two lower ones, at the digits
// whose own last bytes are nearest to full.
fn move_leftovers_down(edit lists: [List<Step>], digit: Size) {
  require digit < lists.size
  claim every couple: Couple {
    couple.worth(lists, digit + 1) == couple.worth(old lists, digit + 1)
  }

  while digit > 1 and 1 <= lists[digit].size % 8 <= 4 {
    // Splitting a step changes no couple's total.
    invariant every couple: Couple {
      couple.worth(lists, digit + 1) == couple.worth(old lists, digit + 1)
    }

    var part = 1, most = 0
    for low in 1..=digit / 2 {
      filled = lists[low].size % 8 + lists[digit - low].size % 8
      if filled > most { (part, most) = (low, filled) }
    }

    spec before = lists
    step = lists[digit].pop() else panic("there's a leftover")
    prove every couple: Couple {
      couple.worth(lists, digit + 1)
        == couple.worth(before, digit + 1) - if couple.has(step) { digit } else { 0 }
    } by {
      one_list_changes(couple, before, lists, digit, digit + 1)
    }

    add_step(edit lists, part, step, proof_only(digit + 1))
    add_step(edit lists, digit - part, step, proof_only(digit + 1))
  }
}

// Adds a place that's lower than the others.
fn Layout.add_place(edit self, take bytes: List<Byte>) {
  proved require @is_whole()
  claim @is_whole()
  claim every couple: Couple {
    @worth(couple, @place_ends.size)
      == 256 * (old self).worth(couple, old @place_ends.size) + couple.worth_of(old bytes)
  }

  while bytes.size % 4 != 0 {
    invariant every couple: Couple { couple.worth_of(bytes) == couple.worth_of(old bytes) }

    bytes.push(Byte {})
  }

  for word in 0..bytes.size / 4 {
    four = bytes.chunk(word, 4)
    spec before = self
    @steps.push([four[0].steps, four[1].steps, four[2].steps, four[3].steps])
    @weights.push([four[0].weight, four[1].weight, four[2].weight, four[3].weight])
    proof one_word_is_added(old self, before, self, bytes[..4 * word], four)
  }

  spec filled = self
  @place_ends.push(@weights.size)
  prove every couple: Couple {
    @worth(couple, @place_ends.size)
      == 256 * (old self).worth(couple, old @place_ends.size) + couple.worth_of(bytes)
  } by {
    one_place_is_added(couple, old self, filled, self, bytes)
  }
}
