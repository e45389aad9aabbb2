part of steps

// How far the couple gets above each segment's lowest value, in the segments before `end`.
pub spec fn Couple.climb(self, catalog: Catalog, end: Int) -> Int {
  range_list(0, end).sum(s => catalog.value(s, @rank(s)) - catalog.value(s, 0))
}

// These are all the steps before that rank of that segment.
pub spec fn are_steps_of(catalog: Catalog, rises: [Rise], end: Int, end_rank: Int) -> Bool {
  opaque

  rises.all(rise => rise.step.rank < catalog.version_count(rise.step.segment))
    and every couple: Couple {
      if catalog.has(couple.a) and catalog.has(couple.b) {
        couple.gain(rises)
          == couple.climb(catalog, end)
            + catalog.value(end, min(couple.rank(end), end_rank - 1))
            - catalog.value(end, 0)
      }
    }
}

proof fn one_step_is_added(catalog: Catalog, before: [Rise], after: [Rise], rise: Rise) {
  (segment, rank) = (rise.step.segment, rise.step.rank)

  require 1 <= rank < catalog.version_count(segment), are_steps_of(catalog, before, segment, rank)
  require rise.height == catalog.value(segment, rank) - catalog.value(segment, rank - 1)
  require after == if rise.height > 0 { before + [rise] } else { before }

  claim are_steps_of(catalog, after, segment, rank + 1)
}

proof fn one_segment_is_done(catalog: Catalog, rises: [Rise], s: Size) {
  require s < catalog.segments.size, are_steps_of(catalog, rises, s, catalog.version_count(s))
  claim are_steps_of(catalog, rises, s + 1, 1)

  unfold are_steps_of(catalog, rises, s, catalog.version_count(s))
}

pub spec fn Couple.count(self, steps: [Step]) -> Int { steps.count(step => @has(step)) }

// What the couple's bits in a word are worth.
pub spec fn Layout.word_worth(self, couple: Couple, word: Int) -> Int {
  steps = @steps.get(word) else return 0
  weights = @weights.get(word) else return 0
  weights[0] * couple.count(steps[0])
    + weights[1] * couple.count(steps[1])
    + weights[2] * couple.count(steps[2])
    + weights[3] * couple.count(steps[3])
}

pub spec fn Layout.place_start(self, place: Int) -> Int { @place_ends.get(place - 1) else 0 }

// What they're worth in that many of the highest places, counting the last of those as the units.
pub spec fn Layout.worth(self, couple: Couple, places: Int) -> Int {
  decreases places

  if places <= 0 { return 0 }
  256 * @worth(couple, places - 1) + range_list(@place_start(places - 1), @place_start(places))
    .sum(word => @word_worth(couple, word))
}

// Every word is in a place.
spec fn Layout.is_whole(self) -> Bool {
  @steps.size == @weights.size
    and @place_start(@place_ends.size) == @weights.size
    and every end in @place_ends { end <= @weights.size }
}

spec fn digits_from(height: u32, place: Int) -> Int {
  match place {
    0 => height
    1 => height / 0x100
    2 => height / 0x1_0000
    3 => height / 0x100_0000
    else => 0
  }
}

// The gain, if each height kept just its digits from that place up, or just that one.
spec fn Couple.gain_from(self, rises: [Rise], place: Int) -> Int {
  rises.sum(rise => if @has(rise.step) { digits_from(rise.height, place) } else { 0 })
}

spec fn Couple.gain_at(self, rises: [Rise], place: Int) -> Int {
  rises.sum(rise => if @has(rise.step) { digits_from(rise.height, place) % 256 } else { 0 })
}

proof fn places_add_up(couple: Couple, rises: [Rise], place: Int) {
  require 0 <= place < 4
  decreases rises.size
  claim couple.gain_from(rises, place)
    == 256 * couple.gain_from(rises, place + 1) + couple.gain_at(rises, place)

  if rises.last() is some(rise) { places_add_up(couple, rises[..rises.size - 1], place) }
}

// What the steps in the lists before `end` are worth, if each is worth its list's index.
spec fn Couple.worth(self, lists: [List<Step>], end: Int) -> Int {
  range_list(0, end).sum(digit => @list_worth(lists, digit))
}

spec fn Couple.list_worth(self, lists: [List<Step>], digit: Int) -> Int {
  if lists.get(digit) is some(steps) { digit * @count(steps) } else { 0 }
}

spec fn Couple.worth_of(self, bytes: [Byte]) -> Int {
  bytes.sum(byte => byte.weight * @count(byte.steps))
}

proof fn one_list_changes(
  couple: Couple,
  before: [List<Step>],
  after: [List<Step>],
  digit: Size,
  end: Int,
) {
  require digit < end <= before.size, after.size == before.size
  require every i, steps in after { i == digit or steps == before[i] }
  claim couple.worth(after, end) - couple.worth(before, end)
    == digit * (couple.count(after[digit]) - couple.count(before[digit]))

  sum_differs_at(
    range_list(0, end),
    digit,
    i => couple.list_worth(after, i),
    i => couple.list_worth(before, i),
  )
}

proof fn spare_bits_are_clear(
  couple: Couple,
  steps: [Step],
  start: Size,
  end: Size,
  byte: [Step; 8],
) {
  require start <= end <= min(steps.size, start + 8), not couple.has(unreachable)
  require every k, step in byte {
    step == if start + k < end { steps[start + k] } else { unreachable }
  }

  claim couple.count(steps[..end]) == couple.count(steps[..start]) + couple.count(byte)

  prove every k in 0..9 {
    couple.count(steps[..min(start + k, end)])
      == couple.count(steps[..start]) + couple.count(byte[..k])
  }
}

// `after` has the words of `first`, and then some that are worth what the bytes are.
spec fn has_words_for(first: Layout, after: Layout, bytes: [Byte]) -> Bool {
  after.steps.size == after.weights.size
    and first.steps.is_prefix_of(after.steps)
    and first.weights.is_prefix_of(after.weights)
    and every couple: Couple {
      range_list(first.weights.size, after.weights.size).sum(word => after.word_worth(couple, word))
        == couple.worth_of(bytes)
    }
}

proof fn one_word_is_added(
  first: Layout,
  before: Layout,
  after: Layout,
  bytes: [Byte],
  four: [Byte],
) {
  size = before.weights.size

  require four.size == 4, has_words_for(first, before, bytes)
  require after.steps
    == before.steps + [[four[0].steps, four[1].steps, four[2].steps, four[3].steps]]
  require after.weights
    == before.weights + [[four[0].weight, four[1].weight, four[2].weight, four[3].weight]]

  claim has_words_for(first, after, bytes + four)

  prove every couple: Couple {
    range_list(first.weights.size, size + 1).sum(word => after.word_worth(couple, word))
      == couple.worth_of(bytes + four)
  } by {
    prove after.word_worth(couple, size) == couple.worth_of(four)
    sum_same(
      range_list(first.weights.size, size),
      word => after.word_worth(couple, word),
      word => before.word_worth(couple, word),
    )
  }
}

proof fn one_place_is_added(
  couple: Couple,
  first: Layout,
  filled: Layout,
  after: Layout,
  bytes: [Byte],
) {
  places = first.place_ends.size

  require first.is_whole(), has_words_for(first, filled, bytes)
  require after.steps == filled.steps, after.weights == filled.weights
  require after.place_ends == first.place_ends + [after.weights.size]

  claim after.worth(couple, places + 1)
    == 256 * first.worth(couple, places) + couple.worth_of(bytes)

  prove every word in 0..first.weights.size {
    after.word_worth(couple, word) == first.word_worth(couple, word)
  }
}
