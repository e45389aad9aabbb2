// Pairs that are waiting to be handed out, from the highest merit down.
//
// They're sorted a stage at a time, when they're needed. By then most have a parent that has run
// out of what they need, and those are dropped without ever being sorted.
part proofs/backlog

import parallel
import ./floors { no_floor }
import ./ranking { Pair }
import ./stock { Stock, is_live }

// One pair in this many is looked at, to choose where the stages end.
const sample_spacing = 64

pub type Backlog {
  waiting: List<List<Pair>>,
  stage_ends: List<Int>,           // The least merit of each stage to come, with the next one last.
  reached: Int = Int.max_value(),  // Every waiting pair's merit is under this.
  ready: List<Pair> = [],          // With the highest merit last. Some may be here twice.
  late: Heap<Pair> = Heap(),       // Those that were added, until they're next.
}
  claim every pairs in @waiting {
    every pair in pairs { pair.merit < @reached }
  }
  claim every pair in @ready { pair.merit >= @reached }
  claim is_rising(@ready), is_heap(@late.items(), (a, b) => a.merit > b.merit)
  // The last stage takes all that's left.
  claim (@stage_ends.get(0) else @reached) == no_floor

// A stage has about `stage_samples` times `sample_spacing` pairs.
pub fn Backlog.of(take waiting: List<List<Pair>>, stage_samples: Size = 1024) -> Backlog {
  require stage_samples > 0
  proved require every pairs in waiting {
    every pair in pairs { pair.merit < Int.max_value() }
  }

  claim every pair: Pair { result.has(pair) == is_in(old waiting, pair) }

  var sample = List<Int>()
  for pairs in waiting {
    for at in 0..pairs.size by sample_spacing { sample.push(pairs[at].merit) }
  }

  sample.sort_by_int(merit => ~merit)

  // Each stage looks at every waiting pair, so there are never very many.
  step = max(stage_samples, sample.size / 16)
  var stage_ends = List<Int>()
  for at in step..sample.size by step { stage_ends.push(sample[at]) }
  stage_ends.push(no_floor)
  stage_ends.reverse()
  Backlog { waiting, stage_ends }
}

// It leaves `ready` alone, since with many ties that can hold most of the season's pairs.
pub fn Backlog.add(edit self, pairs: [Pair]) {
  claim every pair: Pair { @has(pair) == ((old self).has(pair) or pairs.has(pair)) }

  for pair in pairs { @late.push(pair, (a, b) => a.merit > b.merit) }
}

// Returns the highest merit that's left, if any.
pub fn Backlog.next_merit(edit self, stocks: [Stock]) -> Int? {
  claim @is_left_of(old self, stocks)
  claim if result is some(merit) {
    @is_next(merit) and any pair: Pair { @has(pair) and pair.merit == merit }
  }

  claim every pair: Pair {
    if @has(pair) { result is some(merit) and pair.merit <= merit }
  }

  while @ready.is_empty() {
    end = @stage_ends.pop() else break
    @ready = take_stages(edit @waiting, end, stocks)

    // A stage of nothing but ties can be huge, and sorting would copy it.
    if not @ready.is_sorted_by(pair => pair.merit) { @ready.sort_by_int(pair => pair.merit) }
    @reached = end
  }

  while @late.peek() is some(first) and first.merit >= (@ready.last()?.merit else no_floor) {
    @ready.push(first)
    @late.pop((a, b) => a.merit > b.merit)
  }

  @ready.last()?.merit
}

// Removes the pairs that have that merit, and adds to `tied` those whose stocks suit each other.
pub fn Backlog.move_tied(edit self, merit: Int, stocks: [Stock], edit tied: List<Pair>) {
  proved require @is_next(merit)
  claim every pair: Pair { @has(pair) == ((old self).has(pair) and pair.merit < merit) }
  claim every pair: Pair {
    tied.has(pair)
      == ((old tied).has(pair)
        or ((old self).has(pair) and pair.merit == merit and is_live(pair, stocks)))
  }

  // If they all tie, there may be too many to copy.
  if tied.is_empty() and @ready.get(0)?.merit == merit {
    tied = @ready.take()
    tied.retain(pair => stocks_suit(pair, stocks))
  }

  while @ready.last() is some(pair) and pair.merit == merit {
    invariant @ready.is_prefix_of(old @ready)
    invariant every one: Pair {
      tied.has(one)
        == ((old tied).has(one) or ((old @ready)[@ready.size..].has(one) and is_live(one, stocks)))
    }

    if stocks_suit(pair, stocks) { tied.push(pair) }
    @ready.pop()
  }
}

// Removes the pairs at or above `end`, and returns those whose stocks suit each other.
fn take_stages(edit waiting: [List<Pair>], end: Int, stocks: [Stock]) -> List<Pair> {
  claim every pairs in waiting {
    every pair in pairs { pair.merit < end }
  }

  claim every pair: Pair {
    is_kept = is_in(old waiting, pair) and is_live(pair, stocks)
    result.has(pair) == (is_kept and pair.merit >= end)
      and is_in(waiting, pair) == (is_kept and pair.merit < end)
  }

  var stage = List.filled(waiting.size, List<Pair>())
  parallel.each_index(waiting.size, at => { stage[at] = take_stage(edit waiting[at], end, stocks) })

  stage.flatten()
}

fn take_stage(edit pairs: List<Pair>, end: Int, stocks: [Stock]) -> List<Pair> {
  claim is_split(old pairs, result, pairs, end, stocks)

  var stage = List<Pair>(), kept = 0
  for at in 0..pairs.size {
    invariant 0 <= kept <= at, pairs.size == old pairs.size, pairs[at..] == (old pairs)[at..]
    invariant stage == (old pairs)[..at].filter(one => is_live(one, stocks) and one.merit >= end)
    invariant pairs[..kept]
      == (old pairs)[..at].filter(one => is_live(one, stocks) and one.merit < end)

    pair = pairs[at]
    is_kept = stocks_suit(pair, stocks)
    if is_kept & (pair.merit >= end) { stage.push(pair) }
    pairs[kept] = pair
    kept += Int(is_kept & (pair.merit < end))
  }

  pairs.truncate(kept)
  if kept == 0 { pairs = [] }
  stage
}

inline fn stocks_suit(pair: Pair, stocks: [Stock]) -> Bool {
  claim result == is_live(pair, stocks)

  stocks[pair.first].suits(stocks[pair.second])
}
