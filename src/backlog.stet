// Pairs that are waiting to be handed out, from the highest merit down.
//
// They're sorted a stage at a time, when they're needed. By then most have a parent that has run
// out of blooms, and those are dropped without ever being sorted.
import parallel
import ./floors { no_floor }
import ./ranking { Pair }

// One pair in this many is looked at, to choose where the stages end.
const sample_spacing = 64

pub type Backlog {
  waiting: List<List<Pair>>,
  stage_ends: List<Int>,           // The least merit of each stage to come, with the next one last.
  reached: Int = Int.max_value(),  // Every waiting pair's merit is under this.
  ready: List<Pair> = [],          // The rest, with the highest merit last. Some may be here twice.
}

// A stage has about `stage_samples` times `sample_spacing` pairs.
pub fn Backlog.of(take waiting: List<List<Pair>>, stage_samples: Size = 1024) -> Backlog {
  require stage_samples > 0

  var sample = List<Int>()
  for pairs in waiting {
    for at in 0..pairs.size by sample_spacing { sample.push(pairs[at].merit) }
  }

  sample.sort_by_int(merit => ~merit)

  // Each stage looks at every waiting pair, so there are never very many.
  step = max(stage_samples, sample.size / 16)
  var stage_ends = List<Int>()
  for at in step..sample.size by step { stage_ends.push(sample[at]) }
  stage_ends.push(no_floor)
  stage_ends.reverse()
  Backlog { waiting, stage_ends }
}

pub fn Backlog.add(edit self, pairs: [Pair]) {
  @waiting.push(pairs.filter(pair => pair.merit < @reached))
  @ready.append(pairs.filter(pair => pair.merit >= @reached))
  @ready.sort_by_int(pair => pair.merit)
}

// Returns the highest merit that's left, if any.
pub fn Backlog.next_merit(edit self, blooms: [Size]) -> Int? {
  while @ready.is_empty() {
    end = try @stage_ends.pop()
    var stage = List.filled(@waiting.size, List<Pair>())
    edit waiting = @waiting[..]
    parallel.each_index(waiting.size, at => {
      stage[at] = take_stage(edit waiting[at], end, blooms)
    })

    @ready = stage.flatten()
    stage.clear()

    // A stage of nothing but ties can be huge, and sorting would copy it.
    if not @ready.is_sorted_by(pair => pair.merit) { @ready.sort_by_int(pair => pair.merit) }
    @reached = end
  }

  @ready[@ready.size - 1].merit
}

// Removes the pairs that have that merit, and adds to `tied` those whose parents both have blooms.
// It has to be the one that `next_merit` returned.
pub fn Backlog.move_tied(edit self, merit: Int, blooms: [Size], edit tied: List<Pair>) {
  // If they all tie, there may be too many to copy.
  if tied.is_empty() and @ready.get(0)?.merit == merit {
    tied = @ready.take()
    tied.retain(pair => has_blooms(pair, blooms))
  }

  while @ready.last() is some(pair) and pair.merit == merit {
    if has_blooms(pair, blooms) { tied.push(pair) }
    @ready.pop()
  }
}

// Removes the pairs at or above `end`, and returns those whose parents both have blooms.
fn take_stage(edit pairs: List<Pair>, end: Int, blooms: [Size]) -> List<Pair> {
  var stage = List<Pair>(), kept = 0
  for at in 0..pairs.size {
    pair = pairs[at]
    is_live = has_blooms(pair, blooms)
    if is_live & (pair.merit >= end) { stage.push(pair) }
    pairs[kept] = pair
    kept += Int(is_live & (pair.merit < end))
  }

  pairs.truncate(kept)
  if kept == 0 { pairs = [] }
  stage
}

inline fn has_blooms(pair: Pair, blooms: [Size]) -> Bool {
  min(blooms[pair.first], blooms[pair.second]) > 0
}
