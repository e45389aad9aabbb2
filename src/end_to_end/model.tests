// Compares the printed plan with a slow model, which calls none of the program's code.
import random
import server/scenarios { run_command }
import ./helpers { printed_plan, with_season }

// Its days are in April, and it has two segments. A version is named after its value.
data Tulip {
  name: Text,
  opens: Int,
  closes: Int,
  blooms: Int,
  keeps: Int,
  dabs: Int?,  // Its pollen_per_bloom.
  sets_seed: Bool,
  versions: [Int; 4],
}

data Mark { parent: Int, partner: Int, is_one_way: Bool }

fn april(day: Int) -> Text { "2027-04-{day.zero_pad(2)}" }

fn yes_or_no(answer: Bool) -> Str {
  if answer { "yes" } else { "no" }
}

fn with_tulips(tulips: [Tulip], marks: [Mark], scene: fn()) {
  var parents = "parent,first_flower,last_flower,blooms,pollen_days,pollen_per_bloom,sets_seed\n"
  var genotypes = "parent,x,y\n"
  for t in tulips {
    parents += "{t.name},{april(t.opens)},{april(t.closes)},{t.blooms},{t.keeps},"
    parents += "{t.dabs.map(count => "{count}") else ""},{yes_or_no(t.sets_seed)}\n"
    genotypes += "{t.name},{t.versions[0]}/{t.versions[1]},{t.versions[2]}/{t.versions[3]}\n"
  }

  var effects_text = "segment,version,color\n", incompatible = "parent,partner,one_way\n"
  for value in -3..=3 { effects_text += "x,{value},{value}\ny,{value},{value}\n" }
  for Mark { parent, partner, is_one_way } in marks {
    incompatible += "{tulips[parent].name},{tulips[partner].name},{yes_or_no(is_one_way)}\n"
  }

  with_season(parents, genotypes, effects_text, incompatible, scene)
}

// The week from April 1.
const april_week = ["thursday", "friday", "saturday", "sunday", "monday", "tuesday", "wednesday"]

// `off` has the values of --day-off.
fn model_works_on(off: [Text], day: Int) -> Bool {
  not off.has(april(day)) and not off.has(april_week[(day - 1) % 7])
}

// Tries every pair of working days in each of those directions, and returns the seed parent, the
// donor and their days. It prefers the freshest pollen, then the earliest day, then the seed parent
// that opens later, and then the one that's listed first.
fn model_dates(tulips: [Tulip], off: [Text], directions: [(Int, Int)]) -> (Int, Int, Int, Int)? {
  var ways = List<(Int, Int, Int, Int, Int)>()
  for (seed, donor) in directions {
    for collect in tulips[donor].opens..=tulips[donor].closes {
      for use in tulips[seed].opens..=tulips[seed].closes {
        if not model_works_on(off, collect) or not model_works_on(off, use) { continue }
        if collect <= use and use - collect <= tulips[donor].keeps {
          ways.push((use - collect, use, -tulips[seed].opens, seed, donor))
        }
      }
    }
  }

  (stored, use, _, seed, donor) = try ways.min()
  (seed, donor, use - stored, use)
}

// Each cross is a seed parent and a donor.
fn model_allows(tulips: [Tulip], marks: [Mark], cap: Int?, made: [(Int, Int)]) -> Bool {
  for mark in marks {
    if made.has((mark.parent, mark.partner)) { return false }
    if made.has((mark.partner, mark.parent)) and not mark.is_one_way { return false }
  }

  for index, t in tulips {
    pods = made.count(((seed, _)) => seed == index)
    dabs = made.count(((_, donor)) => donor == index)
    if pods > 0 and not t.sets_seed { return false }
    if cap is some(most) and pods + dabs > most { return false }
    needed = match t.dabs {
      none => pods + dabs
      some(0) if dabs > 0 => return false
      some(0) => pods
      some(each_bloom) => max(pods, dabs.ceil_div(each_bloom))
    }

    if needed > t.blooms { return false }
  }

  true
}

// Returns each cross as "seed donor collect use best", and ranks by the best of all 16 seedlings.
fn model_plan(tulips: [Tulip], marks: [Mark], cap: Int?, off: [Text]) -> List<Text> {
  var pairs = List<(Int, Int, Int, Int)>()
  for second, b in tulips {
    for first, a in tulips[..second] {
      seedlings = List.filled_by(16, tosses => {
        from_a = a.versions[tosses % 2] + a.versions[2 + tosses / 2 % 2]
        from_a + b.versions[tosses / 4 % 2] + b.versions[2 + tosses / 8]
      })

      pairs.push((-(seedlings.max() else panic("there are 16")), -seedlings.sum(), first, second))
    }
  }

  var crosses = List<Text>(), made = List<(Int, Int)>()
  for (minus_best, _, a, b) in pairs.sorted() {
    directions = [(a, b), (b, a)].filter(way => model_allows(tulips, marks, cap, made + [way]))
    (seed, donor, collect, use) = model_dates(tulips, off, directions) else continue
    made.push((seed, donor))
    crosses.push("T{seed} T{donor} {april(collect)} {april(use)} {-minus_best}")
  }

  crosses
}

test "the printed plan matches the model" (seed: u64, has_roles: Bool, has_days_off: Bool)
    with scenarios {
  var rng = random.new(seed)
  tulips = List.filled_by(2 + rng.below(7), index => {
    opens = 1 + rng.below(12)
    Tulip {
      name: "T{index}",
      opens,
      closes: opens + rng.below(4),
      blooms: rng.below(4),
      keeps: rng.below(6),
      dabs: if has_roles and rng.chance(0.6) { rng.below(4) } else { none },
      sets_seed: not (has_roles and rng.chance(0.25)),
      versions: [rng.below(7) - 3, rng.below(7) - 3, rng.below(7) - 3, rng.below(7) - 3],
    }
  })

  marks = List
    .filled_by(rng.below(6), _ => (rng.below(tulips.size), rng.below(tulips.size)))
    .filter(((a, b)) => a != b)
    .map(((parent, partner)) => Mark { parent, partner, is_one_way: has_roles and rng.chance(0.7) })
  cap = if has_roles and rng.chance(0.4) { some(rng.below(4)) } else { none }
  off = List.filled_by(if has_days_off { 1 + rng.below(6) } else { 0 }, _ => {
    if rng.chance(0.4) { Text(april_week[rng.below(7)]) } else { april(1 + rng.below(16)) }
  })

  var options = cap.map(most => "--per-parent {most}") else ""
  for day in off { options += " --day-off {day}" }
  with_tulips(tulips, marks, () => {
    outcome = run_command("plan . --rank-by best {options}")
    expect outcome.exit_code == 0
    expect printed_plan(outcome.stdout) == model_plan(tulips, marks, cap, off)
  })
}
