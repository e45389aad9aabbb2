// Writes plans and explanations for the breeder to read.
import parallel
import time
import unicode
import ./genetics { Genetics }
import ./lead { Lead }
import ./plan { Choice }
import ./potential
import ./ranking { Criterion, Scores }
import ./season { Day, ParentIndex, Season }

pub fn headline(cross_count: Size, pair_count: Size, criterion: Criterion) -> Text {
  crosses = cross_count.with_noun("cross", "crosses")
  "{crosses} from {pair_count.with_noun("pair", "pairs")}, ranked by {criterion.name}\n"
}

pub fn crossing_list(season: Season, genetics: Genetics, choices: [Choice]) -> Text {
  var rows: List<List<Text>> = [
    [
      "Cross", "Seed parent", "Pollen parent", "Pollinate", "Expected", "Spread", "Best",
      "Potential",
    ],
  ]

  for index, choice in choices {
    cross = choice.cross
    scores = scores_of(genetics, cross.seed, cross.donor)
    rows.push([
      "{index + 1}",
      season.parents[cross.seed].name,
      season.parents[cross.donor].name,
      date(cross.pollinate_on),
      "{scores.expected}",
      "{scores.spread}",
      "{scores.best}",
      "{scores.potential}",
    ])
  }

  unicode.format_table(rows, [:right, :left, :left, :left, :right, :right, :right, :right])
}

// Lists the pollen in the order that it has to be collected.
pub fn pollen_calendar(season: Season, choices: [Choice]) -> Text {
  var rows: List<List<Text>> = [["Collect", "Pollen parent", "Cross", "Use", "Storage"]]
  order =
    List.filled_by(choices.size, index => index).sorted_by(index => choices[index].cross.collect_on)
  for index in order {
    cross = choices[index].cross
    donor = season.parents[cross.donor]
    days = cross.pollinate_on - cross.collect_on
    storage = if days == 0 {
      "fresh"
    } else {
      "{days} of {donor.pollen_days.with_noun("day", "days")}"
    }

    rows.push([
      date(cross.collect_on),
      donor.name,
      "{index + 1}",
      date(cross.pollinate_on),
      storage,
    ])
  }

  unicode.format_table(rows, [:left, :left, :right])
}

// For each cross, names the few segments where each parent adds most to the other.
pub fn complements(season: Season, genetics: Genetics, choices: [Choice]) -> Text {
  paragraphs = parallel.filled_by(choices.size, index => {
    cross = choices[index].cross
    (seed_lead, donor_lead) = genetics.leads(cross.seed, cross.donor)
    "{index + 1}. {season.parents[cross.seed].name} x {season.parents[cross.donor].name}\n"
      + "   {brief_advantages(season, genetics, cross.seed, seed_lead)}\n"
      + "   {brief_advantages(season, genetics, cross.donor, donor_lead)}\n"
  })

  "Complementary segments\n{paragraphs.join("")}"
}

// Describes any one pair, with all of its complementary segments.
pub fn explanation(season: Season, genetics: Genetics, a: ParentIndex, b: ParentIndex) -> Text {
  scores = scores_of(genetics, a, b)
  "Expected {scores.expected}, spread {scores.spread}, best {scores.best}, "
    + "potential {scores.potential}\n"
    + "{timing(season, a, b)}\n\n"
    + "{all_advantages(season, genetics, a, b)}\n"
    + all_advantages(season, genetics, b, a)
}

fn scores_of(genetics: Genetics, a: ParentIndex, b: ParentIndex) -> Scores {
  most = potential.of_pair(genetics.better_values(a), genetics.better_values(b))
  Scores.of(genetics.share(a), genetics.share(b), most)
}

fn timing(season: Season, a: ParentIndex, b: ParentIndex) -> Text {
  match season.arrange(min(a, b), max(a, b)) {
    :incompatible => "They're marked incompatible."
    :pollen_expires => "The earlier one's pollen would expire before the other flowers."
    :possible(cross) => {
      if [a, b].first_where(parent => season.parents[parent].blooms == 0) is some(bare) {
        return "{season.parents[bare].name} has no blooms."
      }

      "Collect pollen from {season.parents[cross.donor].name} on {date(cross.collect_on)}, "
        + "and pollinate {season.parents[cross.seed].name} on {date(cross.pollinate_on)}."
    }
  }
}

fn brief_advantages(season: Season, genetics: Genetics, parent: ParentIndex, lead: Lead) -> Text {
  var parts = lead.named().map(found => {
    segment = genetics.catalog.segments[found.segment].name
    "{segment} ({genetics.better_version(parent, found.segment)}) +{found.margin}"
  })

  if lead.count > parts.size { parts.push("and {lead.count - parts.size} more") }
  heading = lead_heading(season.parents[parent].name, lead)
  if parts.is_empty() { heading } else { "{heading}: {parts.join(", ")}" }
}

fn all_advantages(
  season: Season,
  genetics: Genetics,
  parent: ParentIndex,
  partner: ParentIndex,
) -> Text {
  advantages = genetics.advantages(parent, partner)
  heading = lead_heading(season.parents[parent].name, Lead.of(advantages))
  if advantages.is_empty() { return "{heading}\n" }

  var rows: List<List<Text>> = [["Segment", "Version", "Margin"]]
  for found in advantages {
    segment = genetics.catalog.segments[found.segment].name
    rows.push([segment, genetics.better_version(parent, found.segment), "+{found.margin}"])
  }

  "{heading}\n{unicode.format_table(rows, [:left, :left, :right])}"
}

fn lead_heading(name: Str, lead: Lead) -> Text {
  if lead.count == 0 { return "{name} is better at no segment" }
  "{name} is better by {lead.total} at {lead.count.with_noun("segment", "segments")}"
}

fn date(day: Day) -> Text { "{time.Date.from_day_number(day)}" }
