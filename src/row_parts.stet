// What the rows of the table of pairs are made from, worked out once for each parent.
import ./digits { max_number }
import ./genetics { Genetics }
import ./mark_filter { MarkFilter }
import ./ranking { Pair }
import ./scores { Share }
import ./season { Parent, Season, Status }
import ./spreadsheet

// With its comma and any quotes.
pub const max_name_size = 128

// The first 32 bytes of some text, and its whole size.
pub data Padded { bytes: [u8; 32], size: u8 }

// Each flag has two bits, so that it survives being added to the partner's.
pub const is_unusual = 1
pub const starts_quotes = 4
pub const has_no_blooms = 16
pub const lacks_a_role = 64

// A row ends with its status, which may be in quotes.
const ending_count = 2 * Status.all.size

pub inline fn ending_at(status: Status, is_quoted: Bool) -> u8 {
  u8(2 * Int(status) + Int(is_quoted))
}

// It's added to a number to keep it from being negative.
pub const bias = 1 << 28

// All that a row needs from one parent, in one cache line. Numbers are packed in twos, so that one
// addition gives both of a pair's sums. The mean, the flags and the first day are in the low bits.
pub data Facts {
  mean_and_best: u64 = 0,
  variance_and_flags: u64 = is_unusual,
  span: u64 = 0,
  name: Padded = padded(""),
  spare: [u8; 7] = [0; 7],
}

pub type Parts {
  // Each parent's, and then the same again with each name as it's written after a quoted cell.
  pub readonly facts: List<Facts>,
  pub readonly names: List<Text>,     // In the same order, each with a comma before it.
  pub readonly has_long_names: Bool,  // Whether any is too long for `Padded`.
  pub readonly parent_count: u32,
  // All that follows the potential's digits, by `ending_at`.
  pub readonly endings: [Padded; ending_count],
  mark_filter: MarkFilter,
  pub readonly genetics: ProofOnly<Genetics>,
}
  claim @parent_count == @genetics.genotypes.size, @facts.size == 2 * @parent_count
  claim every index, genotype in @genetics.genotypes { @facts[index].are_of(genotype.share) }
  claim @names.size == @facts.size,
    every form, name in @names { @facts[form].name.is_of(name.bytes) }
  claim @has_long_names or every name in @names { name.size <= 32 }
  claim every ending in @endings { ending.size <= 32 }

pub spec fn Padded.is_of(self, text: [u8]) -> Bool {
  @size == text.size and every at in 0..min(text.size, 32) { @bytes[at] == text[at] }
}

pub spec fn Facts.are_unusual(self) -> Bool { @variance_and_flags % 4 == is_unusual }

// They have the share's mean and best, unless they're flagged as unusual.
pub spec fn Facts.are_of(self, share: Share) -> Bool {
  @are_unusual()
    or (@variance_and_flags % 4 == 0
      and is_small(share)
      and @mean_and_best == share.twice_mean + bias + ((share.best + bias) << 32))
}

pub fn Parts.of(season: Season, genetics: Genetics) -> Parts {
  require season.parents.size == genetics.genotypes.size
  claim identical(result.genetics, genetics)
  claim every index, parent in season.parents {
    result.facts[index].are_unusual()
      or (result.names[index] == form_after(plain_cell, parent.name).0
        and result.names[season.parents.size + index] == form_after(quoted_cell, parent.name).0)
  }

  count = season.parents.size
  var facts = List.filled(2 * count, Facts {}), names = List.filled(2 * count, Text(""))
  for index, parent in season.parents {
    (first_form, is_odd) = form_after(plain_cell, parent.name)
    (quoted_form, _) = form_after(quoted_cell, parent.name)
    share = genetics.share(u32(index))
    if max(first_form.size, quoted_form.size) > max_name_size or not is_small(share) { continue }
    facts[index] = Facts.of(parent, share, first_form, is_odd)
    facts[count + index] = Facts.of(parent, share, quoted_form, is_odd)
    (names[index], names[count + index]) = (first_form, quoted_form)
  }

  var endings = [padded(""); ending_count]
  for status in Status.all {
    endings[ending_at(status, is_quoted: false)] = padded(",{status.text}\n")
    endings[ending_at(status, is_quoted: true)] = padded("\",\"{status.text}\"\n")
  }

  Parts {
    facts,
    names,
    has_long_names: names.any(name => name.size > 32),
    parent_count: u32(count),
    endings,
    mark_filter: MarkFilter.of(season),
    genetics: proof_only(genetics),
  }
}

// Two such shares give scores within `max_number`, and a variance that's exact as a float.
fn is_small(share: Share) -> Bool {
  -max_number <= share.twice_mean <= max_number
    and -max_number / 2 <= share.best <= max_number / 2
    and share.four_variances < 1 << 52
}

fn Facts.of(parent: Parent, share: Share, name: Str, is_odd: Bool) -> Facts {
  claim if is_small(share) { result.are_of(share) }
  claim result.name.is_of(name.bytes)

  flags = Int(is_odd) * starts_quotes
    + Int(parent.blooms == 0) * has_no_blooms
    + Int(not parent.sets_seed or parent.pollen_per_bloom == 0) * lacks_a_role

  // Pollen that keeps until after the calendar's last day is as good as any that keeps longer.
  last_day = min(parent.last_flower + parent.pollen_days, bias)
  Facts {
    mean_and_best: both(share.twice_mean, share.best),
    variance_and_flags: (u64(share.four_variances) << 8) + u64(flags),
    span: both(parent.first_flower, last_day),
    name: padded(name),
  }
}

fn both(low: Int, high: Int) -> u64 { u64(low + bias) + (u64(high + bias) << 32) }

pub fn padded(text: Str) -> Padded {
  claim result.is_of(text.bytes)

  var found = Padded { bytes: [0; 32], size: u8(text.size) }
  found.bytes.first_items(text.size).copy_from(text.bytes.first_items(32))
  found
}

// csv.Writer quotes the first cell that isn't plain, such as a negative number, and all the cells
// after it. So a name has two forms, and these stand for the two kinds of cell that it can follow.
const plain_cell = "0"
const quoted_cell = "-1"

// Returns what a row has for a name after that cell, with its comma, and whether the next cell is
// in quotes. It's cut from a trial row, so that it can't differ from what spreadsheet.row writes.
fn form_after(cell: Str, name: Str) -> (Text, Bool) {
  row = spreadsheet.row([plain_cell, cell, name, plain_cell])
  cell_start = plain_cell.size + 1
  start = cell_start + row[cell_start..].bytes.find_or_end(',')
  (row[start..row.bytes.find_last(',') else panic("it has four cells")], row.ends_with("\"\n"))
}

// Whether a mark, `sets_seed` or `pollen_per_bloom` may rule out a direction. `flags` is the sum of
// the two parents'.
pub inline fn Parts.is_restricted(self, season: Season, pair: Pair, flags: u64) -> Bool {
  flags & (3 * lacks_a_role) != 0 or @mark_filter.has(season, pair)
}
