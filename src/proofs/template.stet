part of template

spec fn letter(letters: [Bytes64], rank_count: Int, s: Int, rank: Int) -> u8 {
  item = letters.get(s / 64 * rank_count + rank) else return blank
  if s < 0 { blank } else { item[s % 64] }
}

// A rank that a segment doesn't have has the same letter as rank 0.
spec fn has_spare_letters(letters: [Bytes64], catalog: Catalog) -> Bool {
  count = catalog.most_versions
  every s: Size {
    every rank in catalog.version_count(s)..count {
      letter(letters, count, s, rank) == letter(letters, count, s, 0)
    }
  }
}

spec fn last_letter(catalog: Catalog, s: Int, rank: Int) -> u8 {
  segment = catalog.segments.get(s) else return blank
  version = segment.versions.entry_list().get(rank) else return blank
  version.key.bytes.last() else blank
}

// The letters before that rank of that segment are in place, and the rest are still blank.
spec fn is_spelled_up_to(letters: [Bytes64], catalog: Catalog, end: Int, end_rank: Int) -> Bool {
  every s: Size {
    every rank in 0..catalog.most_versions {
      letter(letters, catalog.most_versions, s, rank)
        == if s < end or (s == end and rank < end_rank) {
          last_letter(catalog, s, if rank < catalog.version_count(s) { rank } else { 0 })
        } else {
          blank
        }
    }
  }
}

proof fn one_letter_is_set(
  before: [Bytes64],
  after: [Bytes64],
  rank_count: Size,
  s: Size,
  rank: Size,
  byte: u8,
) {
  index = s / 64 * rank_count + rank

  require rank < rank_count, index < before.size, after.size == before.size
  require every i, item in after {
    every k in 0..64 {
      item[k] == if i == index and k == s % 64 { byte } else { before[i][k] }
    }
  }

  claim every t: Size {
    every other in 0..rank_count {
      letter(after, rank_count, t, other)
        == if t == s and other == rank { byte } else { letter(before, rank_count, t, other) }
    }
  }
}

// It's the segment's lowest rank from `start` that has the letter.
spec fn Template.is_first_with(self, s: Int, rank: Int, byte: u8, start: Int) -> Bool {
  start <= rank < @rank_count
    and letter(@letters, @rank_count, s, rank) == byte
    and every lower in start..rank { letter(@letters, @rank_count, s, lower) != byte }
}

// The ranks from `start` have been tried on 64 letters.
spec fn Template.has_tried(self, at: Int, start: Int, found: [u8], ranks: Bytes64) -> Bool {
  found.size == 64 and every k in 0..64 {
    if ranks[k] == unknown {
      every rank in start..@rank_count {
        letter(@letters, @rank_count, 64 * at + k, rank) != found[k]
      }
    } else {
      @is_first_with(64 * at + k, ranks[k], found[k], start)
    }
  }
}
