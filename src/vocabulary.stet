// Each different phrase has a number, so that a search compares no text.
import masks
import ./dictionary { Dictionary, Id, absent }
import ./entry { max_phrase_words }
import ./spelling { Span }

pub type Vocabulary {
  pub readonly keywords: Dictionary,
  pub readonly exclusions: Dictionary,  // the bare spellings of what any advertiser has excluded
  pub readonly has_keyword_of_size: List<Bool> = [],  // in bytes, up to the longest
  pub readonly has_exclusion_of_size: List<Bool> = [],
}
  claim every keyword in @keywords.phrases {
    @has_keyword_of_size.get(keyword.size) == true
      and keyword.count(byte => byte == ' ') < max_phrase_words
  }

  claim every exclusion in @exclusions.phrases {
    @has_exclusion_of_size.get(exclusion.size) == true
  }

// While the catalog is read, the cores share one vocabulary. Which number a phrase gets depends on
// their timing, and no reply depends on that.
pub locked port Numbering = Vocabulary { find_all, add_all, hand_over }

pub type Kind = keyword | exclusion

fn Vocabulary.find_all(self, kind: Kind, text: [u8], spans: [Span], edit ids: [Id]) {
  match kind {
    :keyword => @keywords.find_all(text, spans, edit ids)
    :exclusion => @exclusions.find_all(text, spans, edit ids)
  }
}

fn Vocabulary.add_all(edit self, kind: Kind, text: [u8], spans: [Span]) -> List<Id> {
  if kind is :exclusion {
    add_sizes(edit @has_exclusion_of_size, spans)
    return @exclusions.add_all(text, spans)
  }

  // Reading a file isn't proved, and a keyword that's too long would be missed in a passage.
  if spans.any(span => span.word_count(text) > max_phrase_words) {
    panic("a keyword has too many words")
  }

  add_sizes(edit @has_keyword_of_size, spans)
  @keywords.add_all(text, spans)
}

fn add_sizes(edit has_size: List<Bool>, spans: [Span]) {
  claim every span in spans { has_size.get(span.end - span.start) == true }
  claim every size, had in old has_size {
    if had { has_size.get(size) == true }
  }

  for span in spans {
    has_size.grow_to(span.end - span.start + 1, false)
    has_size[span.end - span.start] = true
  }
}

fn Vocabulary.hand_over(edit self) -> Vocabulary { replace(edit self, new(0)) }

pub fn new(seed: u64) -> Vocabulary {
  Vocabulary { keywords: dictionary.new(seed), exclusions: dictionary.new(seed) }
}

// Cores look phrases up side by side, and a few at a time, so that one with new phrases to add
// doesn't wait long for the lock.
const lookups_per_lock = 512

pub fn number_all(kind: Kind, text: [u8], spans: [Span]) -> List<Id> {
  var ids = List.filled(spans.size, absent)
  for first in 0..spans.size by lookups_per_lock {
    end = min(first + lookups_per_lock, spans.size)
    Numbering.find_all(kind, text, spans[first..end], edit ids[first..end])
  }

  missing = positions_of_absent(ids)
  if missing.is_empty() { return ids }
  for at, id in Numbering.add_all(kind, text, missing.map(at => spans[at])) {
    ids[missing[at]] = id
  }

  ids
}

simd fn positions_of_absent(ids: [Id]) -> List<Size> {
  var positions = List<Size>(), first: Size = 0
  while first + 32 <= ids.size {
    var found = u64(masks.bitmask_x32(k => ids[first + k] == absent))
    while found != 0 {
      positions.push(first + masks.first_set_bit(found))
      found = masks.clear_first_set_bit(found)
    }

    first += 32
  }

  for at in first..ids.size {
    if ids[at] == absent { positions.push(at) }
  }

  positions
}
