// Finds the places where keywords stand in a request's passages, and what those make each weigh.
part proofs/places

import ./dictionary { Dictionary, Id, absent }
import ./entry { max_phrase_words }
import ./protocol { PageWeight, Passage }
import ./rules { is_place, places_in, weight_in_passages, weights_at_places }
import ./spelling { Span, standard }
import ./vocabulary { Vocabulary }

// The weights at a keyword's three heaviest places so far, with 0 for each that it lacks.
pub type Heaviest { first: PageWeight = 0, second: PageWeight = 0, third: PageWeight = 0 }
  claim @first >= @second >= @third

fn Heaviest.with_place(self, weight: PageWeight) -> Heaviest {
  claim every least in 1..1001 {
    result.count_from(least) == min(@count_from(least) + Int(weight >= least), 3)
  }

  Heaviest {
    first: max(@first, weight),
    second: max(@second, min(@first, weight)),
    third: max(@third, min(@second, weight)),
  }
}

pub fn Heaviest.weight(self) -> PageWeight { min(@first + @second + @third, 1000) }

// `spelling` is the keyword's first place.
pub data Tally { spelling: Span, heaviest: Heaviest = Heaviest {} }

pub spec fn weight_of(tallies: Map<Id, Tally>, keyword: Id) -> Int {
  if tallies.get(keyword) is some(found) { found.heaviest.weight() } else { 0 }
}

pub spec fn are_spelled(tallies: Map<Id, Tally>, keywords: Dictionary, text: [u8]) -> Bool {
  every keyword, found in tallies {
    keyword < keywords.size and found.spelling.spells(text, keywords.phrases[keyword])
  }
}

// A passage can have millions of runs of words. So those that begin in this many bytes are looked
// up together, and then their memory is used again.
const batch_size = 1024

// `spans` says where each passage's standard spelling is in `text`. The keywords come in the order
// of their first places, so a search's steps don't depend on their numbers.
pub fn tally(
  vocabulary: Vocabulary,
  passages: [Passage],
  text: [u8],
  spans: [Span],
) -> Map<Id, Tally> {
  spec keywords = vocabulary.keywords

  proved require spans.size == passages.size
  proved require every at, passage in passages { spans[at].spells(text, standard(passage.text)) }
  claim are_spelled(result, keywords, text)
  claim every keyword: Id {
    if keyword < keywords.size {
      weight_of(result, keyword) == weight_in_passages(passages, keywords.phrases[keyword])
    }
  }

  var tallies = Map<Id, Tally>()
  for at, passage in passages {
    invariant every keyword: Id {
      if keyword < keywords.size {
        has_heaviest(tallies, keyword, weights_at_places(passages[..at], keywords.phrases[keyword]))
      }
    }

    spec before = tallies
    add_passage(edit tallies, vocabulary, text, spans[at], passage.weight)
    prove every keyword: Id {
      if keyword < keywords.size {
        has_heaviest(
          tallies,
          keyword,
          weights_at_places(passages[..at + 1], keywords.phrases[keyword]),
        )
      }
    } by {
      one_more_passage(before, tallies, keyword, passages[..at + 1], keywords.phrases[keyword])
    }
  }

  prove every keyword: Id {
    if keyword < keywords.size {
      weight_of(tallies, keyword) == weight_in_passages(passages, keywords.phrases[keyword])
    }
  } by {
    gives_the_weight(tallies, keyword, passages, keywords.phrases[keyword])
  }

  tallies
}

fn add_passage(
  edit tallies: Map<Id, Tally>,
  vocabulary: Vocabulary,
  text: [u8],
  passage: Span,
  weight: PageWeight,
) {
  spec keywords = vocabulary.keywords

  proved require passage.is_phrase(text) and are_spelled(tallies, keywords, text)
  claim are_spelled(tallies, keywords, text)
  claim every keyword: Id {
    if keyword < keywords.size {
      has_gained(
        old tallies,
        tallies,
        keyword,
        weight,
        places_in(text[passage.start..passage.end], keywords.phrases[keyword]).size,
      )
    }
  }

  words = text[passage.start..passage.end]
  var runs = List<Span>(), first: Size = 0
  while first < words.size {
    invariant first <= words.size and are_spelled(tallies, keywords, text)
    invariant every keyword: Id {
      if keyword < keywords.size {
        has_gained(
          old tallies,
          tallies,
          keyword,
          weight,
          places_before(words, keywords.phrases[keyword], first),
        )
      }
    }

    end = min(first + batch_size, words.size)
    runs.clear()
    for start in first..end {
      invariant every run in runs { run.is_phrase(text) }
      invariant every phrase in keywords.phrases {
        spelled_by(runs, text, phrase)
          == places_before(words, phrase, start) - places_before(words, phrase, first)
      }

      if start == 0 or words[start - 1] == ' ' {
        add_runs(edit runs, vocabulary, text, passage, start)
      }
    }

    add_places(edit tallies, vocabulary, text, runs, weight)
    first = end
  }
}

// Adds the runs of 1 to 32 words that begin `start` bytes into the passage, if they're the size of
// some keyword.
fn add_runs(edit runs: List<Span>, vocabulary: Vocabulary, text: [u8], passage: Span, start: Size) {
  proved require passage.is_phrase(text) and every run in runs { run.is_phrase(text) }
  proved require start < passage.end - passage.start
    and (start == 0 or text[passage.start + start - 1] == ' ')
  claim every run in runs { run.is_phrase(text) }
  claim every phrase in vocabulary.keywords.phrases {
    spelled_by(runs, text, phrase)
      == spelled_by(old runs, text, phrase)
        + Int(is_place(text[passage.start..passage.end], phrase, start))
  }

  words = text[passage.start..passage.end]
  var next = start
  for count in 0..max_phrase_words {
    invariant start <= next <= words.size and words[start..next].count(byte => byte == ' ') == count
    invariant every run in runs { run.is_phrase(text) }
    invariant every phrase in vocabulary.keywords.phrases {
      spelled_by(runs, text, phrase)
        == spelled_by(old runs, text, phrase)
          + Int(is_place(words, phrase, start) and start + phrase.size < next)
    }

    end = next + words[next..].find_or_end(' ')
    is_wanted = vocabulary.has_keyword_of_size.get(end - start) else return
    if is_wanted {
      runs.push(Span { start: passage.start + start, end: passage.start + end })
    }

    if end == words.size { return }
    next = end + 1
  }

  prove every phrase in vocabulary.keywords.phrases {
    if is_place(words, phrase, start) { start + phrase.size < next }
  } by {
    longer_has_as_many_spaces(words, phrase, start, next)
  }
}

fn add_places(
  edit tallies: Map<Id, Tally>,
  vocabulary: Vocabulary,
  text: [u8],
  runs: [Span],
  weight: PageWeight,
) {
  spec keywords = vocabulary.keywords

  proved require are_spelled(tallies, keywords, text) and every run in runs { run.is_phrase(text) }
  claim are_spelled(tallies, keywords, text)
  claim every keyword: Id {
    if keyword < keywords.size {
      has_gained(
        old tallies,
        tallies,
        keyword,
        weight,
        spelled_by(runs, text, keywords.phrases[keyword]),
      )
    }
  }

  var ids = List.filled(runs.size, absent)
  vocabulary.keywords.find_all(text, runs, edit ids)
  for at, keyword in ids {
    invariant are_spelled(tallies, keywords, text)
    invariant every other: Id {
      if other < keywords.size {
        has_gained(
          old tallies,
          tallies,
          other,
          weight,
          spelled_by(runs[..at], text, keywords.phrases[other]),
        )
      }
    }

    if keyword == absent { continue }
    edit found = tallies.get_or_insert(keyword, Tally { spelling: runs[at] })
    found.heaviest = found.heaviest.with_place(weight)
  }
}
