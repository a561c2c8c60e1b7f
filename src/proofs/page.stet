// Why trying the runs that begin at each word finds every excluded phrase in a term or a passage,
// and why each keyword ends up with the heavier of its two weights.
part of page

// Between any two bounds, `bare` has the bare spelling of the words between them.
spec fn are_bounds(bounds: [Size], bare: [u8], words: [List<u8>]) -> Bool {
  opaque

  claim if result { bounds.size == words.size + 1 }

  bounds.size == words.size + 1 and every end in 0..bounds.size {
    every start in 0..end + 1 {
      bounds[start] <= bounds[end] <= bare.size
        and bare[bounds[start]..bounds[end]] == spelling.bare(words[start..end])
    }
  }
}

spec fn is_in(bare: [u8], run: Span) -> Bool { run.start <= run.end <= bare.size }

spec fn is_run_of(spelled: [u8], bare: [u8], run: Span) -> Bool {
  is_in(bare, run) and has_bare_run(spelled, bare[run.start..run.end])
}

spec fn has_run(runs: [Span], bare: [u8], part: [u8]) -> Bool {
  any run in runs { is_in(bare, run) and bare[run.start..run.end] == part }
}

// They have each run of these words that's the size of some exclusion.
spec fn has_runs_of(
  runs: [Span],
  bare: [u8],
  spelled: [u8],
  has_exclusion_of_size: [Bool],
) -> Bool {
  every part: List<u8> {
    if has_bare_run(spelled, part) and has_exclusion_of_size.get(part.size) == true {
      has_run(runs, bare, part)
    }
  }
}

spec fn is_ascending(bounds: [Size]) -> Bool {
  every later in 0..bounds.size {
    every earlier in 0..later { bounds[earlier] <= bounds[later] }
  }
}

// The run goes from one bound to another, and has 1 to 32 words.
spec fn is_between(bounds: [Size], run: Span) -> Bool {
  any end in 1..bounds.size {
    any start in max(end - max_phrase_words, 0)..end {
      run.start == bounds[start] and run.end == bounds[end]
    }
  }
}

spec fn has_if_wanted(runs: [Span], run: Span, has_exclusion_of_size: [Bool]) -> Bool {
  has_exclusion_of_size.get(run.end - run.start) != true or runs.has(run)
}

spec fn has_runs_from(
  runs: [Span],
  bounds: [Size],
  first: Int,
  has_exclusion_of_size: [Bool],
) -> Bool {
  require 0 <= first < bounds.size

  every last in first + 1..min(first + max_phrase_words + 1, bounds.size) {
    has_if_wanted(runs, Span { start: bounds[first], end: bounds[last] }, has_exclusion_of_size)
  }
}

proof fn has_every_run(
  runs: [Span],
  bounds: [Size],
  bare: [u8],
  spelled: [u8],
  has_exclusion_of_size: [Bool],
) {
  require are_bounds(bounds, bare, spelled.parts(' '))
  require every first in 0..bounds.size {
    has_runs_from(runs, bounds, first, has_exclusion_of_size)
  }

  claim has_runs_of(runs, bare, spelled, has_exclusion_of_size)
  claim every run: Span {
    if is_between(bounds, run) { is_run_of(spelled, bare, run) }
  }
}

// The passages gave the keyword a greater weight than it had before.
spec fn is_tallied(held: PageKeyword, before: Page, tallies: Map<Id, Tally>) -> Bool {
  tallies.get(held.id) is some(tally)
    and held.source is :passages(span)
    and span == tally.spelling
    and held.weight > before.weight_of(held.id)
}

proof fn has_every_keyword(
  before: Page,
  page: Page,
  keywords: Dictionary,
  request: Request,
  tallies: Map<Id, Tally>,
) {
  spec terms = request.terms.entry_list()

  require before.has_terms(keywords, terms, terms.size),
    places.are_spelled(tallies, keywords, page.text)
  require every keyword: Id {
    if keyword < keywords.size {
      places.weight_of(tallies, keyword)
        == rules.weight_in_passages(request.all_passages(), keywords.phrases[keyword])
    }
  }

  require every held in page.keywords {
    before.keywords.has(held) or is_tallied(held, before, tallies)
  }

  require every keyword: Id {
    page.weight_of(keyword) == max(before.weight_of(keyword), places.weight_of(tallies, keyword))
  }

  claim page.has_keywords(keywords, request)
}
