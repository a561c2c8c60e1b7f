// Why trying the runs that end at each word finds every excluded phrase in a term.
part of page

spec fn is_run_of(text: [u8], term: Span, run: Span) -> Bool {
  term.is_phrase(text)
    and run.is_phrase(text)
    and has_run(text[term.start..term.end], text[run.start..run.end])
}

// They have each run of the term's words that has `longest` of them at most.
spec fn has_runs_of(runs: [Span], text: [u8], term: Span, longest: Int) -> Bool {
  term.is_phrase(text) and every part: List<u8> {
    if has_run(text[term.start..term.end], part) and space_count(part) < longest {
      any run in runs { run.spells(text, part) }
    }
  }
}

// They're where the words from `first` up to `end` begin, in order.
spec fn are_word_starts(starts: [Size], text: [u8], first: Int, end: Int) -> Bool {
  0 <= first <= end <= text.size
    and (every k, start in starts {
      first <= start < end
        and (start == first or text[start - 1] == ' ')
        and space_count(text[start..end]) == starts.size - k
    })
    and every start in first..end {
      if start == first or text[start - 1] == ' ' { starts.has(start) }
    }
}

proof fn next_word(starts: [Size], text: [u8], first: Int, start: Size, end: Int) {
  require are_word_starts(starts, text, first, start), start <= end < text.size
  require start == first or text[start - 1] == ' ', not text[start..end].has(' ')
  claim every k, from in starts + [start] { space_count(text[from..end]) == starts.size - k }
  claim every from in first..end + 1 {
    if from == first or text[from - 1] == ' ' { (starts + [start]).has(from) }
  }

  claim if text[end] == ' ' { are_word_starts(starts + [start], text, first, end + 1) }
}
