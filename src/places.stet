// Finds the places where keywords stand in a request's passages, and what those make each weigh.
import ./dictionary { Id, absent }
import ./entry { max_phrase_words }
import ./protocol { PageWeight, Passage }
import ./spelling { Span }
import ./vocabulary { Vocabulary }

// The weights at a keyword's three heaviest places so far, with 0 for each that it lacks.
pub data Heaviest { first: PageWeight = 0, second: PageWeight = 0, third: PageWeight = 0 }

fn Heaviest.with_place(self, weight: PageWeight) -> Heaviest {
  Heaviest {
    first: max(@first, weight),
    second: max(@second, min(@first, weight)),
    third: max(@third, min(@second, weight)),
  }
}

pub fn Heaviest.weight(self) -> PageWeight { min(@first + @second + @third, 1000) }

// `spelling` is the keyword's first place.
pub data Tally { spelling: Span, heaviest: Heaviest = Heaviest {} }

// A passage can have millions of runs of words. So those that begin in this many bytes are looked
// up together, and then their memory is used again.
const batch_size = 1024

// `spans` says where each passage's standard spelling is in `text`. The keywords come in the order
// of their first places, so a search's steps don't depend on their numbers.
pub fn tally(
  vocabulary: Vocabulary,
  passages: [Passage],
  text: [u8],
  spans: [Span],
) -> Map<Id, Tally> {
  var tallies = Map<Id, Tally>()
  for at, passage in passages {
    add_passage(edit tallies, vocabulary, text, spans[at], passage.weight)
  }

  tallies
}

fn add_passage(
  edit tallies: Map<Id, Tally>,
  vocabulary: Vocabulary,
  text: [u8],
  passage: Span,
  weight: PageWeight,
) {
  words = text[passage.start..passage.end]
  var runs = List<Span>(), first: Size = 0
  while first < words.size {
    end = min(first + batch_size, words.size)
    runs.clear()
    for start in first..end {
      if start == 0 or words[start - 1] == ' ' {
        add_runs(edit runs, words, start, passage.start, vocabulary.has_keyword_of_size)
      }
    }

    add_places(edit tallies, vocabulary, text, runs, weight)
    first = end
  }
}

// Adds the runs of 1 to 32 words that begin at `start`, if they're the size of some keyword.
// `offset` is where the words are in the text.
fn add_runs(
  edit runs: List<Span>,
  words: [u8],
  start: Size,
  offset: Size,
  has_keyword_of_size: [Bool],
) {
  var next = start
  for _ in 0..max_phrase_words {
    end = next + words[next..].find_or_end(' ')
    is_wanted = has_keyword_of_size.get(end - start) else return
    if is_wanted { runs.push(Span { start: offset + start, end: offset + end }) }
    if end == words.size { return }
    next = end + 1
  }
}

fn add_places(
  edit tallies: Map<Id, Tally>,
  vocabulary: Vocabulary,
  text: [u8],
  runs: [Span],
  weight: PageWeight,
) {
  var ids = List.filled(runs.size, absent)
  vocabulary.keywords.find_all(text, runs, edit ids)
  for at, keyword in ids {
    if keyword == absent { continue }
    edit found = tallies.get_or_insert(keyword, Tally { spelling: runs[at] })
    found.heaviest = found.heaviest.with_place(weight)
  }
}
