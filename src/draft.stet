// Some whole lines of the catalog, checked and taken apart, with their phrases not yet numbered.
part draft_scanning

import json
import ./entry {
  AdEntry, AdvertiserEntry, BadLine, Name, Problem, max_keywords_per_ad, max_phrase_words,
}
import ./scanner { Repeats, Unusual, accept_name, begin, begin_string, has_more, need }
import ./spelling { Span }

// `line` counts from the first of the draft's lines, which is 1.
pub data Advertiser { name: Name, line: Int, ad_count: Size = 0, exclusion_count: Size = 0 }

pub data Ads { ids: List<u8> = [], id_sizes: List<u8> = [], keyword_counts: List<u16> = [] }

pub data Draft {
  text: List<u8>,  // what the spans point into
  line_count: Int = 0,
  advertisers: List<Advertiser> = [],
  exclusions: List<Span> = [],  // their bare spellings
  ads: Ads = Ads {},
  keywords: List<Span> = [],
  weights: List<u16> = [],    // for each keyword
  bad_line: BadLine? = none,  // The draft ends here, and may have part of this line.
}

const usual_keyword_size = 20

// Reads the lines from `start` to `end` of `text`.
pub fn read(take text: List<u8>, start: Size, end: Size, seed: u64) -> Draft {
  text.truncate(end)
  text.push('\n')
  text.extend(spelling.blank())
  var draft = Draft { text }, checks = Checks(seed), at = start
  draft.keywords.reserve_exact((end - start) / usual_keyword_size)
  draft.weights.reserve_exact((end - start) / usual_keyword_size)
  while at < end {
    draft.line_count += 1
    if draft.scan_line(edit checks, edit at) { continue }

    line_end = at + draft.text[at..].find_or_end('\n')
    draft.decode_line(at, line_end) catch problem {
      draft.bad_line = BadLine { number: draft.line_count, problem }
      break
    }

    at = line_end + 1
  }

  draft
}

// An unknown field is a problem too, since it may be a misspelled `excluded`.
fn Draft.decode_line(edit self, start: Size, end: Size) fails Problem {
  if @text[start..end].trim().is_empty() { return }
  entry = json.decode_strict<AdvertiserEntry>(@text[start..end]) catch e { fail :bad_json(e) }
  @advertisers.push(Advertiser {
    name: entry.advertiser,
    line: @line_count,
    ad_count: entry.ads.size,
    exclusion_count: entry.excluded.size,
  })

  for written in entry.excluded {
    standard = checked_phrase(edit @text, written)
    if not @add_exclusion(standard) { fail :bad_phrase(written) }
  }

  var ad_ids = Set<Text>()
  for ad in entry.ads {
    if not ad_ids.add(ad.id) { fail :repeated_ad(ad.id) }
    @add_ad(ad)
  }
}

// Returns false if the phrase's bare spelling is empty.
fn Draft.add_exclusion(edit self, standard: Span) -> Bool {
  bare = spelling.add_bare(edit @text, standard)
  if bare.end == bare.start { return false }
  @exclusions.push(bare)
  true
}

// Two spellings of one phrase become one keyword, with the greater weight.
fn Draft.add_ad(edit self, ad: AdEntry) fails Problem {
  if ad.keywords.size > max_keywords_per_ad { fail :too_many_keywords(ad.id) }

  first = @keywords.size
  for written, weight in ad.keywords {
    keyword = checked_phrase(edit @text, written)
    match @keywords[first..].find_where(earlier => earlier.is_same_phrase(keyword, @text)) {
      some(at) => @weights[first + at] = max(@weights[first + at], u16(weight))
      none => {
        @keywords.push(keyword)
        @weights.push(u16(weight))
      }
    }
  }

  @ads.add(ad.id, @keywords.size - first)
}

fn Ads.add(edit self, id: [u8], keyword_count: Size) {
  @ids.extend(id)
  @id_sizes.push(u8(id.size))
  @keyword_counts.push(u16(keyword_count))
}

pub fn Ads.append(edit self, more: Ads) {
  @ids.extend(more.ids)
  @id_sizes.extend(more.id_sizes)
  @keyword_counts.extend(more.keyword_counts)
}

fn checked_phrase(edit text: List<u8>, written: Str) -> Span fails Problem {
  span = spelling.add(edit text, written)
  if not 1 <= span.word_count(text) <= max_phrase_words { fail :bad_phrase(written) }
  span
}
