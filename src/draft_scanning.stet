// The quick way to read a line. It only takes one that's plainly right, and leaves any other to
// `decode_line`, which can say what's wrong.
part of draft

type Checks { seed: u64, keywords: Repeats, ids: Repeats, id_spans: List<Span> = [] }

fn Checks.new(seed: u64) -> Checks {
  Checks { seed, keywords: scanner.repeats(seed), ids: scanner.repeats(seed) }
}

// Moves `at` to the next line, or else returns false and adds nothing.
fn Draft.scan_line(edit self, edit checks: Checks, edit at: Size) -> Bool {
  (exclusion_count, keyword_count) = (@exclusions.size, @keywords.size)
  (ad_count, id_bytes) = (@ads.id_sizes.size, @ads.ids.size)
  at = @scan_advertiser(edit checks, at) catch _ {
    @exclusions.truncate(exclusion_count)
    @keywords.truncate(keyword_count)
    @weights.truncate(keyword_count)
    @ads.ids.truncate(id_bytes)
    @ads.id_sizes.truncate(ad_count)
    @ads.keyword_counts.truncate(ad_count)
    checks = Checks(checks.seed)
    return false
  }

  true
}

simd fn Draft.scan_advertiser(edit self, edit checks: Checks, start: Size) -> Size fails Unusual {
  var at = start, name: Name? = none, ad_count: Size? = none, exclusion_count: Size? = none
  var goes_on = begin(@text, edit at, '{', '}')
  while goes_on {
    if name is none and accept_name(@text, edit at, `"advertiser"`) {
      begin_string(@text, edit at)
      name = scan_name(@text, edit at)
    } else if exclusion_count is none and accept_name(@text, edit at, `"excluded"`) {
      exclusion_count = @scan_exclusions(edit at)
    } else if ad_count is none and accept_name(@text, edit at, `"ads"`) {
      ad_count = @scan_ads(edit checks, edit at)
    } else {
      fail Unusual {}
    }

    goes_on = has_more(@text, edit at, '}')
  }

  scanner.skip_space(@text, edit at)
  if @text[at] != '\n' or at - start > json.max_size { fail Unusual {} }
  @advertisers.push(Advertiser {
    name: name else fail Unusual {},
    line: @line_count,
    ad_count: ad_count else fail Unusual {},
    exclusion_count: exclusion_count else 0,
  })

  at + 1
}

inline fn Draft.scan_exclusions(edit self, edit at: Size) -> Size fails Unusual {
  first = @exclusions.size
  var goes_on = begin(@text, edit at, '[', ']')
  while goes_on {
    standard = scan_phrase(edit @text, edit at)
    if not @add_exclusion(standard) { fail Unusual {} }
    goes_on = has_more(@text, edit at, ']')
  }

  @exclusions.size - first
}

inline fn Draft.scan_ads(edit self, edit checks: Checks, edit at: Size) -> Size fails Unusual {
  first = checks.id_spans.size
  var goes_on = begin(@text, edit at, '[', ']')
  while goes_on {
    need(@text, edit at, '{')
    is_id_first = accept_name(@text, edit at, `"id"`)
    if is_id_first {
      checks.id_spans.push(@scan_id(edit at))
      need(@text, edit at, ',')
    }

    if not accept_name(@text, edit at, `"keywords"`) { fail Unusual {} }
    @scan_keywords(edit checks, edit at)
    if not is_id_first {
      need(@text, edit at, ',')
      if not accept_name(@text, edit at, `"id"`) { fail Unusual {} }
      checks.id_spans.push(@scan_id(edit at))
    }

    need(@text, edit at, '}')
    goes_on = has_more(@text, edit at, ']')
  }

  checks.ids.refuse(@text, checks.id_spans, first)
  checks.id_spans.size - first
}

inline fn Draft.scan_id(edit self, edit at: Size) -> Span fails Unusual {
  begin_string(@text, edit at)
  id = scanner.simple_string(@text, edit at) else {
    var end = at
    name = scan_name(@text, edit end)
    at = end
    spelling.add_exactly(edit @text, name)
  }

  if id.end == id.start { fail Unusual {} }
  @ads.ids.extend(@text[id.start..id.end])
  @ads.id_sizes.push(u8(id.end - id.start))
  id
}

inline fn Draft.scan_keywords(edit self, edit checks: Checks, edit at: Size) fails Unusual {
  first = @keywords.size
  var goes_on = begin(@text, edit at, '{', '}')
  while goes_on and not scanner.standard_members(@text, edit at, edit @keywords, edit @weights) {
    @keywords.push(scan_phrase(edit @text, edit at))
    need(@text, edit at, ':')
    @weights.push(u16(scanner.number(@text, edit at, 1, 1000)))
    goes_on = has_more(@text, edit at, '}')
  }

  if @keywords.size - first > max_keywords_per_ad { fail Unusual {} }
  checks.keywords.refuse(@text, @keywords, first)
  @ads.keyword_counts.push(u16(@keywords.size - first))
}

fn scan_name(text: [u8], edit at: Size) -> Name fails Unusual {
  Name.of(scanner.string(text, edit at)) else fail Unusual {}
}

inline fn scan_phrase(edit text: List<u8>, edit at: Size) -> Span fails Unusual {
  begin_string(text, edit at)
  if scanner.standard_phrase(text, edit at) is some(span) { return span }

  var end = at
  written = scanner.string(text, edit end)
  at = end
  checked_phrase(edit text, written) catch _ { fail Unusual {} }
}
