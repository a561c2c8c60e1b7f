// Reads a catalog on every core. Each takes a piece of the file at a time, and makes a section of
// the lines that begin there. The sections are joined in the file's order.
import cores
import io
import sorted/numbers
import ./advertiser { Advertiser, are_keys_of, has_no_name_twice }
import ./catalog { Catalog }
import ./draft as drafts { Ads, Draft }
import ./entry { BadLine, Weight }
import ./keywords
import ./packed { Packed }
import ./phrase { name_key }
import ./vocabulary as vocabularies { Numbering, Vocabulary, number_all }

// A piece and its draft fit in a core's cache.
const default_piece_size = 1 << 19

// A draft whose phrases have been numbered.
data Section {
  piece: Size,
  line_count: Int,
  advertisers: List<drafts.Advertiser>,
  bad_line: BadLine?,
  ads: Ads = Ads {},
  exclusions: Packed = packed.new(1),
  keywords: Packed = packed.new(1),
  has_weight: [Bool; 1001] = [false; 1001],
}

fn section_of(piece: Size, take draft: Draft) -> Section {
  Draft { text, line_count, advertisers, exclusions, ads, keywords: spans, weights, bad_line } =
    take draft
  if bad_line is not none { return Section { piece, line_count, advertisers, bad_line } }

  var exclusion_ids = number_all(:exclusion, text, exclusions), first = 0
  for advertiser in advertisers {
    numbers.sort_u32s(edit exclusion_ids[first..first + advertiser.exclusion_count])
    first += advertiser.exclusion_count
  }

  var section = Section { piece, line_count, advertisers, bad_line, ads }
  section.exclusions.reset(packed.width_of(exclusion_ids.max() else 0))
  section.exclusions.extend_by(exclusion_ids.size, at => exclusion_ids[at])

  keyword_ids = number_all(:keyword, text, spans)
  section.keywords.reset(packed.width_of(keyword_ids.max() else 0) + keywords.weight_bits)
  section.keywords.extend_by(keyword_ids.size, at => keywords.joined(keyword_ids[at], weights[at]))
  for weight in weights { section.has_weight[weight] = true }
  section
}

type Joined {
  early: Map<Size, Section> = Map(),  // those that were finished before their turn
  piece_count: Size = 0,
  line_count: Int = 0,
  name_keys: Set<Text> = Set(),
  advertisers: List<Advertiser> = [],
  ads: Ads = Ads {},
  exclusions: Packed = packed.new(1),
  keywords: Packed = packed.new(1),
  has_weight: [Bool; 1001] = [false; 1001],
}
  claim has_no_name_twice(@advertisers)
  claim are_keys_of(@name_keys, @advertisers)

fn Joined.accept(edit self, take section: Section) fails BadLine {
  @early.put(section.piece, section)
  while @early.swap_remove(@piece_count) is some(next) { @append(next) }
}

fn Joined.append(edit self, section: Section) fails BadLine {
  var first_ad = @ads.id_sizes.size, first_exclusion = @exclusions.size
  for advertiser in section.advertisers {
    name = advertiser.name
    if not @name_keys.add(name_key(name)) {
      fail BadLine { number: @line_count + advertiser.line, problem: :repeated_advertiser(name) }
    }

    @advertisers.push(Advertiser { name, first_ad, first_exclusion })
    first_ad += advertiser.ad_count
    first_exclusion += advertiser.exclusion_count
  }

  if section.bad_line is some(bad) { fail BadLine { ..bad, number: @line_count + bad.number } }

  @ads.append(section.ads)
  @exclusions.append(section.exclusions)
  @keywords.append(section.keywords)
  for weight, is_used in section.has_weight { @has_weight[weight] |= is_used }
  @piece_count += 1
  @line_count += section.line_count
}

fn Joined.finish(take self, take vocabulary: Vocabulary, seed: u64) -> Catalog {
  Joined { advertisers, name_keys, ads, exclusions, keywords: all, has_weight, .. } = take self
  var weights = List<Weight>()
  for weight, is_used in has_weight {
    if is_used { weights.push(weight) }
  }

  ranked = keywords.new(all, ads.keyword_counts, weights)
  catalog.new(vocabulary, advertisers, name_keys, exclusions, ads, ranked, seed)
}

// Reads the lines that begin from `start` up to `end`. `read_at` fills its buffer, if the file goes
// on for that long.
fn draft_of<E>(
  start: Size,
  end: Size,
  seed: u64,
  read_at: fn(Size, edit [u8]) -> Int fails E,
) -> Draft fails E {
  // A line begins after a line break, so this looks at the byte before the piece too.
  from = max(start - 1, 0)
  var text = List<u8>()
  text.reserve_exact(2 * (end - from))
  _ = read_more(edit text, from, end - from, read_at)
  first = if start == 0 { 0 } else { text.find_or_end('\n') + 1 }
  if first >= text.size { return drafts.read(text, 0, 0, seed) }

  var searched = text.size - 1, more = 1 << 13
  loop {
    if text[searched..].find('\n') is some(at) {
      return drafts.read(text, first, searched + at + 1, seed)
    }

    searched = text.size
    if not read_more(edit text, from, more, read_at) {
      return drafts.read(text, first, searched, seed)
    }

    more = min(2 * more, default_piece_size)
  }
}

// `text` has the file's bytes from `from` on. Returns false if there are no more.
fn read_more<E>(
  edit text: List<u8>,
  from: Size,
  count: Size,
  read_at: fn(Size, edit [u8]) -> Int fails E,
) -> Bool fails E {
  had = text.size
  text.grow_by(count, 0)
  text.truncate(had + read_at(from + had, edit text[had..]))
  text.size > had
}

inline fn read_pieces<E: Copy>(
  size: Size,
  piece_size: Size,
  seed: u64,
  read_at: concurrent fn(Size, edit [u8]) -> Int fails E,
) -> Catalog fails E | BadLine {
  with Numbering = vocabularies.new(seed) {
    joined = cores.fold(
      List<Size>.filled_by(size.ceil_div(piece_size), piece => piece),
      :any_order,
      Joined {},
      piece => section_of(
        piece,
        draft_of(piece * piece_size, min((piece + 1) * piece_size, size), seed, read_at),
      ),
      (edit joined, take section) => joined.accept(section),
    )

    joined.finish(Numbering.hand_over(), seed)
  }
}

// One bad line fails the whole file. `seed` should be one that no advertiser can guess.
pub fn parse(contents: [u8], seed: u64, piece_size: Size = default_piece_size) -> Catalog
    fails BadLine {
  read_pieces(contents.size, piece_size, seed, (at, edit into) => {
    bytes = contents[at..].first_items(into.size)
    into[..bytes.size].copy_from(bytes)
    bytes.size
  })
}

pub fn load(path: Path, seed: u64) -> Catalog {
  if io.stat(path) is some(before) and before.kind is :file and before.size > default_piece_size {
    file = io.open(path)
    catalog = read_pieces(
      before.size,
      default_piece_size,
      seed,
      (at, edit into) => file.read_at(at, edit into),
    ) catch e {
      if file.stat() == before { fail e }
      return parse(io.read(path), seed)
    }

    if file.stat() == before { return catalog }
  }

  // This is for a pipe, a small file, or one that changed while its pieces were being read.
  parse(io.read(path), seed)
}
