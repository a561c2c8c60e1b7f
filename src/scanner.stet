// Reads the usual kinds of JSON token in place. For anything else, right or wrong, these fail with
// Unusual, and the caller leaves the input to the json package.
//
// Each function moves `at` past what it read. The input is one line of `text`, which has a line
// break and a row of other bytes after it. No function moves past a line break.
import json
import masks
import ./hasher as hashers { Hasher }
import ./spelling { Span, row_size }

pub data Unusual {}

pub inline fn skip_space(text: [u8], edit at: Size) {
  while text[at] is ' ' | '\t' | '\r' { at += 1 }
}

// Returns false if the next token is another.
pub inline fn accept(text: [u8], edit at: Size, token: u8) -> Bool {
  if text[at] != token {
    skip_space(text, edit at)
    if text[at] != token { return false }
  }

  at += 1
  if text[at] == ' ' { at += 1 }
  true
}

pub inline fn need(text: [u8], edit at: Size, token: u8) fails Unusual {
  if not accept(text, edit at, token) { fail Unusual {} }
}

// Reads the start of a list or an object, and returns whether it has an item.
pub inline fn begin(text: [u8], edit at: Size, open: u8, close: u8) -> Bool fails Unusual {
  need(text, edit at, open)
  not accept(text, edit at, close)
}

// Reads what follows an item, and returns whether there's another.
pub inline fn has_more(text: [u8], edit at: Size, close: u8) -> Bool fails Unusual {
  if accept(text, edit at, ',') { return true }
  need(text, edit at, close)
  false
}

// Reads a member's name, which is given with its quotes, and the colon after it.
pub inline fn accept_name(text: [u8], edit at: Size, quoted: Str) -> Bool fails Unusual {
  skip_space(text, edit at)
  if text[at..at + quoted.size] != quoted.bytes { return false }
  at += quoted.size
  need(text, edit at, ':')
  true
}

// The number that these bytes begin with, and how many digits it has, which is 0 if it isn't
// written as JSON's are. It doesn't branch on how many there are, since that can't be predicted.
inline fn leading_number(four_bytes: u32) -> (Int, Int) {
  digits = u64(four_bytes ^ 0x3030_3030)
  count = ((((digits + 0x7676_7676) | digits) & 0x8080_8080) | (1 << 39)).trailing_zeros() >> 3
  if (digits & 0xff) == 0 and count > 1 { return (0, 0) }
  aligned = (digits << (32 - 8 * count)) & 0x0f0f_0f0f
  pairs = ((aligned * (10 * 256 + 1)) >> 8) & 0x00ff_00ff
  (Int(((pairs * (100 * 65_536 + 1)) >> 16) & 0xffff), count)
}

// Reads up to four digits.
pub inline fn number(text: [u8], edit at: Size, least: Int, most: Int) -> Int fails Unusual {
  skip_space(text, edit at)
  (value, count) = leading_number(text.load_le32(at))
  if count == 0 or not least <= value <= most { fail Unusual {} }
  at += count
  value
}

inline fn is_among(byte: u8, first: u8, count: i8) -> Bool {
  i8.wrap(byte +% (128 -% first)) < -128 + count
}

// The size of the short phrase in the standard spelling that the row begins with, if a quote is
// next.
inline fn standard_size(row: [u8]) -> Int? {
  require row.size >= row_size
  claim if result is some(size) { 0 <= size < row_size }

  spaces = u64(masks.bitmask_x32(k => row[k] == ' '))
  letters = u64(masks.bitmask_x32(k => is_among(row[k], 'a', 26) | is_among(row[k], '0', 10)))
  size = (~(spaces | letters)).trailing_zeros()

  // A word has to begin at the start, and after each space.
  gaps = ((spaces << 1) | 1) & ~letters
  if size >= row_size or gaps.trailing_zeros() <= size or row[size] != '"' { none } else { size }
}

// Reads the rest of a string if it's a short phrase in the standard spelling, as most are.
pub inline fn standard_phrase(text: [u8], edit at: Size) -> Span? {
  size = try standard_size(text[at..at + row_size])
  span = Span { start: at, end: at + size }
  at += size + 1
  span
}

// Enough for a short phrase in quotes, four digits, and the punctuation and spaces between.
const member_size = 64

// Reads an object's members for as long as each is a standard phrase with a weight from 1 to 1000,
// and no space but one before it and after its colon. Returns true if it read the object's end.
pub inline fn standard_members(
  text: [u8],
  edit at: Size,
  edit phrases: List<Span>,
  edit weights: List<u16>,
) -> Bool {
  while at + member_size <= text.size {
    member = text[at..at + member_size]

    // The end is found first, so that the processor can begin on the next member meanwhile.
    end = masks.bitmask_x64(k => (member[k] == ',') | (member[k] == '}')).trailing_zeros()
    start = if member[0] == ' ' { 2 } else { 1 }
    if end >= member_size or member[start - 1] != '"' { break }
    size = standard_size(member[start..]) else break
    colon = start + size + 1
    if member[colon] != ':' { break }
    digits_at = if member[colon + 1] == ' ' { colon + 2 } else { colon + 1 }
    (weight, count) = leading_number(member.load_le32(digits_at))
    if digits_at + count != end or not 1 <= weight <= 1000 { break }

    phrases.push(Span { start: at + start, end: at + start + size })
    weights.push(u16(weight))
    at += end + 1
    if member[end] == '}' { return true }
  }

  false
}

// Reads the rest of a string if it's short ASCII with no escapes.
pub inline fn simple_string(text: [u8], edit at: Size) -> Span? {
  row = text[at..at + row_size]
  stops = masks.bitmask_x32(k => (i8.wrap(row[k]) < 32) | (row[k] == '"') | (row[k] == '\\'))
  size = stops.trailing_zeros()
  if size >= row_size or row[size] != '"' { return none }
  span = Span { start: at, end: at + size }
  at += size + 1
  span
}

// Reads the rest of any string.
pub fn string(text: [u8], edit at: Size) -> Text fails Unusual {
  start = at
  var is_simple = true
  while text[at] != '"' {
    is_escape = text[at] == '\\'
    if text[at] < ' ' or (is_escape and text[at + 1] < ' ') { fail Unusual {} }
    is_simple &= not is_escape
    at += 1 + Int(is_escape)
  }

  at += 1
  if is_simple { return text[start..at - 1].utf8() else fail Unusual {} }
  json.decode_strict<Text>(text[start - 1..at]) catch _ { fail Unusual {} }
}

// Reads a string's opening quote.
pub inline fn begin_string(text: [u8], edit at: Size) fails Unusual {
  if text[at] != '"' {
    skip_space(text, edit at)
    if text[at] != '"' { fail Unusual {} }
  }

  at += 1
}

// Notices a phrase that comes twice in a group. It goes by hashes alone, so it may be too wary.
pub type Repeats {
  hasher: Hasher,
  slots: List<Size> = [],  // 0, or one more than a position in the list of spans
  hashes: List<u64> = [],  // the latest group's
}

pub fn repeats(seed: u64) -> Repeats { Repeats { hasher: hashers.new(seed) } }

// The group is the spans from `first` on. Each call must be given a later group of the same list.
pub inline fn Repeats.refuse(edit self, text: [u8], spans: [Span], first: Size) fails Unusual {
  @slots.grow_to(max(1024, 4 * (spans.size - first)), 0)
  @hashes.grow_to(spans.size - first, 0)
  for at, span in spans[first..] {
    hash = @hasher.hash(text, span)
    var slot = Int(hash.mul_high(u64(@slots.size)))
    while @slots[slot] > first {
      if @hashes[@slots[slot] - 1 - first] == hash { fail Unusual {} }
      slot = if slot == 0 { @slots.size - 1 } else { slot - 1 }
    }

    @slots[slot] = first + at + 1
    @hashes[at] = hash
  }
}
