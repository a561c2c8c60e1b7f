// Unicode's own lists, for tests that try every character of a kind.
import unicode

// The characters that have one of Unicode's properties, or are in one of its categories.
pub fn having(property: Str) -> Set<Char> {
  ranges = unicode.property_ranges(property) else panic("an unknown property")
  var found = Set<Char>()
  for range in ranges.chunks(2) {
    for code in range[0]..=range[1] { found.add(Char.of(u32(code)) else panic("a surrogate")) }
  }

  found
}
