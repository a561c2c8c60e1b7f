// A hash table of positions in a list, which takes a few bytes for each because it holds no keys.
// The positions in a bucket make a chain, from the last back to the first.
import ./packed { Packed }

const usual_chain_size = 8

// A link is one more than the position that it leads to, or 0 at the end of a chain.
pub type Chains {
  heads: List<Size>,  // for each bucket
  links: Packed,      // for each position
}

// It has room for this many positions.
pub fn new(capacity: Size) -> Chains {
  var links = packed.new(packed.width_of(capacity))
  links.reserve(capacity)
  Chains { heads: List.filled(capacity / usual_chain_size + 1, 0), links }
}

// Adds the next position.
pub fn Chains.push(edit self, hash: u64) {
  link = replace(edit @heads[bucket_of(hash, @heads.size)], @links.size + 1)
  @links.extend_by(1, _ => link)
}

fn bucket_of(hash: u64, bucket_count: Size) -> Size { Size(hash % u64(bucket_count)) }

// Returns all the positions that have this hash, and a few that don't.
pub fn Chains.candidates(self, hash: u64) -> List<Size> {
  var found = List<Size>(), link = @heads[bucket_of(hash, @heads.size)]
  while link > 0 {
    found.push(link - 1)
    link = @links.at(link - 1)
  }

  found
}
