// A hash table of positions in a list, which takes a few bytes for each because it holds no keys.
// The positions in a bucket make a chain, from the last back to the first.
import ./packed { Packed }

const usual_chain_size = 8

// A link is one more than the position that it leads to, or 0 at the end of a chain.
pub type Chains {
  heads: List<Size>,  // for each bucket
  links: Packed,      // for each position
  pub readonly hashes: ProofOnly<List<u64>>,
}
  claim @heads.size > 0 and @links.size == @hashes.size
  claim every bucket, head in @heads {
    leads_to_last(@hashes, @heads.size, bucket, head, @hashes.size)
  }
  claim every at, hash in @hashes {
    leads_to_last(@hashes, @heads.size, bucket_of(hash, @heads.size), @links.item(at), at)
  }

// The link leads to the last of the bucket's positions before `end`, or is 0 if there's none.
spec fn leads_to_last(hashes: [u64], bucket_count: Size, bucket: Int, link: Int, end: Int) -> Bool {
  0 <= link <= end <= hashes.size
    and bucket_count > 0
    and (link == 0 or bucket_of(hashes[link - 1], bucket_count) == bucket)
    and every at in link..end { bucket_of(hashes[at], bucket_count) != bucket }
}

// It has room for this many positions.
pub fn new(capacity: Size) -> Chains {
  claim result.hashes.is_empty()

  var links = packed.new(packed.width_of(capacity))
  links.reserve(capacity)
  Chains { heads: List.filled(capacity / usual_chain_size + 1, 0), links, hashes: proof_only([]) }
}

// Adds the next position.
pub fn Chains.push(edit self, hash: u64) {
  claim @hashes == old @hashes + [hash]

  link = replace(edit @heads[bucket_of(hash, @heads.size)], @links.size + 1)
  @links.extend_by(1, _ => link)
  @hashes = proof_only(@hashes + [hash])
}

fn bucket_of(hash: u64, bucket_count: Size) -> Size { Size(hash % u64(bucket_count)) }

// Returns all the positions that have this hash, and a few that don't.
pub fn Chains.candidates(self, hash: u64) -> List<Size> {
  claim every at in result { at < @hashes.size }
  claim every at, held in @hashes {
    if held == hash { result.has(at) }
  }

  var found = List<Size>(), link = @heads[bucket_of(hash, @heads.size)]
  while link > 0 {
    invariant link == 0 or bucket_of(@hashes[link - 1], @heads.size) == bucket_of(hash, @heads.size)

    // A chain skips none of its bucket's positions, so all that are wanted past the link are found.
    invariant every at in link..@hashes.size {
      if @hashes[at] == hash { found.has(at) }
    }

    found.push(link - 1)
    link = @links.at(link - 1)
  }

  found
}
