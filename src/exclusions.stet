// The phrases that each advertiser has excluded, and the search for a page's among them.
import ./advertiser { Advertiser }
import ./dictionary { Id }
import ./packed { Packed }

// The numbers of their bare spellings, one advertiser's after another.
pub type Exclusions { ids: Packed }

spec fn end_of(advertisers: [Advertiser], ids: Packed, advertiser: Int) -> Int {
  advertisers.get(advertiser + 1)?.first_exclusion else ids.size
}

// Each advertiser's are in order.
pub spec fn Exclusions.are_for(self, advertisers: [Advertiser]) -> Bool {
  every at, advertiser in advertisers {
    @ids.is_in_order(advertiser.first_exclusion, end_of(advertisers, @ids, at))
  }
}

pub spec fn Exclusions.has(self, advertisers: [Advertiser], advertiser: Int, id: Id) -> Bool {
  advertisers.get(advertiser) is some(found)
    and any at in found.first_exclusion..end_of(advertisers, @ids, advertiser) {
      @ids.item(at) == id
    }
}

// Where an advertiser's exclusions start and end.
inline fn range_of(advertisers: [Advertiser], ids: Packed, advertiser: Size) -> (Size, Size) {
  end = advertisers.get(advertiser + 1)?.first_exclusion else ids.size
  (advertisers[advertiser].first_exclusion, end)
}

// Reading a file isn't proved, so this checks the order.
pub fn new(advertisers: [Advertiser], take ids: Packed) -> Exclusions {
  claim result.are_for(advertisers)

  for at in 0..advertisers.size {
    (start, end) = range_of(advertisers, ids, at)
    if not ids.check_order(start, end) { panic("an advertiser's exclusions are out of order") }
  }

  Exclusions { ids }
}

pub inline fn Exclusions.prefetch(self, advertisers: [Advertiser], advertiser: Size) {
  (start, end) = range_of(advertisers, @ids, advertiser)
  if start < end { @ids.prefetch_range(start, end) }
}

// An article can have hundreds of excluded phrases, so this goes through whichever list is shorter.
pub inline fn Exclusions.has_any(
  self,
  advertisers: [Advertiser],
  advertiser: Size,
  on_page: [Id],
) -> Bool {
  proved require @are_for(advertisers) and are_in_order(on_page)
  claim result == any id in on_page { @has(advertisers, advertiser, id) }

  (start, end) = range_of(advertisers, @ids, advertiser)
  if on_page.size <= end - start { return on_page.any(id => @ids.has_in_order(start, end, id)) }

  for at in start..end {
    if has_in_order(on_page, @ids.at(at)) { return true }
  }

  false
}

pub spec fn are_in_order(ids: [Id]) -> Bool {
  every later in 0..ids.size {
    every earlier in 0..later { ids[earlier] <= ids[later] }
  }
}

fn has_in_order(ids: [Id], wanted: Size) -> Bool {
  proved require are_in_order(ids)
  claim result == any id in ids { id == wanted }

  ids.get(ids.partition_point(id => id < wanted)) is some(found) and found == wanted
}
