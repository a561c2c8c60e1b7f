// For each keyword, the ads that have it, heaviest first. So one entry's weight is a ceiling for
// all the entries after it.
import ../entry { Weight }
import ./catalog { Catalog }

// `ad` is a position in the catalog.
pub data Entry { ad: Size, weight: Weight }

pub type Index { pub readonly catalog: Catalog, pub readonly lists: List<List<Entry>> }
  claim @lists.size == @catalog.keyword_ids.size
  claim every list in @lists { is_heaviest_first(list) }
  claim every list in @lists {
    every entry in list { entry.ad < @catalog.ads.size }
  }
  // No keyword of any ad is missing.
  claim every at, ad in @catalog.ads {
    every keyword in ad.keywords {
      keyword.id < @lists.size and @lists[keyword.id].has(Entry { ad: at, weight: keyword.weight })
    }
  }

// Equal weights are in the catalog's order, which lets a search stop in the middle of a tie.
fn comes_before(a: Entry, b: Entry) -> Bool {
  a.weight > b.weight or (a.weight == b.weight and a.ad < b.ad)
}

pub spec fn is_heaviest_first(list: [Entry]) -> Bool {
  every later in 0..list.size {
    every earlier in 0..later { not comes_before(list[later], list[earlier]) }
  }
}

pub fn new(take catalog: Catalog) -> Index {
  claim identical(result.catalog, catalog)

  var lists = List.filled(catalog.keyword_ids.size, List<Entry>())
  for at, ad in catalog.ads {
    for keyword in ad.keywords {
      lists[keyword.id].push(Entry { ad: at, weight: keyword.weight })
    }
  }

  for edit list in lists { list.sort_with(comes_before) }
  Index { catalog, lists }
}
