// The ads' ids, one after another in the catalog's order, so that none needs memory of its own.
import ./draft { Ads }
import ./spelling

const ids_per_mark = 64

// `marks` says where one in every `ids_per_mark` starts.
pub type AdIds { pub readonly text: List<u8>, pub readonly sizes: List<u8>, marks: List<Size> }
  claim every mark, start in @marks {
    start == @sizes[..min(mark * ids_per_mark, @sizes.size)].sum()
  }

pub spec fn AdIds.id_of(self, ad: Int) -> [u8] {
  opaque
  if not 0 <= ad < @sizes.size or @sizes[..ad + 1].sum() > @text.size { return [] }
  @text[@sizes[..ad].sum()..@sizes[..ad + 1].sum()]
}

pub fn new(take ads: Ads) -> AdIds {
  var marks: List<Size> = [0]
  for mark in 0..ads.id_sizes.size.ceil_div(ids_per_mark) {
    marks.push(marks[mark] + total(ads.id_sizes[mark * ids_per_mark..].first_items(ids_per_mark)))
  }

  ads.ids.extend(spelling.blank())  // so that a span can point to the last id
  AdIds { text: ads.ids, sizes: ads.id_sizes, marks }
}

pub fn AdIds.at(self, ad: Size) -> Str {
  claim result.bytes == @id_of(ad)

  start = @marks[ad / ids_per_mark] + total(@sizes[ad - ad % ids_per_mark..ad])
  @text[start..start + @sizes[ad]].utf8() else panic("an ad's id was read as text")
}

fn total(sizes: [u8]) -> Size {
  claim result == sizes.sum()

  sizes.sum(size => Int(size))
}
