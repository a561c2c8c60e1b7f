// The advertisers and their ads, laid out for searching. loading.stet reads them from a file.
import ./dictionary { Id }
import ./draft { Ads }
import ./entry { Name }
import ./keywords { Keywords }
import ./packed { Packed }
import ./vocabulary { Vocabulary }

// Its ads and its exclusions run up to the next advertiser's first.
pub data Advertiser { name: Name, first_ad: Size, first_exclusion: Size }

// An advertiser or an ad is named by its position in the file, which for ads breaks ties.
pub data Catalog {
  vocabulary: Vocabulary,
  advertisers: List<Advertiser>,
  exclusions: Packed,  // Each advertiser's topics are in order.
  ad_ids: AdIds,
  keywords: Keywords,
}

// The ids one after another. `marks` has the place of one in every `ids_per_mark`.
pub type AdIds { text: List<u8>, sizes: List<u8>, marks: List<Size> }

const ids_per_mark = 64

fn total(sizes: [u8]) -> Size { sizes.sum(size => Int(size)) }

pub fn ad_ids(take ads: Ads) -> AdIds {
  var marks: List<Size> = [0]
  for sizes in ads.id_sizes.chunks(ids_per_mark) {
    marks.push(marks[marks.size - 1] + total(sizes))
  }

  AdIds { text: ads.ids, sizes: ads.id_sizes, marks }
}

pub fn AdIds.at(self, ad: Size) -> Str {
  start = @marks[ad / ids_per_mark] + total(@sizes[ad - ad % ids_per_mark..ad])
  @text[start..start + @sizes[ad]].utf8() else panic("an ad's id was read as text")
}

pub fn Catalog.ad_count(self) -> Size { @keywords.ad_count() }

pub fn Catalog.advertiser_of(self, ad: Size) -> Size {
  @advertisers.partition_point(advertiser => advertiser.first_ad <= ad) - 1
}

pub fn Catalog.excludes(self, advertiser: Size, topic: Id) -> Bool {
  end = @advertisers.get(advertiser + 1)?.first_exclusion else @exclusions.size
  @exclusions.has_in_order(@advertisers[advertiser].first_exclusion, end, topic)
}
