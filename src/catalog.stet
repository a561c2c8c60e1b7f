// The advertisers and their ads, laid out for searching. loading.stet reads them from a file.
import ./dictionary { Id }
import ./draft { Ads }
import ./entry { Name }
import ./keywords { Keywords }
import ./packed { Packed }
import ./vocabulary { Vocabulary }

// Its ads and its exclusions run up to the next advertiser's first.
pub data Advertiser { name: Name, first_ad: Size, first_exclusion: Size }

// An advertiser or an ad is named by its position in the file, which for ads breaks ties.
pub data Catalog {
  vocabulary: Vocabulary,
  advertisers: List<Advertiser>,
  owners: List<Size>,  // the advertiser of one in every `ads_per_mark` ads
  exclusions: Packed,  // Each advertiser's topics are in order.
  ad_ids: AdIds,
  keywords: Keywords,
}

// The ids one after another. `marks` has the place of one in every `ads_per_mark`.
pub type AdIds { text: List<u8>, sizes: List<u8>, marks: List<Size> }

const ads_per_mark = 64

fn total(sizes: [u8]) -> Size { sizes.sum(size => Int(size)) }

pub fn ad_ids(take ads: Ads) -> AdIds {
  var marks: List<Size> = [0]
  for sizes in ads.id_sizes.chunks(ads_per_mark) {
    marks.push(marks[marks.size - 1] + total(sizes))
  }

  AdIds { text: ads.ids, sizes: ads.id_sizes, marks }
}

pub fn AdIds.at(self, ad: Size) -> Str {
  start = @marks[ad / ads_per_mark] + total(@sizes[ad - ad % ads_per_mark..ad])
  @text[start..start + @sizes[ad]].utf8() else panic("an ad's id was read as text")
}

pub fn Catalog.ad_count(self) -> Size { @keywords.ad_count() }

pub fn owners(advertisers: [Advertiser], ad_count: Size) -> List<Size> {
  var owner: Size = 0
  List.filled_by(ad_count / ads_per_mark + 2, mark => {
    while advertisers.get(owner + 1) is some(next) and next.first_ad <= mark * ads_per_mark {
      owner += 1
    }

    owner
  })
}

pub fn Catalog.advertiser_of(self, ad: Size) -> Size {
  first = @owners[ad / ads_per_mark]
  first + @advertisers[first + 1..@owners[ad / ads_per_mark + 1] + 1].partition_point(
    it => it.first_ad <= ad
  )
}

pub inline fn Catalog.prefetch_advertiser(self, ad: Size) {
  first = @owners[ad / ads_per_mark]
  for at in first..first + 4 { @advertisers.prefetch(at) }
}

fn Catalog.exclusions_of(self, advertiser: Size) -> (Size, Size) {
  end = @advertisers.get(advertiser + 1)?.first_exclusion else @exclusions.size
  (@advertisers[advertiser].first_exclusion, end)
}

pub fn Catalog.prefetch_exclusions(self, advertiser: Size) {
  (start, end) = @exclusions_of(advertiser)
  if start < end { @exclusions.prefetch_range(start, end) }
}

pub fn Catalog.excludes(self, advertiser: Size, topic: Id) -> Bool {
  (start, end) = @exclusions_of(advertiser)
  @exclusions.has_in_order(start, end, topic)
}
