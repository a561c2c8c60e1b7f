// A line of the catalog, and what can be wrong with one.
import json { Json }

pub const max_keywords_per_ad = 1000
pub const max_phrase_words = 32

// The size and the characters are limited so that a whole list of ads fits in one datagram.
pub type Name = Text
  where 1 <= it.size <= 64 and it.bytes.all(b => b >= ' '),
    "must have 1 to 64 bytes, and no control characters"

pub type Weight = Int where 1 <= it <= 1000

// One line of the file.
pub data AdvertiserEntry is Json { advertiser: Name, excluded: List<Text> = [], ads: List<AdEntry> }
pub data AdEntry { id: Name, keywords: Map<Text, Weight> }

pub type Problem =
  | repeated_advertiser(Text)
  | repeated_ad(Text)
  | too_many_keywords(ad: Text)
  | bad_phrase(Text)
  | bad_json(json.Error)

Problem is Shown {
  fn text(self) -> LogLine {
    match self {
      :repeated_advertiser(name) => "the advertiser {name} is listed twice"
      :repeated_ad(id) => "the ad {id} is listed twice"
      :too_many_keywords(ad) => "the ad {ad} has over {max_keywords_per_ad} keywords"
      :bad_phrase(text) => "the phrase {text} must have 1 to {max_phrase_words} words"
      :bad_json(e) => "{e}"
    }
  }
}

pub data BadLine { number: Int, problem: Problem }

BadLine is Shown {
  fn text(self) -> LogLine { "line {@number} of the catalog: {@problem}" }
}
