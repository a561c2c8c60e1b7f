import ./characters { having }

fn spaced(text: Str) -> Text { words_of(text).join(" ") }

test spaced {
  "  Plane\tCRASH "    => "plane crash"
  "#plane-crash!"      => "plane crash"
  "Boeing’s 737"       => "boeing s 737"
  "Acme™ recall¹"      => "acme recall"
  "plane\u{a0}crash"   => "plane crash"
  "plane\u{200b}crash" => "plane crash"
  "cr\u{ad}ash"        => "crash"
  "ＣＲＡＳＨ ﬁre"     => "crash fire"
  "Straße"             => "strasse"
  "CAFE\u{301}"        => "caf\u{e9}"
  "दुर्घटना"             => "दुर्घटना"
  "交通事故2027"       => "交 通 事 故 2027"
  "?! ❤️"              => ""
  ""                   => ""
}

test without_accents {
  "décès"                  => "deces"
  "πόλεμοσ"                => "πολεμοσ"
  "أَمـن"                   => "امن"
  "\u{640}\u{64b}"         => ""
  "ガ"                     => "カ\u{3099}"
  "x\u{610}\u{640}\u{670}" => "x\u{670}\u{610}"
}

test "a phrase has the same words inside a longer text" (before: Text, inside: Text, after: Text) {
  expect words_of("{before} {inside} {after}")
    == words_of(before) + words_of(inside) + words_of(after)
}

// "scx" has a script's own characters, and those that it shares with others.
test "nothing that's written without spaces is joined to the word beside it" {
  script = each("Han", "Hiragana", "Katakana", "Thai", "Lao", "Khmer", "Myanmar")
  for c in having("scx={script}").difference(having("scx=Latin")) {
    if unicode.is_default_ignorable(c) { continue }
    words = words_of("7{c}x")
    expect (c, words.first(), words.last()) == (c, "7", "x")
  }
}

// Between them, these begin and end in each way that a word can. One has its syllables in parts,
// and one is a Korean consonant that a vowel after it would join.
const neighbors: List<Str> = [
  "crash",
  "911",
  "사고",
  "\u{1109}\u{1175}",
  "ㅋ",
  "حرب",
  "事故",
  "नदी",
]

// Whatever stands beside it, the sign adds these words and changes no other.
fn expect_apart(sign: Str, own_words: [Text] = []) {
  for word in neighbors {
    words = words_of(word)
    expect (sign, words_of("{sign}{word}{sign}{word}{sign}"))
      == (sign, own_words + words + own_words + words + own_words)
  }
}

// The dot, the bar and the dash. Unicode calls them letters.
const korean_signs: List<Char> = ['ㆍ', '\u{119e}', 'ㅣ', '\u{ffdc}', 'ㅡ', '\u{ffda}']

test "whatever a reader takes for punctuation, a symbol or a space parts words" {
  for c in having(each("P", "S", "White_Space")).keys() + korean_signs { expect_apart("{c}") }
}

// Longer emoji are made of these, joined or with a skin tone or tags. Unicode lists the digits too,
// for their keycaps, and keeps room among the pictographs for emoji to come.
test "no emoji joins the word beside it" {
  ending = each("", "\u{fe0f}", "\u{fe0e}", "\u{1f3fd}", "\u{200d}♀\u{fe0f}", "\u{e0067}\u{e007f}")
  for c in having("Emoji").union(having("Extended_Pictographic")) {
    if not c.is_digit() { expect_apart("{c}{ending}") }
  }
}

test "a keycap's digit is a word by itself, and any other digit is part of its word" {
  cap = each("", "\u{fe0f}", "\u{fe0e}") + "\u{20e3}"
  for c in having("Nd") {
    expect_apart("{c}{cap}", [unicode.nfkc("{c}")])
    if not is_word_by_itself(c) { expect spaced("x{c}x{cap}") == unicode.nfkc("x{c}x") }
  }

  for key in ["#", "*", "", "²"] { expect_apart("-{key}{cap}") }
  expect spaced("top10{cap}{cap} 20 {cap}") == "top1 0 20"
}

test "a lowered digit is the ordinary one, wherever it stands" (before: Text, after: Text) {
  for value, lowered in "₀₁₂₃₄₅₆₇₈₉".char_list() {
    for ending in ["", "\u{301}", "\u{20e3}", "\u{fe0f}\u{20e3}"] {
      expect words_of("{before}{lowered}{ending}{after}")
        == words_of("{before}{value}{ending}{after}")
    }
  }
}

test "a raised digit parts words, as does any other number that isn't a digit or a letter" {
  for c in having("No") {
    if c is not '₀'..='₉' { expect_apart("{c}") }
  }
}

test "a Korean letter that isn't a dot, bar or dash is part of its word, whole or in parts" {
  for c in having("Hangul").intersection(having("L")) {
    if korean_signs.has(c) or unicode.is_default_ignorable(c) { continue }
    word = "사{c}고"
    expect words_of(word) == [unicode.nfkc(word)]
    expect words_of(unicode.nfd(word)) == [unicode.nfkc(word)]
  }
}

// Turkish and Azerbaijani pair i with İ, and ı with I.
fn turkish_upper(text: Str) -> Text { unicode.upper(text.replace("i", "İ")) }
fn turkish_lower(text: Str) -> Text { unicode.lower(text.replace("İ", "i").replace("I", "ı")) }

test "no letter's case changes a phrase's words, or whose a name is" {
  for c in having("Cased") {
    text = "x{c}x{c}"
    for recased in [
      unicode.upper(text),
      unicode.lower(text),
      turkish_upper(text),
      turkish_lower(text),
    ] {
      expect words_of(recased) == words_of(text)
      expect name_key(recased) == name_key(text)
    }
  }
}

test "a character has the same words whether it comes whole or in parts" {
  for c in having("Grapheme_Base") {
    text = "x{c}x"
    parts = unicode.nfd(text)
    if parts != text { expect words_of(parts) == words_of(text) }
  }
}

test "a mark that isn't on a letter is never joined to the next word" {
  before = each("", " ", "-", "☺", "事")
  for mark in having("Mn").union(having("Mc")) {
    // This one is a Greek letter that's written under another.
    if mark == '\u{345}' { continue }
    expect words_of("{before}{mark}x").last() == "x"
  }
}

test "white space doesn't change whose a name is, wherever it stands" (before: Text, after: Text) {
  for space in having("White_Space") {
    expect name_key("{space}{before}{space}{after}{space}") == name_key("{before}{after}")
  }
}

fn is_one_name(a: Str, b: Str) -> Bool { name_key(a) == name_key(b) }

test is_one_name {
  "Straße", "STRASSE"     => true
  "Yıldız", "YILDIZ"      => true
  "İpek", "ipek"          => true
  "École", "E\u{301}cole" => true
  "École", "Ecole"        => false
  "A&B", "AB"             => false
  "H₂O", "H2O"            => false
  "가ㆍ나", "가 나"       => false
  "ℹ Hub", "Hub"          => false
  "A&B", "A＆B"           => false
  "Acme™", "Acme TM"      => false
  "AB", "A\u{200b}B"      => false
}
