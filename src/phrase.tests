fn spaced(text: Str) -> Text { words_of(text).join(" ") }

test spaced {
  "  Plane\tCRASH "    => "plane crash"
  "#plane-crash!"      => "plane crash"
  "Boeing’s 737"       => "boeing s 737"
  "Acme™ recall¹"      => "acme recall"
  "plane\u{a0}crash"   => "plane crash"
  "plane\u{200b}crash" => "plane crash"
  "cr\u{ad}ash"        => "crash"
  "ＣＲＡＳＨ ﬁre"     => "crash fire"
  "Straße"             => "strasse"
  "CAFE\u{301}"        => "caf\u{e9}"
  "दुर्घटना"             => "दुर्घटना"
  "交通事故2027"       => "交 通 事 故 2027"
  "?! ❤️"              => ""
  ""                   => ""
}

test "a phrase has the same words inside a longer text" (before: Text, inside: Text, after: Text) {
  expect words_of("{before} {inside} {after}")
    == words_of(before) + words_of(inside) + words_of(after)
}
