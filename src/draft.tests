// loading.tests checks that both ways of reading a line are right.
fn is_scanned(line: Str) -> Bool {
  var draft = Draft { text: concat([line, "\n", spelling.blank()]) }
  var checks = Checks(1)
  var at: Size = 0
  draft.scan_line(edit checks, edit at)
}

test is_scanned {
  `{"advertiser":"x","excluded":["a b"],"ads":[{"id":"a","keywords":{"tea":1000,"b 2":1}}]}` => true
  ` { "ads" : [ { "keywords" : { "Thé" :  5 } , "id" : "\u00e9" } ] , "advertiser" : "x" } ` => true
  `{"advertiser":"x","ads":[{"id":"a","keywords":{"tea":1,"TEA":2}}]}` => false
  `{"advertiser":"x","\u0061ds":[]}`                                   => false
}
