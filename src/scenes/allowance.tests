// How far a search gets with the server's allowance, or the request's.
import json
import server/scenarios
import ../entry { AdEntry, AdvertiserEntry, Weight }
import ../main { with_server }
import ./client { Request, ask, scores_in }

with scenarios

test "a search that runs out of steps returns the best so far" {
  with_server(() => {
    expect ask(Request { terms: [("marathon", 10)], allowance: 5 })
      == `{"status":"best_so_far","ads":[`
        + `{"advertiser":"stride","ad":"racer","score":600,"terms":{"marathon":600}}],"steps":4}`
  })
}

test "a request can't raise the server's allowance" {
  with_server(["--allowance", "2"], () => {
    page = Request { terms: [("marathon", 10)] }
    expect ask(each(page, Request { ..page, allowance: 99 }))
      == `{"status":"best_so_far","ads":[],"steps":1}`
  })
}

fn megastore_and_five_others() -> Text {
  var keywords: Map<Text, Weight> = Map.of_pairs([("shoes", 900)])
  for n in 0..9 { keywords["k{n}"] = 10 }
  ads = List.filled_by(12_000, id => AdEntry { id: "{id}", keywords })
  var lines: List<Text> = [
    json.encode(AdvertiserEntry { advertiser: "megastore", excluded: ["recall"], ads }),
  ]
  for n in 0..5 {
    ad = AdEntry { id: "a", keywords: Map.of_pairs([("shoes", 500 + n)]) }
    lines.push(json.encode(AdvertiserEntry { advertiser: "s{n}", ads: [ad] }))
  }

  lines.join("\n")
}

test "the default allowance gets past a store with 12,000 matching ads" {
  with_server(catalog: megastore_and_five_others(), () => {
    expect scores_in(ask(Request { terms: [("shoes", 10)] }))
      == [("megastore", 9000), ("s4", 5040), ("s3", 5030)]
    expect ask(Request { terms: [("shoes", 10)] }).contains(`{"advertiser":"megastore","ad":"0",`)
    expect scores_in(ask(Request { terms: [("shoes", 10), ("recall", 0)] }))
      == [("s4", 5040), ("s3", 5030), ("s2", 5020)]
  })
}
