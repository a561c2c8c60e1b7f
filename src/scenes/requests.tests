// Which datagrams are answered, refused or ignored, from one caller or several.
import tasks
import server/scenarios
import ../main { with_server }
import ./catalogs { article_ads, skyway_with }
import ./client { Request, ads_in, ask, send }

with scenarios

test "a request is answered under its id" {
  with_server(() => {
    expect send(`{"id":"a","terms":{"tea":1}}`)
      == `{"status":"complete","id":"a","ads":[],"steps":0}`
  })
}

test "a request with passages may be empty, or have up to 60,000 bytes" {
  longest = "Boston".pad_start(60_000 - Request { passages: [("", 1)] }.datagram().size)
  with_server(catalog: article_ads, () => {
    expect ads_in(ask(Request { passages: [] })).is_empty()
      and ads_in(ask(Request { passages: [("", 5)] })).is_empty()
    expect ads_in(ask(Request { passages: [(longest, 1)] })) == [skyway_with("boston", 40)]
    for request in [
      Request { passages: [(" {longest}", 1)] }.datagram(),
      `{"count":3}`,
      `{"terms":{}}`.pad_end(4097),
      `{"passages":[{"text":"a","weight":1001}]}`,
      `{"passages":[{"text":"a"}]}`,
      `{"passages":[{"text":"a","weight":1,"kind":"body"}]}`,
    ] {
      expect send(request).starts_with(`{"status":"refused"`)
    }
  })
}

test "a bad request is refused with the reason, and the server carries on" {
  with_server(() => {
    expect send(`{"id":"a"}`) == `{"status":"refused","id":"a","reason":"\"terms\": is needed"}`
    expect send(`{"terms":{}}`.pad_end(60_000))
      == `{"status":"refused","reason":"a request can have at most 4096 bytes"}`
    expect send(`{"terms":{}}`).starts_with(`{"status":"complete"`)
  })
}

test "a datagram that isn't a request gets no reply" {
  with_server(() => {
    expect send("GET / HTTP/1.1") == ""
    expect send(send(`{}`)) == ""
  })
}

test "callers that ask at once each get the reply that they would get alone" {
  requests = [
    `{"id":"a","terms":{"marathon":1}}`,
    `{"id":"b","terms":{"marathon":1,"doping":0}}`,
    `{"id":"c","terms":{"marathon":1},"allowance":3}`,
    `{"id":"d","passages":[{"text":"A marathon in Boston","weight":1}]}`,
    `{"id":"e","passages":[{"text":"Doping at the marathon","weight":1}]}`,
    `{"id":"f","terms":{"marathon":1},"house":{"advertiser":"skyway","ad":"boston"}}`,
    `{"id":"g","terms":{"strike":1},"house":{"advertiser":"skyway","ad":"boston"}}`,
  ]
  with_server(() => {
    alone = requests.map(request => send(request))
    together = simulate(only: [], () => tasks.map_index(7, i => send(requests[i], "client-{i}")))
    expect together == alone
  })
}
