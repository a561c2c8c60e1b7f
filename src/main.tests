// These tests run the real main on a simulated network and clock. They cover how it starts and
// stops, and who it answers. Those in src/scenes use `with_server`, and cover what it answers.
import json
import server/scenarios { checkpoint, run_command, send_sigterm }
import ./scenes/catalogs { air_inn_and_post }
import ./scenes/client { Request, ask, scores_in }

with scenarios

const example: [u8] = embed "../example/catalog.jsonl"
const arguments: List<Str> = ["--listen", "127.0.0.1:8090", "--catalog", "ads.jsonl"]

pub fn with_server(options: [Str] = [], catalog: [u8] = example, scenario: fn()) {
  scenarios.run(main, settings: arguments + options, files: [("ads.jsonl", catalog)], scenario)
}

test "another machine is answered only if its network is trusted" {
  (network, is_answered) = each(("0.0.0.0/0", true), ("192.0.2.0/24", false))
  settings = ["--listen", "0.0.0.0:8090", "--catalog", "ads.jsonl", "--trust", network]
  scenarios.run(main, settings: settings, files: [("ads.jsonl", example)], () => {
    server = scenarios.main_host().address()
    got_reply = scenarios.host("caller").run_function(() => {
      :ok(socket) = Udp.connect(net.any_host(server), 8090) else panic("no socket")
      expect Udp.write(socket, `{"terms":{}}`) is :sent
      var reply = List<u8>()
      tasks.limit_waits(1s, () => Udp.receive(socket, edit reply, 1000) is :ok(_, _))
    })

    expect got_reply == is_answered
  })
}

// Whether a server that listens on every address replies to a request from this one. The simulated
// network has no way back to a forged address, so this looks at what the server sends.
fn is_answered(sender: Str, network: Str) -> Bool {
  var settings: List<Str> = ["--listen", "[::]:8090", "--catalog", "ads.jsonl"]
  if not network.is_empty() { settings += ["--trust", network] }
  earlier = Udp.reply.calls.size
  scenarios.run(main, settings: settings, files: [("ads.jsonl", example)], () => {
    :ok(socket) = Udp.listen(net.any_host(sender), 9000) else panic("no socket")
    expect Udp.send(socket, "127.0.0.1", 8090, `{"terms":{}}`) is :sent
    scenarios.wait(1s)
  })

  Udp.reply.calls.size > earlier
}

test is_answered {
  "127.0.0.1", ""                  => true
  "127.9.9.9", ""                  => true
  "::1", ""                        => true
  "::ffff:127.0.0.1", ""           => true
  "2001:db8::1", ""                => false
  "2002:7f00:1::1", ""             => false
  "64:ff9b::7f00:1", ""            => false
  "::7f00:1", ""                   => false
  "10.1.2.3", ""                   => false
  "10.1.2.3", "10.1.0.0/16"        => true
  "::ffff:10.1.2.3", "10.1.0.0/16" => true
  "2002:a01:203::1", "10.1.0.0/16" => false
  "2002:7f00:1::1", "2002::/16"    => true
}

test "a caller that uses this machine's network address needs --trust, as --help says" {
  expect not is_answered("10.0.0.1", "") and is_answered("10.0.0.1", "10.0.0.1")
  scenarios.run(main, autostart: false, () => {
    expect scenarios.main_host().address() == "10.0.0.1"
    help = run_command("--help").stdout
    expect help.contains("::1 and 127.0.0.0/8") and help.contains("this machine's network address")
  })
}

test "the line that the server prints as it starts has the number of ads" {
  (catalog, ending) = each((air_inn_and_post, "with 4 ads"), ("", "with 0 ads"))
  scenarios.run(main, autostart: false, files: [("ads.jsonl", catalog)], () => {
    since = checkpoint()
    scenarios.start(arguments.map(argument => "{argument}"))
    expect since.output().trim_end().ends_with(ending)
  })
}

test "an empty catalog is served" {
  with_server(catalog: "", () => {
    expect ask(Request { terms: [("tea", 1)] }) == `{"status":"complete","ads":[],"steps":0}`
  })
}

test "a bad option stops the server from starting, with exit code 2" {
  scenarios.run(main, autostart: false, files: [("ads.jsonl", air_inn_and_post)], () => {
    expect run_command("{arguments.join(" ")} --allowance -1").exit_code == 2
  })
}

fn expect_refused(catalog: Str, line: Int) {
  scenarios.run(main, autostart: false, files: [("ads.jsonl", catalog)], () => {
    result = run_command(arguments.join(" "))
    expect result.exit_code == 1 and result.stderr.contains("line {line} of the catalog")
  })
}

test "the server doesn't start with a bad catalog" { expect_refused("\n[]", 2) }

test "the server doesn't start with an exclusion whose bare spelling is empty" {
  expect_refused(
    `{"advertiser":"a","ads":[]}`
      + "\n"
      + `{"advertiser":"b","excluded":["\u0640\u0640"],"ads":[]}`,
    2,
  )
}

test "the server doesn't start with an exclusion or a keyword that's only a sign" {
  line = each(
    `{"advertiser":"x","excluded":["ℹ️"],"ads":[]}`,
    `{"advertiser":"x","ads":[{"id":"a","keywords":{"ㅡㅡ":1}}]}`,
  )
  expect_refused("{air_inn_and_post}\n{line}", 4)
}

fn catalog_of(names: [Str]) -> Text {
  names.map(name => `{"advertiser":` + json.quote(name) + `,"ads":[]}`).join("\n")
}

test "the server doesn't start with two names that differ only in case or white space" {
  (first, later) = each(("Stride", "stride "), ("Stride Co", " strideco"), ("École", "éCOLE"))
  expect_refused(catalog_of([first, "quench", later]), 3)
}

test "the server starts with names that differ in punctuation or accents" {
  with_server(catalog: catalog_of(["A&B", "AB", "École", "Ecole"]), () => {
    expect scores_in(ask(Request { terms: [("tea", 1)] })).is_empty()
  })
}

test "a reply spells a name as the catalog does, and ids may differ only in case" {
  catalog = `{"advertiser":" Stride Co","ads":[`
    + `{"id":"a","keywords":{"tea":1}},{"id":"A","keywords":{"tea":2}}]}`
  with_server(catalog: catalog, () => {
    expect ask(Request { terms: [("tea", 1)] }).contains(`[{"advertiser":" Stride Co","ad":"A",`)
  })
}

test "the server stops at once when it's told to" {
  with_server(() => {
    since = checkpoint()
    send_sigterm()
    expect since.exit_codes() == [0] and checkpoint().at - since.at < 1000
  })
}
