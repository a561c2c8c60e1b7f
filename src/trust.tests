// main.tests checks that the real server goes by this.
fn trusts(sender: Str, networks: Str) -> Bool {
  is_trusted(addr.parse(sender) else panic("a bad address"), addr.parse_nets(networks))
}

test trusts {
  "127.0.0.1", ""                  => true
  "::1", ""                        => true
  "::ffff:127.0.0.1", ""           => true
  "10.1.2.3", ""                   => false
  "10.1.2.3", "10.1.0.0/16"        => true
  "::ffff:10.1.2.3", "10.1.0.0/16" => true
  "10.2.2.3", "10.1.0.0/16"        => false
  "127.0.0.1", "10.1.0.0/16"       => true
  "::ffff:10.1.2.3", "::/0"        => false
  "10.1.2.3", "::ffff:a01:0/112"   => true
}
