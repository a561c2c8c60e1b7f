// Made-up JSON, which is spelled in many ways and is sometimes wrong.
import random

pub type Sampler { pub rng: random.Rng, is_tidy: Bool, is_faulty: Bool }

pub fn sampler(seed: u64) -> Sampler {
  var rng = random.new(seed)
  Sampler { is_tidy: rng.below(2) == 0, is_faulty: rng.below(2) == 0, rng }
}

pub fn Sampler.pick(edit self, choices: [Str]) -> Text { choices[@rng.below(choices.size)] }

fn Sampler.is_odd(edit self) -> Bool { not @is_tidy and @rng.below(4) == 0 }
fn Sampler.is_wrong(edit self) -> Bool { @is_faulty and @rng.below(150) == 0 }

fn Sampler.space(edit self) -> Text {
  if @is_wrong() { return @pick(["\u{c}", "\n", ",", "\u{0}"]) }
  if @is_odd() { @pick([" ", "  ", "\t", "\r"]) } else { "" }
}

fn Sampler.word(edit self) -> Text {
  if @is_wrong() { return @pick([`\ud800`, `\x`, "\t", `"`, "w ".repeat(32)]) }
  if @is_odd() {
    return @pick([
      "A",
      "é",
      `\u00e9`,
      `\u0061`,
      `b\"`,
      `\\b`,
      "事故",
      "a-b",
      "",
      "a ",
      "ß",
      "á",
      "\u{640}",
    ])
  }

  @pick(["a", "b", "c", "ab", "ss", "7", "z0", "thirteenbytes", "sixteenbyteslong", "a".repeat(31)])
}

pub fn Sampler.phrase(edit self) -> Text {
  if @is_wrong() { return @pick([`""`, `" "`, `"?"`, `"\u0640"`, "7", "null"]) }
  "\"{List.filled_by(1 + @rng.below(3), _ => @word()).join(" ")}{if @is_odd() { "!" } else { "" }}\""
}

pub fn Sampler.name(edit self, number: Int) -> Text {
  if @is_wrong() {
    return @pick([`""`, `"0"`, `" 0"`, `"\u0030"`, `"\n"`, "\"{"n".repeat(65)}\"", "null"])
  }

  "\"{number}{if @is_odd() { @pick(["é", `\"`, `\u00e9`, " X", "\u{7f}", "n".repeat(63)]) } else { "" }}\""
}

pub fn Sampler.number(edit self, least: Int, most: Int) -> Text {
  if @is_wrong() {
    return @pick([
      "{least - 1}",
      "{most + 1}",
      "05",
      "5.0",
      "1e1",
      "-0",
      `"5"`,
      "",
      "null",
      "9".repeat(20),
    ])
  }

  "{[least, most, least + @rng.below(most - least + 1), least + @rng.below(3)][@rng.below(4)]}"
}

fn Sampler.separated(edit self, items: [Text]) -> Text {
  items.map(item => "{@space()}{item}{@space()}").join(if @is_wrong() { "" } else { "," })
    + @space()
}

pub fn Sampler.list(edit self, items: [Text]) -> Text { "[{@separated(items)}]" }

// Each name has its quotes. One that's repeated is usually left out.
pub fn Sampler.object(edit self, take members: List<(Text, Text)>) -> Text {
  if @is_odd() { @rng.shuffle(edit members) }
  if @is_wrong() { members.pop() }
  if @is_wrong() {
    members.push(members.first() else (`"other"`, "1"))
  } else {
    members = Map.of_pairs(members).map((name, value) => (name, value))
  }

  gap = @pick(["", " "])
  "\{{@separated(members.map(((name, value)) => "{name}{@space()}:{gap}{value}"))}}"
}

pub fn Sampler.passage(edit self) -> Text {
  text = List.filled_by(@rng.below(12), _ => @word()).join(@pick([" ", ", ", "’"]))
  @object([(`"text"`, "\"{text}\""), (`"weight"`, @number(0, 1000))])
}

fn Sampler.ad(edit self, number: Int) -> Text {
  keywords = List.filled_by(@rng.below(6), _ => (@phrase(), @number(1, 1000)))
  @object([(`"id"`, @name(number)), (`"keywords"`, @object(keywords))])
}

fn Sampler.line(edit self, number: Int) -> Text {
  if @is_odd() and @is_odd() { return @space() }
  var members: List<(Text, Text)> = [(`"advertiser"`, @name(number))]
  if @rng.below(2) == 0 {
    members.push((`"excluded"`, @list(List.filled_by(@rng.below(4), _ => @phrase()))))
  }

  members.push((`"ads"`, @list(List.filled_by(@rng.below(4), ad => @ad(ad)))))
  "{if @is_odd() and @is_odd() { "\u{feff}" } else { "" }}{@space()}{@object(members)}{@space()}"
}

// Sometimes changes one byte, or cuts the text short.
pub fn Sampler.damaged(edit self, text: Str) -> List<u8> {
  var bytes = copy text.bytes
  if not @is_faulty or bytes.is_empty() { return bytes }
  match @rng.below(8) {
    0 => bytes[@rng.below(bytes.size)] = u8(@rng.below(256))
    1 => _ = bytes.remove(@rng.below(bytes.size))
    2 => bytes.truncate(@rng.below(bytes.size))
    else => {}
  }

  bytes
}

pub fn Sampler.catalog(edit self) -> List<u8> {
  @damaged(List.filled_by(@rng.below(8), number => @line(number)).join("\n") + @pick(["", "\n"]))
}
