import ./models { dashes, tags_in, unseen }

fn texts_of(text: Str, kind: TokenKind) -> List<Text> {
  scan(text).filter(token => token.kind == kind).map(token => token.text)
}

expect scan("").is_empty()
expect texts_of("Bytt kjølevæske, på dekk.", :word) == ["Bytt", "kjølevæske", "på", "dekk"]
expect texts_of("ESD-ventil, olje- og gass", :word) == ["ESD-ventil", "olje", "og", "gass"]
expect texts_of("olje/vann–gass «rør»", :word) == ["olje", "vann", "gass", "rør"]
expect texts_of("ma\u{30a}ler", :word) == ["ma\u{30a}ler"]

test "a tag is one token, without the punctuation around it" {
  text = "(21-PSV-1034A), P1. 20VA001/B =A.12.ESD ventil-7 21–XV–10 ESD_2: CO2-101"
  expect texts_of(text, :tag)
    == ["21-PSV-1034A", "P1", "20VA001/B", "A.12.ESD", "ventil-7", "21–XV–10", "ESD_2", "CO2-101"]
  expect texts_of(text, :word).is_empty()
}

test "marks in a row hold a tag together, and nothing else" {
  tag = each("A1++ESD", "21--ESD", "ventil__A", "ventil-/21", "Ø1.–SJØ")
  expect texts_of("=={tag}--.", :tag) == [tag] and texts_of("=={tag}--.", :word).is_empty()
  expect texts_of("olje--filter...hus", :word) == ["olje", "filter", "hus"]
}

test "what looks like a tag is one, whatever its dashes are and whatever can't be seen in it" {
  for dash in "-{dashes}\u{ad}".chars {
    for hidden in [""] + unseen.char_list().map(c => "{c}") {
      tag = "21{hidden}{dash}ES{hidden}D{dash}{hidden}A"
      expect texts_of("Steng {tag} nå", :tag) == [tag]
    }
  }
}

const scraps: List<Text> = ["ventil", "ESD", "Ø", "a\u{30a}", "21", "7", "H2S", "co2", "N2"]
  + "--/._:+‐‑‒–—−\u{ad}\u{200b}  \u{a0}\n,=«²🔥".char_list().map(c => "{c}")

test "the tags are the runs that README.md describes" (picks: List<u8>) {
  text = picks.map(pick => scraps[pick % scraps.size]).join("")
  expect texts_of(text, :tag) == tags_in(text)
}

test "the tags are right in every text of four scraps" {
  few = ["ESD", "ø", "21", "H2S", "-", "/", "_", "–", " ", "«"]
  for n in 0..10_000 {
    text = [n / 1000, n / 100 % 10, n / 10 % 10, n % 10].map(digit => few[digit]).join("")
    expect (text, texts_of(text, :tag)) == (text, tags_in(text))
  }
}

test "the formula of a gas is a word" {
  expect texts_of("H2S alarm, CO2-flaske", :word) == ["H2S", "alarm", "CO2-flaske"]
}

test "only a space or two make a gap" {
  expect texts_of("a b  c\u{a0}d", :gap) == [" ", "  ", "\u{a0}"]
  expect texts_of("a   b\tc\nd\r\ne\u{2028}f", :gap).is_empty()
}

test "each token knows where it is in the text" (text: Text) {
  var at = 0
  for token in scan(text) {
    expect token.start == at and text[at..token.end()] == token.text
    at = token.end()
  }

  expect at == text.size
}
