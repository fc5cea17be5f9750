import ./helpers { starter_lexicon }

fn marked(text: Str) -> List<Mark> { marks_of(starter_lexicon, Review(starter_lexicon, text)) }

test "findings, tags, compounds and other long words each get their own mark" {
  marks = marked("Bytt olje filter på P-1, livbåt og oppstart. Test ventil")
  expect marks.map(mark => "{mark.kind.name} {mark.text}") == [
    "plain Bytt ",
    "split olje filter",
    "plain  på ",
    "tag P-1",
    "plain , ",
    "compound livbåt",
    "plain  og ",
    "long oppstart",
    "plain . ",
    "question Test ventil",
  ]
}

test "a hint has one mark, and its words keep their own inside it" {
  marks = marked("Bytt eksport  oljepumpe, hoved dekk")
  expect marks.map(mark => "{mark.kind.name} {mark.text}")
    == ["plain Bytt ", "hint eksport  oljepumpe", "plain , ", "split hoved dekk"]
  expect marks[1].inner.map(mark => mark.kind) == [:plain, :plain, :compound]
}

test "the marks spell the text" (before: Text, after: Text) {
  text = "{before} olje filter {after}"
  expect marked(text).map(mark => mark.text).join("") == text
}
