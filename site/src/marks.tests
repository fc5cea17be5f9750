import ./entries { starter }

const starter_lexicon = Lexicon(starter)

fn marked(text: Str) -> List<Mark> { marks_of(starter_lexicon, Review(starter_lexicon, text)) }

test "findings, tags, compounds and other long words each get their own mark" {
  marks = marked("Bytt olje filter på P-1, livbåt og oppstart. Test ventil")
  expect marks.map(mark => "{mark.kind.name} {mark.text}") == [
    "plain Bytt ",
    "split olje filter",
    "plain  på ",
    "tag P-1",
    "plain , ",
    "compound livbåt",
    "plain  og ",
    "long oppstart",
    "plain . ",
    "question Test ventil",
  ]
}

test "the marks spell the text" (before: Text, after: Text) {
  text = "{before} olje filter {after}"
  expect marked(text).map(mark => mark.text).join("") == text
}
