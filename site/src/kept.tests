import ./draft { Draft }
import ./helpers { Row, answer_at, mixed_words, open_words, reviewed }

test "an answer is for one place, and stays with it as the text changes" {
  var draft = Draft { text: "På hoved dekk: røyk fritt. I lugar: røyk fritt." }
  answer_at(edit draft, 1, :keep_apart)
  draft.mend_all(reviewed(draft))
  draft.retype("Nå! {draft.text}")
  expect open_words(draft) == ["røyk fritt"]
  answer_at(edit draft, 0, :join)
  expect draft.text == "Nå! På hoveddekk: røyk fritt. I lugar: røykfritt."
  expect open_words(draft).is_empty()
}

test "changing words that were kept apart opens them again" {
  var draft = Draft { text: "Test ventil." }
  answer_at(edit draft, 0, :keep_apart)
  draft.retype("Test sensor.")
  expect open_words(draft) == ["Test sensor"]
}

test "words that were left apart as a whole aren't offered in parts" {
  text = each("temperatur stopp motoren", "Sikkerhets ventil feiler")
  expect open_words(Draft { text, kept: [Kept { words: Span { start: 0, end: text.size } }] })
    .is_empty()
}

// The spaces that were answered apart, and that Mend all would close even so.
fn overruled(draft: Draft) -> List<Int> {
  review = reviewed(draft)
  spans = review.certain_mends().map(mend => review.span(mend.first, mend.last))
  review.tokens.filter(token => token.kind == :gap).map(token => token.start).filter(at => {
    [draft.kept.map(place => place.words), spans].all(
      places => places.any(span => span.start <= at < span.end)
    )
  })
}

test "Mend all closes no space that was answered apart" (picks: Row, orders: Row) {
  var draft = Draft { text: picks.map(pick => mixed_words[pick % mixed_words.size]).join(" ") }
  for order in orders {
    open = open_words(draft).size
    if open > 0 { answer_at(edit draft, order % open, :keep_apart) }
    expect overruled(draft).is_empty()
  }
}

// Words that are added at either end may seem to belong with the ones that were answered.
test "Mend all leaves spaces answered apart when words are added around them, even pressed twice" (
  picks: Row,
  orders: Row,
  added: (u8, u8),
) {
  var draft = Draft { text: picks.map(pick => mixed_words[pick % mixed_words.size]).join(" ") }
  for order in orders {
    open = open_words(draft).size
    if open > 0 { answer_at(edit draft, order % open, :keep_apart) }
  }

  draft.retype("{draft.text} {mixed_words[added.0 % mixed_words.size]}")
  draft.retype("Bytt {mixed_words[added.1 % mixed_words.size]} {draft.text}")
  answered = draft.kept.size
  for _ in 0..2 {
    expect overruled(draft).is_empty()
    draft.mend_all(reviewed(draft))
    expect draft.kept.size == answered
  }
}

test "a shared ending that reaches into words answered apart leaves their space" {
  var draft = Draft { text: "sikkerhets og olje fat fat hoved tom" }
  answer_at(edit draft, 1, :keep_apart)
  draft.mend_all(reviewed(draft))
  expect draft.text == "sikkerhets og olje fat fat hovedtom"
  while not open_words(draft).is_empty() { answer_at(edit draft, 0, :join) }
  expect draft.text == "sikkerhets- og oljefatfat hovedtom"
}

test "a certain shared ending that reaches into words answered apart leaves their space" {
  var draft = Draft { text: "ventil feiler" }
  answer_at(edit draft, 0, :keep_apart)
  draft.retype("Innløps og utløps {draft.text}")
  draft.mend_all(reviewed(draft))
  expect draft.text == "Innløps- og utløpsventil feiler" and open_words(draft).is_empty()
}

test "an earlier answer doesn't spread over the space that a hyphen's question leaves" {
  (text, retyped) = each(
    ("olje brann", "olje brann og  gass detektor"),
    ("detektor feiler", "brann og  gass detektor feiler"),
  )
  var draft = Draft { text }
  answer_at(edit draft, 0, :keep_apart)
  draft.retype(retyped)
  answer_at(edit draft, 0, :keep_apart)
  expect draft.text == retyped.replace("  ", " ") and open_words(draft) == ["gass detektor"]
}

type Lines = List<Bool> where it.size <= 8

test "answers stay with their words when many mends move them" (lines: Lines) {
  var draft = Draft {
    text: lines
      .map(is_asked => if is_asked { "Røyk fritt" } else { "på arbeid øvelse, i gass sensor" })
      .join("\n"),
  }

  while reviewed(draft).findings.find_where(finding => finding.is_question()) is some(at) {
    answer_at(edit draft, at, :keep_apart)
  }

  draft.mend_all(reviewed(draft))
  expect draft.kept.map(place => draft.text[place.words.start..place.words.end])
    == lines.filter(is_asked => is_asked).map(_ => "Røyk fritt")
  expect open_words(draft).is_empty()
}

test "words that were left apart stay so when another is typed beside them" {
  (text, retyped, mended) = each(
    ("Ved lekkasje lag", "Ved lekkasje lag rapport", "Ved lekkasje lag rapport"),
    ("Ved lekkasje lag rapport", "Ved olje lekkasje lag rapport", "Ved oljelekkasje lag rapport"),
  )
  var draft = Draft { text }
  answer_at(edit draft, 0, :keep_apart)
  draft.retype(retyped)
  for _ in 0..2 {
    draft.mend_all(reviewed(draft))
    expect draft.text == mended
  }
}

// The lines repeat, and begin and end alike, so comparing two texts can't tell which was edited.
table Line | text: Str {
  open     | "Røyk fritt\n"
  answered | "Røyk fritt\n"
  other    | "Rydd fritt\n"
}

type Page = List<Line> where 1 <= it.size <= 6

fn text_on(lines: [Line]) -> Text { lines.map(line => line.text).join("") }

fn draft_of(lines: [Line]) -> Draft {
  var draft = Draft {}
  for line in lines {
    draft.text.add(line.text)
    if line == :answered {
      answer_at(edit draft, open_words(draft).size - 1, :keep_apart)
    }
  }

  draft
}

test "each answer stays with its own line when one is pasted or deleted" (
  lines: Page,
  pick: u8,
  pasted: Line,
) {
  at = pick % lines.size
  (above, new) = (lines[..at], if pasted == :answered { Line.open } else { pasted })
  for (after, caret) in [
    (above + [new] + lines[at..], text_on(above).size + new.text.size),
    (above + lines[at + 1..], text_on(above).size),
  ] {
    var draft = draft_of(lines)
    draft.retype(text_on(after), caret: caret)
    expect draft == draft_of(after)
  }
}

test "a selection that the change didn't replace keeps its answer" {
  var draft = Draft { text: "Røyk fritt. Nå." }
  answer_at(edit draft, 0, :keep_apart)
  draft.retype("Røyk fritt. Ikke nå.", selected: Span { start: 0, end: 11 })
  expect draft.kept == [Kept { words: Span { start: 0, end: 11 } }]
}
