import ./helpers {
  Answers, Row, answer_at, doubtful_words, mixed_words, open_places, open_words, reviewed,
  tagged_text,
}

test "mending all leaves the questions" {
  var draft = Draft { text: "Bytt olje filter på 21-PA-001.\nRøyk fritt. Se HMS plan." }
  draft.mend_all(reviewed(draft))
  expect draft.text == "Bytt oljefilter på 21-PA-001.\nRøyk fritt. Se HMS-plan."
}

test "mending all leaves a correct sentence as it's written" {
  text = each(
    "Operatør låser ventilen.",
    "Nivå i tank faller.",
    "Lag rapport etter jobben.",
    "Vann brukes for å kjøle motoren.",
    "Har motor spenning?",
    "UPS feiler ved test.",
    "Ved høy temperatur stopp motoren.",
  )
  var draft = Draft { text }
  draft.mend_all(reviewed(draft))
  expect draft.text == text
}

test "mending all puts no hyphen on a finished word before og or eller" {
  text =
    each("Pumpen står i reserve og brannpumpen går.", "Vi må kjøle eller sikkerhetsventilen åpner.")
  var draft = Draft { text }
  draft.mend_all(reviewed(draft))
  expect draft.text == text
}

test "keeping a question apart still joins what's certain in it, and isn't asked again" {
  var draft = Draft { text: "Hoved pumpe starter ikke" }
  answer_at(edit draft, 0, :keep_apart)
  expect draft.text == "Hovedpumpe starter ikke" and open_words(draft).is_empty()
}

test "answering one question brings up the next about the same word" {
  var draft = Draft { text: "Løfte fat olje" }
  expect open_words(draft) == ["Løfte fat"]
  answer_at(edit draft, 0, :keep_apart)
  expect open_words(draft) == ["fat olje"]
}

test "two questions about the same word can both be answered apart" {
  var draft = Draft { text: "Løfte fat olje" }
  for _ in 0..2 { answer_at(edit draft, 0, :keep_apart) }
  expect draft.text == "Løfte fat olje" and open_words(draft).is_empty()
}

test "a correct sentence gets one question, and answering apart leaves it as written" {
  text = each(
    "Operatør låser ventilen.",
    "Nivå i tank faller.",
    "Lag rapport etter jobben.",
    "Vann brukes for å kjøle motoren.",
    "Har motor spenning?",
    "UPS feiler ved test.",
  )
  var draft = Draft { text }
  expect reviewed(draft).findings.map(finding => finding.is_question()) == [true]
  answer_at(edit draft, 0, :keep_apart)
  expect draft.text == text and open_words(draft).is_empty()
}

test "each doubtful space in a row is asked about once" {
  text = "Ved høy temperatur stopp motoren."
  var draft = Draft { text }
  for asked in ["temperatur stopp", "stopp motoren"] {
    expect open_words(draft) == [asked]
    answer_at(edit draft, 0, :keep_apart)
  }

  expect draft.text == text and open_words(draft).is_empty()
}

test "answering apart closes only the spaces that the rule allows" {
  var draft = Draft { text: "Sikkerhets ventil feiler ved test." }
  expect open_words(draft) == ["Sikkerhets ventil feiler"]
  answer_at(edit draft, 0, :keep_apart)
  expect draft.text == "Sikkerhetsventil feiler ved test." and open_words(draft).is_empty()
}

test "joining one space at a time spells the word as joining it whole does" {
  var draft = Draft { text: "hoved høy trykk olje pumpe" }
  while not open_words(draft).is_empty() { answer_at(edit draft, 0, :join) }
  expect draft.text == "hovedhøytrykksoljepumpe"
}

test "a finding that has been answered does nothing a second time" {
  var draft = Draft { text: "olje filter, gass tank" }
  finding = reviewed(draft).findings[0]
  for _ in 0..2 { draft.answer(reviewed(draft), finding, :join) }
  expect draft.text == "oljefilter, gass tank"
}

test "mending all leaves nothing but questions" (picks: List<(u8, u8)>) {
  var draft = Draft { text: tagged_text(picks) }
  draft.mend_all(reviewed(draft))
  expect reviewed(draft).findings.all(finding => finding.is_question())
}

test "answering apart, in any order, leaves nothing to ask" (picks: Row, order: u8) {
  var draft = Draft {
    text: picks.map(pick => doubtful_words[pick % doubtful_words.size]).join(" "),
  }

  // Each answer settles a space, and there are fewer spaces than words.
  for _ in picks {
    open = open_words(draft).size
    if open > 0 { answer_at(edit draft, order % open, :keep_apart) }
  }

  expect open_words(draft).is_empty()
}

test "every answer settles a space, so the questions run out" (picks: Row, answers: Answers) {
  words = mixed_words + ["og", "eller", "sjø vann", "brann vanns"]
  var draft = Draft { text: picks.map(pick => words[pick % words.size]).join(" ") }
  for (order, answer) in answers {
    (open, before) = (open_words(draft).size, open_places(draft))
    if open == 0 { return }
    answer_at(edit draft, order % open, answer)
    expect open_places(draft) < before
  }
}

test "a keystroke changes one character at most, and replaces no selection that had an answer" {
  (text, selected, expected) = each<(Text, Span?, Edit)>(
    ("Røyk fritt🔥", none, :keystroke),
    ("Røyk fritt🔥.", none, :larger),
    ("Røyk frit", none, :keystroke),
    ("Røyk frit", some(Span { start: 10, end: 11 }), :larger),
  )
  var draft = Draft { text: "Røyk fritt" }
  answer_at(edit draft, 0, :keep_apart)
  edit_made = draft.retype(text, selected: selected)
  expect edit_made == expected
}
