import unicode
import ./compounds { explain }
import ./draft { Answer, Draft }
import ./entries { starter }
import ./helpers { mended, starter_lexicon, starter_with }
import ./lookup { look_up }
import ./review { Review }

const added_words = """
  AT; abbreviation; ; work permit
  FAT; abbreviation; ; factory acceptance test
  TA; abbreviation; ; turnaround
  """

const own_lexicon = Lexicon(starter_with(added_words))

// Each card's joined form, and each question's apart meaning.
fn cards(text: Str, lexicon: Lexicon = own_lexicon) -> List<(Text, Text?)> {
  review = Review(lexicon, text)
  review.findings.map(finding => (finding.offer.joined.text, finding.offer.apart?.meaning))
    + review.hints.map(hint => (hint.joined, none))
}

test "an added abbreviation is read as one where it's written as it's listed" {
  expect mended(
    "Oppdater AT skjema. Oppdater FAT prosedyre. Oppdater TA plan.",
    lexicon: own_lexicon,
  ) == "Oppdater AT-skjema. Oppdater FAT-prosedyre. Oppdater TA-plan."
  expect explain(own_lexicon, "FAT-prosedyre").meaning == "factory acceptance test procedure"
}

test "an added abbreviation doesn't take over an ordinary word" {
  expect mended("Ta prøve av oljen.", lexicon: own_lexicon) == "Ta prøve av oljen."
  expect cards(each("Sjekk at ventil er stengt.", "SJEKK AT VENTIL ER STENGT.")).is_empty()
  expect cards("Bestill ett fat olje.") == [("fatolje", "drum of oil")]
}

test "an abbreviation that isn't written as it's listed is a question" {
  expect mended("BYTT ESD VENTIL", lexicon: own_lexicon) == "BYTT ESD-VENTIL"
  expect cards("Bytt esd ventil.") is [("esd-ventil", some(_))]
}

const ordinary_words: List<Text> = starter
    .filter(entry => entry.kind is not :abbreviation | :ending)
    .map(entry => entry.spelling)
  + small_words.keys()
  + ["luka", "drifts", "sveise"]

// XQ is spelled like nothing else, and so shows how an abbreviation should be treated.
const twins: List<Entry> = (ordinary_words + ["xq"]).map(word => Entry {
  spelling: unicode.upper(word),
  kind: :abbreviation,
  meaning: "thing",
})

const twins_last = Lexicon(starter + twins)
const twins_first = Lexicon(twins + starter)

// All that the page shows for the text.
fn shown(lexicon: Lexicon, text: Str) -> Text {
  review = Review(lexicon, text)
  var lines =
    cards(text, lexicon: lexicon).map(((joined, apart)) => "{joined}: {apart else "sure"}")
  for finding in review.findings { lines.push(finding.offer.joined.meaning) }
  for at in 0..review.tokens.size {
    found = look_up(lexicon, review, at) else continue
    lines.extend(found.compounds.map(compound => compound.meaning))
  }

  lines.join("\n")
}

test "before a word in lower case, an abbreviation is like any other, whatever else it spells" {
  set_time_limit(120s)
  frame = each(
    "Bytt olje # skjema",
    "# starter, # mappe, # aksel tetning",
    "#, drifts, # og sikkerhets plan",
    "#- og #-plan møte",
    "drifts # vedlikeholds plan",
    "pumpe starter # test ventil",
  )
  expected = shown(twins_last, frame.replace("#", "XQ"))
  for twin in twins {
    text = frame.replace("#", twin.spelling)
    expect shown(twins_last, text).replace(twin.spelling, "XQ") == expected
  }
}

const separators: List<Text> = [" ", " ", " ", " ", "s ", "", " og ", ", ", " aksel ", " på "]

type Picks = List<(u16, u8)> where it.size <= 12

test "where an abbreviation doesn't stand out, adding it changes nothing for its ordinary twin" (
  picks: Picks,
) {
  lower = picks
    .map(
      ((word, after)) => ordinary_words[word % ordinary_words.size]
        + separators[after % separators.size]
    )
    .join("")
  for text in [lower, unicode.upper(lower)] {
    expected = shown(starter_lexicon, text)
    expect shown(twins_last, text) == expected and shown(twins_first, text) == expected
  }
}

test "Mend all joins no abbreviation that isn't written as it's listed" {
  (lead, rest) = (each("", "Bytt ", "på ", "Bytt brann-", "drifts og "), each("ventil", "VENTIL"))
  for entry in starter.filter(entry => entry.kind == :abbreviation) {
    lower = entry.spelling.lower_ascii()
    for written in [lower, entry.spelling[..1] + lower[1..]] {
      text = "{lead}{written} {rest}"
      expect mended(text, lexicon: own_lexicon) == text
        and (lead.ends_with("-") or not cards(text).is_empty())
    }
  }
}

const mixed_words: List<Text> = [
  "AT", "at", "FAT", "fat", "TA", "Ta", "olje", "PLAN", "drifts", "og", "Bytt", "aksel", "FAT,",
  "AT-",
]

type Turns = List<(u8, Answer)> where 1 <= it.size <= 8

test "however the cards for added abbreviations are answered, they run out" (
  picks: Picks,
  turns: Turns,
) {
  var draft = Draft {
    text: picks.map(((word, _)) => mixed_words[word % mixed_words.size]).join(" "),
  }

  // Each answer settles a space or a comma.
  for turn in 0..draft.text.count(" ") + draft.text.count(",") {
    (review, (order, answer)) = (draft.review(own_lexicon), turns[turn % turns.size])
    if not review.findings.is_empty() {
      draft.answer(review, review.findings[order % review.findings.size], answer)
    } else if review.hints.first() is some(hint) {
      draft.answer_hint(own_lexicon, review, hint, answer)
    }
  }

  expect draft.review(own_lexicon).findings.is_empty()
    and draft.review(own_lexicon).hints.is_empty()
}
