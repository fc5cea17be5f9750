import ./draft { Answer, Draft }
import ./helpers { endings, mended, reviewed }

// Takes every certain offer, and gives every question this answer, until nothing is left.
fn all_answered(text: Str, answer: Answer) -> Text {
  var draft = Draft { text }
  loop {
    draft.mend_all(reviewed(draft))
    review = reviewed(draft)
    finding = review.findings.first() else return draft.text
    if finding.is_question() { draft.answer(review, finding, answer) }
  }
}

test "a certain shared ending leaves the verb after it to a question" {
  text = each("Innløps og utløps ventil feiler.", "Innløps og utløpsventil feiler.")
  expect mended(text) == "Innløps- og utløpsventil feiler."
  expect all_answered(text, :keep_apart) == "Innløps- og utløpsventil feiler."
  expect all_answered(text, :join) == "Innløps- og utløpsventilfeiler."
}

test "the word after a certain shared ending begins no question, which would hide an offer" {
  text = mended("Innløps og utløps ventil olje hoved bryter")
  expect text == "Innløps- og utløpsventil olje hovedbryter" and mended(text) == text
}

test "a correct sentence stays as it's written when every answer is apart" {
  text = each(
    "Feil ventil låser.",
    "Olje og gass strømmer ut.",
    "Pumpe og motor feiler.",
    "En del utstyr feiler.",
  )
  expect mended(text) == text and all_answered(text, :keep_apart) == text
}

test "two answers lead to whichever sentence the writer meant" {
  (text, meant) = each(
    ("Brann pumpe starter.", "Brann pumpe starter."),
    ("Brann pumpe starter.", "Brannpumpe starter."),
    ("Brann pumpe starter.", "Brannpumpestarter."),
    ("Trykk knapp feiler.", "Trykknapp feiler."),
    ("Brann og gass detektor feiler.", "Brann- og gassdetektor feiler."),
    ("ESD og PSD ventil feiler.", "ESD- og PSD-ventil feiler."),
    ("Bytt brann og gass detektor.", "Bytt brann og gass detektor."),
    ("Bytt brann og gass detektor.", "Bytt brann og gassdetektor."),
    ("Bytt brann og gass detektor.", "Bytt brann- og gassdetektor."),
  )
  expect endings(Draft { text }, within: 2).has(meant)
}

expect reviewed(Draft { text: "Bytt brann og gassdetektor." }).findings.is_empty()

expect all_answered("ESD og PSD ventil feiler.", :keep_apart) == "ESD og PSD-ventil feiler."

test "each half of a shared ending is judged by the words around that half" {
  (text, joined) = each(
    ("Se drifts og vedlikehold plan.", "Se drifts- og vedlikeholdsplan."),
    ("Bytt brann vanns og sjø vanns pumpe.", "Bytt brannvanns- og sjøvannspumpe."),
    ("Se brann vanns og sjøvannspumpe.", "Se brannvanns- og sjøvannspumpe."),
  )
  expect mended(text) == text and all_answered(text, :join) == joined
}

test "a doubtful first half is asked about first, so that its hyphen can still be offered" {
  (text, joined) = each(
    ("Sjø vann og olje pumpe", "Sjøvanns- og oljepumpe"),
    ("Høy trykk og sikkerhets ventil", "Høytrykks- og sikkerhetsventil"),
    ("Brann vanns og sjø vanns pumpe", "Brannvanns- og sjøvannspumpe"),
  )
  expect reviewed(Draft { text }).findings.size == 1 and all_answered(text, :join) == joined
}

expect all_answered("Høy trykk og sikkerhets ventil", :keep_apart)
  == "Høy trykk og sikkerhetsventil"

test "a shared ending with no doubtful space is certain" {
  text = "Se drifts og vedlikeholds plan. Bytt hoved og nød generator."
  expect reviewed(Draft { text }).findings.map(finding => finding.is_question()) == [false, false]
  expect mended(text) == "Se drifts- og vedlikeholdsplan. Bytt hoved- og nødgenerator."
}

// What a writer can mean by the space before a word.
table Intent | written: Str | meant: Str {
  closed     | " "          | ""
  open       | " "          | " "
  listed     | " og "       | " og "
  shared     | " eller "    | "- eller "
}

type Intents = List<Intent> where 1 <= it.size <= 8

// None of these takes a linking letter, so a compound is just its words in a row. The first and
// last words of a sentence may have a second meaning.
const first_words: List<Text> = ["Feil", "Ved feil", "Brann", "Bytt kasse", "Kasse"]
const middle_words: List<Text> = ["olje", "tank", "ventil", "motor", "gass", "filter", "kabel"]
const last_words: List<Text> = ["låser", "feiler", "måler", "detektor"]

test "a writer who picks what they meant gets it, in whatever order they answer" (
  intents: Intents,
  picks: (u8, u8),
  order: u8,
) {
  var text = copy first_words[picks.0 % first_words.size]
  var meant = copy text
  words = middle_words[..intents.size - 1] + [last_words[picks.1 % last_words.size]]
  for at, drawn in intents {
    // The page offers a hyphen for a single word, before a compound with no second meaning.
    may_share = intents[..at].last() is none | some(:listed)
      and intents.get(at + 1) == Intent.closed
      and words[at + 1] is not "feiler" | "måler"
    intent = if drawn == :shared and not may_share { Intent.listed } else { drawn }
    text.add("{intent.written}{words[at]}")
    meant.add("{intent.meant}{words[at]}")
  }

  var draft = Draft { text }
  for _ in 0..text.count(" ") {
    review = reviewed(draft)
    if review.findings.is_empty() { break }
    expect review.certain_mends().is_empty()
    finding = review.findings[order % review.findings.size]
    is_meant = meant.contains(finding.offer.joined.text)
    draft.answer(review, finding, if is_meant { :join } else { :keep_apart })
  }

  expect draft.text == meant and reviewed(draft).findings.is_empty()
}

test "a listed compound keeps its linking letter while a space before it is asked about" {
  (text, joined) = each(
    ("Reserve sjø vanns pumpe", "Reservesjøvannspumpe"),
    ("Feil brann vanns pumpe", "Feilbrannvannspumpe"),
    ("Hoved og nød brann vanns pumpe", "Hoved- og nødbrannvannspumpe"),
  )
  expect all_answered(text, :join) == joined
}

// Each pair is listed as one word, with a link that its last piece doesn't take alone.
const split_compounds: List<Text> = [
  "sjø vann", "brann vanns", "høy trykk", "lav trykks", "hav bunn", "stige rør", "olje", "motor",
]

type Picks = List<u8> where 1 <= it.size <= 4

test "joining in any order spells a word as joining it at once does" (picks: Picks, order: u8) {
  words = picks.map(pick => split_compounds[pick % split_compounds.size])
  var draft = Draft { text: "tank {words.join(" ")} ventil" }
  at_once = mended("Bytt {draft.text}")
  loop {
    review = reviewed(draft)
    if review.findings.is_empty() { break }
    draft.answer(review, review.findings[order % review.findings.size], :join)
  }

  expect "Bytt {draft.text}" == at_once and not draft.text.has(' ')
}

test "a joined answer doesn't hand the next spaces to Mend all" {
  var draft = Draft { text: "Ved feil melding lag rapport." }
  review = reviewed(draft)
  expect review.findings.map(finding => review.written(finding)) == ["feil melding", "lag rapport"]
  draft.answer(review, review.findings[0], :join)
  draft.mend_all(reviewed(draft))
  expect draft.text == "Ved feilmelding lag rapport." and endings(draft, within: 2).has(draft.text)
}
