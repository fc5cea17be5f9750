import ./compounds { explain }
import ./draft { Draft }
import ./entries { read_list, starter }
import ./review { Review }

const added_words = """
  AT; abbreviation; ; work permit
  FAT; abbreviation; ; factory acceptance test
  TA; abbreviation; ; turnaround
  """

const own_lexicon = Lexicon(starter + (read_list(added_words) catch bad { panic("{bad.message}") }))

fn mended(text: Str, lexicon: Lexicon = own_lexicon) -> Text {
  var draft = Draft { text }
  draft.mend_all(Review(lexicon, text))
  draft.text
}

// Each card's joined form, and each question's apart meaning.
fn cards(text: Str, lexicon: Lexicon = own_lexicon) -> List<(Text, Text?)> {
  review = Review(lexicon, text)
  review.findings.map(finding => (finding.offer.joined.text, finding.offer.apart?.meaning))
    + review.hints.map(hint => (hint.joined, none))
}

test "an added abbreviation is read as one where it's written as it's listed" {
  expect mended("Oppdater AT skjema. Oppdater FAT prosedyre. Oppdater TA plan.")
    == "Oppdater AT-skjema. Oppdater FAT-prosedyre. Oppdater TA-plan."
  expect explain(own_lexicon, "FAT-prosedyre").meaning == "factory acceptance test procedure"
}

test "it doesn't take over an ordinary word" {
  expect mended("Ta prøve av oljen.") == "Ta prøve av oljen."
  expect cards(each("Sjekk at ventil er stengt.", "SJEKK AT VENTIL ER STENGT.")).is_empty()
  expect cards("Bestill ett fat olje.") == [("fatolje", "drum of oil")]
}

test "one that isn't written as it's listed is a question" {
  expect mended("BYTT ESD VENTIL") == "BYTT ESD-VENTIL"
  expect cards("Bytt esd ventil.") is [("esd-ventil", some(_))]
}
