import ./helpers { starter_lexicon }
import ./review { Review }

// Each hint, as "first second > joined".
fn hints(text: Str, ignored: [Text] = []) -> List<Text> {
  Review(starter_lexicon, text, ignored: ignored).hints
    .map(hint => "{hint.left.text} {hint.right.text} > {hint.joined}")
}

test "each sign gives a hint, spelled with its link, its hyphen and its case" {
  (text, hint) = each(
    ("Utfør tetthet test.", "tetthet test > tetthetstest"),
    ("Bytt arbeid lampe.", "arbeid lampe > arbeidslampe"),
    ("Bytt ring nøkkel.", "ring nøkkel > ringnøkkel"),
    ("Bytt pakk kasse.", "pakk kasse > pakkasse"),
    ("Sjekk ESD signal.", "ESD signal > ESD-signal"),
    ("BYTT AKSEL TETNING", "AKSEL TETNING > AKSELTETNING"),
    ("Koblings boks", "Koblings boks > Koblingsboks"),
    ("Hoved aksel", "Hoved aksel > Hovedaksel"),
    ("Tilstands kart", "Tilstands kart > Tilstandskart"),
    ("NDT rapport", "NDT rapport > NDT-rapport"),
    ("Bytt gass sil", "gass sil > gassil"),
    ("Bytt  aksel\u{a0}tetningene", "aksel tetningene > akseltetningene"),
  )
  expect hints(text) == [hint] and Review(starter_lexicon, text).findings.is_empty()
}

test "there's no hint without a sign, or with the wrong kind of word" {
  expect hints(
    each(
      "",
      "Aksel tetning lekker.",
      "Bytt defekt ventil.",
      "Pumpe A lekker.",
      "Bytt pumpe A.",
      "Steng ventilen sakte.",
      "Steng ventilen langsomt.",
      "Bytt gitter rist.",
      "Bytt aksel umiddelbart.",
      "Bytt aksel hoved",
      "Bytt aksel motors",
      "ESD signal",
      "NDT kart",
      "NDT RAPPORT",
      "Bytt: aksel tetning",
    )
  ).is_empty()
}

test "there's no hint across punctuation, a line end or a column, or with a tag" {
  between = each(", ", "\n", "\t", "   ", ". ", "/", " - ", "- ", " 21-PSV-1034 ")
  expect hints("Oppdater tilstands{between}rapport.").is_empty()
  expect hints("Oppdater tilstands {each("21-PSV-1034.", "rapport-21", "rapport_A")}").is_empty()
}

test "a hint's second word is never an abbreviation, and doesn't begin with one" {
  second = each("NDT", "ESD", "esd", "NDT-rapport", "ESD-ventil", "esd-signal")
  expect hints("Oppdater tilstands {second}").is_empty()
}

test "a hint's second word never begins with one letter and a hyphen, though its first may" {
  review = Review(starter_lexicon, each("Bytt ventil O-ring.", "Bytt ventil o-ring."))
  expect review.hints.is_empty() and review.findings.is_empty()
  expect hints("Bytt O-ring pakning.") == ["O-ring pakning > O-ringpakning"]
}

test "a formula is never joined into what would be read as a tag" {
  expect hints("TA MED O2 MÅLER") == ["O2 MÅLER > O2-MÅLER"]
  expect hints("Ta med o2 måler") == ["o2 måler > o2-måler"]
  expect hints("Ta med O2-måler slange") == ["O2-måler slange > O2-målerslange"]
  expect hints(each("BYTT FLASKE O2", "Bytt flaske n2", "Bytt hoved ch4-flaske")).is_empty()
}

expect hints("Bytt aksel RØR") == ["aksel RØR > akselrør"]

test "of two hints that would share a word, the earlier comes first" {
  expect hints("Kontroll av brann slukkings apparat.") == ["brann slukkings > brannslukkings"]
  expect hints("Bytt aksel tetnings førings ring")
    == ["aksel tetnings > akseltetnings", "førings ring > føringsring"]
}

expect hints("Bytt eksport olje pumpe.").is_empty()
expect hints("Bytt hoved sikkerhets og tilstands plan") == ["tilstands plan > tilstandsplan"]

test "an ignored word leaves its neighbor free for another hint" {
  expect hints("på syre tetnings ring", ignored: ["syre"]) == ["tetnings ring > tetningsring"]
}

test "a word is ignored as it's written, and stays so if it's listed later" {
  expect hints("Tilstands kart, på tilstand rapport", ignored: ["tilstands"]).size == 1
  expect hints("på syre pumpe", ignored: ["pumpe"]).is_empty()
}

test "a listed word has the meaning that it would have in the compound" {
  [first, second] = Review(starter_lexicon, "på styre boks, på syre tester").hints
      .map(hint => { (hint.left.sense, hint.right.sense) })
    else panic("There should be two hints.")
  expect first.0 == :listed("steering") and first.1 is :unlisted(_)
  expect second.0 is :unlisted(_) and second.1 == :listed("tests")
}

// README.md gives these as limits of the signs.
test "the signs miss some compounds, and see some that aren't there" {
  expect hints(each("Bytt ny aksel tetning", "Fjern aksel tetning", "tilstands og driftsrapport"))
    .is_empty()
  expect hints("Olje fra pumpe lekker") == ["pumpe lekker > pumpelekker"]
  expect hints("Bytt messing ventil") == ["messing ventil > messingsventil"]
  expect hints("LEGG VED NDT RAPPORT") == ["NDT RAPPORT > NDTRAPPORT"]
}

// What the terms under "Hints" in README.md make of some words, marked by hand so that this shares
// nothing with the code. Each mark is a letter: Listed, can Begin a compound, Noun, Unfinished,
// Small, Command or preposition, in Kapitals, begins with One letter and a hyphen, and
// Abbreviation, which for an unlisted word depends on its neighbor.
const samples: List<(Text, Text)> = [
  ("ventil", "LBN"), ("RØR", "LBNK"), ("pumpen", "LN"), ("koblings", "LBNU"), ("hoved", "LBU"),
  ("kjøle", "LB"), ("test", "LBNC"), ("Bytt", "LC"), ("kritisk", "L"), ("testet", "L"),
  ("ESD", "LBKA"), ("tre", "LBNS"), ("på", "SC"), ("VED", "SCKA"), ("før", "S"), ("defekt", "S"),
  ("B", "SK"), ("aksel", ""), ("tetthet", ""), ("tilstands", "U"), ("svings", ""), ("NDT", "KA"),
  ("SIGNAL", "K"), ("Ø-mål", "O"),
]

fn has_sign(lead: Str, first: Str, second: Str) -> Bool {
  first_is_abbreviation = first.has('A') and (first.has('L') or not second.has('K'))
  second_is_abbreviation = second.has('A') and (second.has('L') or not first.has('K'))
  may_get_one = (not first.has('L') or not second.has('L'))
    and not (first.has('S') or second.has('S'))
    and (not first.has('L') or first.has('B'))
    and (not second.has('L') or second.has('N'))
    and not second_is_abbreviation
    and not second.has('O')
  may_get_one
    and (first.has('U')
      or (first_is_abbreviation and second.has('L'))
      or (lead.has('C') and (first.has('L') or second.has('L'))))
}

fn expect_as_marked(row: [(Text, Text)]) {
  text = row.map(sample => sample.0).join(" ")
  review = Review(starter_lexicon, text)

  // Every other token is a space.
  var expected = List<Int>()
  for at in 0..row.size - 1 {
    is_offered = review.findings.any(offer => offer.first / 2 <= at + 1 and at <= offer.last / 2)
    if is_offered or expected.has(at - 1) { continue }
    lead = if at > 0 { row[at - 1].1 } else { "" }
    if has_sign(lead, row[at].1, row[at + 1].1) { expected.push(at) }
  }

  expect (text, review.hints.map(hint => hint.first / 2)) == (text, expected)
}

test "the hints are just those that the signs give, for any three of the samples" {
  set_time_limit(120s)
  for lead in samples {
    for first in samples {
      for second in samples { expect_as_marked([lead, first, second]) }
    }
  }
}

type Row = List<u8> where 1 <= it.size <= 16

test "the hints are just those that the signs give, in a longer row of the samples" (picks: Row) {
  expect_as_marked(picks.map(pick => samples[pick % samples.size]))
}
