import ./draft { Answer, Draft }
import ./helpers { Answers, answer_any, answer_at, endings, expect_to_run_out, mended, reviewed }
import ./spans { Span }

fn has_nothing_left(draft: Draft) -> Bool {
  reviewed(draft).findings.is_empty() and reviewed(draft).hints.is_empty()
}

// Each hyphen for a series, as "written > joined: meaning", with "?" if it's a question.
fn hyphens(draft: Draft) -> List<Text> {
  review = reviewed(draft)
  review.findings.filter(finding => finding.is_in_series()).map(finding => {
    (sign, joined) = (if finding.is_question() { "?" } else { ">" }, finding.offer.joined)
    "{review.written(finding)} {sign} {joined.text}: {joined.meaning}"
  })
}

fn hyphens_in(text: Str) -> List<Text> { hyphens(Draft { text }) }

test "one Mend all finishes a series, and so does Join on each card in any order" {
  (text, finished) = each(
    (
      "Oppdater drifts, vedlikeholds og beredskaps plan.",
      "Oppdater drifts-, vedlikeholds- og beredskapsplan.",
    ),
    (
      "Les sikkerhets, drifts, inspeksjons eller vedlikeholds rapporten.",
      "Les sikkerhets-, drifts-, inspeksjons- eller vedlikeholdsrapporten.",
    ),
    ("DRIFTS, VEDLIKEHOLDS OG BEREDSKAPS PLAN", "DRIFTS-, VEDLIKEHOLDS- OG BEREDSKAPSPLAN"),
    (
      "Oppdater drifts, vedlikeholds- og beredskapsplan.",
      "Oppdater drifts-, vedlikeholds- og beredskapsplan.",
    ),
    (
      "Les sikkerhets, drifts-, inspeksjons og vedlikeholds rapporten.",
      "Les sikkerhets-, drifts-, inspeksjons- og vedlikeholdsrapporten.",
    ),
    (
      "Oppdater sikkerhets, tilstands, drifts, vedlikeholds og beredskaps plan.",
      "Oppdater sikkerhets, tilstands, drifts-, vedlikeholds- og beredskapsplan.",
    ),
    (
      "Sikkerhets, tilstands-,  hoved,\u{a0}nød og driftsplan",
      "Sikkerhets-, tilstands-,  hoved-,\u{a0}nød- og driftsplan",
    ),
  )
  expect mended(text) == finished and has_nothing_left(Draft { text: finished })
  expect endings(Draft { text }, answers: [Answer.join]).all(joined => joined == finished)
}

test "with no shared ending, there's no hyphen" {
  expect has_nothing_left(Draft { text: "Oppdater drifts, og ring vakten." })
  expect mended("Oppdater drifts, vedlikeholds plan.") == "Oppdater drifts, vedlikeholdsplan."
  rest = each(
    "",
    "vedlikeholds-",
    "vedlikeholds- og",
    "vedlikeholds- og plan",
    "vedlikeholds- og brannvanns",
    "vedlikeholds- og 21-PSV-1034",
    "vedlikeholds- og\nberedskapsplan",
    "vedlikeholds- i beredskapsplan",
    "vedlikeholds-, og beredskapsplan",
    "se vedlikeholds- og beredskapsplan",
    "pumpe og sikkerhetsventil",
  )
  expect hyphens_in("drifts, {rest}").is_empty()
}

test "only a comma and a space go on with a series, and a tag is never in one" {
  between =
    each(",", " , ", ",\n", ", \n", ",\t", ",   ", "; ", ". ", ",, ", "–, ", "--, ", ", P-1, ")
  expect hyphens_in("drifts{between}vedlikeholds- og beredskapsplan").is_empty()
  expect hyphens_in("21-drifts, vedlikeholds- og beredskapsplan").is_empty()
}

test "a word that can stand alone is asked about, with its linking letter and its case" {
  expect hyphens_in("Drift, SVEIS, motors, HMS, kjøle, nød, drifts- og sikkerhetsplanen") == [
    "Drift ? Drifts-: the operation plan",
    "SVEIS ? SVEISE-: the weld plan",
    "motors ? motors-: the motor plan",
    "HMS ? HMS-: the health, safety and environment plan",
    "kjøle ? kjøle-: the cooling plan",
    "nød > nød-: the emergency plan",
  ]
}

test "a card has the meaning of a compound that's listed whole" {
  expect hyphens_in("liv, arbeids- og redningsbåt") == ["liv ? liv-: lifeboat"]
  expect hyphens_in("livs, arbeids- og redningsbåt") == ["livs ? liv-: lifeboat"]
}

test "each series has its own ending" {
  expect hyphens_in("drifts, nød- og hovedplanen, sikkerhets, nød eller hoved ventil")
    == ["drifts > drifts-: the operation plan", "sikkerhets > sikkerhets-: safety valve"]
}

test "a written ending needn't be a listed noun, so long as it has two pieces" {
  (compound, meaning) = each(
    ("tilstandsrapport", "operation report"),
    ("beredskapsmatrise", "operation …"),
    ("sikkerhetskritisk", "operation critical"),
  )
  expect hyphens_in("drifts, tilstands- og {compound}") == ["drifts > drifts-: {meaning}"]
}

test "while the shared ending is a question, so is every hyphen before it" {
  text = "drifts, olje og gassindustri"
  expect hyphens_in(text) == ["drifts ? drifts-: operation industry"] and mended(text) == text
  var joined = Draft { text }, apart = Draft { text }
  answer_at(edit joined, 1, :join)
  expect hyphens(joined) == ["drifts > drifts-: operation industry"]
  answer_at(edit apart, 1, :keep_apart)
  expect has_nothing_left(apart)
}

test "Leave holds for its own word, through Mend all and typing elsewhere" {
  var draft = Draft { text: "Se sikkerhets, drifts, vedlikeholds og beredskaps plan." }
  answer_at(edit draft, 1, :keep_apart)
  draft.mend_all(reviewed(draft))
  draft.retype("Nå! {draft.text}")
  expect draft.text == "Nå! Se sikkerhets-, drifts, vedlikeholds- og beredskapsplan."
  expect has_nothing_left(draft)
}

test "Leave outlasts a paste that begins at the word's comma, but not one that begins in the word" {
  (start, left) = each((6, 1), (5, 0))
  var draft = Draft { text: "drifts, vedlikeholds- og beredskapsplan" }
  answer_at(edit draft, 0, :keep_apart)
  draft.retype("drifts, nød- og hovedplan", selected: Span { start, end: draft.text.size })
  expect draft.kept.size == left and hyphens(draft).size == 1 - left
}

test "an answer about the space before a word doesn't settle its hyphen" {
  var draft = Draft { text: "Test ventil, drifts- og sikkerhetsplan" }
  expect hyphens(draft).is_empty()
  answer_at(edit draft, 0, :keep_apart)
  expect hyphens(draft) == ["ventil ? ventil-: valve plan"]
}

test "split words that are certain count as one, wherever they are in the series" {
  (text, finished) = each(
    ("Bytt brann vanns, sjøvanns- og oljepumpe", "Bytt brannvanns-, sjøvanns- og oljepumpe"),
    ("drifts, nød stasjons, hoved og nød plan", "drifts-, nødstasjons-, hoved- og nødplan"),
    ("drifts, nød stasjons-, hoved og nød plan", "drifts-, nødstasjons-, hoved- og nødplan"),
    ("drifts, nød stasjons- og hovedplan", "drifts-, nødstasjons- og hovedplan"),
    ("drifts, vedlikeholds- og beredskaps plan", "drifts-, vedlikeholds- og beredskapsplan"),
  )
  expect mended(text) == finished and has_nothing_left(Draft { text: finished })
  expect endings(Draft { text }, answers: [Answer.join]).all(joined => joined == finished)
}

test "a certain join stays certain when its word's hyphen is a question" {
  text = mended("drifts, nød stasjon, hoved- og nødplan")
  expect text == "drifts-, nødstasjon, hoved- og nødplan"
  expect hyphens_in(text) == ["nødstasjon ? nødstasjons-: emergency station plan"]
}

test "leaving split words leaves their hyphen too" {
  var draft = Draft { text: "nød stasjons, hoved- og nødplan" }
  answer_at(edit draft, 0, :keep_apart)
  expect draft.text == "nød stasjons, hoved- og nødplan" and has_nothing_left(draft)
}

test "a word that was left stays so when another is joined to its front" {
  var draft = Draft { text: "stasjons, hoved- og nødplan" }
  answer_at(edit draft, 0, :keep_apart)
  draft.retype("nød {draft.text}")
  draft.mend_all(reviewed(draft))
  expect draft.text == "nødstasjons, hoved- og nødplan" and has_nothing_left(draft)
}

test "a question after a written hyphen holds the series back only if the compound depends on it" {
  expect hyphens_in("nød, brann- og gass detektor") == ["nød ? nød-: emergency detector"]
  expect hyphens_in("nød, brann- og gassdetektor feiler") == ["nød > nød-: emergency detector"]
}

test "a word is spelled the same in whatever order the questions before it are joined" {
  (text, finished) = each(
    ("Reserve sjø vann, olje- og gasspumpe", "Reservesjøvanns-, olje- og gasspumpe"),
    ("drifts, brann vanns, olje- og gasspumpe", "drifts-, brannvanns-, olje- og gasspumpe"),
  )
  expect endings(Draft { text }, answers: [Answer.join]).all(joined => joined == finished)
}

test "a hint waits for the hyphen of its word" {
  var draft = Draft { text: "Bytt aksel tetning, drifts- og sikkerhetsplan" }
  expect reviewed(draft).hints.is_empty()
  answer_at(edit draft, 0, each(Answer.join, Answer.keep_apart))
  expect reviewed(draft).hints.size == 1
}

test "a series may have any length" {
  expect mended("{"drifts, ".repeat(3000)}nød og hoved plan")
    == "{"drifts-, ".repeat(3000)}nød- og hovedplan"
}

// README.md gives these as limits.
expect hyphens_in("Steng ventil, drifts- og vedlikeholdsplanen gjelder")
  == ["ventil ? ventil-: the valve plan"]

expect hyphens_in(
  each("sikkerhets, tilstands, drifts- og vedlikeholdsplan", "nød, drifts- og tilstandskart")
).is_empty()

// What the rule under "A series" in README.md makes of some words, marked by hand so that this
// shares nothing with the code. A word that doesn't hang can't begin a compound, or has its hyphen
// already.
table Sample       | text: Str    | hung: Str? | is_sure: Bool | belongs: Bool {
  drifts           | "drifts"     | "drifts-"  | true          | true
  hoved            | "HOVED"      | "HOVED-"   | true          | true
  arbeid           | "Arbeid"     | "Arbeids-" | false         | true
  olje             | "olje"       | "olje-"    | false         | true
  verne            | "verne"      | "verne-"   | false         | true
  formula          | "CO2"        | "CO2-"     | false         | true
  hanging          | "drift-"     | none       | false         | true
  unlisted_hanging | "tilstands-" | none       | false         | true
  unlisted         | "tilstands"  | none       | false         | false
  inflected        | "pumpen"     | none       | false         | false
  command          | "Bytt"       | none       | false         | false
  tag              | "P-101"      | none       | false         | false
}

table Tail | text: Str                            | is_shared: Bool | is_sure: Bool {
  offered  | "vedlikeholds og beredskaps plan"    | true            | true
  written  | "vedlikeholds- eller beredskapsplan" | true            | true
  asked    | "olje og gassindustri"               | true            | false
  unshared | "vedlikeholds plan"                  | false           | false
  clause   | "og ring vakten"                     | false           | false
}

type Samples = List<(Sample, u8)> where it.size <= 8

const marks: List<Text> = [", ", ", ", ", ", ", ", ", ", ", ", ",", ". ", ",\n"]

test "the hyphens are just those that the rule gives, and the other offers stay" (
  samples: Samples,
  tail: Tail,
) {
  var text = "{tail.text}", expected = List<(Text, Bool)>(), goes_on = tail.is_shared
  for (sample, pick) in reverse samples {
    mark = marks[pick % marks.size]
    text = "{sample.text}{mark}{text}"
    goes_on = goes_on and mark == ", " and sample.belongs
    if goes_on and sample.hung is some(hung) {
      expected.insert(0, (hung, sample.is_sure and tail.is_sure))
    }
  }

  review = reviewed(Draft { text })
  added = review.findings.filter(finding => finding.is_in_series())
  expect added.map(finding => (finding.offer.joined.text, not finding.is_question())) == expected
  expect review.findings[added.size..].map(finding => finding.offer)
    == reviewed(Draft { text: tail.text }).findings.map(finding => finding.offer)
  expect review.hints.is_empty()
}

const series_items: List<Text> = [
  "drifts", "HOVED", "olje", "arbeid", "H2S", "nød stasjons", "nød stasjon", "brann vanns",
  "Bytt brann vanns", "Reserve sjø vann", "Test ventil", "på aksel tetning", "tilstands", "P-1",
  "drifts og nød plan",
]

const series_tails: List<Text> = [
  " og beredskaps plan", " eller hovedplan", " og gass detektor", " og gassindustri",
  " og hoved ventil feiler", " og tilstands rapport", " og nød olje og hoved plan",
]

type Items = List<(u8, u8)> where 1 <= it.size <= 6

fn series_text(items: Items, tail: u8) -> Text {
  hyphens = ["", "", "-"]
  items
      .map(((item, hyphen)) => series_items[item % series_items.size] + hyphens[hyphen % 3])
      .join(", ")
    + series_tails[tail % series_tails.size]
}

test "the cards of a series run out" (items: Items, tail: u8, answers: Answers) {
  expect_to_run_out(series_text(items, tail), answers)
}

test "however far a series is answered, Mend all leaves only questions, and no double hyphen" (
  items: Items,
  tail: u8,
  answers: Answers,
) {
  var draft = Draft { text: series_text(items, tail) }
  for (order, answer) in answers + [(0, Answer.join)] {
    var finished = copy draft
    finished.mend_all(reviewed(finished))
    expect reviewed(finished).certain_mends().is_empty() and not finished.text.contains("--")
    if not answer_any(edit draft, order, answer) { break }
    expect not draft.text.contains("--")
  }
}

test "Join on each certain card of a series, in any order, does what Mend all does" (
  items: Items,
  tail: u8,
  order: u8,
) {
  var at_once = Draft { text: series_text(items, tail) }
  var in_turn = copy at_once
  at_once.mend_all(reviewed(at_once))
  loop {
    review = reviewed(in_turn)
    certain = review.findings.filter(finding => not finding.is_question())
    if certain.is_empty() { break }
    in_turn.answer(review, certain[order % certain.size], :join)
  }

  expect in_turn.text == at_once.text
}
