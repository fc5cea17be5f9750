import ./compounds { explain }
import ./draft { Answer, Draft }
import ./entries { Entry, starter }
import ./helpers {
  Answers, Row, answer_any, endings, expect_to_run_out, mended, reviewed, starter_lexicon,
  starter_with,
}

fn owners(text: Str) -> List<Int> {
  owners_in(starter_lexicon, text.words().list().map(word => Word.alone(starter_lexicon, word)))
}

test owners {
  "trykks ventil"                 => [0]
  "verns briller"                 => [0]
  "olje filter"                   => []
  "drifts plan"                   => []
  "livs båt"                      => []
  "vanns pumpe"                   => [0]
  "sjø vanns pumpe"               => []
  "arbeids givers vurdering"      => [1]
  "arbeids givers motors pakning" => [1, 2]
  "motors"                        => []
}

test "Mend all joins a split owner, and leaves the space after its s to a question" {
  (text, expected, meaning) = each(
    (
      "Arbeids givers vurdering er vedlagt.",
      "Arbeidsgivers vurdering er vedlagt.",
      "the employer's assessment",
    ),
    (
      "Etter verne ombuds vurdering stanses jobben.",
      "Etter verneombuds vurdering stanses jobben.",
      "the safety representative's assessment",
    ),
  )
  var draft = Draft { text: mended(text) }
  review = draft.review(starter_lexicon)
  expect draft.text == expected
  expect review.findings.map(finding => finding.offer.apart?.meaning) == [meaning]
  draft.answer(review, review.findings[0], :keep_apart)
  expect draft.text == expected and draft.review(starter_lexicon).findings.is_empty()
}

test "what a split owner owns begins no question, so a second Mend all has nothing to do" {
  text = mended("arbeids givers båt arbeids givers")
  expect text == "arbeidsgivers båt arbeidsgivers" and mended(text) == text
}

expect endings(Draft { text: "Verne ombuds vurdering er vedlagt." })
  .has("Verneombuds vurdering er vedlagt.")

// Each of these links in another way than its last piece does.
const own_words = """
  nødavstengningsanlegg; noun; ; shutdown plant
  gassdekk; noun; ; gas deck
  hovedlast; noun; s; main load
  nødvern; noun; e; emergency guard
  """

const own_list: List<Entry> = starter_with(own_words)
const own_lexicon = Lexicon(own_list)

// The word with a space before each of its stems but the first.
fn split(word: Str) -> Text {
  parts = explain(own_lexicon, word).parts
  parts.map(part => if part.role is :stem(_) { " {part.text}" } else { part.text }).join("").trim()
}

fn all_apart(take draft: Draft) -> Text {
  loop {
    review = draft.review(own_lexicon)
    finding = review.findings.first() else return draft.text
    draft.answer(review, finding, if finding.is_question() { :keep_apart } else { :join })
  }
}

test "only a joined answer closes the space after an s that its owner doesn't link with" {
  set_time_limit(120s)
  lead = each("", "Bytt ", "på ", "sikkerhets ", "ESD ", "Brann ", "drifts og ")
  var closed = List<Text>()
  for owner in own_list.filter(entry => entry.kind == :noun and entry.link != :s) {
    if owner.spelling.ends_with("s") { continue }
    for written in [owner.spelling, split(owner.spelling)] {
      for owned in ["vurdering", "sikkerhets plan", "starter"] {
        text = all_apart(Draft { text: "{lead}{written}s {owned}" })

        // Kept apart from "gass", dekk does link with s.
        if written == "gass dekk" and text.contains("gass dekks") { continue }
        if not text.contains("s {owned.replace(" ", "")}") { closed.push(text) }
      }
    }
  }

  expect closed == []
}

test "the space after a compound's linking s stays open once its pieces are kept apart" {
  for owner in ["sjø vanns", "høy trykks", "tom gangs", "Reserve hav bunns"] {
    expect all_apart(Draft { text: "{owner} pumpe" }) == "{owner} pumpe"
  }

  var draft = Draft { text: "Bytt sjø vanns" }
  review = draft.review(starter_lexicon)
  draft.answer(review, review.findings[0], :keep_apart)
  draft.retype("Bytt sjø vanns pumpe")
  expect all_apart(draft) == "Bytt sjø vanns pumpe"
}

const splits: List<Text> =
  own_list.filter(entry => entry.kind == :noun).map(entry => split(entry.spelling))

// The pieces of a listed compound come up as often as all the other words together.
const phrases: List<Text> =
  splits + splits.filter(words => words.has(' ')).flat_map(words => List.filled(6, words))

const after_phrase: List<Text> = ["s ", "s ", "s ", " ", "s og ", "s, ", "s på ", "- og "]

type Picks = List<(u16, u8)> where it.size <= 5

// This knows nothing of links. It only looks for the letters on each side of an s.
test "Mend all drops no s, unless the compound is listed without it or three would meet" (
  picks: Picks,
  is_led: Bool,
) {
  text = picks
    .map(
      ((phrase, after)) => phrases[phrase % phrases.size] + after_phrase[after % after_phrase.size]
    )
    .join("")
  result = mended(if is_led { "Bytt {text}" } else { text }, lexicon: own_lexicon)
  letters = result.replace(" ", "").replace("-", "")
  words = text.replace("-", "").words().list()
  for at, word in words {
    bare = (word.strip_suffix("s") else word.strip_suffix("s,")) else continue
    next = words.get(at + 1)?.first_chars(3) else ""

    // The last is for trykknapp, whose stems share a k.
    fronts: List<Text> = [bare, "{bare}e", bare.replace("kk", "k")]
    is_listed = own_list.any(entry => fronts.any(front => entry.spelling.contains(front + next)))
    would_meet = bare.ends_with("s") and next.starts_with("s")

    // The s of "brems" is its own, and gets a linking e after it.
    is_kept = ["", "e"].any(link => letters.contains("{word}{link}{next}"))
    expect is_kept or is_listed or would_meet
  }
}

expect not endings(Draft { text: "Verne ombuds vurdering er vedlagt." })
  .has("Verne ombudvurdering er vedlagt.")

test "an s that the list doesn't expect is a question, whose joined answer keeps it" {
  (text, joined) = each(
    ("Arbeidet medfører livs fare.", "Arbeidet medfører livsfare."),
    ("Bytt kjølevanns pumpe.", "Bytt kjølevannspumpe."),
    ("Les dags, natt- og skiftrapport.", "Les dags-, natt- og skiftrapport."),
    ("Les dags og inspeksjonsrapport.", "Les dags- og inspeksjonsrapport."),
  )
  expect mended(text) == text and endings(Draft { text }) == [joined, text]
}

expect mended("Sjekk livs båt. Bytt sjø vanns pumpe. Bytt gass sensor.")
  == "Sjekk livbåt. Bytt sjøvannspumpe. Bytt gassensor."

// "ventil" ends no listed compound but tilbakeslagsventil, and "gjerde" isn't listed at all.
test "after any stem with no link, each kind of card keeps the writer's s, and none is certain" {
  set_time_limit(120s)
  (rest, kept) = each(
    (" ventil", "ventil"),
    (" sikkerhets ventil", "sikkerhetsventil"),
    (" gjerde", "gjerde"),
    (", drifts- og nødventil", "-"),
    (" og nød ventil", "- og nødventil"),
  )
  for entry in starter.filter(entry => entry.kind == :noun and entry.link == :bare) {
    if entry.spelling.bytes.last() is some('s' | 'e') or entry.spelling == "slag" { continue }
    text = "{entry.spelling}s{rest}"
    review = Draft { text }.review(starter_lexicon)
    joined = review.hints.first()?.joined else review.findings[0].offer.joined.text
    expect joined == "{entry.spelling}s{kept}" and mended(text).starts_with(text.cut(' ').0)
  }
}

const owner_words: List<Text> = [
  "arbeids givers", "verne ombuds", "sjø vanns", "høy trykks", "livs", "motors", "verns", "båt",
  "pumpe", "feiler", "sikkerhets", "Bytt", "på", "og", "esd", "aksel", "dags,", "natt- og",
]

fn owner_text(picks: Row) -> Text {
  picks.map(pick => owner_words[pick % owner_words.size]).join(" ")
}

test "the cards for an s that may be a possessive run out" (picks: Row, answers: Answers) {
  expect_to_run_out(owner_text(picks), answers)
}

test "however far the cards for owners are answered, Mend all leaves only questions" (
  picks: Row,
  answers: Answers,
) {
  var draft = Draft { text: owner_text(picks) }
  for (order, answer) in answers + [(0, Answer.join)] {
    var finished = copy draft
    finished.mend_all(reviewed(finished))
    expect reviewed(finished).certain_mends().is_empty()
    if not answer_any(edit draft, order, answer) { break }
  }
}
