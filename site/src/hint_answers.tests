// What joining or leaving a hint does to the text, and to the other cards.
import ./draft { Answer, Draft }
import ./helpers {
  Answers, answer_at, answer_hint_at, expect_to_run_out, open_hints, open_words, reviewed,
  starter_lexicon,
}

test "joining a hint brings the next about the same word, and so does leaving it" {
  var joined = Draft { text: "Kontroll av brann slukkings apparat." }
  var left = copy joined
  answer_hint_at(edit joined, 0, :join)
  expect open_hints(joined) == ["brannslukkings apparat"]
  answer_hint_at(edit joined, 0, :join)
  expect joined.text == "Kontroll av brannslukkingsapparat." and open_hints(joined).is_empty()
  answer_hint_at(edit left, 0, :keep_apart)
  expect open_hints(left) == ["slukkings apparat"]
}

test "a hint waits for the question about its word" {
  (answer, hint, joined) = each(
    (Answer.join, "eksport oljepumpe", "Bytt eksportoljepumpe."),
    (Answer.keep_apart, "eksport olje", "Bytt eksportolje pumpe."),
  )
  var draft = Draft { text: "Bytt eksport olje pumpe." }
  expect open_words(draft) == ["olje pumpe"] and open_hints(draft).is_empty()
  answer_at(edit draft, 0, answer)
  expect open_hints(draft) == [hint]
  answer_hint_at(edit draft, 0, :join)
  expect draft.text == joined and open_hints(draft).is_empty()
}

test "leaving a hint keeps its spaces as they are, and holds as the text changes" {
  var draft = Draft { text: "På hoved dekk: bytt aksel  tetning, sjekk aksel tetning" }
  answer_hint_at(edit draft, 0, :keep_apart)
  draft.mend_all(reviewed(draft))
  draft.retype("Nå! {draft.text}")
  answer_hint_at(edit draft, 0, :join)
  expect draft.text == "Nå! På hoveddekk: bytt aksel  tetning, sjekk akseltetning"
  expect open_hints(draft).is_empty()
}

test "a hint that has been answered does nothing a second time" {
  var draft = Draft { text: "Bytt aksel tetning, bytt syre pumpe" }
  (hint, answer) = (reviewed(draft).hints[0], each(Answer.join, Answer.keep_apart))
  draft.answer_hint(starter_lexicon, reviewed(draft), hint, answer)
  once = copy draft
  draft.answer_hint(starter_lexicon, reviewed(draft), hint, answer)
  expect draft == once
}

test "a hint that makes a listed word doesn't hand the next spaces to Mend all" {
  var draft = Draft { text: "Ved hav ari lag rapport" }
  answer_hint_at(edit draft, 0, :join)
  draft.mend_all(reviewed(draft))
  expect draft.text == "Ved havari lag rapport"
}

test "a joined hint that makes its neighbor look like a command hands no space to Mend all" {
  var draft = Draft { text: "NDT rapport test olje filter" }
  expect open_words(draft).first() == "rapport test"
  answer_at(edit draft, 0, :keep_apart)
  answer_hint_at(edit draft, 0, :join)
  draft.mend_all(reviewed(draft))
  expect draft.text == "NDT-rapport test olje filter" and open_words(draft) == ["olje filter"]
}

test "joining a hint leaves the other offers as they were" {
  var draft = Draft { text: "På olje tank faller det fra aksel tetning på brann pumpe" }
  offers = reviewed(draft).findings.map(finding => finding.offer)
  answer_hint_at(edit draft, 0, :join)
  expect offers.size == 2 and reviewed(draft).findings.map(finding => finding.offer) == offers
}

// For each space that Mend all would close, how many words come after it. A space after an
// unfinished word is left out, since that's certain wherever it is.
fn certain_spaces(draft: Draft) -> List<Int> {
  review = reviewed(draft)
  var spaces = List<Int>()
  for mend in review.certain_mends() {
    for word in mend.first..mend.last by 2 {
      if review.tokens[word].text != "sikkerhets" { spaces.push((review.tokens.size - word) / 2) }
    }
  }

  spaces
}

test "no hint's Join makes a space certain, whatever is around it" {
  set_time_limit(120s)
  hint = each("på aksel tetning", "tilstands pumpe", "NDT rapport", "på olje test motor aksel")
  words = ["pumpe", "olje", "test", "feil", "sikkerhets", "og", "måler", "ESD"]
  for n in 0..words.size.pow(3) {
    rest = [n / 64, n / 8 % 8, n % 8].map(digit => words[digit]).join(" ")
    var draft = Draft { text: "{hint} {rest} filter" }
    while open_hints(draft).is_empty() { answer_at(edit draft, 0, :keep_apart) }
    before = certain_spaces(draft)
    answer_hint_at(edit draft, 0, :join)
    expect (draft.text, certain_spaces(draft).all(space => before.has(space))) == (draft.text, true)
  }
}

// These are drawn in pairs, so that most texts have several hints among their offers.
const hint_fronts: List<Text> = [
  "Bytt", "på", "tilstands", "koblings", "NDT", "ESD", "hoved", "på aksel", "test tetthet",
  "BYTT AKSEL", "drifts og", "sjø vanns", "MED O2", "med n2",
]

const hint_backs: List<Text> = [
  "boks", "rapport", "tetnings", "slukkings", "olje pumpe", "test", "MÅLER", "pakk kasse", "NDT",
  "21-PSV-1034", "fat olje", "O2", "ch4-flaske",
]

type Pairs = List<(u8, u8, u8)> where it.size <= 6

fn hinting_text(pairs: Pairs) -> Text {
  separators = [" ", " ", " ", " ", "  ", ", ", "\n", "/", "-"]
  pairs
    .map(((front, back, separator)) => {
      "{hint_fronts[front % hint_fronts.size]} {hint_backs[back % hint_backs.size]}"
        + separators[separator % separators.size]
    })
    .join("")
}

test "hints and questions run out, and leave the tags, marks and line ends" (
  pairs: Pairs,
  answers: Answers,
) {
  expect_to_run_out(hinting_text(pairs), answers)
}

test "leaving hints changes no offer, and Mend all does the same with them or without" (
  pairs: Pairs,
  order: u8,
) {
  var hinted = Draft { text: hinting_text(pairs) }
  var left = copy hinted
  while not open_hints(left).is_empty() {
    answer_hint_at(edit left, order % open_hints(left).size, :keep_apart)
    expect reviewed(left).findings == reviewed(hinted).findings
  }

  hinted.mend_all(reviewed(hinted))
  left.mend_all(reviewed(left))
  expect hinted.text == left.text
}
