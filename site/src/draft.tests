import ./helpers { answer_at, reviewed, starter_lexicon }
import ./models { tags_in }

fn open_words(draft: Draft) -> List<Text> {
  review = reviewed(draft)
  review.findings.map(finding => review.written(finding))
}

fn open_hints(draft: Draft) -> List<Text> {
  reviewed(draft).hints.map(hint => "{hint.left.text} {hint.right.text}")
}

fn answer_hint_at(edit draft: Draft, index: Int, answer: Answer) {
  review = reviewed(draft)
  draft.answer_hint(starter_lexicon, review, review.hints[index], answer)
}

test "mending all leaves the questions" {
  var draft = Draft { text: "Bytt olje filter på 21-PA-001.\nRøyk fritt. Se HMS plan." }
  draft.mend_all(reviewed(draft))
  expect draft.text == "Bytt oljefilter på 21-PA-001.\nRøyk fritt. Se HMS-plan."
}

test "mending all leaves a correct sentence as it's written" {
  text = each(
    "Operatør låser ventilen.",
    "Nivå i tank faller.",
    "Lag rapport etter jobben.",
    "Vann brukes for å kjøle motoren.",
    "Har motor spenning?",
    "UPS feiler ved test.",
    "Ved høy temperatur stopp motoren.",
  )
  var draft = Draft { text }
  draft.mend_all(reviewed(draft))
  expect draft.text == text
}

test "mending all puts no hyphen on a finished word before og or eller" {
  text =
    each("Pumpen står i reserve og brannpumpen går.", "Vi må kjøle eller sikkerhetsventilen åpner.")
  var draft = Draft { text }
  draft.mend_all(reviewed(draft))
  expect draft.text == text
}

test "mending all leaves a tag that has two marks in a row" {
  text = each("=A1++ESD ventil", "21--ESD ventil", "Bytt sikkerhets ventil__A")
  var draft = Draft { text }
  draft.mend_all(reviewed(draft))
  expect draft.text == text
}

test "mending all leaves a tag whose hyphen was pasted as another dash, or has an unseen mark" {
  dash = each("—", "−", "\u{ad}", "\u{200b}-")
  text = each("Steng 21{dash}ESD ventil", "Bytt olje PUMPE{dash}21")
  var draft = Draft { text }
  draft.mend_all(reviewed(draft))
  expect draft.text == text
}

test "an answer is for one place, and stays with it as the text changes" {
  var draft = Draft { text: "På hoved dekk: røyk fritt. I lugar: røyk fritt." }
  answer_at(edit draft, 1, :keep_apart)
  draft.mend_all(reviewed(draft))
  draft.retype("Nå! {draft.text}")
  expect open_words(draft) == ["røyk fritt"]
  answer_at(edit draft, 0, :join)
  expect draft.text == "Nå! På hoveddekk: røyk fritt. I lugar: røykfritt."
  expect open_words(draft).is_empty()
}

test "changing words that were kept apart opens them again" {
  var draft = Draft { text: "Test ventil." }
  answer_at(edit draft, 0, :keep_apart)
  draft.retype("Test sensor.")
  expect open_words(draft) == ["Test sensor"]
}

test "keeping a question apart still joins what's certain in it, and isn't asked again" {
  var draft = Draft { text: "Hoved pumpe starter ikke" }
  answer_at(edit draft, 0, :keep_apart)
  expect draft.text == "Hovedpumpe starter ikke" and open_words(draft).is_empty()
}

test "answering one question brings up the next about the same word" {
  var draft = Draft { text: "Løfte fat olje" }
  expect open_words(draft) == ["Løfte fat"]
  answer_at(edit draft, 0, :keep_apart)
  expect open_words(draft) == ["fat olje"]
}

test "two questions about the same word can both be answered apart" {
  var draft = Draft { text: "Løfte fat olje" }
  for _ in 0..2 { answer_at(edit draft, 0, :keep_apart) }
  expect draft.text == "Løfte fat olje" and open_words(draft).is_empty()
}

test "a correct sentence gets one question, and answering apart leaves it as written" {
  text = each(
    "Operatør låser ventilen.",
    "Nivå i tank faller.",
    "Lag rapport etter jobben.",
    "Vann brukes for å kjøle motoren.",
    "Har motor spenning?",
    "UPS feiler ved test.",
  )
  var draft = Draft { text }
  expect reviewed(draft).findings.map(finding => finding.is_question()) == [true]
  answer_at(edit draft, 0, :keep_apart)
  expect draft.text == text and open_words(draft).is_empty()
}

test "each doubtful space in a row is asked about once" {
  text = "Ved høy temperatur stopp motoren."
  var draft = Draft { text }
  for asked in ["temperatur stopp", "stopp motoren"] {
    expect open_words(draft) == [asked]
    answer_at(edit draft, 0, :keep_apart)
  }

  expect draft.text == text and open_words(draft).is_empty()
}

test "answering apart closes only the spaces that the rule allows" {
  var draft = Draft { text: "Sikkerhets ventil feiler ved test." }
  expect open_words(draft) == ["Sikkerhets ventil feiler"]
  answer_at(edit draft, 0, :keep_apart)
  expect draft.text == "Sikkerhetsventil feiler ved test." and open_words(draft).is_empty()
}

test "joining one space at a time spells the word as joining it whole does" {
  var draft = Draft { text: "hoved høy trykk olje pumpe" }
  while not open_words(draft).is_empty() { answer_at(edit draft, 0, :join) }
  expect draft.text == "hovedhøytrykksoljepumpe"
}

test "words that were left apart as a whole aren't offered in parts" {
  text = each("temperatur stopp motoren", "Sikkerhets ventil feiler")
  expect open_words(Draft { text, kept: [Span { start: 0, end: text.size }] }).is_empty()
}

test "a finding that has been answered does nothing a second time" {
  var draft = Draft { text: "olje filter, gass tank" }
  finding = reviewed(draft).findings[0]
  for _ in 0..2 { draft.answer(reviewed(draft), finding, :join) }
  expect draft.text == "oljefilter, gass tank"
}

const some_words: List<Text> = [
  "sikkerhets", "sikkerhet", "Ventil", "trykk", "kammer", "olje", "og", "GASS", "ESD", "H2S",
  "test", "måler", "hoved", "høy", "pumpen", "vanns", "brann", "på", "21-PSV-1034", "P1", "ved",
  "er", "feil", "løfte", "fat", "tett", "tom", "gang", "tank-7/ESD",
]

const some_separators: List<Text> = [
  " ", " ", " ", " ", " ", "  ", ", ", ".", "\n", "-", "- ", "/", " – ", "--", "++", "_", "–",
  "\u{a0}", "\t", " «",
]

fn text_of(picks: [(u8, u8)]) -> Text {
  picks
    .map(((word, separator)) => {
      some_words[word % some_words.size] + some_separators[separator % some_separators.size]
    })
    .join("")
}

// This doesn't use the scanner, so that it would notice a mistake there.
fn marks_and_digits(text: Str) -> List<Char> {
  text.char_list().filter(c => c.is_digit() or ",.\n\t/–+_«".char_list().has(c))
}

test "no answers change a tag, a mark or a line end" (
  picks: List<(u8, u8)>,
  answers: List<Answer>,
) {
  text = text_of(picks)
  var draft = Draft { text }
  for answer in answers {
    if not open_words(draft).is_empty() { answer_at(edit draft, 0, answer) }
  }

  draft.mend_all(reviewed(draft))
  expect tags_in(draft.text) == tags_in(text)
  expect marks_and_digits(draft.text) == marks_and_digits(text)
  for tag in ["21-PSV-1034", "P1", "tank-7/ESD"] { expect draft.text.count(tag) == text.count(tag) }
}

test "mending all leaves nothing but questions" (picks: List<(u8, u8)>) {
  var draft = Draft { text: text_of(picks) }
  draft.mend_all(reviewed(draft))
  expect reviewed(draft).findings.all(finding => finding.is_question())
}

// Each of these can be read in two ways, so a row of them has questions that share a word.
const doubtful_words: List<Text> = [
  "løfte", "fat", "olje", "test", "feil", "pumpe", "starter", "tom", "gang", "sikkerhets", "lag",
  "del", "kasse", "på",
]

type Row = List<u8> where it.size <= 12

test "answering apart, in any order, leaves nothing to ask" (picks: Row, order: u8) {
  var draft = Draft {
    text: picks.map(pick => doubtful_words[pick % doubtful_words.size]).join(" "),
  }

  // Each answer settles a space, and there are fewer spaces than words.
  for _ in picks {
    open = open_words(draft).size
    if open > 0 { answer_at(edit draft, order % open, :keep_apart) }
  }

  expect open_words(draft).is_empty()
}

// The spaces that were answered apart, and that Mend all would close even so.
fn overruled(draft: Draft) -> List<Int> {
  review = reviewed(draft)
  spans = review.certain_mends().map(mend => review.span(mend.first, mend.last))
  review.tokens.filter(token => token.kind == :gap).map(token => token.start).filter(at => {
    [draft.kept, spans].all(places => places.any(span => span.start <= at < span.end))
  })
}

const mixed_words: List<Text> =
  doubtful_words + ["Bytt", "ESD", "hoved", "filter", "faller", "og", "drifts", "høy", "trykk"]

// What hasn't been answered of the spaces between two words, and the commas straight after one.
fn open_places(draft: Draft) -> Int {
  tokens = reviewed(draft).tokens
  var count = 0
  for at, token in tokens {
    is_kept = draft.kept.any(span => span.start <= token.start < span.end)
    may_hang = token.text == "," and is_phrase(tokens, at - 1, at - 1)
    if (is_phrase(tokens, at - 1, at + 1) or may_hang) and not is_kept { count += 1 }
  }

  count
}

type Answers = List<(u8, Answer)> where it.size <= 12

test "every answer settles a space, so the questions run out" (picks: Row, answers: Answers) {
  words = mixed_words + ["og", "eller", "sjø vann", "brann vanns"]
  var draft = Draft { text: picks.map(pick => words[pick % words.size]).join(" ") }
  for (order, answer) in answers {
    (open, before) = (open_words(draft).size, open_places(draft))
    if open == 0 { return }
    answer_at(edit draft, order % open, answer)
    expect open_places(draft) < before
  }
}

test "Mend all closes no space that was answered apart" (picks: Row, orders: Row) {
  var draft = Draft { text: picks.map(pick => mixed_words[pick % mixed_words.size]).join(" ") }
  for order in orders {
    open = open_words(draft).size
    if open > 0 { answer_at(edit draft, order % open, :keep_apart) }
    expect overruled(draft).is_empty()
  }
}

// Words that are added at either end may seem to belong with the ones that were answered.
test "nor does it when words are added around them, or when it's pressed twice" (
  picks: Row,
  orders: Row,
  added: (u8, u8),
) {
  var draft = Draft { text: picks.map(pick => mixed_words[pick % mixed_words.size]).join(" ") }
  for order in orders {
    open = open_words(draft).size
    if open > 0 { answer_at(edit draft, order % open, :keep_apart) }
  }

  draft.retype("{draft.text} {mixed_words[added.0 % mixed_words.size]}")
  draft.retype("Bytt {mixed_words[added.1 % mixed_words.size]} {draft.text}")
  answered = draft.kept.size
  for _ in 0..2 {
    expect overruled(draft).is_empty()
    draft.mend_all(reviewed(draft))
    expect draft.kept.size == answered
  }
}

test "a shared ending that reaches into words answered apart leaves their space" {
  var draft = Draft { text: "sikkerhets og olje fat fat hoved tom" }
  answer_at(edit draft, 1, :keep_apart)
  draft.mend_all(reviewed(draft))
  expect draft.text == "sikkerhets og olje fat fat hovedtom"
  while not open_words(draft).is_empty() { answer_at(edit draft, 0, :join) }
  expect draft.text == "sikkerhets- og oljefatfat hovedtom"
}

test "so does one that's certain" {
  var draft = Draft { text: "ventil feiler" }
  answer_at(edit draft, 0, :keep_apart)
  draft.retype("Innløps og utløps {draft.text}")
  draft.mend_all(reviewed(draft))
  expect draft.text == "Innløps- og utløpsventil feiler" and open_words(draft).is_empty()
}

test "an earlier answer doesn't spread over the space that a hyphen's question leaves" {
  (text, retyped) = each(
    ("olje brann", "olje brann og  gass detektor"),
    ("detektor feiler", "brann og  gass detektor feiler"),
  )
  var draft = Draft { text }
  answer_at(edit draft, 0, :keep_apart)
  draft.retype(retyped)
  answer_at(edit draft, 0, :keep_apart)
  expect draft.text == retyped.replace("  ", " ") and open_words(draft) == ["gass detektor"]
}

type Lines = List<Bool> where it.size <= 8

test "answers stay with their words when many mends move them" (lines: Lines) {
  var draft = Draft {
    text: lines
      .map(is_asked => if is_asked { "Røyk fritt" } else { "på arbeid øvelse, i gass sensor" })
      .join("\n"),
  }

  while reviewed(draft).findings.find_where(finding => finding.is_question()) is some(at) {
    answer_at(edit draft, at, :keep_apart)
  }

  draft.mend_all(reviewed(draft))
  expect draft.kept.map(span => draft.text[span.start..span.end])
    == lines.filter(is_asked => is_asked).map(_ => "Røyk fritt")
  expect open_words(draft).is_empty()
}

test "words that were left apart stay so when another is typed beside them" {
  (text, retyped, mended) = each(
    ("Ved lekkasje lag", "Ved lekkasje lag rapport", "Ved lekkasje lag rapport"),
    ("Ved lekkasje lag rapport", "Ved olje lekkasje lag rapport", "Ved oljelekkasje lag rapport"),
  )
  var draft = Draft { text }
  answer_at(edit draft, 0, :keep_apart)
  draft.retype(retyped)
  for _ in 0..2 {
    draft.mend_all(reviewed(draft))
    expect draft.text == mended
  }
}

// The lines repeat, and begin and end alike, so comparing two texts can't tell which was edited.
table Line | text: Str {
  open     | "Røyk fritt\n"
  answered | "Røyk fritt\n"
  other    | "Rydd fritt\n"
}

type Page = List<Line> where 1 <= it.size <= 6

fn text_on(lines: [Line]) -> Text { lines.map(line => line.text).join("") }

fn draft_of(lines: [Line]) -> Draft {
  var draft = Draft {}
  for line in lines {
    draft.text.add(line.text)
    if line == :answered {
      answer_at(edit draft, open_words(draft).size - 1, :keep_apart)
    }
  }

  draft
}

test "each answer stays with its own line when one is pasted or deleted" (
  lines: Page,
  pick: u8,
  pasted: Line,
) {
  at = pick % lines.size
  (above, new) = (lines[..at], if pasted == :answered { Line.open } else { pasted })
  for (after, caret) in [
    (above + [new] + lines[at..], text_on(above).size + new.text.size),
    (above + lines[at + 1..], text_on(above).size),
  ] {
    var draft = draft_of(lines)
    draft.retype(text_on(after), caret: caret)
    expect draft == draft_of(after)
  }
}

test "a selection that the change didn't replace keeps its answer" {
  var draft = Draft { text: "Røyk fritt. Nå." }
  answer_at(edit draft, 0, :keep_apart)
  draft.retype("Røyk fritt. Ikke nå.", selected: Span { start: 0, end: 11 })
  expect draft.kept == [Span { start: 0, end: 11 }]
}

test "joining a hint brings the next about the same word, and so does leaving it" {
  var joined = Draft { text: "Kontroll av brann slukkings apparat." }
  var left = copy joined
  answer_hint_at(edit joined, 0, :join)
  expect open_hints(joined) == ["brannslukkings apparat"]
  answer_hint_at(edit joined, 0, :join)
  expect joined.text == "Kontroll av brannslukkingsapparat." and open_hints(joined).is_empty()
  answer_hint_at(edit left, 0, :keep_apart)
  expect open_hints(left) == ["slukkings apparat"]
}

test "a hint waits for the question about its word" {
  (answer, hint, joined) = each(
    (Answer.join, "eksport oljepumpe", "Bytt eksportoljepumpe."),
    (Answer.keep_apart, "eksport olje", "Bytt eksportolje pumpe."),
  )
  var draft = Draft { text: "Bytt eksport olje pumpe." }
  expect open_words(draft) == ["olje pumpe"] and open_hints(draft).is_empty()
  answer_at(edit draft, 0, answer)
  expect open_hints(draft) == [hint]
  answer_hint_at(edit draft, 0, :join)
  expect draft.text == joined and open_hints(draft).is_empty()
}

test "leaving a hint keeps its spaces as they are, and holds as the text changes" {
  var draft = Draft { text: "På hoved dekk: bytt aksel  tetning, sjekk aksel tetning" }
  answer_hint_at(edit draft, 0, :keep_apart)
  draft.mend_all(reviewed(draft))
  draft.retype("Nå! {draft.text}")
  answer_hint_at(edit draft, 0, :join)
  expect draft.text == "Nå! På hoveddekk: bytt aksel  tetning, sjekk akseltetning"
  expect open_hints(draft).is_empty()
}

test "a hint that has been answered does nothing a second time" {
  var draft = Draft { text: "Bytt aksel tetning, bytt syre pumpe" }
  (hint, answer) = (reviewed(draft).hints[0], each(Answer.join, Answer.keep_apart))
  draft.answer_hint(starter_lexicon, reviewed(draft), hint, answer)
  once = copy draft
  draft.answer_hint(starter_lexicon, reviewed(draft), hint, answer)
  expect draft == once
}

test "a hint that makes a listed word doesn't hand the next spaces to Mend all" {
  var draft = Draft { text: "Ved hav ari lag rapport" }
  answer_hint_at(edit draft, 0, :join)
  draft.mend_all(reviewed(draft))
  expect draft.text == "Ved havari lag rapport"
}

test "nor does one whose joined word makes its neighbor look like a command" {
  var draft = Draft { text: "NDT rapport test olje filter" }
  expect open_words(draft).first() == "rapport test"
  answer_at(edit draft, 0, :keep_apart)
  answer_hint_at(edit draft, 0, :join)
  draft.mend_all(reviewed(draft))
  expect draft.text == "NDT-rapport test olje filter" and open_words(draft) == ["olje filter"]
}

test "joining a hint leaves the other offers as they were" {
  var draft = Draft { text: "På olje tank faller det fra aksel tetning på brann pumpe" }
  offers = reviewed(draft).findings.map(finding => finding.offer)
  answer_hint_at(edit draft, 0, :join)
  expect offers.size == 2 and reviewed(draft).findings.map(finding => finding.offer) == offers
}

// For each space that Mend all would close, how many words come after it. A space after an
// unfinished word is left out, since that's certain wherever it is.
fn certain_spaces(draft: Draft) -> List<Int> {
  review = reviewed(draft)
  var spaces = List<Int>()
  for mend in review.certain_mends() {
    for word in mend.first..mend.last by 2 {
      if review.tokens[word].text != "sikkerhets" { spaces.push((review.tokens.size - word) / 2) }
    }
  }

  spaces
}

test "no hint's Join makes a space certain, whatever is around it" {
  set_time_limit(120s)
  hint = each("på aksel tetning", "tilstands pumpe", "NDT rapport", "på olje test motor aksel")
  words = ["pumpe", "olje", "test", "feil", "sikkerhets", "og", "måler", "ESD"]
  for n in 0..words.size.pow(3) {
    rest = [n / 64, n / 8 % 8, n % 8].map(digit => words[digit]).join(" ")
    var draft = Draft { text: "{hint} {rest} filter" }
    while open_hints(draft).is_empty() { answer_at(edit draft, 0, :keep_apart) }
    before = certain_spaces(draft)
    answer_hint_at(edit draft, 0, :join)
    expect (draft.text, certain_spaces(draft).all(space => before.has(space))) == (draft.text, true)
  }
}

// These are drawn in pairs, so that most texts have several hints among their offers.
const hint_fronts: List<Text> = [
  "Bytt", "på", "tilstands", "koblings", "NDT", "ESD", "hoved", "på aksel", "test tetthet",
  "BYTT AKSEL", "drifts og", "sjø vanns", "MED O2", "med n2",
]

const hint_backs: List<Text> = [
  "boks", "rapport", "tetnings", "slukkings", "olje pumpe", "test", "MÅLER", "pakk kasse", "NDT",
  "21-PSV-1034", "fat olje", "O2", "ch4-flaske",
]

type Pairs = List<(u8, u8, u8)> where it.size <= 6

fn hinting_text(pairs: Pairs) -> Text {
  separators = [" ", " ", " ", " ", "  ", ", ", "\n", "/", "-"]
  pairs
    .map(((front, back, separator)) => {
      "{hint_fronts[front % hint_fronts.size]} {hint_backs[back % hint_backs.size]}"
        + separators[separator % separators.size]
    })
    .join("")
}

// Answers one of the offers or hints, and returns false if there's none.
fn answer_any(edit draft: Draft, order: u8, answer: Answer) -> Bool {
  (offers, hints) = (open_words(draft).size, open_hints(draft).size)
  if offers + hints == 0 { return false }
  at = order % (offers + hints)
  if at < offers {
    answer_at(edit draft, at, answer)
  } else {
    answer_hint_at(edit draft, at - offers, answer)
  }

  true
}

fn expect_to_run_out(text: Str, answers: Answers) {
  var draft = Draft { text }
  for turn in 0..=open_places(draft) {
    before = open_places(draft)
    (order, answer) = if answers.is_empty() { (0, :join) } else { answers[turn % answers.size] }
    if not answer_any(edit draft, order, answer) { break }
    expect open_places(draft) < before
  }

  expect open_words(draft).is_empty() and open_hints(draft).is_empty()
  expect tags_in(draft.text) == tags_in(text)
  expect marks_and_digits(draft.text) == marks_and_digits(text)
}

test "hints and questions run out, and leave the tags, marks and line ends" (
  pairs: Pairs,
  answers: Answers,
) {
  expect_to_run_out(hinting_text(pairs), answers)
}

const owner_words: List<Text> = [
  "arbeids givers", "verne ombuds", "sjø vanns", "høy trykks", "livs", "motors", "verns", "båt",
  "pumpe", "feiler", "sikkerhets", "Bytt", "på", "og", "esd", "aksel", "dags,", "natt- og",
]

fn owner_text(picks: Row) -> Text {
  picks.map(pick => owner_words[pick % owner_words.size]).join(" ")
}

test "so do the cards for an s that may be a possessive" (picks: Row, answers: Answers) {
  expect_to_run_out(owner_text(picks), answers)
}

test "and however far they're answered, Mend all leaves only questions" (
  picks: Row,
  answers: Answers,
) {
  var draft = Draft { text: owner_text(picks) }
  for (order, answer) in answers + [(0, Answer.join)] {
    var mended = copy draft
    mended.mend_all(reviewed(mended))
    expect reviewed(mended).certain_mends().is_empty()
    if not answer_any(edit draft, order, answer) { break }
  }
}

const series_items: List<Text> = [
  "drifts", "HOVED", "olje", "arbeid", "H2S", "nød stasjons", "nød stasjon", "brann vanns",
  "Bytt brann vanns", "Reserve sjø vann", "Test ventil", "på aksel tetning", "tilstands", "P-1",
  "drifts og nød plan",
]

const series_tails: List<Text> = [
  " og beredskaps plan", " eller hovedplan", " og gass detektor", " og gassindustri",
  " og hoved ventil feiler", " og tilstands rapport", " og nød olje og hoved plan",
]

type Items = List<(u8, u8)> where 1 <= it.size <= 6

fn series_text(items: Items, tail: u8) -> Text {
  hyphens = ["", "", "-"]
  items
      .map(((item, hyphen)) => series_items[item % series_items.size] + hyphens[hyphen % 3])
      .join(", ")
    + series_tails[tail % series_tails.size]
}

test "so do the cards of a series" (items: Items, tail: u8, answers: Answers) {
  expect_to_run_out(series_text(items, tail), answers)
}

test "however far a series is answered, Mend all leaves only questions, and no double hyphen" (
  items: Items,
  tail: u8,
  answers: Answers,
) {
  var draft = Draft { text: series_text(items, tail) }
  for (order, answer) in answers + [(0, Answer.join)] {
    var mended = copy draft
    mended.mend_all(reviewed(mended))
    expect reviewed(mended).certain_mends().is_empty() and not mended.text.contains("--")
    if not answer_any(edit draft, order, answer) { break }
    expect not draft.text.contains("--")
  }
}

test "Join on each certain card of a series, in any order, does what Mend all does" (
  items: Items,
  tail: u8,
  order: u8,
) {
  var at_once = Draft { text: series_text(items, tail) }
  var in_turn = copy at_once
  at_once.mend_all(reviewed(at_once))
  loop {
    review = reviewed(in_turn)
    certain = review.findings.filter(finding => not finding.is_question())
    if certain.is_empty() { break }
    in_turn.answer(review, certain[order % certain.size], :join)
  }

  expect in_turn.text == at_once.text
}

test "leaving hints changes no offer, and Mend all does the same with them or without" (
  pairs: Pairs,
  order: u8,
) {
  var hinted = Draft { text: hinting_text(pairs) }
  var left = copy hinted
  while not open_hints(left).is_empty() {
    answer_hint_at(edit left, order % open_hints(left).size, :keep_apart)
    expect reviewed(left).findings == reviewed(hinted).findings
  }

  hinted.mend_all(reviewed(hinted))
  left.mend_all(reviewed(left))
  expect hinted.text == left.text
}
