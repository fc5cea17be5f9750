import test_tabs { BrowserTab, css, open_tab }
import ./draft { Answer, Draft }
import ./entries { Entry, read_list, starter }
import ./lexicon { Lexicon }
import ./mending { is_phrase }
import ./models { marks_and_digits, tags_in }
import ./review { Review }

pub const starter_lexicon = Lexicon(starter)

// The starter list and these lines of a word file.
pub fn starter_with(lines: Str) -> List<Entry> {
  starter + (read_list(lines) catch bad { panic("{bad.message}") })
}

pub fn reviewed(draft: Draft) -> Review { draft.review(starter_lexicon) }

// What Mend all makes of the text.
pub fn mended(text: Str, lexicon: Lexicon = starter_lexicon) -> Text {
  var draft = Draft { text }
  draft.mend_all(draft.review(lexicon))
  draft.text
}

pub fn answer_at(edit draft: Draft, index: Int, answer: Answer) {
  review = reviewed(draft)
  draft.answer(review, review.findings[index], answer)
}

// Each text that has nothing left to offer once its cards have had these answers, in any order. It
// leaves out those that aren't reached `within` that many answers.
pub fn endings(
  draft: Draft,
  answers: [Answer] = Answer.all,
  within: Int = Int.max_value(),
) -> List<Text> {
  review = reviewed(draft)
  if review.findings.is_empty() { return [draft.text] }
  if within == 0 { return [] }
  review.findings.flat_map(finding => answers.flat_map(answer => {
    var next = copy draft
    next.answer(review, finding, answer)
    endings(next, answers: answers, within: within - 1)
  }))
}

pub fn open_words(draft: Draft) -> List<Text> {
  review = reviewed(draft)
  review.findings.map(finding => review.written(finding))
}

pub fn open_hints(draft: Draft) -> List<Text> {
  reviewed(draft).hints.map(hint => "{hint.left.text} {hint.right.text}")
}

pub fn answer_hint_at(edit draft: Draft, index: Int, answer: Answer) {
  review = reviewed(draft)
  draft.answer_hint(starter_lexicon, review, review.hints[index], answer)
}

// Answers one of the offers or hints, and returns false if there's none.
pub fn answer_any(edit draft: Draft, order: u8, answer: Answer) -> Bool {
  (offers, hints) = (open_words(draft).size, open_hints(draft).size)
  if offers + hints == 0 { return false }
  at = order % (offers + hints)
  if at < offers {
    answer_at(edit draft, at, answer)
  } else {
    answer_hint_at(edit draft, at - offers, answer)
  }

  true
}

// What hasn't been answered of the spaces between two words, and the commas straight after one.
pub fn open_places(draft: Draft) -> Int {
  tokens = reviewed(draft).tokens
  var count = 0
  for at, token in tokens {
    is_kept = draft.kept.any(
      place => place.words.has(token.start)
        or (place.refuses_hyphen and place.words.end == token.start)
    )
    may_hang = token.text == "," and is_phrase(tokens, at - 1, at - 1)
    if (is_phrase(tokens, at - 1, at + 1) or may_hang) and not is_kept { count += 1 }
  }

  count
}

// Which words of a list a generated text has, or which of its cards are answered.
pub type Row = List<u8> where it.size <= 12

// Which card is answered next, and how.
pub type Answers = List<(u8, Answer)> where it.size <= 12

// Each answer settles a place, and none changes a tag, a mark or a line end.
pub fn expect_to_run_out(text: Str, answers: Answers) {
  var draft = Draft { text }
  for turn in 0..=open_places(draft) {
    before = open_places(draft)
    (order, answer) = if answers.is_empty() { (0, :join) } else { answers[turn % answers.size] }
    if not answer_any(edit draft, order, answer) { break }
    expect open_places(draft) < before
  }

  expect open_words(draft).is_empty() and open_hints(draft).is_empty()
  expect tags_in(draft.text) == tags_in(text)
  expect marks_and_digits(draft.text) == marks_and_digits(text)
}

// Each of these can be read in two ways, so a row of them has questions that share a word.
pub const doubtful_words: List<Text> = [
  "løfte", "fat", "olje", "test", "feil", "pumpe", "starter", "tom", "gang", "sikkerhets", "lag",
  "del", "kasse", "på",
]

pub const mixed_words: List<Text> =
  doubtful_words + ["Bytt", "ESD", "hoved", "filter", "faller", "og", "drifts", "høy", "trykk"]

const some_words: List<Text> = [
  "sikkerhets", "sikkerhet", "Ventil", "trykk", "kammer", "olje", "og", "GASS", "ESD", "H2S",
  "test", "måler", "hoved", "høy", "pumpen", "vanns", "brann", "på", "21-PSV-1034", "P1", "ved",
  "er", "feil", "løfte", "fat", "tett", "tom", "gang", "tank-7/ESD",
]

const some_separators: List<Text> = [
  " ", " ", " ", " ", " ", "  ", ", ", ".", "\n", "-", "- ", "/", " – ", "--", "++", "_", "–",
  "\u{a0}", "\t", " «",
]

// A text with tags, and with all kinds of marks between its words.
pub fn tagged_text(picks: [(u8, u8)]) -> Text {
  picks
    .map(((word, separator)) => {
      some_words[word % some_words.size] + some_separators[separator % some_separators.size]
    })
    .join("")
}

// The rest are for tests of the page.

pub const field = "Norwegian text"

pub fn open_with(text: Str) -> BrowserTab {
  tab = open_tab("/")
  tab.type(field, "")
  if text != "" { tab.paste(field, text) }
  tab
}

// The words of each hint's card, as they stand in the text.
pub fn hinted(tab: BrowserTab) -> List<Text> { tab.texts(css(".hint del")) }

pub fn status(tab: BrowserTab) -> List<Text> { tab.texts(css(".findings [role=status]")) }

// Both answers to each question, the one apart first.
pub fn choices(tab: BrowserTab) -> List<Text> { tab.texts(css(".choice b")) }

pub fn kept_places(tab: BrowserTab) -> List<Text> { tab.texts(css(".findings footer")) }
