import test_tabs { BrowserTab, css, open_tab }
import ./draft { Answer, Draft }
import ./entries { Entry, read_list, starter }
import ./lexicon { Lexicon }
import ./review { Review }

pub const starter_lexicon = Lexicon(starter)

// The starter list and these lines of a word file.
pub fn starter_with(lines: Str) -> List<Entry> {
  starter + (read_list(lines) catch bad { panic("{bad.message}") })
}

pub fn reviewed(draft: Draft) -> Review { draft.review(starter_lexicon) }

// What Mend all makes of the text.
pub fn mended(text: Str, lexicon: Lexicon = starter_lexicon) -> Text {
  var draft = Draft { text }
  draft.mend_all(draft.review(lexicon))
  draft.text
}

pub fn answer_at(edit draft: Draft, index: Int, answer: Answer) {
  review = reviewed(draft)
  draft.answer(review, review.findings[index], answer)
}

// Each text that has nothing left to offer once its cards have had these answers, in any order. It
// leaves out those that aren't reached `within` that many answers.
pub fn endings(
  draft: Draft,
  answers: [Answer] = Answer.all,
  within: Int = Int.max_value(),
) -> List<Text> {
  review = reviewed(draft)
  if review.findings.is_empty() { return [draft.text] }
  if within == 0 { return [] }
  review.findings.flat_map(finding => answers.flat_map(answer => {
    var next = copy draft
    next.answer(review, finding, answer)
    endings(next, answers: answers, within: within - 1)
  }))
}

// The rest are for tests of the page.

pub const field = "Norwegian text"

pub fn open_with(text: Str) -> BrowserTab {
  tab = open_tab("/")
  tab.type(field, "")
  if text != "" { tab.paste(field, text) }
  tab
}

// The words of each hint's card, as they stand in the text.
pub fn hinted(tab: BrowserTab) -> List<Text> { tab.texts(css(".hint del")) }

pub fn status(tab: BrowserTab) -> List<Text> { tab.texts(css(".findings [role=status]")) }

// Both answers to each question, the one apart first.
pub fn choices(tab: BrowserTab) -> List<Text> { tab.texts(css(".choice b")) }

pub fn kept_places(tab: BrowserTab) -> List<Text> { tab.texts(css(".findings footer")) }
