import ./draft { Answer, Draft }
import ./entries { starter }

const starter_lexicon = Lexicon(starter)

fn mended(text: Str, lexicon: Lexicon = starter_lexicon) -> Draft {
  var draft = Draft { text }
  draft.mend_all(draft.review(lexicon))
  draft
}

// Each text that some answers end with, given in any order.
fn endings(draft: Draft) -> List<Text> {
  review = draft.review(starter_lexicon)
  if review.findings.is_empty() { return [draft.text] }
  review.findings.flat_map(finding => Answer.all.flat_map(answer => {
    var next = copy draft
    next.answer(review, finding, answer)
    endings(next)
  }))
}

test "Mend all joins a split owner, and leaves the space after its s to a question" {
  (text, expected, meaning) = each(
    (
      "Arbeids givers vurdering er vedlagt.",
      "Arbeidsgivers vurdering er vedlagt.",
      "the employer's assessment",
    ),
    (
      "Etter verne ombuds vurdering stanses jobben.",
      "Etter verneombuds vurdering stanses jobben.",
      "the safety representative's assessment",
    ),
  )
  var draft = mended(text)
  review = draft.review(starter_lexicon)
  expect draft.text == expected
  expect review.findings.map(finding => finding.offer.apart?.meaning) == [meaning]
  draft.answer(review, review.findings[0], :keep_apart)
  expect draft.text == expected and draft.review(starter_lexicon).findings.is_empty()
}

expect endings(Draft { text: "Verne ombuds vurdering er vedlagt." })
  .has("Verneombuds vurdering er vedlagt.")
