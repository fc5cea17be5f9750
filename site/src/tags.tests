// No answer changes an equipment tag, a mark or a line end.
import ./draft { Answer, Draft }
import ./helpers { answer_at, open_words, reviewed, tagged_text }
import ./models { marks_and_digits, tags_in }

test "mending all leaves a tag that has two marks in a row" {
  text = each("=A1++ESD ventil", "21--ESD ventil", "Bytt sikkerhets ventil__A")
  var draft = Draft { text }
  draft.mend_all(reviewed(draft))
  expect draft.text == text
}

test "mending all leaves a tag whose hyphen was pasted as another dash, or has an unseen mark" {
  dash = each("—", "−", "\u{ad}", "\u{200b}-")
  text = each("Steng 21{dash}ESD ventil", "Bytt olje PUMPE{dash}21")
  var draft = Draft { text }
  draft.mend_all(reviewed(draft))
  expect draft.text == text
}

test "no answers change a tag, a mark or a line end" (
  picks: List<(u8, u8)>,
  answers: List<Answer>,
) {
  set_time_limit(120s)
  text = tagged_text(picks)
  var draft = Draft { text }
  for answer in answers {
    if not open_words(draft).is_empty() { answer_at(edit draft, 0, answer) }
  }

  draft.mend_all(reviewed(draft))
  expect tags_in(draft.text) == tags_in(text)
  expect marks_and_digits(draft.text) == marks_and_digits(text)
  for tag in ["21-PSV-1034", "P1", "tank-7/ESD"] { expect draft.text.count(tag) == text.count(tag) }
}
