import json
import ./helpers { answer_at, reviewed }

test "a refused hyphen is saved with its comma, and other places are saved as they are" {
  var draft = Draft { text: "Røyk fritt, se drifts, natt- og skiftrapport" }
  for _ in 0..2 { answer_at(edit draft, 0, :keep_apart) }
  expect draft.kept.map(place => place.refuses_hyphen) == [false, true]
  saved = SavedDraft.of(draft)
  expect json.encode(saved.kept) == `[{"start":0,"end":11},{"start":16,"end":23}]`
  expect saved.opened() == draft and reviewed(saved.opened()).findings.is_empty()
}

test "any saved draft is saved again as it was, even with places that aren't in its text" (
  saved: SavedDraft,
) {
  expect SavedDraft.of(saved.opened()) == saved
}
