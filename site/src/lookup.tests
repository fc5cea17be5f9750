import ./draft { Answer, Draft }
import ./entries { Entry, Kind, Link }
import ./helpers { starter_lexicon }
import ./marks { marks_of }

fn explained(text: Str, token: Int) -> List<Text> {
  found = look_up(starter_lexicon, Review(starter_lexicon, text), token) else return []
  found.compounds.map(compound => compound.word)
}

expect explained("Se livbåten, P-1", 2) == ["livbåten"]
expect explained("Se livbåten, P-1", each(-1, 1, 3, 5, 6)).is_empty()
expect explained("Se drifts og sikkerhet plan", each(2..=8)) == ["drifts-", "sikkerhetsplan"]

// With so few letters, a list's stems, links and endings overlap in every way that they can.
type Letter = s | e | k | l | r | oe
type Spelling = List<Letter> where 1 <= it.size <= 4
type Entries = List<(Spelling, Kind, Link)> where 1 <= it.size <= 12
type Picks = List<(u8, u8)> where it.size <= 10

fn spelled(letters: [Letter]) -> Text {
  letters.map(letter => if letter == :oe { "ø" } else { letter.name }).join("")
}

// The claims say nothing about a call that panics, and someone's own list could cause one.
test "any list can review, mark, explain and mend its own words" (
  entries: Entries,
  picks: Picks,
  answers: List<Answer>,
) {
  var list = List<Entry>()
  for (letters, kind, link) in entries {
    for listed_as in [kind, :noun] {
      list.push(Entry.checked(spelled(letters), listed_as, link, "thing") catch _ { continue })
    }
  }

  lexicon = Lexicon(list)
  tails = [" ", " ", " ", "s ", "e ", "er ", "", "-", " og ", " på ", ", ", "s, ", "- og "]
  text = picks
    .map(((word, tail)) => spelled(entries[word % entries.size].0) + tails[tail % tails.size])
    .join("")
  var draft = Draft { text }
  for answer in answers + [Answer.join] {
    review = Review(lexicon, draft.text, kept: draft.kept)
    for mark in marks_of(lexicon, review) { _ = look_up(lexicon, review, mark.token) }
    if review.findings.is_empty() and review.hints.first() is some(hint) {
      draft.answer_hint(lexicon, review, hint, answer)
      continue
    }

    finding = review.findings.first() else break
    draft.answer(review, finding, answer)
  }

  draft.mend_all(Review(lexicon, draft.text, kept: draft.kept))
  expect draft.text.count("ø") == text.count("ø")
}
