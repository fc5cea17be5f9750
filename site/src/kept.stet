// The places where the writer has said no to a card. They're places and not words, since "røyk
// fritt" can mean one thing on one line and the opposite on the next.
import ./spans { Change, Span }
import ./tokens { Token }

// Every space in the words stays. A card in a series also offers a hyphen before the comma that
// follows them, and only an answer to such a card refuses that.
pub data Kept { words: Span, refuses_hyphen: Bool = false }

// Whether the writer has kept the space after this token.
pub fn keeps_space_after(kept: [Kept], tokens: [Token], at: Int) -> Bool {
  tokens.get(at + 1) is some(space) and kept.any(place => place.words.has(space.start))
}

// Whether the writer has said no to a hyphen before this comma.
pub fn refuses_hyphen_at(kept: [Kept], comma: Token) -> Bool {
  kept.any(place => place.refuses_hyphen and place.words.end == comma.start)
}

// Where the place is once the change has given this text. It's none if the change reached into its
// words, or parted a refused hyphen from its comma. A comma that's written over itself stays.
pub fn Kept.after(self, change: Change, text: Str) -> Kept? {
  if @refuses_hyphen and change.span.start == @words.end {
    overwrites = change.span.start < change.span.end and change.size > 0
    if not (overwrites and text[@words.end] == ',') { return none }
  }

  Kept { ..self, words: try @words.after(change) }
}
