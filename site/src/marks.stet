// Divides a text into the stretches that the editor draws differently.
import ./compounds { is_compound }
import ./findings { Finding }
import ./hints { Hint }
import ./lexicon { Lexicon }
import ./review { Review }
import ./tokens { Token, spelled_by }

// A word of this many letters is explained even if the list doesn't know it.
const long_word = 8

pub type MarkKind = plain | tag | long | compound | split | question | hint

// `token` is the position of the first token in it. A hint's words may well be right as they are,
// so each keeps its own mark inside the hint's.
pub data Mark { kind: MarkKind, text: Text, token: Int, inner: List<Mark> = [] }

spec fn text_of(marks: [Mark]) -> [u8] { marks.flat_map(mark => mark.text.bytes) }

spec fn is_marked(review: Review, finding: Finding, marks: [Mark]) -> Bool {
  any mark in marks {
    mark.token == finding.first
      and mark.text.bytes == spelled_by(review.tokens[finding.first..finding.last + 1])
      and mark.kind == if finding.offer.apart is none { MarkKind.split } else { :question }
  }
}

spec fn is_hinted(review: Review, hint: Hint, marks: [Mark]) -> Bool {
  any mark in marks {
    mark.token == hint.first
      and mark.kind == :hint
      and mark.text.bytes == spelled_by(review.tokens[hint.first..hint.first + 3])
      and text_of(mark.inner) == mark.text.bytes
  }
}

pub fn marks_of(lexicon: Lexicon, review: Review) -> List<Mark> {
  // The marks spell the text, so that they line up with it.
  claim text_of(result) == spelled_by(review.tokens)
  claim every finding in review.findings { is_marked(review, finding, result) }
  claim every hint in review.hints { is_hinted(review, hint, result) }

  var marks = List<Mark>(), kinds = Map<Text, MarkKind>(), next_finding = 0, next_hint = 0, at = 0
  while at < review.tokens.size {
    invariant 0 <= at <= review.tokens.size and text_of(marks) == spelled_by(review.tokens[..at])
    invariant 0 <= next_finding <= review.findings.size
    invariant every i, finding in review.findings {
      if i < next_finding { is_marked(review, finding, marks) } else { at <= finding.first }
    }

    invariant 0 <= next_hint <= review.hints.size
    invariant every i, hint in review.hints {
      if i < next_hint { is_hinted(review, hint, marks) } else { at <= hint.first }
    }

    if review.findings.get(next_finding) is some(finding) and finding.first == at {
      kind: MarkKind = if finding.is_question() { :question } else { :split }
      marks.push(Mark { kind, text: review.written(finding), token: at })
      next_finding += 1
      at = finding.last + 1
    } else if review.hints.get(next_hint) is some(hint) and hint.first == at {
      marks.push(hint_mark(lexicon, review.tokens, hint, edit kinds))
      next_hint += 1
      at = hint.last() + 1
    } else {
      add(edit marks, token_mark(lexicon, review.tokens, at, edit kinds))
      at += 1
    }
  }

  marks
}

fn hint_mark(
  lexicon: Lexicon,
  tokens: [Token],
  hint: Hint,
  edit kinds: Map<Text, MarkKind>,
) -> Mark {
  var mark = Mark { kind: :hint, text: "", token: hint.first }
  for at in hint.first..=hint.last() {
    mark.text.add(tokens[at].text)
    mark.inner.push(token_mark(lexicon, tokens, at, edit kinds))
  }

  mark
}

fn token_mark(lexicon: Lexicon, tokens: [Token], at: Int, edit kinds: Map<Text, MarkKind>) -> Mark {
  token = tokens[at]
  if not kinds.has(token.text) { kinds[token.text] = kind_of(lexicon, token) }
  Mark { kind: kinds[token.text], text: token.text, token: at }
}

fn kind_of(lexicon: Lexicon, token: Token) -> MarkKind {
  match token.kind {
    :tag => :tag
    :word if is_compound(lexicon, token.text) => :compound
    :word if token.text.char_count() >= long_word => :long
    else => :plain
  }
}

// Plain stretches run together, which leaves the browser far fewer elements to draw.
fn add(edit marks: List<Mark>, take mark: Mark) {
  claim text_of(marks) == text_of(old marks) + (old mark).text.bytes
  claim every earlier in old marks { earlier.kind == :plain or marks.has(earlier) }

  if mark.kind == :plain and marks.last()?.kind == :plain {
    marks[marks.size - 1].text.add(mark.text)
  } else {
    marks.push(mark)
  }
}
