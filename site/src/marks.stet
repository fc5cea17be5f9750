// Divides a text into the stretches that the editor draws differently.
import ./compounds { is_compound }
import ./lexicon { Lexicon }
import ./review { Review }
import ./tokens { Token }

// A word of this many letters is explained even if the list doesn't know it.
const long_word = 8

pub type MarkKind = plain | tag | long | compound | split | question

// `token` is the position of the first token in it.
pub data Mark { kind: MarkKind, text: Text, token: Int }

// The marks spell the text, so that they line up with it.
pub fn marks_of(lexicon: Lexicon, review: Review) -> List<Mark> {
  var marks = List<Mark>(), kinds = Map<Text, MarkKind>(), next_finding = 0, at = 0
  while at < review.tokens.size {
    if review.findings.get(next_finding) is some(finding) and finding.first == at {
      kind: MarkKind = if finding.is_question() { :question } else { :split }
      marks.push(Mark { kind, text: review.written(finding), token: at })
      next_finding += 1
      at = finding.last + 1
    } else {
      token = review.tokens[at]
      if not kinds.has(token.text) { kinds[token.text] = kind_of(lexicon, token) }
      add(edit marks, Mark { kind: kinds[token.text], text: token.text, token: at })
      at += 1
    }
  }

  marks
}

fn kind_of(lexicon: Lexicon, token: Token) -> MarkKind {
  match token.kind {
    :tag => :tag
    :word if is_compound(lexicon, token.text) => :compound
    :word if token.text.char_count() >= long_word => :long
    else => :plain
  }
}

// Plain stretches run together, which leaves the browser far fewer elements to draw.
fn add(edit marks: List<Mark>, take mark: Mark) {
  if mark.kind == :plain and marks.last()?.kind == :plain {
    marks[marks.size - 1].text.add(mark.text)
  } else {
    marks.push(mark)
  }
}
