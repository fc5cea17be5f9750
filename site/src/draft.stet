// The text that's being written, and all the ways that it can change.
import json { Json }
import ./mending { Mend, is_phrase, rewrite }
import ./review { Finding, Review }
import ./spans { Change, Span }

// `kept` has the places where the writer chose to keep words apart. They're places and not words,
// since "røyk fritt" can mean one thing on one line and the opposite on the next.
pub data Draft { text: Text = "", kept: List<Span> = [] }

pub Draft is Json

pub type Answer = join | keep_apart

pub fn Draft.retype(edit self, text: Str) {
  @follow(Change.between(@text, text))
  @text = text
}

// The review is of this draft. A finding that isn't in it any longer is ignored.
pub fn Draft.answer(edit self, review: Review, finding: Finding, answer: Answer) {
  if not review.findings.has(finding) { return }
  replacement = match answer {
    :join => finding.offer.joined.text
    :keep_apart => finding.offer.apart?.text else review.written(finding)
  }

  mend = Mend { first: finding.first, last: finding.last, replacement }
  match answer {
    :join => @apply(review, [mend])
    :keep_apart => {
      // The next question may share a word with this one, so only letters that change are an edit.
      @retype(rewrite(review.tokens, [mend]).join(""))
      start = review.tokens[finding.first].start
      @kept.push(Span { start, end: start + replacement.size })
    }
  }
}

pub fn Draft.mend_all(edit self, review: Review) { @apply(review, review.certain_mends()) }

fn Draft.apply(edit self, review: Review, mends: [Mend]) {
  proved require every mend in mends { is_phrase(review.tokens, mend.first, mend.last) }

  @text = rewrite(review.tokens, mends).join("")

  // Going backward, each change still has the position that it had in the review.
  for mend in reverse mends {
    @follow(Change { span: review.span(mend.first, mend.last), size: mend.replacement.size })
  }
}

fn Draft.follow(edit self, change: Change) { @kept = @kept.filter_map(span => span.after(change)) }
