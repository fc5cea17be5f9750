// The text that's being written, and all the ways that it can change.
import ./findings { Finding, answers_keep_signs }
import ./hints { Hint, hint_keeps_signs }
import ./kept { Kept }
import ./lexicon { Lexicon }
import ./mending { Mend, are_in_order, is_phrase, mended, spliced }
import ./review { Review }
import ./spans { Change, Span }
import ./spelling { signs_in }
import ./tokens { cuts_at_tokens, spelled_by }

// `kept` has the places where the writer said no to a card. `doubted` has the spaces near each
// question or hint that was joined, so that the answer doesn't make them certain.
pub data Draft { text: Text = "", kept: List<Kept> = [], doubted: List<Span> = [] }

pub type Answer = join | keep_apart

// Keystrokes are undone in bursts. A larger edit, such as a paste, is a step of its own.
pub type Edit = keystroke | larger

// A keystroke adds or removes one character, and none has more bytes than this.
const longest_character = 4

pub fn Draft.review(self, lexicon: Lexicon, ignored: [Text] = []) -> Review {
  Review(lexicon, @text, kept: @kept, doubted: @doubted, ignored: ignored)
}

// `caret` is where the browser left it, which is at the end of what was typed or deleted.
// `selected` is what was selected just before.
pub fn Draft.retype(
  edit self,
  text: Str,
  caret: Int? = none,
  selected: Span? = none,
) -> ignorable Edit {
  claim @text == text

  // An answer never slides onto other words. A saved draft may have places that aren't in its text.
  claim if every place in old @kept { place.words.of(old @text) is not none } {
    every place in @kept {
      any earlier in old @kept { is_same_answer(earlier, old @text, place, text) }
    }
  }

  // Replacing a selection forgets the answers that it reached into, and no others.
  claim if Change.over(selected, old @text, text) is some(replaced) {
    growth = text.size - (old @text).size
    @kept.size
        == (old @kept).count(place => is_before(place, replaced, text) or is_after(place, replaced))
      and every earlier in old @kept {
        if is_before(earlier, replaced, text) {
          @kept.has(earlier)
        } else if is_after(earlier, replaced) {
          any place in @kept {
            place.words.start == earlier.words.start + growth
              and place.words.end == earlier.words.end + growth
              and place.refuses_hyphen == earlier.refuses_hyphen
          }
        }
      }
  }

  over_selection = Change.over(selected, @text, text)
  change = over_selection else Change.up_to(caret else text.size, @text, text)

  // What's written over a selection may be much the same, so a keystroke is told by what differs.
  is_small = Change.between(@text, text).bytes_touched() <= longest_character
  replaces_answer =
    over_selection is not none and @kept.any(place => place.after(change, text) is none)

  @kept = @kept.filter_map(place => place.after(change, text))
  @doubted = @doubted.filter_map(span => span.after(change))
  @text = text
  if is_small and not replaces_answer { :keystroke } else { :larger }
}

// Whether the two places have the same words, and a refused hyphen still has its comma.
spec fn is_same_answer(earlier: Kept, before: [u8], place: Kept, after: [u8]) -> Bool {
  place.words.of(after) == earlier.words.of(before)
    and place.refuses_hyphen == earlier.refuses_hyphen
    and if earlier.refuses_hyphen and before.get(earlier.words.end) == some(',') {
      after.get(place.words.end) == some(',')
    }
}

// Whether the place ends before the change. A refused hyphen needs its comma too, unless the change
// begins by writing another there.
spec fn is_before(place: Kept, change: Change, after: [u8]) -> Bool {
  writes_comma = change.size > 0 and after.get(change.span.start) == some(',')
  place.words.end < change.span.start
    or (place.words.end == change.span.start and (not place.refuses_hyphen or writes_comma))
}

// Whether it begins after the change. In a damaged draft, a place may end before it begins.
spec fn is_after(place: Kept, change: Change) -> Bool {
  change.span.start < place.words.end and change.span.end <= place.words.start
}

// What the finding's words become. Leaving a certain one keeps them as they're written.
spec fn chosen(review: Review, finding: Finding, answer: Answer) -> [u8] {
  if answer == :join { return finding.offer.joined.text.bytes }
  if finding.offer.apart is some(apart) { return apart.text.bytes }
  if not 0 <= finding.first <= finding.last < review.tokens.size { return [] }
  spelled_by(review.tokens[finding.first..finding.last + 1])
}

pub fn Draft.answer(edit self, review: Review, finding: Finding, answer: Answer) {
  proved require review.is_of(@text, @kept)

  // The chosen answer takes the place of the finding's words, and the rest of the text stays.
  claim if review.findings.has(finding) {
    span = review.span(finding.first, finding.last)
    before = (old @text).bytes
    @text.bytes == before[..span.start] + chosen(review, finding, answer) + before[span.end..]
  }

  claim if review.findings.has(finding) and answer == :keep_apart {
    start = review.tokens[finding.first].start
    size = finding.offer.settled_part?.size else chosen(review, finding, answer).size
    any place in @kept {
      place.words.start == start
        and place.words.end == start + size
        and place.refuses_hyphen == finding.is_in_series()
    }
  }

  // No digit, line end or ASCII mark but a hyphen is added, lost or moved past another.
  claim signs_in(@text) == signs_in(old @text)

  // A finding that isn't in the review any longer is ignored.
  claim review.findings.has(finding) or identical(self, old self)

  if not review.findings.has(finding) { return }
  replacement = match answer {
    :join => finding.offer.joined.text
    :keep_apart => finding.offer.apart?.text else review.written(finding)
  }

  if answer == :join
      and finding.is_question()
      and is_phrase(review.tokens, finding.last, finding.last + 2) {
    @doubted.push(review.span(finding.last + 1, finding.last + 1))
  }

  proof answers_keep_signs(review.tokens, finding)
  proof cuts_at_tokens(review.tokens, finding.first, finding.last)
  if replacement != review.written(finding) {
    @apply(review, [Mend { first: finding.first, last: finding.last, replacement }])
  }

  if answer == :keep_apart {
    start = review.tokens[finding.first].start
    settled = finding.offer.settled_part else replacement
    words = Span { start, end: start + settled.size }
    @kept.push(Kept { words, refuses_hyphen: finding.is_in_series() })
  }
}

pub fn Draft.answer_hint(edit self, lexicon: Lexicon, review: Review, hint: Hint, answer: Answer) {
  proved require review.is_of(@text, @kept)

  // Join puts the joined word in place of the hint's two, and the rest of the text stays.
  claim if review.hints.has(hint) and answer == :join {
    span = review.span(hint.first, hint.last())
    before = (old @text).bytes
    @text.bytes == before[..span.start] + hint.joined.bytes + before[span.end..]
  }

  // Leave records the place, and changes nothing in the text.
  claim if review.hints.has(hint) and answer == :keep_apart {
    @text == old @text
      and @kept == old @kept + [Kept { words: review.span(hint.first, hint.last()) }]
  }

  claim signs_in(@text) == signs_in(old @text)
  claim review.hints.has(hint) or identical(self, old self)

  if not review.hints.has(hint) { return }
  match answer {
    :join => {
      proof hint_keeps_signs(review.tokens, hint)
      proof cuts_at_tokens(review.tokens, hint.first, hint.last())
      @apply(review, [Mend { first: hint.first, last: hint.last(), replacement: hint.joined }])
      @doubted.append(newly_offered(review, @review(lexicon), hint))
    }
    :keep_apart => @kept.push(Kept { words: review.span(hint.first, hint.last()) })
  }
}

// The spaces of the offers that joining a hint has brought or changed, less those that were certain
// already. The list can't read "NDT-rapport" as a noun, so a "test" after it looks like a command.
fn newly_offered(before: Review, after: Review, joined: Hint) -> List<Span> {
  var spaces = List<Span>()
  for finding in after.findings {
    for gap in finding.first + 1..finding.last by 2 {
      // The hint's three tokens have become one.
      was_at = if gap < joined.first { gap } else { gap + 2 }
      next = before.findings.partition_point(earlier => earlier.last < was_at)
      is_as_before = before.findings.get(next) is some(earlier)
        and earlier.first < was_at
        and (not earlier.is_question() or earlier.offer == finding.offer)
      if not is_as_before { spaces.push(after.span(gap, gap)) }
    }
  }

  spaces
}

pub fn Draft.mend_all(edit self, review: Review) {
  proved require review.is_of(@text, @kept)
  claim @text.bytes == spliced(review.tokens, review.certain_joins())
  claim signs_in(@text) == signs_in(old @text)

  @apply(review, review.certain_mends())
}

fn Draft.apply(edit self, review: Review, mends: [Mend]) {
  proved require are_in_order(review.tokens, mends)
  proved require every mend in mends { mend.keeps_signs(review.tokens) }
  claim @text.bytes == spliced(review.tokens, mends)
  claim signs_in(@text) == signs_in(spelled_by(review.tokens))

  @text = mended(review.tokens, mends)

  // Going backward, each change still has the position that it had in the review. A mend may take
  // in the first or last word of an answer, and the answer then holds for the longer word.
  for mend in reverse mends {
    change = Change { span: review.span(mend.first, mend.last), size: mend.replacement.size }
    for edit place in @kept {
      place.words = place.words.stretched(change.span, mend.replacement)
    }

    @doubted = @doubted.filter_map(span => span.after(change))
  }
}
