// Stretches of a text, and how they move when the text changes.
import json { Json }

// The positions are in bytes, and `end` isn't included.
pub data Span { start: Int, end: Int }

pub Span is Json

pub fn Span.has(self, at: Int) -> Bool { @start <= at < @end }

// A span was replaced by `size` new bytes.
pub data Change { span: Span, size: Int }

// Whether the two texts are the same on each side of the change.
pub spec fn Change.turns(self, before: [u8], after: [u8]) -> Bool {
  0 <= @span.start <= @span.end <= before.size
    and @size >= 0
    and @span.start + @size <= after.size
    and before[..@span.start] == after[..@span.start]
    and before[@span.end..] == after[@span.start + @size..]
}

// What's in the span, or none if the text has no such place.
pub spec fn Span.of(self, text: [u8]) -> [u8]? {
  if 0 <= @start <= @end <= text.size { text[@start..@end] } else { none }
}

// The smallest change that turns one text into the other.
pub fn Change.between(before: Str, after: Str) -> Change {
  claim result.turns(before, after)

  start = before.common_prefix(after).size
  tail = before[start..].common_suffix(after[start..]).size
  Change { span: Span { start, end: before.size - tail }, size: after.size - tail - start }
}

// The same, for a change that's known to end at the caret. Where letters repeat, there are several
// places where it could otherwise have been.
pub fn Change.up_to(caret: Int, before: Str, after: Str) -> Change {
  claim result.turns(before, after)

  if after.slice(caret, after.size) is some(rest) and before.strip_suffix(rest) is some(front) {
    return Change.between(front, after[..caret])
  }

  Change.between(before, after)
}

// The change that wrote over all of a selection, however little the texts differ. It's none if
// nothing was selected, or if the change was somewhere else, as it is when text is dropped.
pub fn Change.over(selected: Span?, before: Str, after: Str) -> Change? {
  claim if result is some(change) { change.turns(before, after) and selected == change.span }
  claim if selected is some(replaced) and before.slice(replaced.start, replaced.end) is some(gone) {
    gone.is_empty()
      or result is not none
      or every size in 0..=after.size { not Change { span: replaced, size }.turns(before, after) }
  }

  span = try selected
  if span.end <= span.start { return none }
  rest = try after.strip_prefix(try before.slice(0, span.start))
  new = try rest.strip_suffix(try before.slice(span.end, before.size))
  Change { span, size: new.size }
}

// Where the span is afterward. It's none if the change reached into it.
pub fn Span.after(self, change: Change) -> Span? {
  if @end <= change.span.start { return self }
  if @start < change.span.end { return none }
  Span { start: @start + change.growth(), end: @end + change.growth() }
}

// Where the span is once other words have been rewritten as `new`. If it shared their first or last
// word, it takes in what that word has become, but none of the new spaces.
pub fn Span.stretched(self, rewritten: Span, new: Str) -> Span {
  change = Change { span: rewritten, size: new.size }
  if @after(change) is some(moved) { return moved }
  if @start < rewritten.start {
    Span { start: @start, end: rewritten.start + new.cut(' ').0.size }
  } else {
    last_word = new.cut_last(' ').1 else new
    Span {
      start: rewritten.start + new.size - last_word.size,
      end: max(@end, rewritten.end) + change.growth(),
    }
  }
}

// How many bytes it removes and adds, in all.
pub fn Change.bytes_touched(self) -> Int { @size + (@span.end - @span.start) }

fn Change.growth(self) -> Int { @size - (@span.end - @span.start) }
