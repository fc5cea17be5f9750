// Stretches of a text, and how they move when the text changes.
import json { Json }

// The positions are in bytes, and `end` isn't included.
pub data Span { start: Int, end: Int }

pub Span is Json

// A span was replaced by `size` new bytes.
pub data Change { span: Span, size: Int }

// The smallest change that turns one text into the other.
pub fn Change.between(before: Str, after: Str) -> Change {
  start = before.common_prefix(after).size
  tail = before[start..].common_suffix(after[start..]).size
  Change { span: Span { start, end: before.size - tail }, size: after.size - tail - start }
}

// Where the span is afterward. It's none if the change reached into it.
pub fn Span.after(self, change: Change) -> Span? {
  if @end <= change.span.start { return self }
  if @start < change.span.end { return none }
  shift = change.size - (change.span.end - change.span.start)
  Span { start: @start + shift, end: @end + shift }
}
