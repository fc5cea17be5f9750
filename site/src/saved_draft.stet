// A draft as it's saved in the browser. There a kept place is only a span, and one that refuses a
// hyphen takes in the comma after its words. No other place ends in a comma.
import json { Json }
import ./draft { Draft }
import ./kept { Kept }
import ./spans { Span }

pub data SavedDraft { text: Text = "", kept: List<Span> = [], doubted: List<Span> = [] }

pub SavedDraft is Json

pub fn SavedDraft.of(draft: Draft) -> SavedDraft {
  SavedDraft { text: draft.text, kept: draft.kept.map(saved_span), doubted: draft.doubted }
}

pub fn SavedDraft.opened(self) -> Draft {
  Draft { text: @text, kept: @kept.map(span => opened_place(span, @text)), doubted: @doubted }
}

fn saved_span(place: Kept) -> Span {
  if place.refuses_hyphen { Span { ..place.words, end: place.words.end + 1 } } else { place.words }
}

fn opened_place(span: Span, text: Str) -> Kept {
  claim saved_span(result) == span

  if span.start < span.end and text.get(span.end - 1) == some(',') {
    Kept { words: Span { ..span, end: span.end - 1 }, refuses_hyphen: true }
  } else {
    Kept { words: span }
  }
}
