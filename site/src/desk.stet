// The text that's being worked on. It's saved in the browser at every change.
import storage
import ./draft { Answer, Draft }
import ./examples { Example }
import ./marks { marks_of }
import ./review { Finding, Review }
import ./word_list

live saved = storage.slot("draft", Draft { text: Example.work_order.text })

pub live draft = @saved.value
pub live review = Review(word_list.lexicon, @draft.text, kept: @draft.kept)
pub live marks = marks_of(word_list.lexicon, @review)

// Where the writer is in the text, in bytes. It's none until they've put the caret somewhere.
pub var caret: Int? = none

// The first token of the finding whose card the pointer or the focus is on.
pub var spotlight: Int? = none

pub fn put_caret(at: Int) { @caret = at }

pub fn put_spotlight(token: Int?) { @spotlight = token }

pub fn retype(text: Str) { change(it => it.retype(text)) }

pub fn answer(finding: Finding, given: Answer) {
  start = @review.tokens.get(finding.first)?.start
  change(it => it.answer(@review, finding, given))
  @caret = start
}

pub fn mend_all() { change(it => it.mend_all(@review)) }

pub fn ask_again() { change(it => it.kept.clear()) }

fn change(make: fn(edit Draft)) {
  var next = copy @draft
  make(edit next)
  @saved.set(next)
  (@caret, @spotlight) = (none, none)
}
