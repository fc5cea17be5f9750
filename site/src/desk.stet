// The text that's being worked on. It's saved in the browser at every change.
import storage
import ./draft { Answer, Draft }
import ./examples { Example }
import ./review { Finding, Review }
import ./word_list

live saved = storage.slot("draft", Draft { text: Example.work_order.text })

pub live draft = @saved.value
pub live review = Review(word_list.lexicon, @draft.text, kept: @draft.kept)

// The first token of the finding whose card the pointer or the focus is on.
pub var spotlight: Int? = none

pub fn put_spotlight(token: Int?) { @spotlight = token }

pub fn retype(text: Str) { change(it => it.retype(text)) }

pub fn answer(finding: Finding, given: Answer) { change(it => it.answer(@review, finding, given)) }

pub fn mend_all() { change(it => it.mend_all(@review)) }

pub fn ask_again() { change(it => it.kept.clear()) }

fn change(make: fn(edit Draft)) {
  var next = copy @draft
  make(edit next)
  @saved.set(next)
  @spotlight = none
}
