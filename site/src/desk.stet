// The text that's being worked on. It's saved in the browser at every change.
import storage
import ./draft { Draft }
import ./examples { Example }
import ./review { Review }
import ./word_list

live saved = storage.slot("draft", Draft { text: Example.work_order.text })

pub live draft = @saved.value
pub live review = Review(word_list.lexicon, @draft.text, kept: @draft.kept)

pub fn retype(text: Str) { @saved.change(it => it.retype(text)) }
