// The text that's being worked on. It's saved in the browser at every change.
import storage
import extra/undo
import ./draft { Answer, Draft }
import ./examples { Example }
import ./findings { Finding }
import ./hints { Hint }
import ./marks { marks_of }
import ./saved_draft { SavedDraft }
import ./spans { Change, Span }
import ./word_list

pub type Direction = back | forward

// Typing is undone in bursts, and a pause this long ends one.
const typing_pause = 1s

live saved = storage.slot(
  "draft",
  SavedDraft { text: Example.work_order.text },
  on.outside_change: start_over(),
)

var history = undo.History<Draft>.new(max_steps: 200)
var typed_at: Moment? = none

pub live can_undo = @history.can_undo()
pub live can_redo = @history.can_redo()

pub live draft = @saved.value.opened()
pub live review = @draft.review(word_list.lexicon, ignored: word_list.ignored)
pub live marks = marks_of(word_list.lexicon, @review)

// Where the writer is in the text, in bytes. It's none until they've put the caret somewhere.
pub var caret: Int? = none

// The position in the list of the finding or hint that the caret is in.
pub live current_card = if @caret is some(at) { @review.card_at(at) } else { none }

// The first token of the finding or hint whose card the pointer or the focus is on.
pub var spotlight: Int? = none

pub fn put_caret(at: Int) { @caret = at }

pub fn put_spotlight(token: Int?) { @spotlight = token }

pub fn retype(text: Str, caret_after: Int?, selected: Span?) {
  var next = copy @draft
  is_keystroke = next.retype(text, caret: caret_after, selected: selected) == :keystroke

  // A letter that's typed over itself may record no step, and then it can't begin a burst.
  if next == @draft { return }
  now = Clock.now()
  is_same_burst = is_keystroke and @typed_at is some(last) and now - last < typing_pause
  change(it => it = copy next, is_new_step: not is_same_burst)
  if is_keystroke { @typed_at = now }
}

pub fn replace_text(text: Str) { change(it => it = Draft { text }) }

pub fn answer(finding: Finding, given: Answer) {
  start = @review.tokens.get(finding.first)?.start
  change(it => it.answer(@review, finding, given))
  @caret = start
}

pub fn answer_hint(hint: Hint, given: Answer) {
  start = @review.tokens.get(hint.first)?.start
  change(it => it.answer_hint(word_list.lexicon, @review, hint, given))
  @caret = start
}

pub fn mend_all() { change(it => it.mend_all(@review)) }

pub fn ask_again() { change(it => it.kept.clear()) }

// Returns the text up to the end of what was changed, which is where the caret belongs.
pub fn step(direction: Direction) -> ignorable Text? {
  var next = copy @draft
  has_moved = match direction {
    :back => @history.undo(edit next)
    :forward => @history.redo(edit next)
  }

  if not has_moved { return none }

  edited = Change.between(@draft.text, next.text)
  save(next)
  next.text[..edited.span.start + edited.size]
}

fn change(make: fn(edit Draft), is_new_step: Bool = true) {
  var next = copy @draft
  make(edit next)
  if next == @draft { return }
  if is_new_step { @history.record(@draft) }
  save(next)
}

fn save(next: Draft) {
  @saved.set(SavedDraft.of(next))
  forget_places()
}

// Another tab has changed the text, and undoing here would erase its work.
fn start_over() {
  @history.clear()
  forget_places()
}

fn forget_places() { (@caret, @spotlight, @typed_at) = (none, none, none) }
