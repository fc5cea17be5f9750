// The text field. It's an ordinary textarea with a clear background, over a copy of its text that
// carries the marks, so typing, selecting and screen readers are all the browser's own.
import browser
import widgets/floating
import widgets/shortcuts
import ./breakdown { Breakdown }
import ./desk
import ./lookup { look_up }
import ./spans { Span }
import ./word_list

pub view Editor() {
  // The first token of the mark that the pointer is on.
  var pointed_at: Int? = none

  // What was selected as an edit began. Comparing the texts can't show that words replaced
  // themselves.
  var selected: Span? = none

  <div class="paper">
    <div class="sheet">
      <div class="marks" aria-hidden="true">
        for i, mark in desk.marks key i {
          <span
            class="mark-{mark.kind.name}"
            id={if desk.spotlight == mark.token { "lit" } else { none }}
            data-token={if mark.inner.is_empty() { mark.token } else { none }}
          >
            if mark.inner.is_empty() { {mark.text} }
            for inner in mark.inner key inner.token {
              <span class="mark-{inner.kind.name}" data-token={inner.token}>{inner.text}</span>
            }
          </span>
        }

        // Without this, a last line that's empty would have no height.
        "\n"
      </div>
      <textarea
        id="text"
        aria-label="Norwegian text"
        lang="nb"
        spellcheck="false"
        autocapitalize="off"
        placeholder="Write or paste Norwegian here. Try “sikkerhets ventil”."
        value={desk.draft.text}
        on.paste={@selected = selection_in(event)}
        on.beforeinput={@selected = selection_in(event)}
        on.input={
          desk.retype(value, selection_in(event)?.end, @selected)
          @selected = none
          note_caret()
          @pointed_at = none
        }
        on.mouseup={
          note_caret()
          reveal_card()
        }
        on.keyup={note_caret()}
        on.keydown={
          @pointed_at = none
          undo_by_key(event)
        }
        on.pointermove={if not event.touch { @pointed_at = mark_under(event) }}
        on.pointerleave={@pointed_at = none}
        on.wheel={@pointed_at = none}
      ></textarea>
    </div>
  </div>
  if @pointed_at is some(token) { <WordCard key={token} token={token}/> }
  <ul class="legend" aria-label="What the marks mean">
    <li><span class="mark-split">"wrongly apart"</span></li>
    <li><span class="mark-question">"two meanings"</span></li>
    <li><span class="mark-hint">"hint, has an unknown word"</span></li>
    <li><span class="mark-compound">"compound"</span></li>
    <li><span class="mark-tag">"tag, never changed"</span></li>
  </ul>
}

view WordCard(token: Int) {
  live found = look_up(word_list.lexicon, desk.review, token)

  if @found is some(words) {
    <floating.Panel
      id="word-card"
      anchor={:element(".marks [data-token='{token}']")}
      popup_class="word-card"
    >
      <Breakdown found={words}/>
    </floating.Panel>
  }
}

// The textarea covers the marks and gets all the pointer's events, so this looks through it.
fn mark_under(pointer: PointerEvent) -> Int? {
  stack = document.elements_from_point(pointer.client_x, pointer.client_y)
  mark = try stack.first_where(element => element.matches("[data-token]:not(.mark-plain)"))
  (try mark.get_attribute("data-token")).to_int()
}

fn selection_in(edit_event: TextEvent) -> Span? {
  edit_event.selection.map(((start, end)) => Span { start, end })
}

fn note_caret() {
  field = document.get_element_by_id("text")?.as<HTMLTextAreaElement>() else return
  desk.put_caret(String.slice(field.value, 0, field.selection_start).size)
}

// The browser's own history knows nothing of the mends, so the page's takes its keys.
fn undo_by_key(press: KeyEvent) {
  direction: desk.Direction = match shortcuts.keys_of(press) {
    some("mod+z") => :back
    some("mod+shift+z" | "mod+y") => :forward
    else => return
  }

  press.prevent_default()
  if desk.step(direction) is some(text_before) { Window.place_caret("text", text_before) }
}

// On a narrow screen the list is below the text, and scrolling to it would take the text away.
fn reveal_card() {
  position = desk.current_card else return
  if Window.matches_media("(width >= 56rem)") { Window.reveal_row("cards", "{position}") }
}
