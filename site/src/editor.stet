// The text field. It's an ordinary textarea with a clear background, over a copy of its text that
// carries the marks, so typing, selecting and screen readers are all the browser's own.
import ./desk
import ./marks { marks_of }
import ./word_list

pub view Editor() {
  live shown = marks_of(word_list.lexicon, desk.review)

  <div class="paper">
    <div class="sheet">
      <div class="marks" aria-hidden="true">
        for i, mark in @shown key i { <span class="mark-{mark.kind.name}" class.lit={desk.spotlight == mark.token}>{mark.text}</span> }

        // Without this, a last line that's empty would have no height.
        "\n"
      </div>
      <textarea
        id="text"
        aria-label="Norwegian text"
        lang="nb"
        spellcheck="false"
        autocapitalize="off"
        placeholder="Write or paste Norwegian here. Try “sikkerhets ventil”."
        value={desk.draft.text}
        on.input={desk.retype(value)}
      ></textarea>
    </div>
  </div>
  <ul class="legend" aria-label="What the marks mean">
    <li><span class="mark-split">"wrongly apart"</span></li>
    <li><span class="mark-question">"two meanings"</span></li>
    <li><span class="mark-compound">"compound"</span></li>
    <li><span class="mark-tag">"tag, never changed"</span></li>
  </ul>
}
