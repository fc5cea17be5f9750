// Explains the word at the caret, which is how a keyboard or a finger gets what hovering gives.
import ./breakdown { Breakdown }
import ./desk
import ./entries { fold }
import ./entry_dialog { add_entry }
import ./lookup { Lookup, look_up, showpiece, word_at }
import ./word_list

pub view Bench() {
  live token = if desk.caret is some(caret) {
    word_at(desk.review, caret)
  } else {
    showpiece(desk.marks)
  }

  live found = if @token is some(at) { look_up(word_list.lexicon, desk.review, at) } else { none }

  <header>
    <h2>"Piece by piece"</h2>
    <p>"Point at a long word, or put the cursor in any word."</p>
  </header>
  <div class="work">
    if @found is some(words) {
      <Breakdown found={words}/>
      if first_unknown(words) is some(letters) {
        <button class="small" on.click={add_entry(spelling: letters)}>
          "Add “{letters}” to the word list"
        </button>
      }
    } else {
      <p>"There’s no word to take apart yet."</p>
    }
  </div>
}

fn first_unknown(found: Lookup) -> Text? {
  parts = found.compounds.flat_map(compound => compound.parts)
  fold((try parts.first_where(part => part.role == :unknown)).text)
}
