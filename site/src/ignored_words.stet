// The words that get no hints, on the word list's screen.
import icons { Icon }
import ./word_list

pub view IgnoredWords() {
  <section aria-label="Ignored words">
    <h3>"Ignored words"</h3>
    if word_list.ignored.is_empty() {
      <p>"There are none. Pick Ignore on a hint, and its word gets no more."</p>
    } else {
      <p>"These get no hints. Remove one to get its hints back."</p>
      <ul class="ignored">
        for word in word_list.ignored.sorted() {
          <li>
            <span lang="nb">{word}</span>
            <button
              class="ghost icon small"
              aria-label="Remove {word} (ignored)"
              data-tip="Remove"
              on.click={if event.click_count < 2 { word_list.stop_ignoring(word) }}
            >
              <Icon name={icons.x}/>
            </button>
          </li>
        }
      </ul>
    }
  </section>
}
