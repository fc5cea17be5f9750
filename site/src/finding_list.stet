// The list of what was found, with a card for each finding and then each hint.
import icons { Icon }
import ./desk
import ./draft { Answer }
import ./entry_dialog { add_guessed }
import ./findings { Finding }
import ./hints { Hint, HintWord }
import ./joining { Rule }
import ./offers { Choice }
import ./word_list

pub view FindingList() {
  live findings = desk.review.findings
  live hints = desk.review.hints
  live questions = @findings.count(finding => finding.is_question())
  live certain = @findings.size - @questions

  <header>
    <div>
      <h2>"To mend"</h2>
      <p role="status">{tally(@certain, @questions, @hints.size)}</p>
    </div>
    <button
      class="primary"
      data-tip="Joins all but the questions and hints"
      data-tip-keys="Ctrl+Enter"
      disabled={@certain == 0}
      on.click={desk.mend_all()}
    >
      <Icon name={icons.combine}/>
      "Mend all"
    </button>
  </header>
  <div id="cards" class="cards" tabindex="-1">
    // Keyed by position, the focus stays on "Join" while the findings move up one by one.
    for i in 0..@findings.size + @hints.size key i row_height 90 {
      if @findings.get(i) is some(finding) {
        <Card finding={finding} is_current={desk.current_card == i}/>
      } else if @hints.get(i - @findings.size) is some(hint) {
        <HintCard hint={hint} is_current={desk.current_card == i}/>
      }
    }
    if @findings.is_empty() and @hints.is_empty() { <NothingFound/> }
  </div>
  if not desk.draft.kept.is_empty() {
    <footer>
      "You kept {desk.draft.kept.size.with_noun("place", "places")} apart. "
      <button class="link" on.click={desk.ask_again()}>"Ask again"</button>
    </footer>
  }
}

fn tally(certain: Int, questions: Int, hints: Int) -> Text {
  var counts = List<Text>()
  if certain > 0 { counts.push("{certain} to join") }
  if questions > 0 {
    counts.push("{questions.with_noun("question", "questions")} for you")
  }

  if hints > 0 { counts.push(hints.with_noun("hint", "hints")) }
  if counts.is_empty() { "Nothing left" } else { counts.join(", ") }
}

view NothingFound() {
  <div class="nothing">
    if desk.draft.text.is_blank() {
      <Icon name={icons.pen_line}/>
      <p>"Words that belong together will show up here as you write."</p>
    } else {
      <Icon name={icons.circle_check}/>
      <p>"No split compounds found."</p>
      <small>"The page only knows the stems in its word list, and you can add more."</small>
    }
  </div>
}

view Card(finding: Finding, is_current: Bool) {
  live written = desk.review.written(finding)

  fn answer(given: Answer, click: PointerEvent) {
    if is_first_click(click) { desk.answer(finding, given) }
  }

  <Frame first={finding.first} class.current={is_current} class.asks={finding.is_question()}>
    joined = finding.offer.joined
    if finding.offer.apart is some(apart) {
      <h3>"Which do you mean by " <span lang="nb">"“{@written}”"</span> "?"</h3>
      <LineLink first={finding.first}/>
      <div class="choices">
        <ChoiceButton label="Apart" choice={apart} on.click={answer(:keep_apart, event)}/>
        <ChoiceButton label="Joined" choice={joined} on.click={answer(:join, event)}/>
      </div>
      <Cautions rules={finding.offer.rules}/>
    } else {
      <h3 lang="nb"><del>{@written}</del> " " <ins>{joined.text}</ins></h3>
      <LineLink first={finding.first}/>
      <p>
        <span class="meaning">{joined.meaning}</span>
        <small class="why">{reasons(finding.offer.rules)}</small>
      </p>
      <JoinOrLeave written={@written} on.answer={desk.answer(finding, value)}/>
    }
  </Frame>
}

view HintCard(hint: Hint, is_current: Bool) {
  live written = "{hint.left.text} {hint.right.text}"

  <Frame first={hint.first} class="hint" class.current={is_current}>
    <h3 lang="nb"><del>{@written}</del> " " <b>{hint.joined}</b></h3>
    <LineLink first={hint.first}/>
    <Cautions rules={hint.rules}/>
    <ul><WordRow word={hint.left}/><WordRow word={hint.right}/></ul>
    <JoinOrLeave written={@written} on.answer={desk.answer_hint(hint, value)}/>
  </Frame>
}

// A question or a hint gives no reasons, but it says where the joined form goes against the list.
view Cautions(rules: [Rule]) {
  unexpected = rules.filter(rule => rule is :unexpected_s(_))

  if not unexpected.is_empty() { <small class="why caution">{reasons(unexpected)}</small> }
}

view WordRow(word: HintWord) {
  <li>
    match word.sense {
      :listed(meaning) => <span><i lang="nb">{word.text}</i> ": {meaning}"</span>
      :unlisted(guess) => {
        <span><i lang="nb">{word.text}</i> " is unknown"</span>
        <div class="learn">
          <button
            class="link"
            aria-label="Add {word.text}"
            data-tip="Add it to the word list"
            on.click={add_guessed(guess)}
          >
            "Add"
          </button>
          <button
            class="link"
            aria-label="Ignore {word.text}"
            data-tip="Give it no hints, until it’s removed on the Word list tab"
            on.click={if is_first_click(event) { word_list.ignore([word.text]) }}
          >
            "Ignore"
          </button>
        </div>
      }
    }
  </li>
}

// A card lights up the words that begin at the token `first`.
view Frame(first: Int, children: view(), ...article) {
  <article
    class="finding"
    on.pointerenter={desk.put_spotlight(first)}
    on.pointerleave={desk.put_spotlight(none)}
    on.focusin={desk.put_spotlight(first)}
    on.focusout={desk.put_spotlight(none)}
    ...
  >
    children()
  </article>
}

view JoinOrLeave(written: Str, on.answer: Answer) {
  <div class="actions">
    <button
      class="small ghost"
      aria-label="Leave {written}"
      on.click={if is_first_click(event) { on.answer(:keep_apart) }}
    >
      "Leave"
    </button>
    <button
      class="small"
      aria-label="Join {written}"
      on.click={if is_first_click(event) { on.answer(:join) }}
    >
      "Join"
    </button>
  </div>
}

// The second click of a double click would land on the card that has taken this one's place.
fn is_first_click(click: PointerEvent) -> Bool { click.click_count < 2 }

view LineLink(first: Int) {
  fn show_in_text() {
    desk.put_spotlight(first)
    Window.scroll_into_view("lit")
  }

  <button class="link line" on.click={show_in_text()}>"Line {desk.review.line_of(first)}"</button>
}

view ChoiceButton(label: Str, choice: Choice, ...button) {
  <button class="choice" aria-label="{choice.text}: {choice.meaning}" ...>
    <small>{label}</small>
    <b lang="nb">{choice.text}</b>
    <span>{choice.meaning}</span>
  </button>
}

fn reasons(rules: [Rule]) -> Text {
  if rules.is_empty() { "One thing, so one word." } else { rules.map(reason).join(" ") }
}

fn reason(rule: Rule) -> Text {
  match rule {
    :link(stem, letter) => "“{stem}” links with {letter}."
    :no_link(stem) => "“{stem}” takes no linking letter."
    :unexpected_s(stem) => "The list doesn’t expect an s after “{stem}”, but yours is kept."
    :hyphen(abbreviation) => "{abbreviation} is an abbreviation, so it takes a hyphen."
    :three_consonants(letter) => "Three {letter}’s in a row become two."
    :shared_ending(head) => "The hyphen stands for the shared “{head}”."
  }
}
