// The list of what was found, with a card for each finding.
import icons { Icon }
import ./desk
import ./draft { Answer }
import ./joining { Rule }
import ./offers { Choice }
import ./review { Finding }

pub view FindingList() {
  live findings = desk.review.findings
  live questions = @findings.count(finding => finding.is_question())
  live certain = @findings.size - @questions

  <header>
    <div>
      <h2>"To mend"</h2>
      <p role="status">{tally(@certain, @questions)}</p>
    </div>
    <button
      class="primary"
      data-tip="Joins all but the questions"
      data-tip-keys="Ctrl+Enter"
      disabled={@certain == 0}
      on.click={desk.mend_all()}
    >
      <Icon name={icons.combine}/>
      "Mend all"
    </button>
  </header>
  <div id="cards" class="cards" tabindex="-1">
    // Keyed by position, the focus stays on "Join" while the findings move up one by one.
    for i, finding in @findings key i row_height 90 {
      <Card finding={finding} is_current={desk.current_finding == i}/>
    }
    if @findings.is_empty() { <NothingFound/> }
  </div>
  if not desk.draft.kept.is_empty() {
    <footer>
      "You kept {desk.draft.kept.size.with_noun("place", "places")} apart. "
      <button class="link" on.click={desk.ask_again()}>"Ask again"</button>
    </footer>
  }
}

fn tally(certain: Int, questions: Int) -> Text {
  asked = "{questions.with_noun("question", "questions")} for you"
  if questions == 0 {
    return if certain == 0 { "Nothing left" } else { "{certain} to join" }
  }

  if certain == 0 { asked } else { "{certain} to join, {asked}" }
}

view NothingFound() {
  <div class="nothing">
    if desk.draft.text.is_blank() {
      <Icon name={icons.pen_line}/>
      <p>"Words that belong together will show up here as you write."</p>
    } else {
      <Icon name={icons.circle_check}/>
      <p>"No split compounds found."</p>
      <small>"The page only knows the stems in its word list, and you can add more."</small>
    }
  </div>
}

view Card(finding: Finding, is_current: Bool) {
  live written = desk.review.written(finding)

  // The second click of a double click would land on the card that has taken this one's place.
  fn answer(given: Answer, click: PointerEvent) {
    if click.click_count < 2 { desk.answer(finding, given) }
  }

  <article
    class="finding"
    class.current={is_current}
    class.asks={finding.is_question()}
    on.pointerenter={desk.put_spotlight(finding.first)}
    on.pointerleave={desk.put_spotlight(none)}
    on.focusin={desk.put_spotlight(finding.first)}
    on.focusout={desk.put_spotlight(none)}
  >
    joined = finding.offer.joined
    if finding.offer.apart is some(apart) {
      <h3>"Which do you mean by " <span lang="nb">"“{@written}”"</span> "?"</h3>
      <LineLink finding={finding}/>
      <div class="choices">
        <ChoiceButton label="Apart" choice={apart} on.click={answer(:keep_apart, event)}/>
        <ChoiceButton label="Joined" choice={joined} on.click={answer(:join, event)}/>
      </div>
    } else {
      <h3 lang="nb"><del>{@written}</del> " " <ins>{joined.text}</ins></h3>
      <LineLink finding={finding}/>
      <p>
        <span class="meaning">{joined.meaning}</span>
        <small class="why">{reasons(finding.offer.rules)}</small>
      </p>
      <div class="actions">
        <button
          class="small ghost"
          aria-label="Leave {@written}"
          on.click={answer(:keep_apart, event)}
        >
          "Leave"
        </button>
        <button class="small" aria-label="Join {@written}" on.click={answer(:join, event)}>
          "Join"
        </button>
      </div>
    }
  </article>
}

view LineLink(finding: Finding) {
  fn show_in_text() {
    desk.put_spotlight(finding.first)
    Window.scroll_into_view("lit")
  }

  <button class="link line" on.click={show_in_text()}>"Line {desk.review.line_of(finding)}"</button>
}

view ChoiceButton(label: Str, choice: Choice, ...button) {
  <button class="choice" aria-label="{choice.text}: {choice.meaning}" ...>
    <small>{label}</small>
    <b lang="nb">{choice.text}</b>
    <span>{choice.meaning}</span>
  </button>
}

fn reasons(rules: [Rule]) -> Text {
  if rules.is_empty() { "One thing, so one word." } else { rules.map(reason).join(" ") }
}

fn reason(rule: Rule) -> Text {
  match rule {
    :link(stem, letter) => "“{stem}” links with {letter}."
    :no_link(stem) => "“{stem}” takes no linking letter."
    :hyphen(abbreviation) => "{abbreviation} is an abbreviation, so it takes a hyphen."
    :three_consonants(letter) => "Three {letter}’s in a row become two."
    :shared_ending(head) => "The hyphen stands for the shared “{head}”."
  }
}
