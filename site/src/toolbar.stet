// The buttons above the text.
import icons { Icon }
import widgets/menus
import widgets/toasts
import ./desk
import ./examples { Example }

pub view Toolbar() {
  <div class="toolbar">
    <button
      class="ghost icon"
      aria-label="Undo"
      data-tip="Undo"
      disabled={not desk.can_undo}
      on.click={desk.step(:back)}
    >
      <Icon name={icons.undo_2}/>
    </button>
    <button
      class="ghost icon"
      aria-label="Redo"
      data-tip="Redo"
      disabled={not desk.can_redo}
      on.click={desk.step(:forward)}
    >
      <Icon name={icons.redo_2}/>
    </button>
    <menus.Menu class="ghost">
      view label() { "Examples" <Icon name={icons.chevron_down}/> }
      for example in Example.all {
        <menus.MenuItem on.click={desk.replace_text(example.text)}>{example.title}</menus.MenuItem>
      }
    </menus.Menu>
    <button class="ghost end" disabled={desk.draft.text.is_empty()} on.click={clear_text()}>
      "Clear"
    </button>
    <button disabled={desk.draft.text.is_empty()} on.click={copy_text()}>
      <Icon name={icons.clipboard_copy}/>"Copy"
    </button>
  </div>
}

fn clear_text() {
  desk.replace_text("")
  Window.focus("text")
}

action copy_text() {
  skip if running

  open = desk.review.findings.size + desk.review.hints.size
  if not await Clipboard.write(desk.draft.text) {
    toasts.show(
      "This browser wouldn’t copy the text. Select it and copy it yourself.",
      kind: :error,
    )
  } else if open > 0 {
    toasts.show(
      "Copied, with {open.with_noun("place", "places")} still to look at.",
      kind: :warning,
    )
  } else {
    toasts.show("Copied.", kind: :success)
  }
}
