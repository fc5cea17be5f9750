// The form for adding an entry to the word list, or changing one.
import widgets/dialog
import widgets/toasts
import ./entries { Entry, Kind, Link }
import ./word_list

// What the form starts with. `replaces` is the id of the entry that's being changed.
data Request { start: Entry, replaces: Text? = none }

var request: Request? = none

pub fn add_entry(spelling: Str = "") {
  @request = Request { start: Entry { spelling, kind: :noun, meaning: "" } }
}

pub fn add_guessed(guess: Entry) { @request = Request { start: guess } }

pub fn change_entry(entry: Entry) { @request = Request { start: entry, replaces: entry.id() } }

pub view EntryDialog() {
  if @request is some(request) {
    title = if request.replaces is none { "Add a word" } else { "Change a word" }
    <dialog.Dialog aria-label={title} on.close={@request = none}>
      <h2>{title}</h2>
      <EntryForm start={request.start} replaces={request.replaces} on.done={@request = none}/>
    </dialog.Dialog>
  }
}

view EntryForm(start: Entry, replaces: Text?, on.done) {
  var spelling = start.spelling
  var kind = start.kind
  var link = start.link
  var meaning = start.meaning
  var problem = ""

  fn submit() {
    entry = Entry.checked(@spelling, @kind, @link, @meaning) catch refused {
      @problem = refused.message
      return
    }

    if replaces != entry.id() and word_list.has(entry.id()) {
      @problem = "The list already has “{entry.spelling}” as that kind of word."
      return
    }

    word_list.save(entry, replaces: replaces)
    toasts.show("Saved “{entry.spelling}”.", kind: :success)
    on.done()
  }

  <form on.submit={submit()} on.input={@problem = ""}>
    <label>
      "Norwegian"
      <input
        aria-label="Norwegian"
        aria-describedby="spelling-hint"
        lang="nb"
        autocapitalize="off"
        autocomplete="off"
        autofocus={start.spelling == ""}
        value={edit @spelling}
      />
      <small id="spelling-hint">"Write a noun without its ending: ventil, not ventilen."</small>
    </label>
    <label>
      "English" <input autocomplete="off" autofocus={start.spelling != ""} value={edit @meaning}/>
    </label>
    <label>
      "Kind"
      <select aria-label="Kind" aria-describedby="kind-hint" value={edit @kind}>
        for choice in Kind.all { <option value={choice.name}>{choice.label}</option> }
      </select>
      <small id="kind-hint">{@kind.hint}</small>
    </label>
    if @kind == :noun {
      <label>
        "Linking letter"
        <select aria-label="Linking letter" aria-describedby="link-hint" value={edit @link}>
          for choice in Link.all { <option value={choice.name}>{choice.label}</option> }
        </select>
        <small id="link-hint">
          "What it takes before the next piece, like the s in sikkerhetsventil."
        </small>
      </label>
    }
    if @problem != "" { <p class="alert danger" role="alert">{@problem}</p> }
    <footer>
      <button type="button" on.click={on.done()}>"Cancel"</button>
      <button class="primary">"Save"</button>
    </footer>
  </form>
}
