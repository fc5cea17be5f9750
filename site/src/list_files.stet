// Sharing the word list as a text file, and going back to the starter list.
import browser
import icons { Icon }
import uploads
import widgets/dialog
import widgets/toasts
import ./entries { Entry, read_file, replaces_own, write_list }
import ./word_list

// A question names only this many words, so that it fits on the screen.
const most_named = 8

pub view ListFiles() {
  <div class="row">
    <button class="ghost" on.click={download()}>
      <Icon name={icons.download}/>
      "Download the list"
    </button>
    <uploads.FileButton
      class="ghost"
      accept=".txt,text/plain"
      on.files={for file in value { add_from(file) }}
    >
      <Icon name={icons.upload}/>
      "Add from a file"
    </uploads.FileButton>
    <button class="ghost end" disabled={word_list.is_starter} on.click={ask_to_restore()}>
      "Restore the starter list"
    </button>
  </div>
}

fn download() {
  text = write_list(word_list.all, ignored: word_list.ignored)
  Files.download(File([text], "ordsveis-words.txt"))
}

action add_from(file: File) {
  queue if running

  text = await Files.read_text(file) else {
    toasts.show("That file isn’t UTF-8 text, so nothing was added.", kind: :error)
    return
  }

  added = read_file(text) catch bad {
    toasts.show("Nothing was added. Line {bad.number}: {bad.message}", kind: :error, duration: 0s)
    return
  }

  changed = added.entries.filter(entry => not word_list.all.has(entry))
  clashing = changed.filter(entry => replaces_own(word_list.all, entry))
  var count = changed.size - clashing.size
  if not clashing.is_empty() and await may_replace(clashing) {
    word_list.overwrite(clashing)
    count += clashing.size
  }

  word_list.merge(changed)
  ignored = added.ignored.filter(word => not word_list.ignored.has(word))
  word_list.ignore(ignored)
  also = if ignored.is_empty() {
    ""
  } else {
    " Ignoring {ignored.size.with_noun("more word", "more words")}."
  }

  toasts.show("Added or changed {count.with_noun("word", "words")}.{also}", kind: :success)
}

fn may_replace(clashing: [Entry]) -> Bool {
  named = clashing[..min(clashing.size, most_named)].map(entry => "“{entry.spelling}”").join(", ")
  more = if clashing.size > most_named { " and {clashing.size - most_named} more" } else { "" }
  await dialog.confirm(
    "Replace {clashing.size.with_noun("word", "words")} that you added or changed?",
    detail: "The file has its own version of {named}{more}. Its other words are added either way.",
    accept: "Replace",
    decline: "Keep mine",
    is_destructive: true,
  )
}

action ask_to_restore() {
  skip if running

  detail =
    "The words that you added, changed or ignored will be lost, unless you download the list first."
  if await dialog.confirm(
    "Restore the starter list?",
    detail: detail,
    accept: "Restore",
    is_destructive: true,
  ) {
    word_list.restore_starter()
  }
}
