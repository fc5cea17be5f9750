// The word list that's in use. It's the starter list until someone changes it, and is then saved
// in the browser.
import json { Json }
import storage
import ./entries { Entry, put, put_ignored, starter }
import ./lexicon { Lexicon }

// The ignored words get no hints. They're in lower case, and the lexicon knows nothing of them.
data SavedList { entries: List<Entry>, ignored: List<Text> = [] }

SavedList is Json

live saved = storage.slot("word-list", SavedList { entries: starter })

pub live all = @saved.value.entries
pub live lexicon = Lexicon(@all)
pub live ignored = @saved.value.ignored
pub live is_starter = @all == starter and @ignored.is_empty()

pub fn has(id: Str) -> Bool { @all.any(entry => entry.id() == id) }

// `replaces` is the id that the entry had before it was edited.
pub fn save(entry: Entry, replaces: Text? = none) {
  @saved.change(it => {
    if replaces is some(id) and id != entry.id() { it.entries.retain(other => other.id() != id) }
    put(edit it.entries, entry)
  })
}

pub fn remove(id: Str) {
  @saved.change(it => it.entries.retain(entry => entry.id() != id))
}

pub fn merge(added: List<Entry>) { @saved.change(it => entries.merge(edit it.entries, added)) }

// Unlike `merge`, this replaces someone's own entries too.
pub fn overwrite(added: List<Entry>) {
  @saved.change(it => for entry in added { put(edit it.entries, entry) })
}

pub fn ignore(words: List<Text>) {
  @saved.change(it => for word in words { put_ignored(edit it.ignored, word) })
}

pub fn stop_ignoring(word: Str) {
  @saved.change(it => it.ignored.retain(other => other != word))
}

pub fn restore_starter() { @saved.set(SavedList { entries: starter }) }
