// The screen where the word list is read and edited.
import fields
import icons { Icon }
import extra/data_table { DataTable }
import widgets/toasts
import ./entries { Entry }
import ./entry_dialog { add_entry, change_entry }
import ./ignored_words { IgnoredWords }
import ./list_files { ListFiles }
import ./word_list

// An entry in the words that the table shows, since those are what it searches and sorts.
data Row { word: Text, meaning: Text, kind: Text, link: Text, entry: Entry }

Row is fields.Fields

fn row_for(entry: Entry) -> Row {
  Row {
    word: if entry.kind == :ending { "-{entry.spelling}" } else { entry.spelling },
    meaning: entry.meaning,
    kind: entry.kind.label,
    link: if entry.link == :bare { "" } else { entry.link.label },
    entry,
  }
}

pub view ListScreen() {
  live columns = [
    data_table.column("word", "Norwegian"),
    data_table.column("meaning", "English"),
    data_table.column("kind", "Kind", filter: true, searchable: false),
    data_table.column("link", "Linking letter", searchable: false),
    data_table.actions_column("Change or remove", width: 96),
  ]
  live table = data_table.table(
    word_list.all.map(row_for),
    row => row.entry.id(),
    @columns,
    default_sort: "word",
  )

  <header>
    <hgroup>
      <h2>"Word list"</h2>
      <p>
        "The page finds and explains compounds from these {word_list.all.size} stems and endings. Your changes are kept in this browser."
      </p>
    </hgroup>
    <button class="primary" on.click={add_entry()}><Icon name={icons.plus}/>"Add a word"</button>
  </header>
  <DataTable
    table={@table}
    label="Stems and endings"
    empty="The list is empty, so nothing will be found."
  >
    view cell(row, field) {
      match field {
        "word" => <b lang="nb">{row.word}</b>
        "link" => if row.link != "" { <span class="joint">{row.link}</span> }
        "actions" => <RowButtons row={row}/>
        else => "{@table.cell_text(row, field)}"
      }
    }
  </DataTable>
  <IgnoredWords/>
  <ListFiles/>
}

view RowButtons(row: Row) {
  live name = "{row.word} ({row.entry.kind.name})"

  <span class="buttons">
    <button
      class="ghost icon small"
      aria-label="Change {@name}"
      data-tip="Change"
      on.click={change_entry(row.entry)}
    >
      <Icon name={icons.pencil}/>
    </button>
    <button
      class="ghost icon small"
      aria-label="Remove {@name}"
      data-tip="Remove"
      on.click={if event.click_count < 2 { remove(row.entry) }}
    >
      <Icon name={icons.trash_2}/>
    </button>
  </span>
}

action remove(entry: Entry) {
  overlap if running

  word_list.remove(entry.id())
  is_undone = await toasts.show_with_button("Removed “{entry.spelling}”.", "Put it back")
  if is_undone and not word_list.has(entry.id()) { word_list.save(entry) }
}
