import widgets/dialog
import widgets/shortcuts
import widgets/tabs
import widgets/toasts
import widgets/tooltips
import ./bench { Bench }
import ./desk
import ./editor { Editor }
import ./entry_dialog { EntryDialog }
import ./finding_list { FindingList }
import ./list_screen { ListScreen }
import ./toolbar { Toolbar }
import ./word_list

// Someone's own words are only thrown away after they've said so.
claim before word_list.restore_starter() { dialog.confirm returned true }
claim before word_list.overwrite(_) { dialog.confirm returned true }

table Screen | title: Str {
  editor     | "Editor"
  word_list  | "Word list"
}

type Action = undo | redo | mend_all

live commands: List<shortcuts.Command<Action>> = [
  shortcuts.Command { id: :undo, label: "Undo", keys: "mod+z" },
  shortcuts.Command { id: :redo, label: "Redo", keys: "mod+shift+z" },
  shortcuts.Command { id: :redo, label: "Redo", keys: "mod+y" },
  shortcuts.Command { id: :mend_all, label: "Mend all", keys: "mod+enter" },
]

fn run(chosen: Action) {
  match chosen {
    :undo => desk.step(:back)
    :redo => desk.step(:forward)
    :mend_all => desk.mend_all()
  }
}

view Page() {
  var screen = Screen.editor
  var listener = shortcuts.Listener()

  <div
    class="app"
    on.keydown={
      if @screen == :editor and @listener.press(event, @commands) is some(chosen) { run(chosen) }
    }
  >
    <header class="masthead">
      <h1 lang="nb">"ord"<span>"sveis"</span></h1>
      <p class="wide-only">"Mends Norwegian compounds that were written apart"</p>
      <tabs.Tabs
        id="screens"
        aria-label="Screens"
        items={Screen.all}
        selected={@screen}
        on.select={@screen = value}
      >
        view label(tab) { {tab.title} }
      </tabs.Tabs>
    </header>
    <main>
      <tabs.Panel id="screens">
        match @screen {
          :editor => <Workshop/>
          :word_list => <div class="panel library"><ListScreen/></div>
        }
      </tabs.Panel>
    </main>
    <EntryDialog/>
    <dialog.ConfirmDialog/>
    <toasts.ToastList/>
    <tooltips.Tooltips/>
  </div>
}

view Workshop() {
  <div class="workshop">
    <section class="panel writing" aria-label="Your text"><Toolbar/><Editor/></section>
    <section class="panel bench" aria-label="Piece by piece"><Bench/></section>
    <section class="panel findings" aria-label="Findings"><FindingList/></section>
  </div>
}
