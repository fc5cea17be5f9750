import widgets/shortcuts
import widgets/toasts
import widgets/tooltips
import ./bench { Bench }
import ./desk
import ./editor { Editor }
import ./finding_list { FindingList }
import ./toolbar { Toolbar }

type Action = undo | redo | mend_all

const commands: List<shortcuts.Command<Action>> = [
  shortcuts.Command { id: :undo, label: "Undo", keys: "mod+z" },
  shortcuts.Command { id: :redo, label: "Redo", keys: "mod+shift+z" },
  shortcuts.Command { id: :redo, label: "Redo", keys: "mod+y" },
  shortcuts.Command { id: :mend_all, label: "Mend all", keys: "mod+enter" },
]

fn run(chosen: Action) {
  match chosen {
    :undo => desk.step(:back)
    :redo => desk.step(:forward)
    :mend_all => desk.mend_all()
  }
}

view Page() {
  var listener = shortcuts.Listener()

  <div class="app" on.keydown={if @listener.press(event, commands) is some(chosen) { run(chosen) }}>
    <header class="masthead">
      <h1 lang="nb">"ord"<span>"sveis"</span></h1>
      <p>"Mends Norwegian compounds that were written apart"</p>
    </header>
    <main class="workshop">
      <section class="panel writing" aria-label="Your text"><Toolbar/><Editor/></section>
      <section class="panel bench" aria-label="Piece by piece"><Bench/></section>
      <section class="panel findings" aria-label="Findings"><FindingList/></section>
    </main>
    <toasts.ToastList/>
    <tooltips.Tooltips/>
  </div>
}
