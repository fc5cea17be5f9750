import ./bench { Bench }
import ./editor { Editor }
import ./finding_list { FindingList }

view Page() {
  <div class="app">
    <header class="masthead">
      <h1 lang="nb">"ord"<span>"sveis"</span></h1>
      <p>"Mends Norwegian compounds that were written apart"</p>
    </header>
    <main class="workshop">
      <section class="panel writing" aria-label="Your text"><Editor/></section>
      <section class="panel bench" aria-label="Piece by piece"><Bench/></section>
      <section class="panel findings" aria-label="Findings"><FindingList/></section>
    </main>
  </div>
}
