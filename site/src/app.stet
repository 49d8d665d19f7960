import widgets/tooltips
import ./views/board { Board }
import ./views/top_bar { TopBar }

view Page() {
  <main class="game dark">
    <TopBar/>
    <Board/>
    <tooltips.Tooltips/>
  </main>
}
