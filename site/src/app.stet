import widgets/tooltips
import ./views/board { Board }
import ./views/helm_bar { HelmBar }
import ./views/side_bar { SideBar }
import ./views/top_bar { TopBar }

view Page() {
  <main class="game dark">
    <TopBar/>
    <Board/>
    <HelmBar/>
    <SideBar/>
    <tooltips.Tooltips/>
  </main>
}
