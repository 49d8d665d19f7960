import widgets/dialog
import widgets/tooltips
import ./keys
import ./session
import ./views/board { Board }
import ./views/helm_bar { HelmBar }
import ./views/other_tab { OtherTab }
import ./views/reckoning { Reckoning }
import ./views/side_bar { SideBar }
import ./views/top_bar { TopBar }
import ./views/welcome { Welcome }

view Page() {
  <main class="game dark" on.keydown={keys.press(event)}>
    <TopBar/>
    <Board/>
    <HelmBar/>
    <SideBar/>
    if session.is_behind {
      <OtherTab/>
    } else if session.shows_help {
      <Welcome/>
    } else if session.shows_reckoning {
      <Reckoning/>
    }
    <dialog.ConfirmDialog/>
    <tooltips.Tooltips/>
  </main>
}
