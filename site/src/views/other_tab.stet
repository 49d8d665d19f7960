import widgets/dialog
import ../session

pub view OtherTab() {
  <dialog.Dialog class="parchment light" aria-label="Another tab" on.close={session.catch_up()}>
    <h2>"The dinner has moved on"</h2>
    <p class="motto">"It has been played in another tab since you were last here."</p>
    <footer>
      <button class="primary" autofocus on.click={session.catch_up()}>"Pick it up here"</button>
    </footer>
  </dialog.Dialog>
}
