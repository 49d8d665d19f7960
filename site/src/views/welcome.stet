import widgets/dialog
import widgets/shortcuts
import ./goods { Emblem }
import ../keys
import ../session

pub view Welcome() {
  <dialog.Dialog
    class="parchment light"
    aria-label="How to play"
    on.close={session.show_help(false)}
  >
    <h2>"Merchants of the Tablecloth"</h2>
    <p class="motto">"To the diners, it's eight minutes. To your sailors, it's a generation."</p>
    <ul>
      <li>
        <Emblem good={:butter}/>
        <p>
          <strong>"Drag from dish to dish"</strong>
          ", or pick them in turn, to give an airship a repeating route. "
          "Every crumb that it trades moves the price."
        </p>
      </li>
      <li>
        <Emblem good={:soup}/>
        <p>
          <strong>"Read the menu."</strong>
          " Each course opens new ports and clears away old ones, warehouses and all."
        </p>
      </li>
      <li>
        <Emblem good={:cream}/>
        <p>
          <strong>"Be home by coffee."</strong>
          " Takings stay aboard until a ship calls at the Sugar Bowl. "
          "What's in the bowl buys more ships, and at the end it's your score."
        </p>
      </li>
    </ul>
    <details class="wide-only">
      <summary>"Keys"</summary>
      <shortcuts.Sheet commands={keys.commands}/>
    </details>
    <footer>
      if session.game.tick > 0 { <button on.click={start_over()}>"Start over"</button> }
      <button class="primary" autofocus on.click={session.show_help(false)}>
        if session.game.tick == 0 { "Take command" } else { "Back to the table" }
      </button>
    </footer>
  </dialog.Dialog>
}

action start_over() {
  skip if running

  if await dialog.confirm("Abandon this dinner?", accept: "Abandon it", is_destructive: true) {
    session.start(session.seed)
  }
}
