import widgets/dialog
import widgets/shortcuts
import ./goods { Emblem }
import ../keys
import ../session

pub view Welcome() {
  <dialog.Dialog
    class="welcome parchment light"
    aria-label="How to play"
    on.close={session.show_help(false)}
  >
    <h2>"Merchants of the Tablecloth"</h2>
    <p class="motto">"To the diners, it's eight minutes. To your sailors, it's a generation."</p>
    <ul class="basics">
      <li>
        <Emblem good={:butter}/>
        <p>
          <strong>"Drag from dish to dish"</strong>
          ", or pick them in turn, to give an airship a repeating route. "
          "Every crumb that it trades moves the price."
        </p>
      </li>
      <li>
        <Emblem good={:soup}/>
        <p>
          <strong>"Read the menu."</strong>
          " Each course opens new ports and clears away old ones, warehouses and all."
        </p>
      </li>
      <li>
        <Emblem good={:cream}/>
        <p>
          <strong>"Be home by coffee."</strong>
          " Takings stay aboard until a ship calls at the Sugar Bowl. "
          "What's in the bowl buys more ships, and at the end it's your score."
        </p>
      </li>
    </ul>
    <CargoHelp/>
    <details class="wide-only">
      <summary>"Keys"</summary>
      <shortcuts.Sheet commands={keys.commands}/>
    </details>
    <footer>
      if session.game.tick > 0 { <button on.click={start_over()}>"Start over"</button> }
      <button class="primary" autofocus on.click={session.show_help(false)}>
        if session.game.tick == 0 { "Take command" } else { "Back to the table" }
      </button>
    </footer>
  </dialog.Dialog>
}

view CargoHelp() {
  <details class="cargo-help">
    <summary>"Cargo orders and earnings"</summary>
    <p>
      "While you plot, press a stop in the panel to give it a Load order and an Unload order. "
      "Until you do, the captain chooses. To change them later, press Cargo orders on the ship's card."
    </p>
    <p>
      <strong>"Load up to"</strong>
      " tops the hold up to that many of one good, at any price, and loads nothing else. It takes "
      "from an open warehouse first, and then the market. That good isn't sold off as a leftover."
    </p>
    <p><strong>"Load nothing"</strong> " buys and loads nothing there."</p>
    <p>
      <strong>"Unload all"</strong>
      " sells every crumb that the stop wants, and saves none for later. A stockpile comes first."
    </p>
    <p><strong>"Unload nothing"</strong> " lets nothing leave the hold there."</p>
    <p>
      "The panel says what the route should earn under your orders, "
      "and each ship's card what it made in the last minute."
    </p>
  </details>
}

action start_over() {
  skip if running

  if await dialog.confirm("Abandon this dinner?", accept: "Abandon it", is_destructive: true) {
    session.start(session.seed)
  }
}
