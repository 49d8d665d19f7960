import widgets/dialog
import ../rules/rank
import ../session

pub view Reckoning() {
  live score = session.game.bowl
  live earned = rank.for_score(@score)

  <dialog.Dialog
    class="parchment light"
    aria-label="The reckoning"
    on.close={session.show_reckoning(false)}
  >
    <p class="motto">"The coffee is poured, and you retire as"</p>
    // The focus starts here, so that a key pressed as the time runs out starts nothing.
    <h2 tabindex="-1" autofocus>{@earned.title}</h2>
    <p id="score">{@score.with_commas()} <small>" grains in the Sugar Bowl"</small></p>
    <dl>
      <div><dt>"Cargo delivered"</dt><dd>{session.game.delivered().with_noun("crumb")}</dd></div>
      <div>
        <dt>"Lost with cleared warehouses"</dt><dd>{session.game.lost().with_noun("crumb")}</dd>
      </div>
      <div>
        <dt>"Takings that never got home"</dt><dd>{session.game.sugar_aloft().with_commas()}</dd>
      </div>
      if session.game.ships.max_by(ship => ship.profit) is some(ship) {
        <div><dt>"Pride of the fleet"</dt><dd>"{ship.name}, {ship.profit.with_commas()}"</dd></div>
      }
      <div><dt>"Your best dinner"</dt><dd>{session.best_score.with_commas()}</dd></div>
    </dl>
    if @earned.next() is some(next) {
      <p class="motto" id="next-rank">
        "Another {(next.least_score - @score).with_commas()} would have made you {next.title}."
      </p>
    }
    <footer>
      <button on.click={session.start(session.seed)}>"Replay this dinner"</button>
      <button class="primary" on.click={session.start(Random.below(1_000_000))}>
        "Another dinner"
      </button>
    </footer>
  </dialog.Dialog>
}
