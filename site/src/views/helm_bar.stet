import extra/sortable { Sortable }
import ../advice
import ../helm
import ../paint/fleet
import ../prose
import ../rules/menu { Dish }
import ../session

pub view HelmBar() {
  <section class="helm" aria-label="Helm">
    if helm.draft is some(stops) { <Draft stops={stops}/> } else { <FirstMate/> }
  </section>
}

view FirstMate() {
  live said = advice.for_game(session.game)

  <div class="words">
    <strong id="headline" role="status">{@said.headline}</strong>
    <p>{@said.detail}</p>
  </div>
  match @said.remedy {
    some(:plot(ship)) => <button class="primary" on.click={helm.plot_for(ship)}>
      "Route {session.game.ships[ship].name}"
    </button>
    some(:give(label, order)) => <button class="primary" on.click={session.give(order)}>
      {label}
    </button>
    none => {}
  }
  if session.game.is_over() {
    <button class="primary" on.click={session.show_reckoning(true)}>"See your score"</button>
  } else if session.is_paused and session.game.tick > 0 {
    <button class.primary={@said.remedy is none} on.click={session.play_at(session.speed)}>
      "Carry on"
    </button>
  }
}

view Draft(stops: List<Dish>) {
  live ship = session.game.ships[helm.ship]

  fn reorder(move: sortable.Move<Dish>) {
    var moved = stops
    move.apply(edit moved, stop => stop)
    helm.plot(moved)
  }

  <div class="words">
    <div class="stops" style.--ship={fleet.color_of(helm.ship)}>
      <strong>"Route for {@ship.name}"</strong>
      <Sortable
        items={stops}
        id={stop => stop}
        name={stop => stop.town}
        label="Stops"
        flow={:across}
        on.move={reorder(value)}
      >
        view row(stop) { <span class="stop">{stop.town}</span> }
      </Sortable>
    </div>
    <p id="summary" role="status">{prose.route_summary(stops, Map(), @ship, session.game)}</p>
  </div>
  <button class="ghost" on.click={helm.cancel()}>"Cancel"</button>
  <button class="primary" disabled={stops.size < 2} on.click={helm.set_sail()}>"Set sail"</button>
}
