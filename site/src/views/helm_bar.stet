import icons { Icon }
import extra/sortable { Sortable }
import ./stop_orders { StopOrdersForm }
import ../advice
import ../helm
import ../paint/fleet
import ../prose
import ../rules/cargo
import ../rules/menu { Dish }
import ../session

pub view HelmBar() {
  live is_drafting = helm.draft is not none

  // On a phone, the button that begins a draft may be far below the table. Showing the helm as well
  // can scroll the time and the score away, so they're brought back afterward.
  task show_table {
    run while helm.drafts_begun > 0
    restart on helm.drafts_begun, @is_drafting

    _ = await Window.next_frame()
    if @is_drafting {
      for id in ["helm", "stage"] { Window.scroll_into_view(id) }
    } else {
      Window.scroll("html", 0, 0)
    }
  }

  <section id="helm" class="helm" aria-label="Helm">
    if helm.draft is some(stops) { <Draft stops={stops}/> } else { <FirstMate/> }
  </section>
}

view FirstMate() {
  live said = advice.for_game(session.game)

  <div class="words">
    <strong id="headline" role="status">{@said.headline}</strong>
    <p>{@said.detail}</p>
  </div>
  match @said.remedy {
    some(:plot(ship)) => <button class="primary" on.click={helm.plot_for(ship)}>
      "Route {session.game.ships[ship].name}"
    </button>
    some(:give(label, order)) => <button class="primary" on.click={session.give(order)}>
      {label}
    </button>
    none => {}
  }
  if session.game.is_over() {
    <button class="primary" on.click={session.show_reckoning(true)}>"See your score"</button>
  } else if session.is_paused and session.game.tick > 0 {
    <button class.primary={@said.remedy is none} on.click={session.play_at(session.speed)}>
      "Carry on"
    </button>
  }
}

view Draft(stops: List<Dish>) {
  live ship = session.game.ships[helm.drafted_ship]
  live is_new = helm.reopened is none
  live summary = if @is_new {
    prose.route_summary(stops, helm.cargo_orders, @ship, session.game)
  } else {
    prose.reopened_summary(helm.cargo_orders, @ship, session.game)
  }

  <div class="words">
    <div class="stops" style.--ship={fleet.color_of(helm.drafted_ship)}>
      if @is_new {
        <strong>"Route for {@ship.name}"</strong>
        <MovableStops stops={stops}/>
      } else {
        <strong>"Cargo orders for {@ship.name}"</strong>
        <ul class="fixed" aria-label="Stops">
          for stop in stops { <li><Stop stop={stop}/></li> }
        </ul>
      }
      if helm.open_stop is some(stop) {
        <StopOrdersForm key={stop} stop={stop} capacity={@ship.hold.capacity}/>
      }
    </div>
    <p id="summary" role="status">{@summary}</p>
  </div>
  <button class="ghost" on.click={helm.cancel()}>"Cancel"</button>
  <button class="primary" disabled={@is_new and stops.size < 2} on.click={helm.confirm()}>
    if @is_new { "Set sail" } else { "Save orders" }
  </button>
}

view MovableStops(stops: List<Dish>) {
  fn reorder(move: sortable.Move<Dish>) {
    var moved = stops
    move.apply(edit moved, stop => stop)
    helm.set_stops(moved)
  }

  <Sortable
    items={stops}
    id={stop => stop}
    name={stop => stop.town}
    label="Stops"
    flow={:across}
    on.move={reorder(value)}
  >
    view row(stop) { <Stop stop={stop}/> }
  </Sortable>
}

view Stop(stop: Dish) {
  live orders = prose.orders_summary(cargo.at(stop, helm.cargo_orders))

  if stop == :sugar {
    <span class="chip"><span class="stop">{stop.town}</span></span>
  } else {
    <button
      id="orders-at-{stop.name}"
      class="plain chip"
      aria-label="Orders at {stop.town}"
      aria-expanded={helm.open_stop == stop}
      on.click={helm.toggle_orders_at(stop)}
    >
      <span>
        <span class="stop">{stop.town}</span>
        if not @orders.is_empty() { " " <small class="told">{@orders}</small> }
      </span>
      <Icon name={icons.package}/>
    </button>
  }
}
