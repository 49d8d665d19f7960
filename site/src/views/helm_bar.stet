import icons { Icon }
import extra/sortable { Sortable }
import ./stop_orders { StopOrdersForm }
import ../advice
import ../draft { Draft, Purpose }
import ../helm
import ../paint/fleet
import ../prose
import ../rules/cargo
import ../rules/menu { Dish }
import ../session

pub view HelmBar() {
  live is_drafting = helm.draft is not none

  // On a phone, the button that begins a draft may be far below the table. Showing the helm as well
  // can scroll the time and the score away, so they're brought back afterward.
  task show_table {
    run while helm.drafts_begun > 0
    restart on helm.drafts_begun, @is_drafting

    _ = await Window.next_frame()
    if @is_drafting {
      for id in ["helm", "stage"] { Window.scroll_into_view(id) }
    } else {
      Window.scroll("html", 0, 0)
    }
  }

  <section id="helm" class="helm" aria-label="Helm">
    if helm.draft is some(draft) { <DraftPanel draft={draft}/> } else { <FirstMate/> }
  </section>
}

view FirstMate() {
  live said = advice.for_game(session.game)

  <div class="words">
    <strong id="headline" role="status">{@said.headline}</strong>
    <p>{@said.detail}</p>
  </div>
  match @said.remedy {
    some(:plot(ship)) => <button class="primary" on.click={helm.plot_for(ship)}>
      "Route {session.game.ships[ship].name}"
    </button>
    some(:give(label, order)) => <button class="primary" on.click={session.give(order)}>
      {label}
    </button>
    none => {}
  }
  if session.game.is_over() {
    <button class="primary" on.click={session.show_reckoning(true)}>"See your score"</button>
  } else if session.is_paused and session.game.tick > 0 {
    <button class.primary={@said.remedy is none} on.click={session.play_at(session.speed)}>
      "Carry on"
    </button>
  }
}

// `too_short` stands in for the summary while there are fewer than two stops.
data Wording { title: Text, confirm: Text, too_short: Text }

fn wording_for(purpose: Purpose) -> Wording {
  match purpose {
    :new_route => Wording {
      title: "Route",
      confirm: "Set sail",
      too_short: "Pick two or more dishes, in the order of call. The dinner will wait.",
    }
    :reopened_orders(_) => Wording {
      title: "Cargo orders",
      confirm: "Save orders",
      too_short: "Only one stop is left, so this ship needs a new route.",
    }
  }
}

view DraftPanel(draft: Draft) {
  live ship = session.game.ships[helm.drafted_ship]
  live wording = wording_for(draft.purpose)

  // The summary reads just these, so opening a stop doesn't sail its laps again.
  live stops = draft.stops
  live orders = draft.cargo_orders
  live summary = if @stops.size < 2 {
    @wording.too_short
  } else {
    prose.route_summary(@stops, @orders, @ship, session.game)
  }

  <div class="words">
    <div class="stops" style.--ship={fleet.color_of(helm.drafted_ship)}>
      <strong>"{@wording.title} for {@ship.name}"</strong>
      match draft.purpose {
        :new_route => <MovableStops draft={draft}/>
        :reopened_orders(_) => <FixedStops draft={draft}/>
      }
      if draft.open_stop is some(stop) {
        <StopOrdersForm
          key={stop}
          stop={stop}
          orders={cargo.at(stop, @orders)}
          capacity={@ship.hold.capacity}
        />
      }
    </div>
    <p id="summary" role="status">{@summary}</p>
  </div>
  <button class="ghost" on.click={helm.cancel()}>"Cancel"</button>
  <button class="primary" disabled={not draft.is_ready()} on.click={helm.confirm()}>
    {@wording.confirm}
  </button>
}

view FixedStops(draft: Draft) {
  <ul class="fixed" aria-label="Stops">
    for stop in draft.stops { <li><Stop stop={stop} draft={draft}/></li> }
  </ul>
}

view MovableStops(draft: Draft) {
  fn reorder(move: sortable.Move<Dish>) {
    var moved = draft.stops
    move.apply(edit moved, stop => stop)
    helm.set_stops(moved)
  }

  <Sortable
    items={draft.stops}
    id={stop => stop}
    name={stop => stop.town}
    label="Stops"
    flow={:across}
    on.move={reorder(value)}
  >
    view row(stop) { <Stop stop={stop} draft={draft}/> }
  </Sortable>
}

view Stop(stop: Dish, draft: Draft) {
  live orders = prose.orders_summary(cargo.at(stop, draft.cargo_orders))

  if stop == :sugar {
    <span class="chip"><span class="stop">{stop.town}</span></span>
  } else {
    <button
      id="orders-at-{stop.name}"
      class="plain chip"
      aria-label="Orders at {stop.town}"
      aria-expanded={draft.open_stop == stop}
      on.click={helm.toggle_orders_at(stop)}
    >
      <span>
        <span class="stop">{stop.town}</span>
        if not @orders.is_empty() { " " <small class="told">{@orders}</small> }
      </span>
      <Icon name={icons.package}/>
    </button>
  }
}
