import ./goods { Contents }
import ./purchase { Purchase }
import ../helm
import ../paint/fleet
import ../prose
import ../rules/cargo
import ../rules/clock
import ../rules/idleness
import ../rules/ship { Hull }
import ../session

pub view FleetPanel() {
  <div class="orders">
    <Purchase
      order={:buy_ship}
      label="Buy a ship"
      class="primary"
      on.bought={helm.plot_for_newest()}
    />
    <RecallButtons/>
  </div>
  <ul>
    for index in 0..session.game.ships.size { <ShipCard index={index}/> }
  </ul>
}

// Both show if one ship has been sent out again since the fleet was recalled.
view RecallButtons() {
  if not session.game.is_fleet_recalled() {
    <button on.click={session.give(:recall)}>"Call all home"</button>
  }
  if session.game.ships.any(ship => ship.voyage.is_recalled) {
    <button on.click={session.give(:resume)}>"Resume routes"</button>
  }
}

view ShipCard(index: Int) {
  ship = session.game.ships.get(index) else return
  is_selected = index == helm.ship
  can_bank = ship.strongbox > 0 and ship.voyage.announced_port() != :sugar

  // The card takes the focus from a button that goes, such as Undo refit.
  <li class="ship" class.selected={is_selected} tabindex="-1" style.--ship={fleet.color_of(index)}>
    <div class="line">
      <button class="plain name" aria-pressed={is_selected} on.click={helm.select_ship(index)}>
        {ship.name}
      </button>
      <small class="doing" class.warning={idleness.needs_route(ship, session.game)}>
        {prose.doing(ship, session.game)}
      </small>
    </div>
    <p class="route">{ship.voyage.route.map(stop => stop.town).join(" → ")}</p>
    for stop in ship.voyage.route {
      orders = prose.orders_summary(cargo.at(stop, ship.voyage.cargo_orders))
      if not orders.is_empty() { <p class="cargo-orders">"{stop.town}: {orders}"</p> }
    }
    <div class="line">
      <Contents hold={ship.hold}/>
      <span class="strongbox">"{ship.strongbox.with_commas()} to bank"</span>
    </div>
    <div class="line">
      <span class="earnings muted">{prose.last_minute(ship, session.game)}</span>
      if ship.voyage.route.any(stop => stop != :sugar) {
        <button class="small reopen" on.click={helm.reopen_orders(index)}>"Cargo orders"</button>
      }
    </div>
    <div class="orders">
      <button class="small" on.click={helm.plot_for(index)}>"New route"</button>
      <button
        class="small"
        data-tip="Fly the takings to the Sugar Bowl, and then carry on"
        aria-disabled={not can_bank}
        on.click={if can_bank { session.give(:bank(index)) }}
      >
        "Bank"
      </button>
      if ship.hull.larger() is some(hull) {
        <Purchase order={:refit(index)} label="Refit" class="small" data-tip={refit_tip(hull)}/>
      }
    </div>
    <UndoRefit index={index}/>
  </li>
}

fn refit_tip(hull: Hull) -> Text {
  "{hull.title}: holds {hull.capacity}, and flies a little slower. You can undo it "
    + "within {clock.seconds_in(clock.undo_ticks)} seconds, if the cargo fits the old hold."
}

// This has a row of its own, so that it never takes Refit's place under a finger.
view UndoRefit(index: Int) {
  refit = session.game.refit_to_undo(index) else return
  ship = session.game.ships[index]

  <div class="undo">
    <button
      class="small"
      aria-disabled={not ship.fits_old_hull()}
      on.click={if event.click_count < 2 { session.give(:undo_refit(index)) }}
    >
      "Undo refit · +{ship.hull.refit_price.with_commas()}"
    </button>
    if not ship.fits_old_hull() {
      <small class="warning">"Too much cargo for the old hold of {refit.old_hull.capacity}"</small>
    }
  </div>
}
