import ./goods { Contents }
import ./purchase { Purchase }
import ../prose
import ../rules/captain
import ../rules/menu { Dish, Good }
import ../rules/port { Warehouse }
import ../session

pub view WarehousesPanel() {
  <p class="hint">
    "Later courses pay dearly for goods that are gone by then. Tell a warehouse to stockpile one, "
    "and route a ship there from the maker. Captains pay up to {captain.stockpile_limit} a crumb."
  </p>
  <ul>
    for dish in session.game.dishes().filter(it => it != :sugar) { <Site dish={dish}/> }
  </ul>
}

view Site(dish: Dish) {
  <li class="site">
    <div>
      <strong>{dish.town}</strong>
      <small class.danger={dish.last == session.game.course() and dish.cleared_at() is not none}>
        {prose.fate(dish)}
      </small>
    </div>
    if session.game.ports.get(dish)?.warehouse is some(warehouse) {
      <Instructions dish={dish} warehouse={warehouse}/>
      <p><Contents hold={warehouse.stock}/></p>
    } else {
      <Purchase order={:build_warehouse(dish)} label="Build" class="small"/>
    }
  </li>
}

view Instructions(dish: Dish, warehouse: Warehouse) {
  live on_hand = session.game.goods_on_hand()
  live choices = Good.all.filter(good => @on_hand.has(good) or good == warehouse.stockpiling)

  fn choose(name: Str) {
    good = Good.from_name(name)
    session.give(if good is some(it) { :stockpile(dish, it) } else { :open_warehouse(dish) })
  }

  <select
    aria-label="Warehouse at {dish.town}"
    value={warehouse.stockpiling?.name else "open"}
    on.change={choose(value)}
  >
    <option value="open">"Open to ships"</option>
    for good in @choices { <option value={good.name}>"Stockpile {good.name}"</option> }
  </select>
}
