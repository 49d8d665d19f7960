import ../helm
import ../prose
import ../rules/cargo { Load, Quota, StopOrders, Unload }
import ../rules/menu { Dish, Good }
import ../session

table Loading     | title: Str {
  captains_choice | "Captain's choice"
  up_to           | "Load up to"
  nothing         | "Load nothing"
}

table loading_of(load: Load) -> Loading {
  :captains_choice => :captains_choice
  :up_to(_, _)     => :up_to
  :nothing         => :nothing
}

// The orders of the draft's open stop. A quota starts as a full hold of what the plate has to
// offer.
pub view StopOrdersForm(stop: Dish, orders: StopOrders, capacity: Int) {
  live port = session.game.ports[stop]
  live goods = Good.all.filter(good => @port.can_be_told_to_load(good))

  task take_focus { Window.focus("stop-orders") }

  fn close() {
    Window.focus("orders-at-{stop.name}")
    helm.toggle_orders_at(stop)
  }

  fn set_load(load: Load) { helm.set_open_orders(StopOrders { ..orders, load }) }

  fn choose(loading: Loading) {
    match loading {
      :captains_choice => set_load(:captains_choice)
      :up_to => set_load(:up_to(capacity, @port.supplies().first() else @goods[0]))
      :nothing => set_load(:nothing)
    }
  }

  <div id="stop-orders" role="group" aria-label="{stop.town}'s orders" tabindex="-1">
    <strong>{stop.town}</strong>
    <div class="order">
      <label for="load">"Load"</label>
      <select id="load" value={loading_of(orders.load)} on.change={choose(value)}>
        for loading in Loading.all.filter(it => it != :up_to or not @goods.is_empty()) {
          <option value={loading.name}>{loading.title}</option>
        }
      </select>
      if orders.load is :up_to(quota, good) {
        <span class="quota">
          <select aria-label="How many" value={quota} on.change={set_load(:up_to(value, good))}>
            for count in 1..=cargo.largest_quota { <option value="{count}">"{count}"</option> }
          </select>
          if @goods.size == 1 {
            {good.name}
          } else {
            <select aria-label="Which good" value={good} on.change={set_load(:up_to(quota, value))}>
              for it in @goods { <option value={it.name}>{it.name}</option> }
            </select>
          }
        </span>
      }
    </div>
    <div class="order">
      <label for="unload">"Unload"</label>
      <select
        id="unload"
        value={orders.unload}
        on.change={helm.set_open_orders(StopOrders { ..orders, unload: value })}
      >
        for unload in Unload.all {
          <option value={unload.name}>{prose.unload_title(unload)}</option>
        }
      </select>
    </div>
    <button class="link" on.click={close()}>"Done"</button>
  </div>
}
