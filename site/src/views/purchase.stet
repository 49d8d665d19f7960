import ../rules/orders { Order }
import ../session

// A button with an order's price on it. There's none if the order makes no sense now. The second
// half of a double click is ignored, since by then the button has the next price on it.
pub view Purchase(order: Order, label: Str, on.bought, ...button) {
  price = order.price_in(session.game) else return
  <button
    // Unlike `disabled`, this lets the keyboard reach the button's tip. The game refuses the order.
    aria-disabled={price > session.game.bowl}
    on.click={if event.click_count < 2 and session.give(order) { on.bought() }}
    ...
  >
    "{label} · {price.with_commas()}"
  </button>
}
