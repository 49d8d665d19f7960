// Follows the pointer over the table. A tap picks a dish, and a drag between two plots a route.
import ./helm
import ./paint/camera { Camera }
import ./paint/food
import ./rules/menu { Dish }
import ./rules/point { Point }
import ./session

// A dish can be picked from a little way outside its rim.
const margin = 22.0

data Press { pointer_id: Int, dish: Dish }

pub var place: Point? = none
var press: Press? = none

pub live hovered = dish_under_pointer()
pub live dragged = @press?.dish

fn dish_under_pointer() -> Dish? {
  here = try @place
  session.game.dishes().first_where(dish => {
    here.distance_to(session.game.ports[dish].place) <= food.radius_of(dish) + margin
  })
}

pub fn move(event: PointerEvent) {
  @place = Camera { width: event.width, height: event.height }.place_at(Point(event.x, event.y))
}

pub fn down(event: PointerEvent) {
  if event.button != 0 { return }
  move(event)
  @press = dish_under_pointer().map(dish => Press { pointer_id: event.id, dish })
}

pub fn up(event: PointerEvent) {
  start = @press else return
  if start.pointer_id != event.id { return }
  move(event)
  @press = none
  dish = dish_under_pointer() else return
  if dish == start.dish { helm.pick_dish(dish) } else { helm.join_dishes(start.dish, dish) }
}

pub fn leave() {
  @place = none
  @press = none
}
