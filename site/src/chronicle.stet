// The dinner as the sailors will tell it to their children.
import ./prose
import ./rules/clock { Course }
import ./rules/evening
import ./rules/game { News }
import ./rules/menu

table dawn_of(course: Course) -> Str {
  :soup    => "The Age of Soup begins, and you are nineteen."
  :fish    => "The Age of Fish begins. The cabin boys are too young to have tasted the old sea."
  :roast   => "The Age of the Roast begins, and your first captains hand the wheel to their daughters."
  :dessert => "The Sweet Age begins. The young don't believe that there ever was a soup."
}

pub fn tell(news: News) -> Text {
  match news {
    :served(course) => "{dawn_of(course)} {prose.towns(menu.served_with(course))} are founded."
    :passed(pass) =>
      "{evening.diner_nearest(pass.to).title} sends for {pass.dish.town}. Every chart is redrawn."
    :craved(craving) =>
      "{craving.diner.title} thunders for {craving.good.name}, and {craving.dish.town} bids it up."
    :cleared(port) => "{port.dish.town} is taken into the sky. {epitaph(port.delivered)}"
    :warehouse_lost(dish, crumbs) =>
      "Your warehouse at {dish.town} is lost, with {crumbs.with_noun("crumb")} of cargo."
    :diverted(ship, to) => "{ship} finds only cloth where its port was, and diverts to {to.town}."
    :launched(ship) => "{ship} is launched from the rim of the Sugar Bowl."
  }
}

fn epitaph(delivered: Int) -> Text {
  if delivered == 0 { return "You never brought it a crumb." }
  "You had brought it {delivered.with_noun("crumb")} of cargo."
}
