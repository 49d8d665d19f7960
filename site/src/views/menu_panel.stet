import ./goods { Emblem }
import ../prose
import ../rules/clock { Course }
import ../rules/menu { Dish }
import ../session

table billing(course: Course) -> Str {
  :soup    => "Cream of tomato soup"
  :fish    => "Trout with lemon and cress"
  :roast   => "Roast chicken and mash"
  :dessert => "Apricot tart, and cheese"
}

pub view MenuPanel() {
  live now = session.game.course()

  <div class="menu-card light">
    <h2>"Menu"</h2>
    for course in Course.all {
      <details name="courses" open={course == (@now.next() else @now)}>
        <summary>{billing(course)}</summary>
        <Bill course={course}/>
      </details>
    }
    <p class="coffee">"Coffee"</p>
    <small>"★ Its maker is gone by then, so stockpile it."</small>
  </div>
}

view Bill(course: Course) {
  <ul>
    for dish in menu.served_with(course) {
      <li>
        <strong>{dish.town}</strong>
        if dish.makes is some(good) { " sells " <Emblem good={good}/> "{good.name}, and" }
        if dish == :sugar { " banks your takings" } else { " wants " }
        for (good, price) in menu.wants(dish) key good {
          is_gone = good.is_gone_by(course)
          <span class="want" class.scarce={is_gone}>
            <Emblem good={good}/>"{good.name} {price}"
            if is_gone { " ★" }
          </span>
          " "
        }
      </li>
    }
  </ul>
  if course.next() is not none {
    <p class="leaving">
      "Cleared afterward: {prose.towns(Dish.all.filter(it => it.last == course))}"
    </p>
  }
}
