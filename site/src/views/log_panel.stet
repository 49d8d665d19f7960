import ../chronicle
import ../rules/clock
import ../session

pub view LogPanel() {
  <ol>
    for i, entry in reverse session.game.chronicle key i {
      <li class="entry" class.age={entry.news is :served(_)}>
        <small>"Year {clock.year_at(entry.tick)} "</small>
        <span>{chronicle.tell(entry.news)}</span>
      </li>
    }
  </ol>
}
