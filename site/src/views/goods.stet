import ../paint/brush { ink }
import ../paint/glyphs
import ../rules/hold { Hold }
import ../rules/menu { Good }

pub view Emblem(good: Good) {
  live glyph = glyphs.of(good)

  <svg
    class="emblem"
    viewBox="-11 -11 22 22"
    aria-hidden="true"
    stroke={ink}
    stroke-linecap="round"
  >
    <path d={@glyph.body} fill={@glyph.color}/>
    <path d={@glyph.marks} fill="none"/>
  </svg>
}

pub view Contents(hold: Hold) {
  <span class="contents">
    for good in hold.goods() {
      <span><Emblem good={good}/>"{hold.count(good)} {good.name} "</span>
    }
    <span class="muted">
      if hold.total() == 0 {
        "Empty, holds {hold.capacity}"
      } else {
        "({hold.total()}/{hold.capacity})"
      }
    </span>
  </span>
}
