import icons { Icon }
import ../rules/clock { Course }
import ../session
import ../sound

pub view TopBar() {
  <header class="top-bar">
    <h1>"Merchants " <small>"of the"</small> " Tablecloth"</h1>
    <Courses/>
    <dl>
      <div tabindex="0" data-tip="Takings that your ships haven't brought to the Sugar Bowl yet">
        <dt>"Aloft"</dt>
        <dd id="aloft">{session.game.sugar_aloft().with_commas()}</dd>
      </div>
      <div tabindex="0" data-tip="Grains of sugar to spend, and your score at coffee">
        <dt>"Sugar Bowl"</dt>
        <dd id="bowl">{session.game.bowl.with_commas()}</dd>
      </div>
    </dl>
    <Pace/>
    <div class="controls">
      <button
        class="ghost icon"
        aria-label={if sound.is_on { "Mute" } else { "Unmute" }}
        on.click={sound.toggle()}
      >
        if sound.is_on { <Icon name={icons.volume_2}/> } else { <Icon name={icons.volume_x}/> }
      </button>
      <button class="ghost icon" aria-label="How to play" on.click={session.show_help(true)}>
        <Icon name={icons.circle_question_mark}/>
      </button>
    </div>
  </header>
}

view Courses() {
  live tick = session.game.tick

  <ol aria-label="Courses">
    for course in Course.all {
      gone = (@tick - course.starts_at()).clamp(0, clock.course_ticks)
      is_now = course == clock.course_at(@tick)
      <li class.now={is_now}>
        <span>
          {course.title}
          if is_now { " {clock.countdown(clock.course_ticks - gone)}" }
        </span>
        <div class="track"><div style.width="{gone * 100 / clock.course_ticks}%"></div></div>
      </li>
    }
    <li class="coffee"><Icon name={icons.coffee}/><span class="sr-only">"Coffee"</span></li>
  </ol>
}

view Pace() {
  <div class="segmented" role="group" aria-label="Pace">
    <button aria-label="Pause" aria-pressed={session.is_paused} on.click={session.toggle_pause()}>
      <Icon name={icons.pause}/>
    </button>
    for speed in [1, 2, 4] {
      is_chosen = speed == session.speed and not session.is_paused
      <button aria-pressed={is_chosen} on.click={session.play_at(speed)}>"{speed}×"</button>
    }
  </div>
}
