// The dinner that's being played, and its clock.
import ./helm
import ./rules/clock
import ./rules/game { Game }
import ./rules/orders { Order }

const tick_ms = 1000.0 / F64(clock.ticks_per_second)

// A hidden tab gets no frames, and the dinner shouldn't go on without the player.
const longest_frame_ms = 250.0

// Everyone's first dinner is the same one.
const first_seed = 1

pub var seed = first_seed
pub var game = Game(first_seed)
pub var best_score = 0
pub var shows_help = true
pub var shows_reckoning = false
pub var is_paused = true
pub var speed = 1

// How much of the next tick has gone by.
var fraction = 0.0

pub live time = F64(@game.tick) + @fraction

pub fn start(new_seed: Int) {
  helm.reset()
  @seed = new_seed
  @game = Game(new_seed)
  @fraction = 0.0
  @speed = 1
  @is_paused = true
  @shows_help = false
  @shows_reckoning = false
}

pub fn show_help(is_shown: Bool) { @shows_help = is_shown }
pub fn show_reckoning(is_shown: Bool) { @shows_reckoning = is_shown }

// Returns false if the order is refused.
pub fn give(order: Order) -> ignorable Bool { @game.obey(order) }

pub fn toggle_pause() { @is_paused = not @is_paused }

pub fn play_at(chosen: Int) {
  @speed = chosen
  @is_paused = false
}

task keep_time {
  run while not @is_paused and not @shows_help and helm.draft is none and not @game.is_over()

  var last_frame = await Window.next_frame()
  loop {
    now = await Window.next_frame()
    @fraction += min(now - last_frame, longest_frame_ms) * F64(@speed) / tick_ms
    last_frame = now
    while @fraction >= 1.0 {
      @fraction -= 1.0
      step()
    }
  }
}

// The dinner stops for the player to think when a course is served, and shortly before the coffee.
fn step() {
  @game.step()
  if @game.tick % clock.course_ticks == 0 or @game.tick == clock.last_call_tick {
    @is_paused = true
    @fraction = 0.0
  }

  if @game.is_over() {
    @best_score = max(@best_score, @game.bowl)
    @shows_reckoning = true
  }
}
