// The dinner that's being played, its clock, and what's kept of it in the browser.
import storage
import ./helm
import ./rules/clock
import ./rules/game { Game }
import ./rules/journal { Given, Journal }
import ./rules/orders { Order }
import ./sound

const tick_ms = 1000.0 / F64(clock.ticks_per_second)

// A hidden tab gets no frames, and the dinner shouldn't go on without the player.
const longest_frame_ms = 250.0

// Everyone's first dinner is the same one.
const first_dinner = Journal { seed: 1 }

live saved_dinner = storage.slot("dinner", first_dinner, on.outside_change: heed_other_tab())
live saved_best = storage.slot("best score", 0)

// Each tab has its own journal, so that two tabs never mix their orders into one.
var journal = @saved_dinner.value
pub var game = @journal.replay()

// Once another tab has saved, this one neither runs nor saves until it has caught up.
pub var is_behind = false

pub var shows_help = @journal == first_dinner and @saved_best.value == 0
pub var shows_reckoning = @game.is_over()
pub var is_paused = true
pub var speed = 1

// How much of the next tick has gone by.
var fraction = 0.0

live is_waiting = @is_paused or @shows_help or @is_behind or helm.draft is not none
pub live is_running = not (@is_waiting or @game.is_over())
pub live time = F64(@game.tick) + @fraction
pub live seed = @journal.seed
pub live best_score = max(@saved_best.value, if @game.is_over() { @game.bowl } else { 0 })

pub fn start(new_seed: Int) {
  load(Journal { seed: new_seed })
  save()
}

// If the save has only been erased or damaged, this tab's dinner is still the latest.
fn heed_other_tab() { @is_behind = @saved_dinner.found is not none }

pub fn catch_up() {
  load(@saved_dinner.value)
  @is_behind = false
}

fn load(take dinner: Journal) {
  helm.reset()
  @game = dinner.replay()
  @journal = dinner
  @fraction = 0.0
  @speed = 1
  @is_paused = true
  @shows_help = false
  @shows_reckoning = @game.is_over()
}

pub fn show_help(is_shown: Bool) { @shows_help = is_shown }
pub fn show_reckoning(is_shown: Bool) { @shows_reckoning = is_shown }

// Returns false if the order is refused.
pub fn give(order: Order) -> ignorable Bool {
  if not @game.obey(order) { return false }
  @journal.orders.push(Given { tick: @game.tick, order })
  save()
  true
}

fn save() {
  // A tab that was asleep may not have heard of another's save.
  @saved_dinner.read_again()
  if @is_behind { return }
  @journal.tick = @game.tick
  @saved_dinner.set(@journal)
}

pub fn toggle_pause() { @is_paused = not @is_paused }

pub fn play_at(chosen: Int) {
  @speed = chosen
  @is_paused = false
}

task keep_time {
  run while @is_running

  var last_frame = await Window.next_frame()
  loop {
    now = await Window.next_frame()
    @fraction += min(now - last_frame, longest_frame_ms) * F64(@speed) / tick_ms
    last_frame = now
    while @fraction >= 1.0 {
      @fraction -= 1.0
      step()
    }
  }
}

// The dinner stops for the player to think when a course is served, and shortly before the coffee.
fn step() {
  @game.step()
  sound.accompany(@game)
  if @game.tick % clock.ticks_per_second == 0 { save() }
  if @game.tick % clock.course_ticks == 0 or @game.tick == clock.last_call_tick {
    @is_paused = true
    @fraction = 0.0
    helm.select_idle_ship()
  }

  if @game.is_over() {
    @saved_best.set(@best_score)
    @shows_reckoning = true
  }
}
