// A spoon on a glass for each sale, and a dinner bell for each course.
import browser
import storage
import ./rules/clock
import ./rules/game { Game }

// Each ship has its own note of a pentatonic scale, in hertz, so any of them sound well together.
const ship_notes = [523.25, 587.33, 659.25, 783.99, 880.0, 1046.5]
const bell: List<F64> = [392.0, 329.63, 261.63]

live setting = storage.slot("sound", true)
pub live is_on = @setting.value

// A browser allows sound only after a click or a key press, so this is made for the first note.
var audio: AudioContext? = none

pub fn toggle() { @setting.set(not @is_on) }

// The notes for what happened in the game's latest tick.
fn notes_for(game: Game) -> List<F64> {
  if game.tick % clock.course_ticks == 0 { return bell }
  var notes = List<F64>()
  for i, ship in game.ships {
    receipt = ship.receipt else continue
    if receipt.tick != game.tick { continue }
    if receipt.takings > 0 or receipt.banked > 0 { notes.push(ship_notes[i]) }
    if receipt.banked > 0 { notes.push(2.0 * ship_notes[i]) }
  }

  notes
}

pub fn accompany(game: Game) {
  if not @is_on { return }
  for i, frequency in notes_for(game) { ring(frequency, 0.14 * F64(i)) }
}

fn ring(frequency: F64, delay: F64) {
  if @audio is none and window.supports("AudioContext") { @audio = AudioContext() }
  context = @audio else return
  start = context.current_time + delay
  tone = OscillatorNode(context, frequency: frequency, type: :sine)
  volume = GainNode(context)
  volume.gain.set_value_at_time(0.07, start)
  volume.gain.exponential_ramp_to_value_at_time(0.0005, start + 1.1)
  tone.connect(volume)
  volume.connect(context.destination)
  tone.start(start)
  tone.stop(start + 1.1)
}

test "a purchase is silent, a sale has one note, and banking has two" {
  var game = Game(1), heard = List<F64>()
  expect game.obey(:set_route(0, [:butter, :bread, :sugar]))
  while game.bowl <= 700 {
    game.step()
    heard += notes_for(game)
  }

  expect heard == [523.25, 523.25, 1046.5]
}
