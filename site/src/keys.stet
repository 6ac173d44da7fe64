// Playing from the keyboard.
import widgets/shortcuts { Command, Listener }
import ./hints
import ./pointer
import ./rules/drag { Haul }
import ./rules/plume { Gust, Wind }
import ./rules/replay { Move }
import ./session
import ./visit
import ./watching

pub type Order =
  | move(layers: Int)
  | blow(wind: Wind)
  | undo
  | start_over
  | hint
  | measure
  | let_go
  | replay
  | step(move: Move)
  | done

pub const commands: List<Command<Order>> = [
  Command { id: :move(-1), label: "Choose the layer above", keys: "up" },
  Command { id: :move(1), label: "Choose the layer below", keys: "down" },
  Command { id: :blow(:left), label: "Blow it left", keys: "left" },
  Command { id: :blow(:right), label: "Blow it right", keys: "right" },
  Command { id: :undo, label: "Undo", keys: "z" },
  Command { id: :start_over, label: "Restart", keys: "r" },
  Command { id: :hint, label: "Hint", keys: "h" },
  Command { id: :measure, label: "Measure the next pocket", keys: "m" },
  Command { id: :let_go, label: "Cancel a drag, or stop measuring", keys: "escape" },
  Command { id: :replay, label: "Replay", keys: "v" },
]

// These take the others' place in a replay.
pub const replay_commands: List<Command<Order>> = [
  Command { id: :step(:previous_step), label: "Previous step", keys: "left" },
  Command { id: :step(:next_step), label: "Next step", keys: "right" },
  Command { id: :step(:previous_rest), label: "Previous rest", keys: "up" },
  Command { id: :step(:next_rest), label: "Next rest", keys: "down" },
  Command { id: :done, label: "Done", keys: "escape" },
]

var listener = Listener()

// No layer is marked until an arrow key has been pressed.
var cursor: Size? = none

live last_layer = session.game.plume.layer_count() - 1
pub live chosen_layer = @cursor.map(layer => Size(min(layer, @last_layer)))

pub fn press(event: KeyEvent) {
  order =
    @listener.press(event, if watching.is_open { replay_commands } else { commands }) else return
  match order {
    :move(layers) => move_cursor(layers)
    // Every gust counts against par, so a key that's held down blows only once.
    :blow(wind) => if not event.repeat { blow_chosen(wind) }
    :undo => session.undo()
    :start_over => session.start_over()
    :hint => hints.ask()
    :measure => pointer.point_at_next_pocket()
    :let_go => pointer.cancel()
    :replay => watching.open_own()
    :step(move) => watching.move(move)
    :done => visit.close_replay()
  }
}

fn blow_chosen(wind: Wind) {
  if @chosen_layer is some(layer) {
    session.blow(Haul { gust: Gust { layer, wind } })
  } else {
    @cursor = 0
  }
}

fn move_cursor(layers: Int) {
  @cursor = if @chosen_layer is some(layer) {
    Size((layer + layers).clamp(0, @last_layer))
  } else {
    0
  }
}
