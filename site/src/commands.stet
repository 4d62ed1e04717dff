// The keyboard shortcuts.
import widgets/shortcuts { Command }
import ./game
import ./light_switch
import ./playback
import ./workshop { Tool }

pub type Order = pick(Tool) | put_down | undo | redo | lights_out | pause | skip

var listener = shortcuts.Listener()

// As constants, these lists would stop the proof of the claim in app.stet.
live by_day: List<Command<Order>> = [
  Command { id: Order.pick(:hand), label: "Move", keys: "1" },
  Command { id: Order.pick(:tube(:wide)), label: "Wide tubes", keys: "2" },
  Command { id: Order.pick(:tube(:narrow)), label: "Narrow tubes", keys: "3" },
  Command { id: Order.pick(:remover), label: "Remove", keys: "4" },
  Command { id: Order.put_down, label: "Cancel a drag, and put the tool down", keys: "escape" },
  Command { id: Order.undo, label: "Undo", keys: "mod+z" },
  Command { id: Order.redo, label: "Redo", keys: "mod+shift+z" },
  Command { id: Order.lights_out, label: "Lights out", keys: "n" },
]

live by_night: List<Command<Order>> = [
  Command { id: Order.pause, label: "Pause the night", keys: "p" },
  Command { id: Order.skip, label: "Skip to morning", keys: "m" },
]

pub live all: List<Command<Order>> = @by_day + @by_night

live available = if playback.is_night { @by_night } else { @by_day }

pub fn press(event: KeyEvent) {
  order = @listener.press(event, @available) else return
  match order {
    :pick(tool) => workshop.choose(tool)
    :put_down => workshop.put_down()
    :undo => game.undo_change()
    :redo => game.redo_change()
    :lights_out => light_switch.press_shortcut(event)
    :pause => playback.toggle_pause()
    :skip => playback.stop()
  }
}
