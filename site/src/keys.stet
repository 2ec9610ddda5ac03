// The keyboard's shortcuts.
import shading { Vec2, vec2 }
import extra/gestures
import widgets/shortcuts { Command, Listener }
import ./book_pages
import ./following
import ./gardener { Tool }
import ./pointer
import ./presses
import ./session
import ./viewpoint

pub type Order =
  | pick(Tool)
  | point(Vec2)
  | click
  | undo
  | pause
  | open_book
  | another_grain
  | let_go

pub const commands: List<Command<Order>> = [
  Command { id: :pick(:follow), label: "Follow a grain", keys: "f" },
  Command { id: :pick(:plant(:winesap)), label: "Plant Winesaps", keys: "1" },
  Command { id: :pick(:plant(:golden_noble)), label: "Plant Golden Nobles", keys: "2" },
  Command { id: :pick(:plant(:blue_pearmain)), label: "Plant Blue Pearmains", keys: "3" },
  Command { id: :pick(:plant(:black_oxford)), label: "Plant Black Oxfords", keys: "4" },
  Command { id: :pick(:hive), label: "Set down hives", keys: "h" },
  Command { id: :pick(:clear), label: "Clear trees and hives", keys: "c" },
  Command { id: :point(vec2(0, -1)), label: "Move the pointer up", keys: "w" },
  Command { id: :point(vec2(-1, 0)), label: "Move the pointer left", keys: "a" },
  Command { id: :point(vec2(0, 1)), label: "Move the pointer down", keys: "s" },
  Command { id: :point(vec2(1, 0)), label: "Move the pointer right", keys: "d" },
  Command { id: :click, label: "Use the tool at the pointer", keys: "e" },
  Command { id: :undo, label: "Undo", keys: "u" },
  Command { id: :undo, label: "Undo", keys: "mod+z" },
  Command { id: :pause, label: "Pause or play", keys: "p" },
  Command { id: :open_book, label: "Open the book", keys: "b" },
  Command { id: :another_grain, label: "Hop to another grain", keys: "n" },
  Command { id: :let_go, label: "Let go, and draw back", keys: "escape" },
]

var listener = Listener()

pub fn press(event: KeyEvent) {
  window = viewpoint.camera.window.to_f64()

  // `gestures.key` leaves a key to whatever has the focus, but no button has a use for these.
  unclaimed = KeyEvent { ..event, target_is_self: true }
  if gestures.key(unclaimed, window.x, window.y) is some(motion) { return viewpoint.move(motion) }
  order = @listener.press(event, commands) else return
  match order {
    :pick(tool) => gardener.pick(tool)
    :point(way) => pointer.move_by_key(way)
    :click => presses.click_by_key()
    :undo => presses.undo_unless_pressing()
    :pause => session.set_pace(if session.pace is :paused { :normal } else { :paused })
    :open_book => book_pages.open()
    :another_grain => following.start_another()
    :let_go => following.stop()
  }
}
