// Tells which presses only repeat a click that shut something. It hears of each one, wherever it
// lands, and goes by when that happened, since a busy page may hear of it much later.
import browser

const time_to_double_click = 500ms

// This is in pixels.
const double_click_reach = 20.0

// What lies over the field until a click shuts it. A click beside a dialog lands on the dialog, and
// one beside a menu on its backdrop.
const covers = "dialog, .floating-panel, .floating-backdrop, .toast, .caption button"

// The buttons that can change the planting, or what Undo would take back.
const gardening_buttons = ".undo, .season, .plant-again, [role=menuitem], .confirm .danger"

data Press { pointer: Int, cover: Element?, is_repeat: Bool }
data Click { cover: Element?, x: F64, y: F64, time: F64 }

var last_press: Press? = none
var recent_clicks: List<Click> = []
var is_click_stray = false

// Whether this press follows closely on a click that shut something.
pub fn is_repeat(event: PointerEvent) -> Bool {
  @recent_clicks.any(
    click => click.cover?.is_connected == false and click.is_recent(event) and click.is_near(event)
  )
}

fn Click.is_recent(self, event: PointerEvent) -> Bool {
  event.time_stamp - @time <= F64(time_to_double_click.ms())
}

fn Click.is_near(self, event: PointerEvent) -> Bool {
  (event.client_x - @x).hypot(event.client_y - @y) <= double_click_reach
}

fn Press.new(event: PointerEvent) -> Press {
  cover = landed_in(browser.event_of(event.handle), covers)
  Press { pointer: event.id, cover, is_repeat: is_repeat(event) }
}

pub fn note_press(event: PointerEvent) { @last_press = Press(event) }

pub fn note_lift(event: PointerEvent) {
  // A dialog keeps its presses to itself, so there the lift has to stand in for one.
  pressed = if @last_press.take() is some(heard) and heard.pointer == event.id {
    heard
  } else {
    Press(event)
  }

  // After a click somewhere else, the gardener has come back to this button on purpose.
  @is_click_stray = pressed.is_repeat and @recent_clicks.last()?.is_near(event) == true
  @recent_clicks.retain(click => click.is_recent(event))
  @recent_clicks.push(Click {
    cover: pressed.cover,
    x: event.client_x,
    y: event.client_y,
    time: event.time_stamp,
  })
}

// This hears a click before its button does. One that's made by a key has no `detail`.
pub fn guard_buttons(page: HTMLElement) {
  page.on_click(event => {
    if @is_click_stray and event.detail > 0 and landed_in(event, gardening_buttons) is not none {
      event.stop_propagation()
    }
  }, capture: true)
}

fn landed_in(event: Event?, selector: Str) -> Element? {
  (try event?.target?.as<Element>()).closest(selector)
}
